// Records from before v3 don't say which pairs have been translations. That's worked out as they're
// loaded.
import ../pairing { Pair, Snapshot }
import ../sides { Both, Side }

// What was agreed is taken for a translation, unless it's known to be a stand-in.
pub fn recall_translation(edit pair: Pair, last_survey: Both<Snapshot>) {
  has_agreed_stand_in = Side.all.any(side => {
    last_survey.on(side).stand_ins.has(pair.pages.on(side)) and pair.history.ahead() != side
  })

  if not has_agreed_stand_in or pair.history.is_settled { pair.history.take_for_translation() }
}
