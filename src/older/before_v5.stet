// Records from before v5 don't say which changes are waiting, or when they were found. That's
// worked out as they're loaded.
import ../leads { Leads }
import ../pairing { Pair, Pairing, Snapshot }
import ../parted { Parted }
import ../sides { Both, Side }

// A page that's ahead is taken to have a change, unless either page is a stand-in.
pub fn recall_change(edit pair: Pair, last_survey: Both<Snapshot>) {
  claim pair.pages == old pair.pages and pair.standing == old pair.standing
  claim pair.history.ahead() == (old pair.history).ahead()

  stand_ins = pair.stand_ins_in(last_survey)
  if not stand_ins.left and not stand_ins.right { pair.history.note_change() }
}

// All their surveys count as survey 0, and every change is taken to be newer than every page. A
// parted pair's may have been dealt with beside a later partner, if that's a sure one.
pub fn recall_leads(pairing: Pairing, parted: Parted) -> Leads {
  var leads = Leads { next_survey: 1 }
  for pages, pair in parted.pairs {
    for side in Side.all {
      standing = pairing.pair_of(side, pages.on(side))?.standing
      if standing is none | some(:uncertain) { leads.note(side, pair) }
    }
  }

  leads.update(pairing, pairing)
  leads
}
