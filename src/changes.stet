// Shows translators the changes that are waiting, from the records alone.
import printf
import ./addresses { Place }
import ./differences
import ./editing { Refusal }
import ./older/releases
import ./pairing { Pair }
import ./records { Records }
import ./report { Names }
import ./sides { Side }
import ./texts { Key }
import ./versions { Version }

// A pair whose page on `side` is ahead.
pub data Due { pair: Pair, side: Side }

// The last survey found both pages, and took neither for a stand-in unless that was settled.
pub spec fn is_in_place(records: Records, pair: Pair) -> Bool {
  every side: Side {
    snapshot = records.last_survey.on(side)
    snapshot.digests.has(pair.pages.on(side))
      and (pair.history.is_settled or not snapshot.may_stand_in(pair.pages.on(side)))
  }
}

// Returns the pairs to show, in the report's order.
pub fn waiting(records: Records) -> List<Due> {
  claim every _, pair in records.pairing.by_left {
    if pair.history.ahead() is some(side) and is_in_place(records, pair) {
      result.has(Due { pair, side })
    }
  }

  claim every due in result {
    records.pairing.get(due.pair.pages) == due.pair
      and due.pair.history.ahead() == due.side
      and is_in_place(records, due.pair)
  }

  records.pairing.sorted_pairs().filter_map(pair => {
    side = try pair.history.ahead()
    if is_there(records, :left, pair) and is_there(records, :right, pair) {
      Due { pair, side }
    } else {
      none
    }
  })
}

fn surveyed_page(records: Records, name: Str) -> Place? {
  for side in Side.all {
    path = editing.path_named(records.trees.on(side), name) else continue
    if records.last_survey.on(side).digests.has(path) { return Place { side, path } }
  }

  none
}

fn is_there(records: Records, side: Side, pair: Pair) -> Bool {
  snapshot = records.last_survey.on(side)
  snapshot.digests.has(pair.pages.on(side))
    and (pair.history.is_settled or not snapshot.may_stand_in(pair.pages.on(side)))
}

// Returns the page's version when the pair was last in step, and as it was last surveyed.
fn Due.compared(self, side: Side) -> [Key; 2] {
  page = Place { side, path: @pair.pages.on(side) }
  history = @pair.history
  [Key { digest: history.agreed.on(side), page }, Key { digest: history.seen.on(side), page }]
}

fn Due.sides_shown(self) -> List<Side> {
  if @pair.history.is_in_doubt() { [@side, @side.other()] } else { [@side] }
}

// `folder` has to be locked, with these records in it. `page` picks its own pair.
pub fn show(folder: Path, records: Records, page: Str?) -> Text {
  var dues = waiting(records)
  if page is some(name) {
    place = surveyed_page(records, name) else fail Refusal.unknown_page(name)
    dues.retain(due => due.pair.pages.on(place.side) == place.path)
  }

  if dues.is_empty() { return "No changes are waiting.\n" }
  keys = dues.flat_map(due => due.sides_shown().flat_map(side => copy due.compared(side)[..]))
  kept = texts.find(folder, keys)
  names = Names { trees: records.trees }
  sections = dues.map(due => {
    due.sides_shown().map(side => due.section(side, names, kept, records)).join("")
  })

  sections.join("\n")
}

fn Due.section(self, side: Side, names: Names, kept: Map<Key, Version>, records: Records) -> Text {
  page = names.page(side, @pair.pages.on(side))
  partner = names.page(side.other(), @pair.pages.on(side.other()))
  [earlier, latest] = @compared(side)
  lines: List<Text> = if kept.get(earlier) is some(before) and kept.get(latest) is some(after) {
    (one, other) = releases.to_compare(records, earlier, before, latest, after)
      else (before.to_show(records.ignored), after.to_show(records.ignored))
    differences.between(one, other)
  } else {
    ["Its earlier text wasn't kept."]
  }

  title = if side == @side {
    "Changes to {page}, for {partner}"
  } else {
    "Changes to {page} meanwhile"
  }

  "{title}\n{lines.map(line => "  {printf.replace_control_chars(line)}\n").join("")}"
}
