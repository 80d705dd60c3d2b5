// Weighs the clues that two pages share. A clue counts for less the more pages have it, so a logo
// says next to nothing. Scores are whole numbers, so they're exactly the same from either side.
import ./addresses { PageId }
import ./clues { Clue, Kind }
import ./sides { Both, Side }

// A score is in hundredths of a point.
pub const point = 100

// A clue that more pages than this have still counts toward a score. But it isn't a reason to
// compare two pages, or every page would be compared with every other.
const most_holders = 64

data Entry { kind: Kind, weight: Int, holders: Both<List<PageId>> }

pub type Evidence {
  entries: List<Entry>,
  entries_of: Both<List<List<Int>>>,  // for each page, its positions in `entries`, in rising order
}

// `clues_of` is asked about each page below its tree's size, and mustn't repeat a clue.
pub fn Evidence.gather(sizes: Both<Int>, clues_of: fn(Side, PageId) -> List<Clue>) -> Evidence {
  var holders_of = Map<Clue, Both<List<PageId>>>()
  for side in Side.all {
    for page in 0..sizes.on(side) {
      for clue in clues_of(side, page) {
        holders_of.get_or_insert(clue, Both { left: [], right: [] }).on(side).push(page)
      }
    }
  }

  var entries = List<Entry>()
  var entries_of = sides.both(side => List.filled(sizes.on(side), List<Int>()))
  for clue, holders in holders_of {
    // A capitalized word that only one tree uses is just a word of that language, and a switch that
    // only one has is a page that nothing links to.
    is_one_sided = holders.left.is_empty() or holders.right.is_empty()
    if is_one_sided and clue.kind is :name | :switch { continue }
    for side in Side.all {
      for page in holders.on(side) { entries_of.on(side)[page].push(entries.size) }
    }

    share =
      rarity(clue.kind, max(holders.left.size, holders.right.size), max(sizes.left, sizes.right))
    entries.push(Entry { kind: clue.kind, weight: clue.points * share, holders })
  }

  Evidence { entries, entries_of }
}

// Returns a whole point for a clue that one page has, and almost nothing for one that all have.
fn rarity(kind: Kind, holders: Int, pages: Int) -> Int {
  share = 1.0 - F64(holders).ln() / F64(pages + 1).ln()

  // Several common numbers still add up to something rare, but a stock picture comes alone.
  worth = if kind is :picture | :picture_name | :switch { share * share } else { share }
  (F64(point) * worth).to_int(0, point) else panic("a clue has 1 to `pages` holders")
}

// Adds the pages on the right that are worth comparing with this one.
pub fn Evidence.add_candidates(self, left: PageId, edit candidates: Set<PageId>) {
  for at in @entries_of.left[left] {
    holders = @entries[at].holders
    if max(holders.left.size, holders.right.size) <= most_holders {
      candidates.extend(holders.right)
    }
  }
}

data Tally { common: Int = 0, left: Int = 0, right: Int = 0 }

pub fn Evidence.score(self, pages: Both<PageId>, with_switches: Bool = true) -> Int {
  var tallies = List.filled(Kind.all.size, Tally {})
  on_right = @entries_of.right[pages.right]
  for at in on_right { tallies[Int(@entries[at].kind)].right += @entries[at].weight }

  var next = 0
  for at in @entries_of.left[pages.left] {
    while next < on_right.size and on_right[next] < at { next += 1 }
    edit tally = tallies[Int(@entries[at].kind)]
    tally.left += @entries[at].weight
    if on_right.get(next) == at { tally.common += @entries[at].weight }
  }

  if not with_switches { tallies[Int(Kind.switch)] = Tally {} }

  // A picture and its name are the same evidence, so only the better of them counts.
  scores = Kind.all.map(kind => tallies[Int(kind)].score(kind))
  (picture, name) = (scores[Int(Kind.picture)], scores[Int(Kind.picture_name)])
  scores.sum() - max(min(picture, name), 0)
}

// Shared clues count in proportion to how alike the two sets are, so that a front page isn't taken
// for each article whose picture it shows.
fn Tally.score(self, kind: Kind) -> Int {
  total = @left + @right
  if total == 0 { return 0 }
  agreement = min(@common, kind.most * point) * 2 * @common
  disagreement = min(min(@left, @right), kind.doubt * point) * (total - 2 * @common)
  (agreement - disagreement) / total
}
