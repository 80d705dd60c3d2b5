// Finds where two lists of passages differ, leaving out as many as it can. lib/diff knows nothing
// of split paragraphs, and its answer needn't be the shortest beyond 500 changes.
import xxh

// `text` has single spaces between its words.
pub data Piece { text: Text, may_join: Bool = false, is_heading: Bool = false }

// A position in each list.
pub data Point { before: Int, after: Int }

pub fn Point.plus(self, other: Point) -> Point {
  Point { before: @before + other.before, after: @after + other.after }
}

// The pieces of each list from `start` up to `end`.
pub data Stretch { start: Point, end: Point }

pub fn Stretch.in_earlier<T>(self, items: [T]) -> [T] { items[@start.before..@end.before] }
pub fn Stretch.in_later<T>(self, items: [T]) -> [T] { items[@start.after..@end.after] }

// A chain is better if it matches more pieces, then more headings, then if it leaves fewer places.
type Score = (Int, Int, Int)

// A way to match the lists up to the end of `last`. `earlier` is the part before that stretch.
data Chain { score: Score, last: Stretch, earlier: ChainId? }
type ChainId = Int

// It's enough to try each of 5,000 identical passages against every other.
const usual_tries = 30_000_000

// Returns the places that differ, in order. Between them, the lists have the same words.
pub fn places(before: [Piece], after: [Piece], most_tries: Int = usual_tries) -> List<Stretch> {
  index = Index.of(before, after)
  origin = Point { before: 0, after: 0 }
  var search = Search.new(after.size)
  var ending_at = List.filled(before.size + 1, List<Chain>())
  ending_at[0].push(Chain {
    score: (0, 0, 0),
    last: Stretch { start: origin, end: origin },
    earlier: none,
  })

  for at, piece in before {
    search.take_in(replace(edit ending_at[at], []))
    for candidates in index.candidates(piece) {
      tries = most_tries.ceil_div(before.size)
      for other in nearest(candidates, at * after.size / before.size, tries) {
        start = Point { before: at, after: other }
        end = end_of_match(before, after, start) else continue
        ending_at[end.before].push(search.best_to(start).extended(end, piece.is_heading))
      }
    }
  }

  search.take_in(ending_at[before.size])
  search.places_in(search.best_to(Point { before: before.size, after: after.size }))
}

fn Chain.extended(self, end: Point, is_heading: Bool) -> Chain {
  (pieces, headings, fewer_places) = @score
  matched = end.before - @last.end.before + end.after - @last.end.after
  Chain {
    score: (pieces + matched, headings + if is_heading { 1 } else { 0 }, fewer_places),
    last: Stretch { start: @last.start, end },
    earlier: @earlier,
  }
}

// Returns the first point after `start` at which both lists have had the same words.
fn end_of_match(before: [Piece], after: [Piece], start: Point) -> Point? {
  var (i, j) = (start.before, start.after)
  var one = before[i].text[..], other = after[j].text[..]
  while one != other {
    if not before[i].may_join or not after[j].may_join { return none }
    if one.size < other.size {
      other = try (try other.strip_prefix(one)).strip_prefix(" ")
      i += 1
      one = (try before.get(i)).text
    } else {
      one = try (try one.strip_prefix(other)).strip_prefix(" ")
      j += 1
      other = (try after.get(j)).text
    }
  }

  is_single = i == start.before and j == start.after
  if is_single or (before[i].may_join and after[j].may_join) {
    Point { before: i + 1, after: j + 1 }
  } else {
    none
  }
}

// Returns the `count` of these sorted positions that are around `middle`, so that a huge page that
// repeats itself doesn't take quadratic time.
fn nearest(positions: [Int], middle: Int, count: Int) -> [Int] {
  if positions.size <= count { return positions }
  start =
    (positions.partition_point(at => at < middle) - count / 2).clamp(0, positions.size - count)
  positions[start..start + count]
}

// The later list's positions, by hashes of their words. Pieces can only start a match if one
// begins with the other.
type Index { by_text: Map<u64, List<Int>>, by_beginning: Map<u64, List<Int>> }

fn Index.of(before: [Piece], after: [Piece]) -> Index {
  earlier_texts = Set.of(before.map(piece => hashes(piece).0))
  var index = Index { by_text: Map(), by_beginning: Map() }
  for at, piece in after {
    (whole, beginnings) = hashes(piece)
    index.by_text.get_or_insert(whole, []).push(at)
    for hash in beginnings {
      if earlier_texts.has(hash) { index.by_beginning.get_or_insert(hash, []).push(at) }
    }
  }

  index
}

fn Index.candidates(self, piece: Piece) -> List<[Int]> {
  (whole, beginnings) = hashes(piece)
  var found = List<[Int]>()
  for hash in beginnings + [whole] {
    if @by_text.get(hash) is some(positions) { found.push(positions) }
  }

  if @by_beginning.get(whole) is some(positions) { found.push(positions) }
  found
}

// Returns a hash of all of the words, and one for each shorter run that they begin with.
fn hashes(piece: Piece) -> (u64, List<u64>) {
  var whole = u64(0), beginnings = List<u64>()
  for word in piece.text.words() {
    if whole != 0 and piece.may_join { beginnings.push(whole) }
    whole = xxh.xxh64(word, seed: whole)
  }

  (whole, beginnings)
}

// The chains that end at or before some piece of the earlier list.
type Search {
  latest: List<Chain?>,  // for each position in the later list, the last one to end there
  leaders: List<Chain>,  // each was better than all that ended no later in either list
  best: List<ChainId>,   // a Fenwick tree of those, by where they end in the later list
}

// The first chain to be taken in has to be the empty one.
fn Search.new(size: Int) -> Search {
  Search { latest: List.filled(size + 1, none), leaders: [], best: List.filled(size + 2, 0) }
}

fn Search.take_in(edit self, chains: [Chain]) {
  for chain in chains {
    end = chain.last.end.after
    @latest[end] = chain
    if not @leaders.is_empty() and chain.score <= @leaders[@leader_to(end)].score { continue }
    @leaders.push(chain)
    var node = end + 1
    while node < @best.size {
      if chain.score >= @leaders[@best[node]].score { @best[node] = @leaders.size - 1 }
      node += node & -node
    }
  }
}

fn Search.leader_to(self, end: Int) -> ChainId {
  var leader = 0, node = end + 1
  while node > 0 {
    if @leaders[@best[node]].score >= @leaders[leader].score { leader = @best[node] }
    node -= node & -node
  }

  leader
}

// Returns the best chain that ends just at `point`, if need be with an empty stretch after a place.
// In a tie the place comes last, so that an added section is shown from its heading.
fn Search.best_to(self, point: Point) -> Chain {
  leader = @leader_to(point.after)
  (pieces, headings, fewer_places) = @leaders[leader].score
  score = (pieces, headings, fewer_places - 1)
  if @latest[point.after] is some(chain) and chain.last.end == point and chain.score > score {
    return chain
  }

  Chain { score, last: Stretch { start: point, end: point }, earlier: leader }
}

fn Search.places_in(self, whole: Chain) -> List<Stretch> {
  var found = List<Stretch>(), chain = whole
  while chain.earlier is some(id) {
    found.push(Stretch { start: @leaders[id].last.end, end: chain.last.start })
    chain = @leaders[id]
  }

  found.reversed()
}
