// Proposes partners for the pages that have none.
import cores
import ./addresses { PageId, Target }
import ./evidence { Evidence, point }
import ./neighbors { Neighbors }
import ./pairing { PagePath, Pairing }
import ./sides { Both, Side }
import ./site { Page, Site }

const sure_score = 60 * point
const sure_lead = 15 * point  // over the next best partner of either page
const plausible_score = 35 * point

data Candidate { pages: Both<PageId>, score: Int }

pub type Matcher { site: read Site, evidence: Evidence }

// A copy's clues are left out, since they'd make its original's look twice as common as they are.
pub fn Matcher.new(site: Site, is_copy: fn(Target) -> Bool) -> Matcher {
  sizes = sides.both(side => Int(site.on(side).pages.size))
  evidence = Evidence.gather(sizes, (side, page) => {
    if is_copy(Target { side, page }) { [] } else { copy site.on(side).pages[page].clues }
  })

  Matcher { site, evidence }
}

// Returns the pairs that have good evidence and no close rival, among the free pages that
// `may_pair`.
pub fn Matcher.sure_pairs(
  self,
  known: Pairing,
  may_pair: fn(Target) -> Bool,
) -> List<Both<PagePath>> {
  candidates = @candidates(known, may_pair)
  var rivals = sides.both(_ => Map<PageId, List<Int>>())
  for candidate in candidates {
    for side in Side.all {
      edit best = rivals.on(side).get_or_insert(candidate.pages.on(side), [])
      if best.size < 2 { best.push(candidate.score) }
    }
  }

  candidates
    .filter(
      candidate => Side.all.all(
        side => is_sure(candidate, rivals.on(side)[candidate.pages.on(side)])
      )
    )
    .map(candidate => site.paths_of(@site, candidate.pages))
}

// `best` has the top two scores of one of the candidate's pages, or its only one.
fn is_sure(candidate: Candidate, best: [Int]) -> Bool {
  candidate.score >= sure_score and (best.size == 1 or candidate.score >= best[1] + sure_lead)
}

// Returns every plausible pair, best first. A page may be in several.
pub fn Matcher.plausible_pairs(self, known: Pairing) -> List<Both<PagePath>> {
  @candidates(known, _ => true).map(candidate => site.paths_of(@site, candidate.pages))
}

// Whether they're a plausible pair for what's on them, apart from any links to each other.
pub fn Matcher.are_alike(self, pages: Both<PageId>) -> Bool {
  @evidence.score(pages, with_switches: false) >= plausible_score
}

fn Matcher.candidates(self, known: Pairing, may_pair: fn(Target) -> Bool) -> List<Candidate> {
  is_free = sides.both(side => {
    pages = @site.on(side).pages
    List.filled_by(pages.size, page => {
      known.pair_of(side, pages[page].path) is none and may_pair(Target { side, page })
    })
  })

  neighbors = Neighbors.new(@site, known, is_free)
  rejected = Set.of(known.rejected.filter_map(paths => site.ids_of(@site, paths)))
  free_on_left = List.filled_by(is_free.left.size, id => Int(id)).filter(id => is_free.left[id])
  by_page = cores.map(free_on_left, left => {
    var others = Set<PageId>()
    @evidence.add_candidates(left, edit others)
    neighbors.evidence.add_candidates(left, edit others)
    others.filter_map(right => {
      pages = Both { left, right }
      if not is_free.right[right] or rejected.has(pages) { return none }
      score = @evidence.score(pages)
        + neighbors.score(pages)
        + shape_score(@site.left.pages[left], @site.right.pages[right])
      if score >= plausible_score { Candidate { pages, score } } else { none }
    })
  })

  // Ties go by the two paths, without regard to which is on the left.
  by_page.flat_map(found => found).sorted_by(candidate => {
    left = @site.left.pages[candidate.pages.left].path[..]
    right = @site.right.pages[candidate.pages.right].path[..]
    (-candidate.score, min(left, right), max(left, right))
  })
}

// Even the plainest outline counts for something, and a translation is about as long as its
// partner.
fn shape_score(left: Page, right: Page) -> Int {
  shorter = min(left.wording.word_count, right.wording.word_count)
  longer = max(left.wording.word_count, right.wording.word_count)
  for_outline = if left.outline == right.outline { 10 } else { 0 }
  is_as_long = shorter >= 20 and 4 * longer <= 5 * shorter
  for_length = if longer > 2 * shorter + 20 { -15 } else if is_as_long { 5 } else { 0 }
  (for_outline + for_length) * point
}
