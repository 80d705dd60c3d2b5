// Proposes partners for the pages that have none.
import cores
import ./addresses { PageId }
import ./evidence { Evidence, point }
import ./neighbors { Neighbors }
import ./pairing { PagePath, Pairing }
import ./sides { Both, Side }
import ./site { Page, Site }

const sure_score = 60 * point
const sure_lead = 15 * point  // over the next best partner of either page
const plausible_score = 35 * point

data Candidate { pages: Both<PageId>, score: Int }

pub type Matcher { site: read Site, evidence: Evidence }

pub fn Matcher.new(site: Site) -> Matcher {
  sizes = sides.both(side => Int(site.on(side).pages.size))
  Matcher { site, evidence: Evidence.gather(sizes, (side, id) => site.on(side).pages[id].clues) }
}

// Returns the pairs that have good evidence and no close rival.
pub fn Matcher.sure_pairs(self, known: Pairing) -> List<Both<PagePath>> {
  candidates = @candidates(known)
  var rivals = sides.both(_ => Map<PageId, List<Int>>())
  for candidate in candidates {
    for side in Side.all {
      edit best = rivals.on(side).get_or_insert(candidate.pages.on(side), [])
      if best.size < 2 { best.push(candidate.score) }
    }
  }

  candidates
    .filter(
      candidate => Side.all.all(
        side => is_sure(candidate, rivals.on(side)[candidate.pages.on(side)])
      )
    )
    .map(candidate => site.paths_of(@site, candidate.pages))
}

// `best` has the top two scores of one of the candidate's pages, or its only one.
fn is_sure(candidate: Candidate, best: [Int]) -> Bool {
  candidate.score >= sure_score and (best.size == 1 or candidate.score >= best[1] + sure_lead)
}

// Returns every plausible pair, best first. A page may be in several.
pub fn Matcher.plausible_pairs(self, known: Pairing) -> List<Both<PagePath>> {
  @candidates(known).map(candidate => site.paths_of(@site, candidate.pages))
}

fn Matcher.candidates(self, known: Pairing) -> List<Candidate> {
  is_free =
    sides.both(side => @site.on(side).pages.map(page => known.pair_of(side, page.path) is none))
  neighbors = Neighbors.new(@site, known, is_free)
  rejected = Set.of(known.rejected.filter_map(paths => site.ids_of(@site, paths)))
  free_on_left = List.filled_by(is_free.left.size, id => Int(id)).filter(id => is_free.left[id])
  by_page = cores.map(free_on_left, left => {
    var others = Set<PageId>()
    @evidence.add_candidates(left, edit others)
    neighbors.evidence.add_candidates(left, edit others)
    others.filter_map(right => {
      pages = Both { left, right }
      if not is_free.right[right] or rejected.has(pages) { return none }
      score = @evidence.score(pages)
        + neighbors.score(pages)
        + shape_score(@site.left.pages[left], @site.right.pages[right])
      if score >= plausible_score { Candidate { pages, score } } else { none }
    })
  })

  // Ties go by the two paths, without regard to which is on the left.
  by_page.flat_map(found => found).sorted_by(candidate => {
    left = @site.left.pages[candidate.pages.left].path[..]
    right = @site.right.pages[candidate.pages.right].path[..]
    (-candidate.score, min(left, right), max(left, right))
  })
}

// Even the plainest outline counts for something, and a translation is about as long as its
// partner.
fn shape_score(left: Page, right: Page) -> Int {
  shorter = min(left.wording.word_count, right.wording.word_count)
  longer = max(left.wording.word_count, right.wording.word_count)
  for_outline = if left.outline == right.outline { 10 } else { 0 }
  for_length = if longer > 2 * shorter + 20 { -15 } else { 0 }
  (for_outline + for_length) * point
}
