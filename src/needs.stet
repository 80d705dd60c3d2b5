// Works out which versions of pages `changes` may yet have to show.
import ./addresses { Place }
import ./history { Digest }
import ./pairing { Pair }
import ./records { Records }
import ./sides { Side }

// The pages that need each digest's text.
pub data Needs { by_digest: Map<Digest, Set<Place>> = Map() }

// Any page that was surveyed may be edited next. Any pair, even one that's parted or has lost a
// page, may be compared with what it remembers, and a page may bring its change to a new pair.
pub fn of(records: Records) -> Needs {
  var needs = Needs {}
  for side in Side.all {
    for path, digest in records.last_survey.on(side).digests { needs.add(digest, side, path) }
    for _, pair in records.pairing.by_left { needs.add_pair(pair, side) }
    for _, pair in records.parted.pairs { needs.add_pair(pair, side) }
    for path, lead in records.leads.by_page.on(side) { needs.add(lead.agreed, side, path) }
  }

  needs
}

fn Needs.add_pair(edit self, pair: Pair, side: Side) {
  (history, path) = (pair.history, pair.pages.on(side))
  @add(history.seen.on(side), side, path)
  @add(history.agreed.on(side), side, path)
  if history.translated is some(last) { @add(last.on(side), side, path) }
  if history.waiting is some(change) { @add(change.agreed.on(side), side, path) }
}

fn Needs.add(edit self, digest: Digest, side: Side, path: Str) {
  @by_digest.get_or_insert(digest, Set()).add(Place { side, path })
}
