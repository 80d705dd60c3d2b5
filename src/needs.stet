// Works out which versions of pages may yet have to be shown, or read again with other names.
import ./addresses { Place }
import ./digests { Digest }
import ./pairing { Pair }
import ./records { Records }
import ./sides { Side }

// The pages that need each digest's text.
pub data Needs { by_digest: Map<Digest, Set<Place>> = Map() }

pub spec fn Needs.has(self, digest: Digest, page: Place) -> Bool {
  @by_digest.get(digest) is some(pages) and pages.has(page)
}

spec fn Needs.covers(self, earlier: Needs) -> Bool {
  every digest: Digest {
    every page: Place {
      if earlier.has(digest, page) { @has(digest, page) }
    }
  }
}

// It has both versions that would be compared for the page on `side`.
spec fn Needs.can_show(self, pair: Pair, side: Side) -> Bool {
  page = Place { side, path: pair.pages.on(side) }
  @has(pair.history.agreed.on(side), page) and @has(pair.history.seen.on(side), page)
}

// Any page that was surveyed may be edited next. Any pair, even one that's parted or has lost a
// page, may be compared with what it remembers, and a page may bring its change to a new pair.
pub fn of(records: Records) -> Needs {
  claim every _, pair in records.pairing.by_left {
    result.can_show(pair, :left) and result.can_show(pair, :right)
  }

  var needs = Needs {}
  for side in Side.all {
    for path, digest in records.last_survey.on(side).digests { needs.add(digest, side, path) }
    for path, lead in records.leads.by_page.on(side) { needs.add(lead.agreed, side, path) }
  }

  for _, pair in records.parted.pairs { needs.add_pair(pair) }
  for _, pair in records.masked.pairs { needs.add_pair(pair) }
  for _, pair in records.pairing.by_left {
    invariant every left, done in records.pairing.by_left {
      _rest.has(left) or (needs.can_show(done, :left) and needs.can_show(done, :right))
    }

    needs.add_pair(pair)
  }

  needs
}

fn Needs.add_pair(edit self, pair: Pair) {
  claim @can_show(pair, :left) and @can_show(pair, :right)
  claim @covers(old self)

  @add_page(pair, :left)
  @add_page(pair, :right)
}

fn Needs.add_page(edit self, pair: Pair, side: Side) {
  claim @can_show(pair, side) and @covers(old self)

  (history, path) = (pair.history, pair.pages.on(side))
  @add(history.seen.on(side), side, path)
  @add(history.agreed.on(side), side, path)
  if history.translated is some(last) { @add(last.on(side), side, path) }
  if history.waiting is some(change) {
    @add(change.agreed.on(side), side, path)
    if change.side != side { @add(change.partner, side, path) }
  }
}

fn Needs.add(edit self, digest: Digest, side: Side, path: Str) {
  claim @has(digest, Place { side, path }) and @covers(old self)

  @by_digest.get_or_insert(digest, Set()).add(Place { side, path })
}
