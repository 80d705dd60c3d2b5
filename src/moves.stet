// Carries a page's partner and its history along when the page is moved or renamed.
import ./contents
import ./document { Document }
import ./history { Digest }
import ./ignoring
import ./pairing { PagePath, Pair, Pairing }
import ./records { Records }
import ./sides { Both, Side }
import ./site { Site, Tree, has_both }

// Neither page is at its path as it was last seen, and both are at others.
pub spec fn is_elsewhere(site: Site, pair: Pair) -> Bool {
  every side: Side {
    digest = pair.history.seen.on(side)
    site.on(side).page(pair.pages.on(side))?.digest != digest
      and any page in site.on(side).pages { page.digest == digest }
  }
}

// There's a page at both of the pair's paths, and the pair hasn't left them to others.
pub spec fn stays(site: Site, pair: Pair) -> Bool {
  has_both(site, pair.pages) and not is_elsewhere(site, pair)
}

// The page that `known` had at `path` has left it, alone or with its partner.
spec fn has_left(site: Site, known: Pairing, side: Side, path: PagePath) -> Bool {
  not site.on(side).ids.has(path)
    or (known.pair_of(side, path) is some(pair) and is_elsewhere(site, pair))
}

// Each page has the path that it had in `known`, or has left that for one that the site has now.
pub spec fn may_become(
  site: Site,
  known: Pairing,
  was: Both<PagePath>,
  now: Both<PagePath>,
) -> Bool {
  every side: Side {
    now.on(side) == was.on(side)
      or (has_left(site, known, side, was.on(side)) and site.on(side).ids.has(now.on(side)))
  }
}

// Every pair and rejection of `earlier` is still there, though perhaps under new paths.
pub spec fn carries(site: Site, earlier: Pairing, now: Pairing) -> Bool {
  (every _, was in earlier.by_left {
    any _, pair in now.by_left {
      may_become(site, earlier, was.pages, pair.pages)
        and pair.standing == was.standing
        and pair.history == was.history
    }
  })
    and every was in earlier.rejected {
      any pages in now.rejected { may_become(site, earlier, was, pages) }
    }
}

// What's known of a pair that's still where it was is left alone.
spec fn leaves_present(site: Site, earlier: Records, now: Records) -> Bool {
  every left, was in earlier.pairing.by_left {
    if stays(site, was) {
      now.pairing.by_left.get(left) == was and every side: Side {
        path = was.pages.on(side)
        now.last_survey.on(side).digests.get(path) == earlier.last_survey.on(side).digests.get(path)
          and identical(
            now.last_survey.on(side).digests_with_stamps,
            earlier.last_survey.on(side).digests_with_stamps,
          )
      }
    }
  }
}

// The new path for each old one.
type Paths = Map<PagePath, PagePath>

pub fn follow(edit records: Records, site: Site) {
  spec origin = old records
  claim carries(site, origin.pairing, records.pairing) and records.trees == origin.trees
  claim leaves_present(site, origin, records)

  found = sides.both(side => find(records, side, site.on(side)))
  together = moved_together(records, found)
  for side in Side.all {
    invariant carries(site, origin.pairing, records.pairing) and records.trees == origin.trees

    // A page that turns up alone may be a backup, unless its old path is empty.
    var moved =
      Map.of(together, pages => (copy pages.on(side), copy found.on(side)[pages.on(side)]))
    for from, to in found.on(side) {
      if not site.on(side).ids.has(from) and not records.last_survey.on(side).digests.has(to) {
        moved[from] = to
      }
    }

    records.parted.rename(side, moved)
    records.masked.rename(side, moved)
    records.leads.rename(side, moved)
    for from, to in moved {
      invariant carries(site, origin.pairing, records.pairing) and records.trees == origin.trees
      invariant leaves_present(site, origin, records)

      follow_one(edit records, side, from, to)
    }
  }
}

fn follow_one(edit records: Records, side: Side, from: PagePath, to: PagePath) {
  if not records.pairing.rename(side, from, to) { return }
  edit snapshot = records.last_survey.on(side)
  if snapshot.digests.swap_remove(from) is some(digest) { snapshot.digests[to] = digest }
  if snapshot.short_pages.swap_remove(from) is some(words) { snapshot.short_pages[to] = words }
  if snapshot.stand_ins.swap_remove(from) { snapshot.stand_ins.add(to) }
}

// Returns the pairs whose pages have both been `found` at new paths, whatever has taken their old
// ones. A pair may take the paths that another has left, and then comes after it.
fn moved_together(records: Records, found: Both<Paths>) -> List<Both<PagePath>> {
  if found.left.is_empty() { return [] }
  var taken = sides.both(side => {
    Set.of(
      records.last_survey.on(side).digests.keys()
        + records.pairing.by_left.map((_, pair) => copy pair.pages.on(side))
        + records.pairing.rejected.map(pages => copy pages.on(side))
    )
  })

  comes_from =
    sides.both(side => Map.of_pairs(found.on(side).map((from, to) => (copy to, copy from))))
  var to_try = found.left.keys().map(from => (Side.left, copy from))
  var moved = List<Both<PagePath>>()
  while to_try.pop() is some((end, from)) {
    pages = (records.pairing.pair_of(end, from) else continue).pages
    can_move = Side.all.all(side => {
      found.on(side).get(pages.on(side)) is some(to) and not taken.on(side).has(to)
    })

    if not can_move { continue }
    moved.push(pages)
    for side in Side.all {
      taken.on(side).add(found.on(side)[pages.on(side)])
      _ = taken.on(side).swap_remove(pages.on(side))
      if comes_from.on(side).get(pages.on(side)) is some(next) { to_try.push((side, copy next)) }
    }
  }

  moved
}

spec fn last_digest(records: Records, side: Side, path: PagePath) -> Digest? {
  records.last_survey.on(side).digests.get(path)
    else (try records.pairing.pair_of(side, path)).history.seen.on(side)
}

// Finds the pages whose contents have left one path and appeared at another, if no other page of
// the tree has them or had them.
fn find(records: Records, side: Side, tree: Tree) -> Paths {
  claim every from, to in result {
    tree.page(to) is some(page)
      and last_digest(records, side, from) == page.digest
      and tree.page(from)?.digest != page.digest
  }

  last_seen = records.last_survey.on(side).digests
  var had = Map<Digest, List<PagePath>>()
  for path, digest in last_seen {
    invariant every known, paths in had {
      every earlier in paths { last_digest(records, side, earlier) == known }
    }

    had.get_or_insert(digest, []).push(path)
  }

  // A paired page may have been missing for several surveys.
  for _, pair in records.pairing.by_left {
    invariant every known, paths in had {
      every earlier in paths { last_digest(records, side, earlier) == known }
    }

    path = pair.pages.on(side)
    if not last_seen.has(path) { had.get_or_insert(pair.history.seen.on(side), []).push(path) }
  }

  var counts = Map<Digest, Int>()
  for page in tree.pages { counts.increment(page.digest) }
  empty = contents.digest(Document {})
  Map.of_pairs(tree.pages.filter_map(page => {
    // All empty pages look alike.
    is_distinct = counts[page.digest] == 1 and ignoring.unmarked(page.digest) != empty
    some([from]) = had.get(page.digest) else return none
    is_moved = is_distinct and tree.page(from)?.digest != page.digest
    if is_moved { (copy from, copy page.path) } else { none }
  }))
}
