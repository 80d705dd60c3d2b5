// Carries a page's partner and its history along when the page is moved or renamed.
import ./contents { Contents }
import ./digests { Digest }
import ./pairing { PagePath, Pairing }
import ./records { Records }
import ./revisions
import ./sides { Both, Side }
import ./site { Site, Tree, has_both }

// The contents that the page last had aren't at `path`, but are at another.
spec fn is_elsewhere(site: Site, known: Records, side: Side, path: PagePath) -> Bool {
  last_digest(known, side, path) is some(digest)
    and site.on(side).page(path)?.digest != digest
    and any other: PagePath { site.on(side).page(other)?.digest == digest }
}

pub spec fn is_archived(site: Site, known: Records, pages: Both<PagePath>) -> Bool {
  opaque
  is_elsewhere(site, known, :left, pages.left) and is_elsewhere(site, known, :right, pages.right)
}

// There's a page at both paths, and the pair hasn't left them to others.
pub spec fn stays(site: Site, known: Records, pages: Both<PagePath>) -> Bool {
  has_both(site, pages) and not is_archived(site, known, pages)
}

// The page that was at `path` has left it empty, or has been archived with its partner.
spec fn has_left(site: Site, known: Records, side: Side, path: PagePath) -> Bool {
  not site.on(side).ids.has(path)
    or (known.pairing.pair_of(side, path) is some(pair) and is_archived(site, known, pair.pages))
}

// Each page has the path that it had, or has left that for one that the site has now.
pub spec fn may_become(
  site: Site,
  known: Records,
  was: Both<PagePath>,
  now: Both<PagePath>,
) -> Bool {
  every side: Side {
    now.on(side) == was.on(side)
      or (has_left(site, known, side, was.on(side)) and site.on(side).ids.has(now.on(side)))
  }
}

// Every pair and rejection of `earlier` is still there, though perhaps under new paths.
pub spec fn carries(site: Site, known: Records, earlier: Pairing, now: Pairing) -> Bool {
  (every _, was in earlier.by_left {
    any _, pair in now.by_left {
      may_become(site, known, was.pages, pair.pages)
        and pair.standing == was.standing
        and pair.history == was.history
    }
  })
    and every was in earlier.rejected {
      any pages in now.rejected { may_become(site, known, was, pages) }
    }
}

// What's known of a pair that's still where it was is left alone.
spec fn leaves_present(site: Site, earlier: Records, now: Records) -> Bool {
  every left, was in earlier.pairing.by_left {
    if stays(site, earlier, was.pages) {
      now.pairing.by_left.get(left) == was and every side: Side {
        path = was.pages.on(side)
        now.last_survey.on(side).digests.get(path) == earlier.last_survey.on(side).digests.get(path)
          and identical(
            now.last_survey.on(side).full_digests,
            earlier.last_survey.on(side).full_digests,
          )
      }
    }
  }
}

// The new path for each old one.
type Paths = Map<PagePath, PagePath>

pub fn follow(edit records: Records, site: Site) {
  spec known = old records
  claim carries(site, known, known.pairing, records.pairing) and records.trees == known.trees
  claim leaves_present(site, known, records)

  found = sides.both(side => find(records, side, site.on(side)))
  together = moved_together(records, site, found)
  moves = sides.both(side => to_follow(records, site, side, found.on(side), together))
  for side in Side.all {
    invariant leaves_present(site, known, records)

    moved = moves.on(side)
    revisions.apply(edit records, :moved(side, moved))
    for from, to in moved {
      follow_one(edit records, site, proof_only(known), side, from, to)
    }
  }
}

// A page that's `found` without its partner may be a backup, unless its old path is empty.
fn to_follow(
  records: Records,
  site: Site,
  side: Side,
  found: Paths,
  together: [Both<PagePath>],
) -> Paths {
  proved require every _, to in found { site.on(side).ids.has(to) }
  proved require every pages in together { has_left(site, records, side, pages.on(side)) }
  claim every from, to in result {
    has_left(site, records, side, from) and site.on(side).ids.has(to)
  }

  var moved = Map<PagePath, PagePath>()
  for pages in together { moved[pages.on(side)] = found[pages.on(side)] }
  for from, to in found {
    if not site.on(side).ids.has(from) and not records.last_survey.on(side).digests.has(to) {
      moved[from] = to
    }
  }

  moved
}

fn follow_one(
  edit records: Records,
  site: Site,
  known: ProofOnly<Records>,
  side: Side,
  from: PagePath,
  to: PagePath,
) {
  proved require has_left(site, known, side, from) and site.on(side).ids.has(to)
  proved require leaves_present(site, known, records)
  claim carries(site, known, old records.pairing, records.pairing)
    and records.trees == old records.trees
  claim leaves_present(site, known, records)

  if not records.pairing.rename(side, from, to) { return }

  // The survey needs neither of the snapshot's other fields. It only reads `full_digests` for a
  // page whose digest has changed, which a moved page's hasn't, and it finds `same_text` afresh.
  edit snapshot = records.last_survey.on(side)
  if snapshot.digests.swap_remove(from) is some(digest) { snapshot.digests[to] = digest }
  if snapshot.short_pages.swap_remove(from) is some(words) { snapshot.short_pages[to] = words }
  if snapshot.stand_ins.swap_remove(from) { snapshot.stand_ins.add(to) }
}

// Returns the pairs whose pages have both been `found` at new paths, whatever has taken their old
// ones. A pair may take the paths that another has left, and then comes after it.
fn moved_together(records: Records, site: Site, found: Both<Paths>) -> List<Both<PagePath>> {
  proved require every side: Side {
    every from, _ in found.on(side) { is_elsewhere(site, records, side, from) }
  }

  claim every pages in result {
    records.pairing.get(pages) is not none and is_archived(site, records, pages)
  }

  if found.left.is_empty() { return [] }
  var taken = sides.both(side => {
    Set.of(
      records.last_survey.on(side).digests.keys()
        + records.pairing.by_left.map((_, pair) => copy pair.pages.on(side))
        + records.pairing.rejected.map(pages => copy pages.on(side))
    )
  })

  comes_from =
    sides.both(side => Map.of_pairs(found.on(side).map((from, to) => (copy to, copy from))))
  var to_try = found.left.keys().map(from => (Side.left, copy from))
  var moved = List<Both<PagePath>>()
  while to_try.pop() is some((end, from)) {
    invariant every pages in moved {
      records.pairing.get(pages) is not none and is_archived(site, records, pages)
    }

    pages = (records.pairing.pair_of(end, from) else continue).pages
    can_move = Side.all.all(side => {
      found.on(side).get(pages.on(side)) is some(to) and not taken.on(side).has(to)
    })

    if not can_move { continue }
    prove is_archived(site, records, pages) by { unfold is_archived(site, records, pages) }
    moved.push(pages)
    for side in Side.all {
      taken.on(side).add(found.on(side)[pages.on(side)])
      _ = taken.on(side).swap_remove(pages.on(side))
      if comes_from.on(side).get(pages.on(side)) is some(next) { to_try.push((side, copy next)) }
    }
  }

  moved
}

spec fn last_digest(records: Records, side: Side, path: PagePath) -> Digest? {
  records.last_survey.on(side).digests.get(path)
    else (try records.pairing.pair_of(side, path)).history.seen.on(side)
}

// Finds the pages whose contents have left one path and appeared at another, if no other page of
// the tree has them or had them.
fn find(records: Records, side: Side, tree: Tree) -> Paths {
  claim every from, to in result {
    tree.page(to) is some(page)
      and last_digest(records, side, from) == page.digest
      and tree.page(from)?.digest != page.digest
  }

  last_seen = records.last_survey.on(side).digests
  var had = Map<Digest, List<PagePath>>()
  for path, digest in last_seen {
    invariant every known, paths in had {
      every earlier in paths { last_digest(records, side, earlier) == known }
    }

    had.get_or_insert(digest, []).push(path)
  }

  // A paired page may have been missing for several surveys.
  for _, pair in records.pairing.by_left {
    invariant every known, paths in had {
      every earlier in paths { last_digest(records, side, earlier) == known }
    }

    path = pair.pages.on(side)
    if not last_seen.has(path) { had.get_or_insert(pair.history.seen.on(side), []).push(path) }
  }

  var counts = Map<Digest, Int>()
  for page in tree.pages { counts.increment(page.digest) }
  empty = contents.digest(Contents {})
  Map.of_pairs(tree.pages.filter_map(page => {
    // All empty pages look alike.
    is_distinct = counts[page.digest] == 1 and digests.hash_of(page.digest) != empty
    some([from]) = had.get(page.digest) else return none
    is_moved = is_distinct and tree.page(from)?.digest != page.digest
    if is_moved { (copy from, copy page.path) } else { none }
  }))
}
