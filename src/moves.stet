// Carries a page's partner and its history along when the page is moved or renamed.
import ./contents
import ./document { Document }
import ./history { Digest }
import ./ignoring
import ./pairing { PagePath, Pairing }
import ./records { Records }
import ./sides { Both, Side }
import ./site { Site, Tree, has_both }

// Each page has the path that it had, or has left that for one that the site has now.
pub spec fn may_become(site: Site, was: Both<PagePath>, now: Both<PagePath>) -> Bool {
  every side: Side {
    now.on(side) == was.on(side)
      or (not site.on(side).ids.has(was.on(side)) and site.on(side).ids.has(now.on(side)))
  }
}

// Every pair and rejection of `earlier` is still there, though perhaps under new paths.
pub spec fn carries(site: Site, earlier: Pairing, now: Pairing) -> Bool {
  (every _, was in earlier.by_left {
    any _, pair in now.by_left {
      may_become(site, was.pages, pair.pages)
        and pair.standing == was.standing
        and pair.history == was.history
    }
  })
    and every was in earlier.rejected {
      any pages in now.rejected { may_become(site, was, pages) }
    }
}

// What's known of a paired page that's still where it was is left alone.
spec fn leaves_present(site: Site, earlier: Records, now: Records) -> Bool {
  every left, was in earlier.pairing.by_left {
    if has_both(site, was.pages) {
      now.pairing.by_left.get(left) == was and every side: Side {
        path = was.pages.on(side)
        now.last_survey.on(side).digests.get(path) == earlier.last_survey.on(side).digests.get(path)
          and identical(
            now.last_survey.on(side).digests_with_stamps,
            earlier.last_survey.on(side).digests_with_stamps,
          )
      }
    }
  }
}

pub fn follow(edit records: Records, site: Site) {
  claim carries(site, old records.pairing, records.pairing) and records.trees == old records.trees
  claim leaves_present(site, old records, records)

  for side in Side.all {
    invariant carries(site, old records.pairing, records.pairing)
      and records.trees == old records.trees

    found = find(records, side, site.on(side))
    moved = Map.of_pairs(found)
    records.parted.rename(side, moved)
    records.leads.rename(side, moved)
    for (from, to) in found {
      invariant carries(site, old records.pairing, records.pairing)
        and records.trees == old records.trees
      invariant leaves_present(site, old records, records)

      follow_one(edit records, site, side, from, to)
    }
  }
}

fn follow_one(edit records: Records, site: Site, side: Side, from: PagePath, to: PagePath) {
  proved require not site.on(side).ids.has(from) and site.on(side).ids.has(to)
  claim carries(site, old records.pairing, records.pairing) and records.trees == old records.trees
  claim leaves_present(site, old records, records)

  if not records.pairing.rename(side, from, to) { return }
  edit snapshot = records.last_survey.on(side)
  if snapshot.digests.swap_remove(from) is some(digest) { snapshot.digests[to] = digest }
  if snapshot.stand_ins.swap_remove(from) { snapshot.stand_ins.add(to) }
}

spec fn last_digest(records: Records, side: Side, path: PagePath) -> Digest? {
  records.last_survey.on(side).digests.get(path)
    else (try records.pairing.pair_of(side, path)).history.seen.on(side)
}

// A page has moved if its contents have left one path and appeared at a new one, and no other page
// of the tree has them or had them.
fn find(records: Records, side: Side, tree: Tree) -> List<(PagePath, PagePath)> {
  claim every (from, to) in result {
    not tree.ids.has(from)
      and tree.page(to) is some(page)
      and last_digest(records, side, from) == page.digest
  }

  last_seen = records.last_survey.on(side).digests
  var had = Map<Digest, List<PagePath>>()
  for path, digest in last_seen {
    invariant every known, paths in had {
      every earlier in paths { last_digest(records, side, earlier) == known }
    }

    had.get_or_insert(digest, []).push(path)
  }

  // A paired page may have been missing for several surveys.
  for _, pair in records.pairing.by_left {
    invariant every known, paths in had {
      every earlier in paths { last_digest(records, side, earlier) == known }
    }

    path = pair.pages.on(side)
    if not last_seen.has(path) { had.get_or_insert(pair.history.seen.on(side), []).push(path) }
  }

  var counts = Map<Digest, Int>()
  for page in tree.pages { counts.increment(page.digest) }
  empty = contents.digest(Document {})
  tree.pages.filter_map(page => {
    // All empty pages look alike.
    is_distinct = counts[page.digest] == 1 and ignoring.unmarked(page.digest) != empty
    some([from]) = had.get(page.digest) else return none
    is_moved = is_distinct and not last_seen.has(page.path) and not tree.ids.has(from)
    if is_moved { (copy from, copy page.path) } else { none }
  })
}
