// Carries a page's partner and its history along when the page is moved or renamed.
import ./history { Digest }
import ./pairing { PagePath }
import ./records { Records }
import ./sides { Side }
import ./site { Site, Tree }

pub fn follow(edit records: Records, site: Site) {
  for side in Side.all {
    for (from, to) in find(records, side, site.on(side)) {
      if not records.pairing.rename(side, from, to) { continue }
      edit snapshot = records.last_survey.on(side)
      if snapshot.digests.swap_remove(from) is some(digest) { snapshot.digests[to] = digest }
      if snapshot.stand_ins.swap_remove(from) { snapshot.stand_ins.add(to) }
    }
  }
}

// A page has moved if its contents have left one path and appeared at a new one, and no other page
// of the tree has them or had them.
fn find(records: Records, side: Side, tree: Tree) -> List<(PagePath, PagePath)> {
  last_seen = records.last_survey.on(side).digests
  var had = Map<Digest, List<PagePath>>()
  for path, digest in last_seen { had.get_or_insert(digest, []).push(path) }

  // A paired page may have been missing for several surveys.
  for _, pair in records.pairing.by_left {
    path = pair.pages.on(side)
    if not last_seen.has(path) { had.get_or_insert(pair.history.seen.on(side), []).push(path) }
  }

  var counts = Map<Digest, Int>()
  for page in tree.pages { counts.increment(page.digest) }
  tree.pages.filter_map(page => {
    // All empty pages look alike.
    is_distinct = counts[page.digest] == 1 and page.wording.word_count > 0
    some([from]) = had.get(page.digest) else return none
    is_moved = is_distinct and not last_seen.has(page.path) and not tree.ids.has(from)
    if is_moved { (copy from, copy page.path) } else { none }
  })
}
