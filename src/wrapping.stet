// Keeps fresh wrapping from counting as a change. A stamp may begin a line, so wrapping alone can
// turn words into a stamp or back, and give the page another digest. Unlike renewal.stet, this
// renews only the version that was last surveyed, and needs nothing read again.
import ./digests { Digest }
import ./pairing { PagePath, Pair, Snapshot }
import ./records { Records }
import ./revisions
import ./sides { Side }
import ./site { Site, Tree }

// Returns the page's digest if that's new, though its words are all the same, stamps included.
pub spec fn rewrapped(last: Snapshot, tree: Tree, path: PagePath) -> Digest? {
  page = try tree.page(path)
  digest = try last.digests.get(path)
  has_same_words = (last.full_digests.get(path) else digest) == (page.full_digest else page.digest)
  if has_same_words and digest != page.digest { page.digest } else { none }
}

// If a page has all the same words as at the last survey, stamps included, the records are made to
// know it by its present digest.
pub fn follow(edit records: Records, site: Site) {
  claim records.pairing.keeps_decisions(old records.pairing) and records.trees == old records.trees
  claim every left, was in old records.pairing.by_left {
    on_left = rewrapped(old records.last_survey.left, site.left, was.pages.left)
    on_right = rewrapped(old records.last_survey.right, site.right, was.pages.right)
    records.pairing.by_left.get(left) is some(pair)
      and pair.pages == was.pages
      and pair.standing == was.standing
      // No real change is hidden, since the other pairs are left alone.
      and (if on_left is none and on_right is none { pair == was })
      and pair.history.seen.left == (on_left else was.history.seen.left)
      and pair.history.seen.right == (on_right else was.history.seen.right)
      and pair.history.stands_as(was.history)
  }

  follow_on(:left, edit records, site.left)
  follow_on(:right, edit records, site.right)
}

spec fn followed(was: Pair, side: Side, last: Snapshot, tree: Tree) -> Pair {
  digest = rewrapped(last, tree, was.pages.on(side)) else return was
  Pair { ..was, history: was.history.with_digest(side, digest) }
}

fn follow_on(side: Side, edit records: Records, tree: Tree) {
  spec last = old records.last_survey.on(side)
  claim records.pairing.keeps_decisions(old records.pairing) and records.trees == old records.trees
  claim identical(records.last_survey.on(side.other()), (old records.last_survey).on(side.other()))
  claim every left, was in old records.pairing.by_left {
    records.pairing.by_left.get(left) == followed(was, side, last, tree)
  }

  var new_digests = Map<PagePath, Digest>()
  for at, page in tree.pages {
    invariant records.pairing.keeps_decisions(old records.pairing)
      and records.trees == old records.trees
    invariant identical(
      records.last_survey.on(side.other()),
      (old records.last_survey).on(side.other()),
    )
    invariant identical(records.last_survey.on(side).full_digests, last.full_digests)
    invariant every path, id in tree.ids {
      id < at or records.last_survey.on(side).digests.get(path) == last.digests.get(path)
    }

    invariant every left, was in old records.pairing.by_left {
      is_done = tree.ids.get(was.pages.on(side)) is some(id) and id < at
      records.pairing.by_left.get(left)
        == if is_done { followed(was, side, last, tree) } else { was }
    }

    edit snapshot = records.last_survey.on(side)
    if snapshot.digests.get(page.path) == page.digest { continue }
    surveyed = snapshot.fingerprint(page.path) else continue
    if not surveyed.has_same_words(page.fingerprint()) { continue }
    snapshot.digests[page.path] = page.digest
    records.pairing.replace_digest(side, page.path, page.digest)
    new_digests[page.path] = page.digest
  }

  revisions.apply(edit records, :rewrapped(side, new_digests))
}
