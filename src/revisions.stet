// Besides their pairs, the records keep histories in `parted`, `masked` and `leads`. This is the
// one place that tells all of those when a page gets a new path, or a version a new digest. The
// pairs and the last survey are left to the callers, whose claims are about them.
import ./digests { Digest }
import ./pairing { NewDigestsByPage, PagePath, Pair }
import ./records { Records }
import ./sides { Both, Side }

pub type Revision =
  | moved(Side, new_paths: read Map<PagePath, PagePath>)      // by their old ones
  | rewrapped(Side, new_digests: read Map<PagePath, Digest>)  // for the versions last surveyed
  | renewed(read NewDigestsByPage)

// This has to come before the last survey's digests are renewed.
pub fn apply(edit records: Records, revision: Revision) {
  revise(edit records.parted.pairs, revision)
  revise(edit records.masked.pairs, revision)
  match revision {
    :moved(side, new_paths) => records.leads.rename(side, new_paths)
    // A lead only has the digest of the version that its page has changed from, and never the last.
    :rewrapped(_, _) => {}
    :renewed(new) => records.leads.reread(new, records.last_survey)
  }
}

fn revise(edit pairs: Map<Both<PagePath>, Pair>, revision: Revision) {
  match revision {
    :moved(side, new_paths) => pairs = Map.of_pairs(pairs.map((pages, pair) => {
      path = new_paths.get(pages.on(side)) else pages.on(side)
      renamed = sides.facing(side, copy path, copy pages.on(side.other()))
      (renamed, Pair { ..pair, pages: renamed })
    }))
    :rewrapped(side, new_digests) => for pages, edit pair in pairs {
      if new_digests.get(pages.on(side)) is some(digest) {
        pair.history = pair.history.with_digest(side, digest)
      }
    }
    :renewed(new) => for _, edit pair in pairs { pair = pair.reread(new) }
  }
}
