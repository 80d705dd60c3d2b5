// Gives new digests to the versions that the records know, when the site's pages are no longer read
// in the way that made those. rereading.stet finds them for new names, and older/before_v8.stet for
// an upgrade.
import cores
import ./addresses { Place }
import ./digests { Digest, Fingerprint }
import ./history { NewDigests }
import ./pairing { NewDigestsByPage, PagePath }
import ./records { Records }
import ./revisions
import ./sides { Both, Side }
import ./texts { Entry, Key }
import ./versions { Version }

// A page of the site, with its present digest, and the fingerprints that it has if it's read in the
// earlier ways. `reading` is whatever else is wanted of the page, for the few that need more.
pub data Alias<T> { digest: Digest, fingerprints: List<Fingerprint>, reading: T? }

// Whether the page is this version, even if it has been wrapped afresh.
pub fn Alias.matches(self, version: Fingerprint) -> Bool {
  @fingerprints.any(own => own.digest == version.digest or own.has_same_words(version))
}

// The new digests. `entries` has the text for those that no page of the site has.
pub data Renewal {
  new: NewDigestsByPage = Both { left: Map(), right: Map() },
  entries: List<Entry> = [],
  has_flagged_digests: Bool = false,  // some of them are flagged
}

pub spec fn Renewal.is_empty(self) -> Bool {
  @new.left.is_empty() and @new.right.is_empty() and not @has_flagged_digests
}

pub fn Renewal.add(edit self, key: Key, digest: Digest) {
  @new.on(key.page.side).get_or_insert(key.page.path, NewDigests {}).by_old[key.digest] = digest
}

// Returns what `judge` makes of each version's text, or of its lack. Each core has just one shelf
// of text in memory at a time.
pub fn judge_kept<T: Copy + Owned>(
  folder: Path,
  keys: [Key],
  judge: fn(Key, read Version?) -> T?,
) -> List<T> {
  shelves = keys.group_by(key => texts.shelf_for(key.digest)).values()
  by_shelf = cores.map(shelves, on_shelf => {
    kept = texts.find(folder, on_shelf)
    on_shelf.filter_map(key => judge(key, kept.get(key)))
  })

  var results = List<T>()
  for on_shelf in take by_shelf { results.append(on_shelf) }
  results
}

// Makes the records know each version by its new digest.
pub fn apply(edit records: Records, new: NewDigestsByPage) {
  claim records.pairing.keeps_decisions(old records.pairing)
  claim every left: PagePath {
    records.pairing.by_left.get(left)
      == (old records.pairing).by_left.get(left).map(was => was.reread(new))
  }

  records.pairing.reread(new)
  revisions.apply(edit records, :renewed(new))
  for side in Side.all {
    for path, edit digest in records.last_survey.on(side).digests {
      if new.on(side).get(path) is some(own) { digest = own.of(digest) }
    }
  }
}
