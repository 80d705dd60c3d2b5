// Records that any release saved still open. This folder has the code that's only for those of
// earlier releases, and it does nothing to records that are up to date. A module called before_vN
// is for the records of every release before vN. In order, the releases were the first to save:
//
// v1  Pairs, rejections, and each page's digest.
// v2  Digests with stamps. Earlier records need no code for that.
// v3  When each pair was last a translation. Earlier records have no `knows_translations`.
// v4  Parted pairs. Earlier records need no code for that.
// v5  Which changes are waiting, and each page's lead. Earlier records have no `knows_changes` and
//     no `leads`.
// v6  Pages' text. Earlier records need no code for that.
// v7  Names to ignore, and HTML pages' markup. An earlier version's text has no `html`.
// v8  Markdown's digests and text without its formatting, which pairs are guesses, masked pairs,
//     and copies under a note as stand-ins. Earlier records have no `has_older_rules`, which is
//     read as `is_before_v8`. This is the present release.
import ../digests
import ../records { Records }
import ../texts { Key }
import ../versions { Version }
import ./before_v7
import ./before_v8
import ./before_v8_markdown

// Returns two kept versions of a page in a form that can be compared, or none if they need nothing
// done for an earlier release.
pub fn to_compare(
  records: Records,
  earlier: Key,
  before: Version,
  latest: Key,
  after: Version,
) -> (Version, Version)? {
  if before.html is not none { return none }
  if before_v8.has_formatting(records, earlier) and after.html is none {
    return before_v8_markdown.to_compare(
      before,
      after,
      are_both_older: before_v8.has_formatting(records, latest),
    )
  }

  // Text without markup is only in the way once the names have changed.
  if digests.mark_of(earlier.digest) != records.ignored.mark() {
    return before_v7.to_compare(before, after, records.ignored)
  }

  none
}
