// Records from before v7 have an HTML page's text without its markup, so no part can be taken out
// of it. It has to be compared with the whole of the later page.
import ../alignment { Piece, Stretch }
import ../ignoring { Ignored }
import ../versions { Version }

// Returns the two versions to compare. The earlier one gets the later one's numbers wherever that
// has the same line in an ignored part, so that a new issue number isn't shown.
pub fn to_compare(earlier: Version, later: Version, ignored: Ignored) -> (Version, Version) {
  (whole, shown) = (later.to_show(Ignored {}), later.to_show(ignored))
  updated = Version {
    passages: renumbered(earlier.passages, whole.passages, shown.passages, item => item.line()),
    links: renumbered(earlier.links, whole.links, shown.links, item => copy item),
    pictures: renumbered(earlier.pictures, whole.pictures, shown.pictures, item => copy item),
    details: renumbered(earlier.details, whole.details, shown.details, item => copy item),
  }

  (updated, whole)
}

fn renumbered<T: Copy>(earlier: [T], whole: [T], shown: [T], line_of: fn(T) -> Text) -> List<T> {
  var is_ignored = List.filled(whole.size, false), updated = copy earlier
  for place in places(whole, shown, line_of) {
    if not place.in_later(shown).is_empty() { continue }
    for at in place.start.before..place.end.before { is_ignored[at] = true }
  }

  for place in places(earlier, whole, line_of) {
    (went, came) = (place.in_earlier(earlier), place.in_later(whole))
    if went.size != came.size { continue }
    for at, item in came {
      if is_ignored[place.start.after + at]
          and words_of(line_of(item)) == words_of(line_of(went[at])) {
        updated[place.start.before + at] = item
      }
    }
  }

  updated
}

fn places<T>(before: [T], after: [T], line_of: fn(T) -> Text) -> List<Stretch> {
  alignment.places(
    before.map(item => Piece { text: line_of(item) }),
    after.map(item => Piece { text: line_of(item) }),
  )
}

fn words_of(line: Str) -> List<u8> { line.bytes.filter(byte => not byte.is_digit()) }
