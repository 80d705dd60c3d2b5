// Words the differences between two versions of a page.
import ./alignment { Piece, Stretch }
import ./passages { Passage }
import ./versions { Version }

// The lines may have control characters.
pub fn between(before: Version, after: Version) -> List<Text> {
  lines = in_contents(before, after)
  if lines.is_empty() { ["Only its layout has changed."] } else { lines }
}

pub fn in_contents(before: Version, after: Version) -> List<Text> {
  var lines = in_text(before.passages, after.passages)
  elsewhere = in_list("link", before.links, after.links)
    + in_list("picture", before.pictures, after.pictures)
    + in_list("detail", before.details, after.details)
  if not elsewhere.is_empty() { lines += ["Elsewhere:"] + elsewhere }
  lines
}

fn in_text(before: [Passage], after: [Passage]) -> List<Text> {
  var lines = List<Text>(), unchanged_from = 0
  for place in places_in(before, after) {
    unchanged = after[unchanged_from..place.start.after]
    if unchanged.last_where(passage => passage.kind is :heading(_)) is some(heading) {
      lines.push("Under \"{heading.text}\":")
    }

    lines += marked(place, before, after, passage => passage.line())
    unchanged_from = place.end.after
  }

  lines
}

fn in_list(label: Str, before: [Text], after: [Text]) -> List<Text> {
  alignment.places(before.map(text => Piece { text }), after.map(text => Piece { text }))
    .flat_map(place => marked(place, before, after, text => "{label}: {text}"))
}

fn marked<T>(place: Stretch, before: [T], after: [T], line_of: fn(T) -> Text) -> List<Text> {
  place.in_earlier(before).map(item => "- {line_of(item)}")
    + place.in_later(after).map(item => "+ {line_of(item)}")
}

// Wrapping can turn a stamp into text, or back. So passages that differ are compared again with
// their stamps, and left out if they then have all the same words.
fn places_in(before: [Passage], after: [Passage]) -> List<Stretch> {
  places_by(before, after, passage => passage.text).flat_map(place => {
    (went, came) = (place.in_earlier(before), place.in_later(after))
    places_by(went, came, passage => passage.written()).map(inner => {
      Stretch { start: place.start.plus(inner.start), end: place.start.plus(inner.end) }
    })
  })
}

fn places_by(before: [Passage], after: [Passage], text_of: fn(Passage) -> Str) -> List<Stretch> {
  alignment.places(
    before.map(passage => piece_of(passage.kind, text_of(passage))),
    after.map(passage => piece_of(passage.kind, text_of(passage))),
  )
}

fn piece_of(kind: passages.Kind, text: Str) -> Piece {
  Piece {
    text: kind.line(struck_by_word(text)),
    may_join: kind is :running,
    is_heading: kind is :heading(_),
  }
}

// Turns "~~a b~~" into "~~a~~ ~~b~~", so that it has the same words wherever it's split.
fn struck_by_word(text: Str) -> Text {
  parts = text.split_text("~~").list()
  List
    .filled_by(parts.size, at => {
      if at % 2 == 1 and at < parts.size - 1 {
        parts[at].replace(" ", "~~ ~~")
      } else {
        copy parts[at]
      }
    })
    .join("~~")
}
