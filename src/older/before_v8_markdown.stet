// Releases before v8 kept a Markdown page's text with its rows' padding, and with a detail for each
// line of its front matter. This reads a page as they did, and lets their text be compared with a
// later version's, apart from formatting.
import ../contents { Source }
import ../differences
import ../document { Document }
import ../front_matter { FrontMatter, Setting }
import ../ignoring { Ignored }
import ../markdown
import ../markdown_tables
import ../passages { Passage }
import ../versions { Version }

// Reads a page as those releases did, when its formatting was contents.
pub fn read(source: Str) -> Document {
  markdown.read_with(source, front => {
    front.lines.filter(line => not line.is_blank()).map(line => Setting { line })
  })
}

// Returns none for HTML, which they read as it's read today.
pub fn parse(source: Source) -> Document? {
  match source {
    :html(_) => none
    :markdown(_, written) => read(written)
    :symbolic_link(_) => source.parse(Ignored {})
  }
}

// Returns the two versions for `changes` to compare.
pub fn to_compare(earlier: Version, later: Version, are_both_older: Bool) -> (Version, Version) {
  updated = if are_both_older { earlier } else { with_settings_of(later, earlier) }
  (with_even_rows(updated), with_even_rows(later))
}

// A page of the site, with the details and pictures that those releases would have kept for it.
pub type Readings { present: Version, details: List<Text>, pictures: List<Text> }

pub fn Readings.of(by_older_rules: Document, source: Source) -> Readings {
  Version { details, pictures, .. } = Version.of(:markdown, by_older_rules)
  Readings { present: Version.to_keep(source, Ignored {}), details, pictures }
}

pub fn Readings.says_same_as(self, earlier: Version) -> Bool {
  has_same_settings = earlier.details == @details and earlier.pictures == @pictures
  updated = if has_same_settings {
    Version { ..earlier, details: @present.details, pictures: @present.pictures }
  } else {
    with_settings_of(@present, earlier)
  }

  differences.in_contents(with_even_rows(updated), with_even_rows(@present)).is_empty()
}

// There's no telling which of its passages are rows, so both versions have all their bars evened.
fn with_even_rows(version: Version) -> Version {
  passages = version.passages.map(passage => {
    line = passage.as_padded else passage.text
    if not line.has('|') { return copy passage }
    with_stamps = passage.with_stamps.map(text => markdown_tables.padded(text))
    Passage { kind: passage.kind, text: markdown_tables.padded(line), with_stamps, as_padded: line }
  })

  Version { ..version, passages }
}

// Gives `earlier` each of the later version's settings that it has the lines for, and no comments.
fn with_settings_of(later: Version, earlier: Version) -> Version {
  (had, has) = (Set.of(earlier.details), Set.of(later.details))
  new = later.details.filter(detail => not had.has(detail))
  lines = earlier.details.map(text => Line.of(text))
  var updated = Version { ..earlier, details: [] }, at = 0, is_in_block = false
  while at < lines.size {
    line = lines[at]
    if has.has(line.text) {
      updated.details.push(line.text)
      (at, is_in_block) = (at + 1, false)
    } else if new.first_where(detail => lines_in(detail, lines[at..]) is not none) is some(detail) {
      updated.details.push(detail)
      (at, is_in_block) =
        (at + (lines_in(detail, lines[at..]) else panic("it was just found")), false)
    } else {
      if is_in_block {
        updated.details.push(line.text)
      } else {
        add_changed(edit updated, line, later)
      }

      if line.text.contains(": >") or line.text.contains(": |") { is_in_block = true }
      at += 1
    }
  }

  updated
}

// `bare` is how the line is read today, if it's on its own.
data Line { text: Text, bare: Text }

// Indents and opening quotes weren't kept, so "#412" may have been part of a value. "# A note" and
// "#draft: true" are taken not to be.
fn Line.of(text: Str) -> Line {
  is_comment = text.starts_with("#") and (text == "#" or text.contains("# ") or text.contains(": "))
  if is_comment { return Line { text, bare: "" } }
  end = text.find_bytes("\" #") else text.find_bytes("' #") else text.find_bytes(" # ")
  kept = text[..end else text.size]
  if kept.has('#') { return Line { text, bare: kept } }
  settings = FrontMatter { lines: [kept], is_toml: false }.settings()
  Line { text, bare: settings.first()?.line else "" }
}

// Its comment may have kept a picture or a date from being recognized.
fn add_changed(edit version: Version, line: Line, later: Version) {
  if line.bare.is_empty() { return }
  settings = markdown.read("---\n{line.bare}\n---").settings
  if settings is [:picture(some(picture), _)] and line.text.has('#') {
    version.pictures.insert(
      min(later.pictures.find(picture) else 0, version.pictures.size),
      picture,
    )
  } else if settings is not [:idle_detail(_)] {
    version.details.push(line.text)
  }
}

// What may have been lost or gained at either end of a line.
const joints = ascii_set(" \"'\\,")

// Returns how many of the first `lines` make up the detail.
fn lines_in(detail: Str, lines: [Line]) -> Int? {
  var rest = detail
  for at, line in lines {
    if at > 0
        and rest.trim_chars(joints).is_empty()
        and not line.text.trim_chars(joints).is_empty() {
      return at
    }

    if at == 0 and line.bare.is_empty() { return none }
    rest = try (after(rest, line.text) else after(rest, line.bare))
  }

  if rest.trim_chars(joints).is_empty() { lines.size } else { none }
}

// Any line with a colon was taken for a key and a value.
fn after(text: Str, line: Str) -> Str? {
  from text

  (rest, start) = (text.trim_start_chars(joints), line.trim_chars(joints))
  if rest.strip_prefix(start) is some(left) { return left }
  ((key, value), (own_key, own_value)) =
    (try front_matter.key_and_value(rest), try front_matter.key_and_value(start))
  if document.tidy(key) == document.tidy(own_key) { value.strip_prefix(own_value) } else { none }
}
