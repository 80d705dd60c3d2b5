// Says what counts as a page's contents, and so what counts as a change.
import codec
import sha256
import ./document { Document }
import ./history { Digest }
import ./markdown
import ./stamps
import ./tables { Cell }

pub type Format = html | markdown

// Returns none if the file isn't a page.
pub fn format_of(name: Str) -> Format? {
  match (try name.cut_last('.').1).lower_ascii() {
    "html" | "htm" => :html
    "md" | "markdown" => :markdown
    else => none
  }
}

pub fn read(format: Format, bytes: [u8]) -> Document {
  var page = match format {
    :html => document.from_html(decode(bytes))
    :markdown => markdown.read(decode(bytes))
  }

  texts = page.blocks.map(block => stamps.without_stamps(block.text))
  has_stamps = texts.sum(text => text.size) < page.blocks.sum(block => block.text.size)
  if has_stamps or not page.idle_details.is_empty() {
    for edit block in page.blocks { block.text = block.text.replace("\n", " ") }
    page.digest_with_stamps = digest(page)
  }

  for at, text in take texts { page.blocks[at].text = text }
  page.blocks.retain(block => not block.text.is_empty())
  for at in reverse 0..page.details.size {
    if page.idle_details.swap_remove(at) { _ = page.details.remove(at) }
  }

  page
}

// Old pages are often in Latin-1. Replacing their bad bytes would hide a change from â to ê.
fn decode(bytes: [u8]) -> Text {
  if bytes.utf8() is some(text) { return text }
  var text = ""
  for byte in bytes { text.push_char(Char(byte)) }
  text
}

// Digests are saved. A change to what goes into them makes a page look edited, which can clear a
// change that's waiting for its translator. To leave something out without that, keep it in
// `digest_with_stamps`.
pub fn digest(page: Document) -> Digest {
  var hash = sha256.Sha256.new()
  var cell: Cell? = none
  for block in page.blocks {
    if block.cell != cell { hash.add("\ncell {block.cell?.key() else "none"}\n") }
    cell = block.cell
    hash.add(
      if block.heading_level is some(level) { "\n{level} {block.text}\n" } else { "{block.text} " }
    )
  }

  for detail in page.details { hash.add("\ndetail {detail}") }
  for link in page.links { hash.add("\nlink {link}") }

  // Site generators add a query, such as ?v=20260503, at each build.
  for picture in page.pictures { hash.add("\npicture {picture.cut('?').0}") }
  if page.redirect is some(address) { hash.add("\nredirect {address}") }
  codec.hex(hash.digest()[..16])
}
