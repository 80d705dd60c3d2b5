// Says what counts as a page's contents, and so what counts as a change.
import codec
import sha256
import ./digests { Digest, Fingerprint }
import ./document { Block, Document, Extra, is_space }
import ./html_tables { Cell }
import ./ignoring { Ignored }
import ./markdown
import ./markdown_tables
import ./markup { Markup }
import ./stamps

pub type Format = html | markdown

// Returns none if the file isn't a page.
pub fn format_of(name: Str) -> Format? {
  match (try name.cut_last('.').1).lower_ascii() {
    "html" | "htm" => :html
    "md" | "markdown" => :markdown
    else => none
  }
}

// A page that can be read with any names. Only HTML has parts to ignore.
pub type Source =
  | html(Markup)
  | markdown(Document, written: Text)
  // an address in the other tree. It's read as a page that redirects there
  | symbolic_link(to: Text)

pub fn Source.of(format: Format, bytes: [u8]) -> Source {
  match format {
    :html => :html(Markup.of(decode(bytes)))
    :markdown => {
      written = decode(bytes)
      :markdown(markdown.read(written), written)
    }
  }
}

pub fn Source.parse(self, ignored: Ignored) -> Document {
  match self {
    :html(page) => document.from_markup(page, ignored)
    :markdown(page, _) => page
    :symbolic_link(address) => Document { redirect: address }
  }
}

// A page without its stamps and line breaks, and with its tables evened out. Front matter's details
// and pictures come after the others. The last three fields aren't in its digest.
pub data Contents {
  blocks: List<Block> = [],
  details: List<Text> = [],
  pictures: List<Text> = [],
  links: List<Text> = [],
  redirect: Text? = none,
  outer_links: List<Text> = [],
  date: Text? = none,
  full_digest: Digest? = none,  // with all that was taken out, if anything was. See Fingerprint
}

pub fn of(take parsed: Document) -> Contents {
  Document { blocks, extras, settings, links, outer_links, redirect, date } = take parsed
  var all_extras = extras
  all_extras.append(settings)
  pictures =
    all_extras.filter_map(extra => if extra is :picture(address, _) { copy address } else { none })
  var page = Contents { blocks, pictures, links, redirect, outer_links, date }
  for edit block in page.blocks {
    if block.is_markdown_table { block = markdown_tables.evened(block) }
  }

  texts = page.blocks.map(block => stamps.without_stamps(block.text))
  strikes = page.blocks.map(block => struck_without_stamps(block))
  has_stamps = texts.sum(text => text.size) < page.blocks.sum(block => block.text.size)
  if has_stamps or all_extras.any(extra => extra is :idle_detail(_) | :dated_detail(_, _)) {
    for edit block in page.blocks { block.text = block.text.replace("\n", " ") }
    page.details = details_in(all_extras, is_full: true)
    page.full_digest = digest(page)
  }

  for at, text in take texts { page.blocks[at].text = text }
  for at, struck in take strikes { page.blocks[at].struck = struck }
  page.blocks.retain(block => not block.text.is_empty())
  page.details = details_in(all_extras, is_full: false)
  page
}

fn details_in(extras: [Extra], is_full: Bool) -> List<Text> {
  var details = List<Text>(), picture_count = 0
  for extra in extras {
    match extra {
      :detail(text) => details.push(text)
      :dated_detail(text, without_dates) => details.push(if is_full { text } else { without_dates })
      :idle_detail(text) => if is_full { details.push(text) }
      :picture(address, is_struck) => {
        if address is not none { picture_count += 1 }

        // This is how saved digests have a strike. Its number is also a clue to the page's partner.
        if is_struck { details.push("struck: {picture_count}") }
      }
    }
  }

  details
}

fn struck_without_stamps(block: Block) -> List<Int> {
  if block.struck.is_empty() { return [] }
  in_stamp = stamps.in_stamps(block.text)
  var kept = List<Int>(), next = 0
  for at, byte in block.text.bytes {
    if is_space(byte) { continue }
    if not in_stamp[at] { kept.push(block.struck[next]) }
    next += 1
  }

  kept
}

// Old pages are often in Latin-1. Replacing their bad bytes would hide a change from â to ê.
fn decode(bytes: [u8]) -> Text {
  if bytes.utf8() is some(text) { return text }
  var text = ""
  for byte in bytes { text.push_char(Char(byte)) }
  text
}

// `mark` is for the names that the page was read with.
pub fn fingerprint(page: Contents, mark: Str) -> Fingerprint {
  Fingerprint { digest: digest(page), full: page.full_digest }.with_mark(mark)
}

// Digests are saved. A change to what goes into them makes a page look edited, which can clear a
// change that's waiting for its translator. To leave something out without that, keep it in
// the full digest, or see older/before_v8.stet.
pub fn digest(page: Contents) -> Digest {
  var hash = sha256.Sha256.new()
  var cell: Cell? = none
  for block in page.blocks {
    if block.cell != cell { hash.add("\ncell {block.cell?.key() else "none"}\n") }
    cell = block.cell
    if block.heading_level is some(level) { hash.add("\n{level} ") }
    if block.struck.is_empty() { hash.add(block.text) } else { hash.add(with_strikes(block)) }
    hash.add(if block.heading_level is none { " " } else { "\n" })
  }

  for detail in page.details { hash.add("\ndetail {detail}") }
  for link in page.links { hash.add("\nlink {link}") }
  for picture in page.pictures { hash.add("\npicture {without_query(picture)}") }
  if page.redirect is some(address) { hash.add("\nredirect {address}") }
  codec.hex(hash.digest()[..16])
}

// Site generators add a query, such as ?v=20260503, at each build.
pub fn without_query(picture: Str) -> Str { picture.cut('?').0 }

// Marks each byte that's struck out, with one that UTF-8 never has.
fn with_strikes(block: Block) -> List<u8> {
  var marked = List<u8>(), next = 0
  for byte in block.text.bytes {
    marked.push(byte)
    if is_space(byte) { continue }
    if block.struck[next] > 0 { marked.extend(concat([[0xff], "{block.struck[next]} "])) }
    next += 1
  }

  marked
}
