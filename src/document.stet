// Reads an HTML page down to what a translator would deal with, apart from the menus, scripts and
// footers that a site puts around every page, and the parts that editors have named.
import html
import unicode
import html/appearance
import ./html_tables { Cell, Tables }
import ./ignoring { Ignored }
import ./markup { Markup, Visibility }

// A heading, or a run of text such as a paragraph, a list's item or a table's cell.
pub data Block {
  text: Text = "",  // with its line breaks, until its stamps have been taken out
  heading_level: Int? = none,
  unlinked_text: Text = "",  // the part of the text that isn't in a link
  cell: Cell? = none,
  row: Int? = none,               // the cell's, counted through all of the page's tables
  is_in_paragraph: Bool = false,  // Markdown's code isn't
  is_markdown_table: Bool = false,

  // How many times each byte of the text is struck out, not counting spaces. Empty if none is.
  struck: List<Int> = [],
}

// Something that a page has outside its text.
pub type Extra =
  | detail(Text)  // such as a title, a picture's alt text or a setting
  | dated_detail(Text, without_dates: Text)  // a setting, some of whose lines only date the page
  | idle_detail(Text)  // a setting that only dates it, or a menu's icon, and so isn't contents
  | picture(address: Text?, is_struck: Bool)  // only one that's struck out may have no address

// A page as it was parsed, with its stamps and line breaks. contents.stet takes those out.
pub data Document {
  blocks: List<Block> = [],
  extras: List<Extra> = [],    // in the page's order
  settings: List<Extra> = [],  // those in its front matter
  links: List<Text> = [],
  outer_links: List<Text> = [],  // in the menus and the head, where language switches often are
  redirect: Text? = none,
  // from front matter. It helps to pair the page, but isn't part of its contents
  date: Text? = none,
}

pub fn add_detail(edit extras: List<Extra>, text: Str, is_idle: Bool = false) {
  if text.is_blank() { return }
  extras.push(if is_idle { :idle_detail(tidy(text)) } else { :detail(tidy(text)) })
}

// Where in the page the reader has got to.
type Position {
  has_main: Bool,
  unclosed: Set<Text>,  // Skipping one of these elements would skip the rest of the page.
  depths: Map<Text, Int> = Map(),
  ends_left: Map<Text, Int>,  // the end tags that are still to come
}

const landmarks: List<Text> = [
  "main", "article", "nav", "footer", "script", "style", "template", "title", "svg",
]

// A footer in one of these is about that part of the page, and isn't the site's.
const parts: List<Text> = [
  "section", "aside", "blockquote", "figure", "details", "dialog", "fieldset",
]

fn Position.start_of(tokens: [html.Token], visibility: [Visibility]) -> Position {
  var ends_left = Map<Text, Int>()
  for at, token in tokens {
    if visibility[at] != :shown { continue }
    if token is :end(name) and parts.has(name) { ends_left.increment(name) }
  }

  var end = Position { has_main: false, unclosed: Set(), ends_left }, has_main = false
  for at, token in tokens {
    if visibility[at] != :shown { continue }
    end.pass(token)
    if token is :start(tag) and tag.name == "main" and not end.is_in("template") { has_main = true }
  }

  Position {
    has_main,
    unclosed: Set.of(landmarks.filter(name => end.is_in(name) and name != "main")),
    ends_left,
  }
}

fn Position.pass(edit self, token: html.Token) {
  if token is :start(tag) and (landmarks.has(tag.name) or parts.has(tag.name)) {
    is_own_footer = tag.name == "footer" and not @is_in("footer") and @is_in_part()
    if not is_own_footer and not @unclosed.has(tag.name) { @depths.increment(tag.name) }
  }

  if token is :end(name) {
    if @is_in(name) { @depths[name] -= 1 }
    if edit @ends_left.get(name) is some(left) { left -= 1 }
  }
}

// A part that's never closed doesn't take in the site's footer.
fn Position.is_in_part(self) -> Bool { @ends_left.any((name, left) => left > 0 and @is_in(name)) }

fn Position.is_in(self, element: Str) -> Bool { @depths.get(element) is some(depth) and depth > 0 }

fn Position.is_in_contents(self) -> Bool {
  if ["nav", "script", "style", "template"].any(name => @is_in(name)) { return false }
  if @has_main { @is_in("main") } else { @is_in("article") or not @is_in("footer") }
}

type Reader {
  document: Document = Document {},
  block: Block = Block {},
  is_in_link: Bool = false,
  open_strikes: Int = 0,
  open_paragraphs: Int = 0,
  tables: Tables = Tables.new(),
}

pub fn from_html(source: Str) -> Document {
  from_markup(Markup { tokens: html.tokens(source) }, Ignored {})
}

pub fn from_markup(page: Markup, ignored: Ignored) -> Document {
  visibility = page.visibility(ignored)
  var position = Position.start_of(page.tokens, visibility), reader = Reader {}
  for at, token in page.tokens {
    if visibility[at] != :shown {
      reader.pass_over(token)
      if visibility[at] == :ends_block { reader.end_block() }
      continue
    }

    position.pass(token)
    match token {
      :start(tag) => reader.start(tag, position.is_in_contents())
      :end(name) => reader.end(name, position.is_in_contents())
      // A page's own title is in its head, but an icon's is wherever the icon is.
      :text(text) if position.is_in("title") => add_detail(
        edit reader.document.extras,
        text,
        is_idle: position.is_in("svg") and not position.is_in_contents(),
      )
      :text(text) => if position.is_in_contents() { reader.add_text(text) }
      :comment(_) => {}
    }
  }

  reader.end_block()
  reader.document
}

// All that the reader, or its tables, look at.
pub const attributes_read: List<Text> = [
  "href", "hreflang", "src", "alt", "colspan", "rowspan", "http-equiv", "content",
]

// Returns whether each token can affect the contents, with these names or with none.
pub fn tokens_that_matter(page: Markup, ignored: Ignored) -> List<Bool> {
  var matters = List.filled(page.tokens.size, false)
  views = [page.visibility(Ignored {}), page.visibility(ignored)]
  for visibility in views[..if views[0] == views[1] { 1 } else { 2 }] {
    var position = Position.start_of(page.tokens, visibility)
    for at, token in page.tokens {
      if visibility[at] == :hidden { continue }
      if visibility[at] == :shown { position.pass(token) }
      if position.is_in_contents() or position.matters_anywhere(token) { matters[at] = true }
    }
  }

  matters
}

fn Position.matters_anywhere(self, token: html.Token) -> Bool {
  match token {
    :start(tag) => landmarks.has(tag.name) or parts.has(tag.name) or redirect_of(tag) is not none
    // Others can only end a block, which the end of the menu or the like does anyway.
    :end(name) => landmarks.has(name)
      or parts.has(name)
      or heading_level(name) is not none
      or @is_in("template")
    :text(_) => @is_in("title")
    :comment(_) => false
  }
}

// Nothing inside an ignored part affects the contents, but it may have a language switch.
fn Reader.pass_over(edit self, token: html.Token) {
  if token is :start(tag) and link_of(tag) is some(address) { @document.outer_links.push(address) }
}

fn link_of(tag: html.Tag) -> Str? {
  is_link = tag.name == "a" or (tag.name == "link" and tag.get("hreflang") is not none)
  if is_link { tag.get("href") } else { none }
}

fn Reader.start(edit self, tag: html.Tag, is_in_contents: Bool) {
  if redirect_of(tag) is some(address) { @document.redirect = address }
  if tag.name == "link" and tag.get("hreflang") is none { return }
  if link_of(tag) is some(address) {
    if tag.name == "a" and is_in_contents {
      @document.links.push(address)
      @is_in_link = true
    } else {
      @document.outer_links.push(address)
    }
  }

  if not is_in_contents { return }
  match tag.name {
    "img" => {
      if tag.get("alt") is some(description) { add_detail(edit @document.extras, description) }
      (address, is_struck) = (tag.get("src"), @open_strikes > 0)
      if address is not none or is_struck { @document.extras.push(:picture(address, is_struck)) }
    }
    "iframe" | "video" | "audio" | "source" | "embed" => {
      if tag.get("src") is some(address) { @document.links.push(address) }
    }
    // Striking words out changes what they say, unlike other styles.
    "del" | "s" | "strike" => @open_strikes += 1
    "br" => @add_text("\n")
    else => if appearance.separates_words(tag.name) {
      @end_block()
      @tables.start(tag)
      if tag.name == "p" { @open_paragraphs += 1 }
      if heading_level(tag.name) is some(level) { @block.heading_level = level }
    }
  }
}

fn Reader.end(edit self, name: Str, is_in_contents: Bool) {
  if name == "a" { @is_in_link = false }
  if appearance.separates_words(name) { @end_block() }
  if heading_level(name) is not none { @block.heading_level = none }
  if not is_in_contents { return }
  if name is "del" | "s" | "strike" and @open_strikes > 0 { @open_strikes -= 1 }
  if name == "p" and @open_paragraphs > 0 { @open_paragraphs -= 1 }
  @tables.end(name)
}

fn Reader.add_text(edit self, text: Str) {
  if @open_strikes > 0 or not @block.struck.is_empty() { @mark(text) }
  @block.text.add(text)
  if not @is_in_link { @block.unlinked_text.add(text) }
}

fn Reader.mark(edit self, text: Str) {
  size = size_without_spaces(tidy(text))
  if size == 0 { return }
  if @block.struck.is_empty() {
    @block.struck.grow_by(size_without_spaces(tidy(@block.text)), 0)
  }

  @block.struck.grow_by(size, @open_strikes)
}

pub fn is_space(byte: u8) -> Bool { byte is ' ' | '\n' }

pub fn size_without_spaces(text: Str) -> Size { text.bytes.count(byte => not is_space(byte)) }

fn Reader.end_block(edit self) {
  text = tidy_lines(@block.text)
  if text.is_empty() {
    @block = Block { heading_level: @block.heading_level }
    return
  }

  var block = replace(edit @block, Block {})

  // An accent that a tag kept from its letter may have joined it.
  if not block.struck.is_empty() {
    size = size_without_spaces(text)
    block.struck.grow_to(size, @open_strikes)
    block.struck.truncate(size)
  }

  unlinked_text = tidy(block.unlinked_text)
  (cell, row) = (@tables.cell(), @tables.row())
  is_in_paragraph = @open_paragraphs > 0
  @document.blocks.push(Block { ..block, text, unlinked_text, cell, row, is_in_paragraph })
}

// Evens out spacing, and the two ways that Unicode has to write a letter such as ŵ.
pub fn tidy(text: Str) -> Text {
  spaced = unicode.words(text).join(" ")
  if spaced.is_ascii() { spaced } else { unicode.nfc(spaced) }
}

fn tidy_lines(text: Str) -> Text {
  text.split('\n').map(line => tidy(line)).filter(line => not line.is_empty()).join("\n")
}

fn heading_level(element: Str) -> Int? {
  level = try (try element.strip_prefix("h")).to_int()
  if 1 <= level <= 6 { level } else { none }
}

// Reads a tag such as <meta http-equiv="refresh" content="0; url=/en/">.
fn redirect_of(tag: html.Tag) -> Text? {
  if tag.name != "meta" or not (try tag.get("http-equiv")).equals_no_case_ascii("refresh") {
    return none
  }

  (_, address) = (try tag.get("content")).cut('=')
  copy (try address).trim_chars(ascii_set(" '\""))
}

const picture_extensions: List<Text> = ["jpg", "jpeg", "png", "gif", "webp", "avif", "svg"]

pub fn is_picture(name: Str) -> Bool {
  name.cut_last('.').1 is some(extension) and picture_extensions.has(extension.lower_ascii())
}
