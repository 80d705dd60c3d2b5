// Turns the body of a Markdown page into rough HTML. That's only for comparing pages, so emphasis
// and the like stay as they're written, and a table stays a paragraph.
import html

type Converter {
  addresses: Map<Text, Text>,  // from lines such as "[map]: map.html"
  html: Text = "",
  paragraph: Text = "",
  is_in_list: Bool = false,
  item_numbers: Set<Int> = Set(),  // of the numbered items so far
  margins: List<Int> = [],         // where the text of each open item begins, outermost first
  fence: Fence? = none,
  raw_element: Text? = none,  // an open one such as a script, which blank lines don't end
}

data Fence { marks: Text, margin: Int, is_quoted: Bool }

// A line is code if it's indented this far past its margin.
const code_indent = 4

pub fn of(lines: [Str]) -> Text {
  var converter = Converter { addresses: Map.of_pairs(lines.filter_map(definition)) }
  for line in lines {
    if not converter.add_fenced(line) { converter.add_unfenced(line) }
  }

  converter.end_block("p")
  with_comments_closed(converter.html)
}

// A "<!--" that's never closed is only text.
fn with_comments_closed(markup: Str) -> Text {
  var parts = markup.split_text("-->").map(part => copy part)
  parts[parts.size - 1] = parts[parts.size - 1].replace("<!--", "&lt;!--")
  parts.join("-->")
}

// Returns the marks of the fence that `line` opens.
fn fence_marks(line: Str) -> Str? {
  if line.starts_with("~~~") { return line[..line.skip(0, "~")] }
  marks = line[..line.skip(0, "`")]
  if marks.size >= 3 and not line[marks.size..].has('`') { marks } else { none }
}

fn indent_of(line: Str) -> Int {
  var indent = 0
  for byte in line[..line.skip(0, ascii_set(" \t"))].bytes {
    indent += if byte == '\t' { 4 - indent % 4 } else { 1 }
  }

  indent
}

// Takes off the marks of any quotations that `line` is in, up to where code would begin.
fn unquoted(line: Str, margin: Int) -> Str {
  var rest = line
  while indent_of(rest) < margin + code_indent
      and rest.trim_start().strip_prefix(">") is some(inner) {
    rest = inner.trim_prefix(" ")
  }

  rest
}

// A footnote such as "[^1]: Text" looks like a definition but isn't one, and nor is "[Ann]: No."
fn definition(line: Str) -> (Text, Text)? {
  (label, rest) = (try line.trim().strip_prefix("[")).cut_text("]:")
  target = (try rest).trim()
  if label.starts_with("^") or label.has(']') { return none }
  written = try without_title(target)
  if is_one_address(written) and is_address(written) {
    (label_key(label), bare(written))
  } else {
    none
  }
}

fn is_address(word: Str) -> Bool {
  word.find_in(ascii_set("/#<:")) is not none or word.cut_last('.').1?.get(0)?.is_letter() == true
}

fn label_key(label: Str) -> Text { label.words().list().join(" ").lower_ascii() }

fn Converter.add_code(edit self, line: Str) { @html.add("{escaped(line)}\n") }

// Returns false if the line isn't part of fenced code.
fn Converter.add_fenced(edit self, line: Str) -> Bool {
  fence = copy @fence else return false
  code = if fence.is_quoted { unquoted(line, fence.margin) } else { line }
  if fence.is_quoted and code.size == line.size {
    @fence = none
    return false
  }

  // Only a line of nothing but marks closes a fence.
  marks = code.trim()
  is_closing = marks.starts_with(fence.marks)
    and fence_marks(marks) == marks
    and indent_of(code) < fence.margin + code_indent
  if is_closing { @fence = none } else { @add_code(code) }
  true
}

fn Converter.add_unfenced(edit self, line: Str) {
  inner = unquoted(line, @margins.last() else 0)
  indent = indent_of(inner)
  if inner.is_blank() or not @begin_code(inner, indent, is_quoted: inner.size < line.size) {
    @add_line(line, indent)
    @pass_raw_html(inner.trim())
  }
}

// Returns whether `text`, whose words begin at `indent`, is indented code or opens a fence.
fn Converter.begin_code(edit self, text: Str, indent: Int, is_quoted: Bool) -> Bool {
  margin = @margins.last_where(margin => margin <= indent) else 0
  if indent >= margin + code_indent {
    if not @paragraph.is_empty() or @raw_element is not none { return false }
    @add_code(text)
  } else {
    marks = fence_marks(text.trim()) else return false
    @end_block("p")
    @fence = Fence { marks, margin, is_quoted }
  }

  @close_items(indent)
  true
}

fn Converter.close_items(edit self, indent: Int) { @margins.retain(margin => margin <= indent) }

const raw_elements: List<Text> = ["script", "style", "pre", "textarea"]

fn Converter.pass_raw_html(edit self, line: Str) {
  if @raw_element is none and line.strip_prefix("<") is some(tag) {
    name = tag[..tag.skip(0, name_bytes)].lower_ascii()
    if raw_elements.has(name) { @raw_element = name }
  }

  if @raw_element is some(name) and line.lower_ascii().contains("</{name}>") { @raw_element = none }
}

fn Converter.add_line(edit self, indented_line: Str, indent: Int) {
  quoted_line = indented_line.trim_chars(ascii_set(" \t"))
  line = quoted_line[quoted_line.skip(0, ascii_set("> "))..]
  is_indented = indented_line.get(0) is some(' ' | '\t')
  level = line.skip(0, "#")
  if line.is_empty() or definition(line) is not none {
    @end_block("p")
  } else if line.trim_chars("=").is_empty() {
    @end_block("h1")
  } else if line.trim_chars("-").is_empty() {
    @end_block("h2")
    @close_items(indent)
  } else if 1 <= level <= 6 and line[level..].starts_with(" ") {
    @end_block("p")
    @paragraph = line[level..].trim_chars(ascii_set("# "))
    @end_block("h{level}")
    @close_items(indent)
  } else if @begin_item(line, is_indented) is some(item) {
    @end_block("p")
    @is_in_list = true
    @close_items(indent)

    // The item's text begins after the spaces that follow its marker, unless it's code.
    marker_size = line.find_or_end(' ')
    gap = indent_of(line[marker_size..])
    @margins.push(indent + marker_size + if gap > code_indent { 1 } else { gap })
    is_quoted = line.size < quoted_line.size
    if not @begin_code(item, indent + marker_size + gap, is_quoted) { @paragraph = item }
  } else {
    if @paragraph.is_empty() {
      @is_in_list = is_indented
      @close_items(indent)
    }

    @paragraph.add("\n{line}")
  }
}

// Returns the text of the list's item that `line` begins. A reader sees a number that neither
// starts a list at 1 nor carries one on, so that stays in the text. It can't break into a paragraph
// either, since "under 12. Come" may be wrapped before the 12.
fn Converter.begin_item(edit self, line: Str, is_indented: Bool) -> Text? {
  (marker, some(item)) = line.cut(' ') else return none
  if marker is "-" | "*" | "+" { return item }
  digits = marker.skip(0, ascii_set("0123456789"))
  if digits > 2 or marker[digits..] is not "." | ")" { return none }
  number = try marker[..digits].to_int()
  is_between_items = @paragraph.is_empty() or @is_in_list
  if number == 1 or (is_between_items and @item_numbers.has(number - 1)) {
    @item_numbers.add(number)
    return item
  }

  if is_between_items and not is_indented { line } else { none }
}

fn Converter.end_block(edit self, element: Str) {
  if @paragraph.is_empty() { return }
  @html.add("<{element}>{inline_html(@paragraph, @addresses)}</{element}>")
  @paragraph.clear()
}

const special = ascii_set("\\`<![]")

fn inline_html(text: Str, addresses: Map<Text, Text>) -> Text {
  var pieces = List<Text>(), open_brackets = List<Int>(), rest = text
  while rest.find_in(special) is some(at) {
    pieces.push(rest[..at])
    rest = rest[at..]
    if rest.starts_with("[") or rest.starts_with("![") { open_brackets.push(pieces.size) }
    if rest.starts_with("]") and open_brackets.pop() is some(open) {
      plain_label = if pieces.size == open + 2 { pieces[open + 1][..] } else { "" }
      if link_target(rest[1..], plain_label, addresses) is some((address, size)) {
        label = pieces[open + 1..].join("")
        is_picture = pieces[open] == "!["
        pieces.truncate(open)
        pieces.push(
          if is_picture { picture_html(address, label) } else { link_html(address, label) }
        )
        rest = rest[1 + size..]
        continue
      }
    }

    (piece, size) = next_piece(rest)
    pieces.push(piece)
    rest = rest[size..]
  }

  pieces.join("") + rest
}

// Returns the address of the link whose label ends just before `rest`, and how much of `rest` it
// takes up.
fn link_target(rest: Str, label: Str, addresses: Map<Text, Text>) -> (Text, Int)? {
  if rest.starts_with("(") {
    end = try closing_parenthesis(rest)
    return (bare(try without_title(rest[1..end].replace("\n", " ").trim())), end + 1)
  }

  end = if rest.starts_with("[") { try rest.find(']') } else { -1 }
  name = if end > 1 { rest[1..end] } else { label }
  (copy try addresses.get(label_key(name)), end + 1)
}

// As in other Markdown readers. Without it, each unclosed link would be read to the paragraph's
// end.
const most_nested_parentheses = 32

fn closing_parenthesis(text: Str) -> Int? {
  var depth = 0
  for at, byte in text.bytes {
    if byte == '(' { depth += 1 }
    if byte == ')' { depth -= 1 }
    if depth == 0 { return at }
    if depth > most_nested_parentheses { break }
  }

  none
}

// Leaves out the title from `map.html "The map"`. Returns none for `who said "yes"`, which is text.
fn without_title(target: Str) -> Str? {
  (before, some(quoted)) = target.cut_text(" \"") else return target
  title = try quoted.strip_suffix("\"")
  address = before.trim()
  if is_one_address(address) and not title.replace("\\\"", "").has('"') { address } else { none }
}

// It can only have spaces in angle brackets, or in a site generator's "{{ site.url }}".
fn is_one_address(text: Str) -> Bool {
  if text.starts_with("<") { return text.find('>') == text.size - 1 }
  after_template = if text.starts_with("\{\{") { text.cut_text("}}").1 else text } else { text }
  after_template.words().count() <= 1
}

fn bare(address: Str) -> Text { copy address.trim_chars(ascii_set(" <>")) }

// Returns the HTML for what a special character begins, and how much of `rest` that takes up.
fn next_piece(rest: Str) -> (Text, Int) {
  if rest.starts_with("![") { return ("![", 2) }
  if rest[0] == '\\' and rest.get(1) is some(next) and special.has(next) {
    return (escaped(rest[1..2]), 2)
  }

  if rest[0] == '`' {
    ticks = rest.skip(0, "`")
    size = rest[ticks..].find_bytes(rest[..ticks]) else return (copy rest[..ticks], ticks)
    return (escaped(rest[ticks..ticks + size]), size + 2 * ticks)
  }

  if rest.starts_with("<!--") { return ("<!--", 4) }
  if rest[0] == '<' and rest[1..].find_in(ascii_set("<>")) is some(size) and rest[1 + size] == '>' {
    end = 1 + size
    inside = rest[1..end]
    if inside.contains("://") and not inside.has(' ') {
      return (link_html(inside, inside), end + 1)
    }

    if is_tag(rest[..end + 1]) { return (copy rest[..end + 1], end + 1) }
  }

  (escaped(rest[..1]), 1)
}

const name_bytes = ascii_set_where(c => c is 'a'..='z' | 'A'..='Z' | '0'..='9' | '-')

// "<b>" and "<img src=a.jpg>" are tags, but "<under 12>" is text.
fn is_tag(bracketed: Str) -> Bool {
  name = bracketed[1..].trim_prefix("/")
  end = name.skip(0, name_bytes)
  if not name[0].is_letter() or name[end] is not '>' | ' ' | '\n' | '/' { return false }
  some(:start(tag)) = html.tokens(bracketed).first() else return true
  tag.attributes.all(((attribute, _)) => attribute.get(0) is some('a'..='z' | '_' | ':'))
}

fn link_html(address: Str, label: Str) -> Text { "<a href=\"{escaped(address)}\">{label}</a>" }

fn picture_html(address: Str, description: Str) -> Text {
  "<img src=\"{escaped(address)}\" alt=\"{escaped(description)}\">"
}

fn escaped(text: Str) -> Text { text.replace("<", "&lt;").replace("\"", "&quot;") }
