// Reads the YAML or TOML front matter of a Markdown page. First each setting is put on one line,
// without its comments, so that it reads the same however it's wrapped. What isn't valid in either
// language is kept as it is. Then each is taken for a detail, a picture, a redirect or a date.
import ./dates
import ./document { Document }
import ./stamps

// The lines between its two fences.
pub data FrontMatter { lines: [Str], is_toml: Bool }

pub fn FrontMatter.at_top_of(page: [Str]) -> FrontMatter? {
  fence = (try page.first()).trim_end()
  if fence is not "---" | "+++" { return none }
  size = try page[1..].find_where(line => line.trim_end() == fence)
  FrontMatter { lines: page[1..1 + size], is_toml: fence == "+++" }
}

// Includes the fences.
pub fn FrontMatter.size(self) -> Int { @lines.size + 2 }

// Prose can look like other things. A list's item such as "- Open 9-5, from 9:30" is a `phrase`
// with no key, and "Who won? See a.png" is a `question`, and no picture with a query.
pub type Kind = phrase | question | other

pub data Setting {
  line: Text,
  kind: Kind = :other,
  without_dates: Text? = none,  // if any of its later lines only dates the page
}

const blank = ascii_set(" \t")

pub fn FrontMatter.settings(self) -> List<Setting> {
  (lines, is_toml) = (@lines, @is_toml)
  var found = List<Setting>(), at = 0
  while at < lines.size {
    first = lines[at]
    at += 1
    if first.is_blank() or is_comment(first) { continue }
    head = Head.of(first, is_toml)
    var value = Value { is_toml }, dates = List<(Int, Int)>()
    value.add(first[head.size..])
    while lines.get(at) is some(line) and value.goes_on_to(line, head) {
      start = value.text.size
      value.add(line)
      if only_dates(line) and start < value.text.size { dates.push((start, value.text.size)) }
      at += 1
    }

    label = first[..head.size]
    without_dates = if dates.is_empty() {
      none
    } else {
      some(line_of(label, without(value.text, dates)))
    }

    kind = if head.has_dash and not head.has_key and value.text.has(' ') {
      Kind.phrase
    } else if value.text.contains("? ") {
      :question
    } else {
      :other
    }

    found.push(Setting { line: line_of(label, value.text), kind, without_dates })
  }

  found
}

fn line_of(label: Str, value: [u8]) -> Text {
  text = value.utf8() else panic("a value only loses or gains ASCII")
  if label.is_blank() { "{label}{text}" } else { "{label.trim_end()} {text}" }
}

fn without(text: [u8], stretches: [(Int, Int)]) -> List<u8> {
  var kept = List<u8>(), from = 0
  for (start, end) in stretches {
    kept.extend(text[from..start])
    from = end
  }

  kept.extend(text[from..])
  kept
}

fn is_comment(line: Str) -> Bool { line.trim_start().starts_with("#") }

// What a line has before its value: an indent, any list's dashes, and any key. In YAML, the value
// goes on through the lines that are indented past `margin`.
data Head { size: Int, margin: Int, has_key: Bool, has_dash: Bool }

fn Head.of(line: Str, is_toml: Bool) -> Head {
  var start = line.skip(0, blank), margin = start, has_dash = false
  while not is_toml and line.get(start) == '-' and ends_word(line, start + 1) {
    (margin, has_dash) = (start, true)
    start = line.skip(start + 1, blank)
  }

  end = key_end(line, start, is_toml)
    else return Head { size: start, margin, has_key: false, has_dash }
  Head { size: end, margin: start, has_key: true, has_dash }
}

fn ends_word(line: Str, at: Int) -> Bool { line.get(at) is none | some(' ' | '\t') }

// Returns the position after the sign that follows a key.
fn key_end(line: Str, start: Int, is_toml: Bool) -> Int? {
  var from = start
  match try line.get(start) {
    '[' | '{' | '#' => return none
    '"' | '\'' => from += 2 + try line[start + 1..].find(line[start])
    else => {}
  }

  for at in from..line.size {
    if line[at] == '#' and blank.has(line[at - 1]) { break }
    is_sign = if is_toml { line[at] == '=' } else { line[at] == ':' and ends_word(line, at + 1) }
    if is_sign { return at + 1 }
  }

  none
}

type Value {
  is_toml: Bool,
  text: List<u8> = [],
  has_begun: Bool = false,    // it has more than a tag or an anchor
  quote: Text = "",           // the marks that will close a string
  depth: Int = 0,             // of the brackets of a list or a table
  is_block: Bool = false,     // it began with > or |
  block_indent: Int? = none,  // that of a block's first line
  needs_space: Bool = false,
}

// A quote or a bracket that's never closed doesn't take in the next setting.
fn Value.goes_on_to(self, line: Str, head: Head) -> Bool {
  if @quote.size == 3 { return true }
  next = Head.of(line, @is_toml)
  if @is_toml { return @depth > 0 and not next.has_key }
  if line.is_blank() or (is_comment(line) and @quote.is_empty()) { return true }
  is_deeper = line.skip(0, blank) > head.margin
  is_setting = next.has_key or next.has_dash
  if @depth > 0 or not @quote.is_empty() { return is_deeper or not is_setting }
  is_deeper and (@has_begun or not is_setting)
}

fn Value.add(edit self, line: Str) {
  if line.is_blank() { return }
  if not @is_block { return @scan(line.trim()) }
  indent = line.skip(0, blank)
  if is_comment(line) and indent < (@block_indent else 1) { return }
  @block_indent = @block_indent else indent
  for byte in line.trim().bytes { @push(byte) }
  @needs_space = true
}

fn Value.push(edit self, byte: u8) {
  if @needs_space and not @text.is_empty() { @text.push(' ') }
  @needs_space = false
  @text.push(byte)
}

fn Value.scan(edit self, line: Str) {
  var at = 0
  while at < line.size {
    rest = line.bytes[at..]
    if @quote.is_empty() {
      if rest[0] == '#' and (@is_toml or at == 0 or blank.has(line[at - 1])) { break }
      at += @pass_bare(rest)
    } else if rest == "\\" and @quote.starts_with("\"") {
      return  // The next line follows with no space.
    } else {
      at += @pass_quoted(rest)
    }
  }

  @needs_space = not @is_at_bracket()
}

fn Value.is_at_bracket(self) -> Bool {
  @depth > 0 and @quote.is_empty() and @text.last() is some('[' | '{')
}

// Each of these takes in the start of `rest`, and returns how much.
fn Value.pass_quoted(edit self, rest: [u8]) -> Int {
  is_escape = if @quote.starts_with("\"") {
    rest[0] == '\\'
  } else {
    not @is_toml and rest.starts_with("''")
  }

  size = if is_escape {
    2
  } else if rest.starts_with(@quote) {
    replace(edit @quote, "").size
  } else {
    1
  }

  for byte in rest[..size] { @push(byte) }
  size
}

fn Value.pass_bare(edit self, rest: [u8]) -> Int {
  byte = rest[0]
  if blank.has(byte) {
    @needs_space = not @is_at_bracket()
    return 1
  }

  var size = 1
  if not @has_begun and not @is_toml {
    word = rest[..rest.find_in(blank) else rest.size]
    if byte is '&' | '!' {
      for tag_byte in word { @push(tag_byte) }
      return word.size
    }

    after = rest[word.size..].trim_start()
    if byte is '>' | '|'
        and word.skip(1, ascii_set("+-123456789")) == word.size
        and (after.is_empty() or after[0] == '#') {
      (@is_block, @has_begun) = (true, true)
      return word.size
    }
  }

  begins_item = not @has_begun or (@depth > 0 and @text.last() is some('[' | '{' | ',' | ':' | '='))
  if byte is '"' | '\'' and begins_item {
    if @is_toml and rest.starts_with([byte, byte, byte]) { size = 3 }
    @quote = rest[..size].utf8_lossy()
  } else if byte is '[' | '{'
      and (@depth > 0 or (not @has_begun and not rest.starts_with("\{\{"))) {
    @depth += 1
  } else if byte is ']' | '}' | ',' and @depth > 0 {
    // A list is often given a last comma when it's wrapped.
    @needs_space = false
    if byte != ',' {
      @depth -= 1
      if @text.last() == ',' { _ = @text.pop() }
    }
  }

  for own in rest[..size] { @push(own) }
  @has_begun = true
  if byte == ',' and @depth > 0 { @needs_space = true }
  size
}

// Adds its settings to the page, once those have been found.
pub fn FrontMatter.add_to(self, edit page: Document, settings: [Setting]) {
  var nesting = Nesting { is_toml: @is_toml }
  for setting in settings { read_setting(edit page, setting, nesting.pass(setting.line)) }
}

// How far the front matter has got from its top level.
type Nesting {
  is_toml: Bool,
  top_indent: Int? = none,  // the first setting's
  is_under_heading: Bool = false,
  is_in_array: Bool = false,   // the line above leads on to an item
  is_in_string: Bool = false,  // between TOML's triple quotes
}

// Takes in a line, and returns whether it's at the top level.
fn Nesting.pass(edit self, line: Str) -> Bool {
  was_in_string = @is_in_string
  if @is_toml and (line.count("\"\"\"") + line.count("'''")) % 2 == 1 {
    @is_in_string = not @is_in_string
  }

  // Releases before v8 left comments in their settings, and saved digests depend on this cut.
  setting = line.cut('#').0.trim()
  if was_in_string or setting.is_empty() { return false }
  indent = line.skip(0, ascii_set(" \t"))
  top_indent = @top_indent else indent
  @top_indent = top_indent
  may_be_heading = if @is_toml { not @is_in_array } else { indent <= top_indent }
  if may_be_heading and setting.starts_with("[") and setting.ends_with("]") {
    @is_under_heading = true
  }

  @is_in_array = setting.ends_with("[") or setting.ends_with(",")
  not @is_under_heading and indent <= top_indent
}

// Front matter that dates the page whatever its value is, in lower case and without _ or -.
const date_keys: List<Text> = [
  "lastmod", "modified", "lastmodified", "lastmodifiedat", "datemodified", "modifieddate",
  "updated", "updatedat", "lastupdate", "lastupdated", "pubdate", "publishdate", "diweddarwyd",
]

// Returns the key as it's shown, and the value. This is looser than `key_end`, which has to agree
// with YAML and TOML on where a setting ends. Any : or = will do here, and saved digests depend on
// that.
pub fn key_and_value(line: Str) -> (Text, Str)? {
  at = try line.find_in(ascii_set(":="))
  key = line[..at].trim().lower_ascii().replace("_", "").replace("-", "")
  (key, line[at + 1..].trim_chars(ascii_set(" \t'\"")))
}

// A key that begins a list's item has a space before it.
fn is_dating(key: Str, value: Str) -> Bool {
  (stamps.is_dating_key(key) or date_keys.has(key.trim())) and dates.is_only_date(value)
}

fn only_dates(line: Str) -> Bool {
  key_and_value(line.trim_end().trim_suffix(",")) is some((key, value)) and is_dating(key, value)
}

fn read_setting(edit page: Document, setting: Setting, is_top_level: Bool) {
  if setting.kind == :phrase { return add_setting(edit page, setting, is_idle: false) }
  (key, value) =
    key_and_value(setting.line) else return document.add_detail(edit page.settings, setting.line)
  if date_keys.has(key) { return }
  if is_top_level and key is "date" | "dyddiad" {
    page.date = copy value
  } else if key == "redirectto" {
    page.redirect = copy value
  } else if document.is_picture(value) and setting.kind != :question {
    page.settings.push(:picture(value, is_struck: false))
  } else {
    is_idle = is_dating(key, value)
    if is_idle and key.contains("published") and page.date is none { page.date = copy value }
    add_setting(edit page, setting, is_idle)
  }
}

fn add_setting(edit page: Document, setting: Setting, is_idle: Bool) {
  detail = detail_of(setting.line, setting.kind)
  if setting.without_dates is some(line) and not is_idle {
    without_dates = document.tidy(detail_of(line, setting.kind))
    page.settings.push(:dated_detail(document.tidy(detail), without_dates))
  } else {
    document.add_detail(edit page.settings, detail, is_idle)
  }
}

fn detail_of(line: Str, kind: Kind) -> Text {
  if kind != :phrase and key_and_value(line) is some((key, value)) {
    "{key}: {value}"
  } else {
    line
  }
}
