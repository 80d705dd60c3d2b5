// Reads a Markdown page: its front matter, and then its body, by way of HTML.
import ./dates
import ./document { Document }
import ./front_matter { Setting }
import ./markdown_html
import ./markdown_tables
import ./stamps

pub fn read(source: Str) -> Document {
  var page =
    read_with(source, (lines, is_toml) => front_matter.settings(lines, is_toml, only_dates))
  for edit block in page.blocks {
    is_code = not block.is_in_paragraph and block.heading_level is none
    block.is_markdown_table =
      not is_code and block.row is none and markdown_tables.rows_in(block.text) is not none
  }

  page
}

pub fn read_with(source: Str, settings_in: fn([Str], Bool) -> List<Setting>) -> Document {
  lines = source.trim_prefix("\u{feff}").lines()
  body_start = front_matter_size(lines)
  var page = document.from_html(markdown_html.of(lines[body_start..]))
  if body_start >= 2 {
    (page.first_setting, page.first_setting_picture) = (page.details.size, page.pictures.size)
    var nesting = Nesting { is_toml: lines[0].starts_with("+++") }
    for setting in settings_in(lines[1..body_start - 1], nesting.is_toml) {
      read_setting(edit page, setting, nesting.pass(setting.line))
    }
  }

  page
}

// Returns the number of lines in the front matter, including the two around it.
fn front_matter_size(lines: [Str]) -> Int {
  fence = (lines.first() else return 0).trim_end()
  if fence is not "---" | "+++" { return 0 }
  (lines[1..].find_where(line => line.trim_end() == fence) else return 0) + 2
}

// How far the front matter has got from its top level.
type Nesting {
  is_toml: Bool,
  top_indent: Int? = none,  // the first setting's
  is_under_heading: Bool = false,
  is_in_array: Bool = false,   // the line above leads on to an item
  is_in_string: Bool = false,  // between TOML's triple quotes
}

// Takes in a line, and returns whether it's at the top level.
fn Nesting.pass(edit self, line: Str) -> Bool {
  was_in_string = @is_in_string
  if @is_toml and (line.count("\"\"\"") + line.count("'''")) % 2 == 1 {
    @is_in_string = not @is_in_string
  }

  setting = line.cut('#').0.trim()
  if was_in_string or setting.is_empty() { return false }
  indent = line.skip(0, ascii_set(" \t"))
  top_indent = @top_indent else indent
  @top_indent = top_indent
  may_be_heading = if @is_toml { not @is_in_array } else { indent <= top_indent }
  if may_be_heading and setting.starts_with("[") and setting.ends_with("]") {
    @is_under_heading = true
  }

  @is_in_array = setting.ends_with("[") or setting.ends_with(",")
  not @is_under_heading and indent <= top_indent
}

// Front matter that dates the page whatever its value is, in lower case and without _ or -.
const date_keys: List<Text> = [
  "lastmod", "modified", "lastmodified", "lastmodifiedat", "datemodified", "modifieddate",
  "updated", "updatedat", "lastupdate", "lastupdated", "pubdate", "publishdate", "diweddarwyd",
]

// Returns the key as it's shown, and the value.
pub fn key_and_value(line: Str) -> (Text, Str)? {
  at = try line.find_in(ascii_set(":="))
  key = line[..at].trim().lower_ascii().replace("_", "").replace("-", "")
  (key, line[at + 1..].trim_chars(ascii_set(" \t'\"")))
}

// A key that begins a list's item has a space before it.
fn is_dating(key: Str, value: Str) -> Bool {
  (stamps.is_dating_key(key) or date_keys.has(key.trim())) and dates.is_only_date(value)
}

fn only_dates(line: Str) -> Bool {
  key_and_value(line.trim_end().trim_suffix(",")) is some((key, value)) and is_dating(key, value)
}

fn read_setting(edit page: Document, setting: Setting, is_top_level: Bool) {
  if setting.kind == :phrase { return add_setting(edit page, setting, is_idle: false) }
  (key, value) = key_and_value(setting.line) else return page.add_detail(setting.line)
  if date_keys.has(key) { return }
  if is_top_level and key is "date" | "dyddiad" {
    page.date = copy value
  } else if key == "redirectto" {
    page.redirect = copy value
  } else if document.is_picture(value) and setting.kind != :question {
    page.pictures.push(value)
  } else {
    is_idle = is_dating(key, value)
    if is_idle and key.contains("published") and page.date is none { page.date = copy value }
    add_setting(edit page, setting, is_idle)
  }
}

fn add_setting(edit page: Document, setting: Setting, is_idle: Bool) {
  if setting.without_dates is some(line) and not is_idle {
    page.undated_details[page.details.size] = document.tidy(detail_of(line, setting.kind))
  }

  page.add_detail(detail_of(setting.line, setting.kind), is_idle)
}

fn detail_of(line: Str, kind: front_matter.Kind) -> Text {
  if kind != :phrase and key_and_value(line) is some((key, value)) {
    "{key}: {value}"
  } else {
    line
  }
}
