// Reads a Markdown page: its front matter, and then its body, by way of HTML.
import ./document { Document }
import ./front_matter { FrontMatter, Setting }
import ./markdown_html
import ./markdown_tables

pub fn read(source: Str) -> Document {
  var page = read_with(source, front => front.settings())
  for edit block in page.blocks {
    is_code = not block.is_in_paragraph and block.heading_level is none
    block.is_markdown_table =
      not is_code and block.row is none and markdown_tables.rows_in(block.text) is not none
  }

  page
}

// `settings_in` is only a parameter since releases before v8 had another way to find them.
pub fn read_with(source: Str, settings_in: fn(FrontMatter) -> List<Setting>) -> Document {
  lines = source.trim_prefix("\u{feff}").lines()
  front = FrontMatter.at_top_of(lines) else return document.from_html(markdown_html.of(lines))
  var page = document.from_html(markdown_html.of(lines[front.size()..]))
  front.add_to(edit page, settings_in(front))
  page
}
