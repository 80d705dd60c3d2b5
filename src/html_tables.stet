// Works out which cell of an HTML table a page's words are in.
import html
import xxh
import html/appearance

// `layout` stands for the cell that the table is in, and for the cells so far that span rows, since
// they push later ones to the right.
pub data Cell { row: Int, column: Int, width: Int, layout: u64 }

pub fn Cell.key(self) -> Text { "{@row} {@column} {@width} {@layout}" }

type OpenTable {
  last: Cell,
  row_in_page: Int = 0,
  is_in_row: Bool = false,
  is_in_cell: Bool = false,
}

// The tables that the reader is in, outermost first.
pub type Tables { open: List<OpenTable> = [], row_count: Int = 0 }

pub fn Tables.new() -> Tables { Tables {} }

pub fn Tables.cell(self) -> Cell? {
  table = try @open.last()
  if table.is_in_cell { table.last } else { none }
}

// Returns a number for that cell's row, which no other row on the page has.
pub fn Tables.row(self) -> Int? {
  table = try @open.last()
  if table.is_in_cell { table.row_in_page } else { none }
}

// As in a browser.
const widest_cell = 1000

pub fn Tables.start(edit self, tag: html.Tag) {
  if tag.name == "table" {
    layout = xxh.xxh64(@cell()?.key() else "")
    return @open.push(OpenTable { last: Cell { row: 0, column: 0, width: 0, layout } })
  }

  if @open.is_empty() or tag.name is not "tr" | "td" | "th" { return }
  edit table = @open[@open.size - 1]
  if tag.name == "tr" or not table.is_in_row {
    table.last = Cell { ..table.last, row: table.last.row + 1, column: 0, width: 0 }
    @row_count += 1
    table.row_in_page = @row_count
  }

  (table.is_in_row, table.is_in_cell) = (true, tag.name != "tr")
  if not table.is_in_cell { return }
  table.last.column += table.last.width
  table.last.width = span(tag, "colspan").clamp(1, widest_cell)
  height = span(tag, "rowspan")
  if height != 1 { table.last.layout = xxh.xxh64("{table.last.key()} {height}") }
}

fn span(tag: html.Tag, name: Str) -> Int {
  appearance.parse_integer(tag.get(name) else return 1) else 1
}

pub fn Tables.end(edit self, name: Str) {
  if name == "table" { _ = @open.pop() }
  if @open.is_empty() { return }
  edit table = @open[@open.size - 1]
  if name is "td" | "th" | "tr" { table.is_in_cell = false }
  if name == "tr" { table.is_in_row = false }
}
