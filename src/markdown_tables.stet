// Finds the rows of a Markdown table, and evens out its padding.
import ./document { Block, size_without_spaces }

// A table is read as one block. Returns where each of its rows starts and ends in that block's
// text, after any paragraph that it follows, or none if there's no table.
pub fn rows_in(text: Str) -> List<(Int, Int)>? {
  if not text.has('|') { return none }
  lines = text.split('\n').list()
  Shape { rule, first_row, has_outer_bars } = try Shape.of(lines)
  var rows = List<(Int, Int)>(), start = 0
  for at, line in lines {
    end = start + line.size
    begins_row = at == 0
      or at - 1 == rule
      or (at >= first_row
        and (not has_outer_bars or line.starts_with("|") or lines[at - 1].ends_with("|")))
    if at != rule {
      if begins_row { rows.push((start, end)) } else { rows[rows.size - 1].1 = end }
    }

    start = end + 1
  }

  rows
}

// Bars at the ends of rows tell them from the lines that a <br> makes.
data Shape { rule: Int?, first_row: Int, has_outer_bars: Bool }

fn Shape.of(lines: [Str]) -> Shape? {
  rule = lines[1..].find_where(line => is_rule(line)).map(heading => heading + 1)
  first_row = try (rule.map(at => at - 1) else lines.find_where(line => is_in_bars(line)))
  Shape { rule, first_row, has_outer_bars: lines[rule else first_row].starts_with("|") }
}

// Gives a table one spelling, with the same rows. Each has a space around its cells and a bar at
// its end, and the rule has three dashes for each column.
pub fn evened(block: Block) -> Block {
  lines = block.text.split('\n').list()
  shape = Shape.of(lines) else panic("the block is a table")
  var even = List<Text>(), struck = List<Int>(), next = 0
  for at, line in lines {
    var row = if at < shape.first_row { copy line } else { padded(line) }
    if at == shape.rule {
      row = " {row} ".split('-').filter(part => not part.is_empty()).join("---").trim()
    }

    if at >= shape.first_row
        and not shape.has_outer_bars
        and row.has('|')
        and not row.ends_with("|") {
      row.add(" |")
    }

    if not block.struck.is_empty() {
      (had, has) = (size_without_spaces(line), size_without_spaces(row))
      struck.extend(block.struck[next..next + min(had, has)])
      struck.grow_by(max(has - had, 0), 0)
      next += had
    }

    even.push(row)
  }

  Block { ..block, text: even.join("\n"), struck }
}

// A bar that has a backslash before it is part of its cell.
pub fn padded(row: Str) -> Text {
  parts = row.split_text("\\|").map(part => part.replace("|", " | "))
  document.tidy(parts.join("\\|"))
}

// Such as "|---|:-:|", under a table's heading.
fn is_rule(line: Str) -> Bool {
  line.has('|') and line.has('-') and line.skip(0, ascii_set("|-: ")) == line.size
}

fn is_in_bars(line: Str) -> Bool {
  line.size > 1 and line.starts_with("|") and line.ends_with("|")
}
