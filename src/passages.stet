// Sets a page's text out as translators are shown it, with a line for each passage.
import ./contents { Format }
import ./document { Block, Document, is_space }
import ./markdown_tables
import ./stamps

// Only running text, such as a paragraph or a list's item, can be split or joined.
pub type Kind = running | heading(level: Int) | whole

pub fn Kind.line(self, text: Str) -> Text {
  if self is :heading(level) { "{"#".repeat(level)} {text}" } else { text }
}

pub data Passage {
  kind: Kind,
  text: Text,

  // If it has any stamps, or some come just after it. Fresh wrapping can turn a stamp into text, or
  // back, and this tells that from an edit.
  with_stamps: Text? = none,

  // A Markdown table's row is compared with even padding, but shown with its own if that differs.
  as_padded: Text? = none,
}

pub fn Passage.line(self) -> Text { @kind.line(@as_padded else @text) }
pub fn Passage.written(self) -> Str { @with_stamps else @text }

pub fn of(format: Format, page: Document) -> List<Passage> {
  var passages = List<Passage>()
  for blocks in page.blocks.chunks_by(block => block.row) {
    if blocks[0].row is not none {
      add(edit passages, row_of(blocks))
      continue
    }

    for block in blocks {
      if format == :markdown and markdown_tables.rows_in(block.text) is some(rows) {
        for passage in markdown_rows_of(block, rows) { add(edit passages, passage) }
      } else {
        add(edit passages, passage_of(block))
      }
    }
  }

  passages
}

// One that's nothing but stamps isn't a passage.
fn add(edit passages: List<Passage>, take passage: Passage) {
  if not passage.text.is_empty() { return passages.push(passage) }
  if passages.is_empty() or passage.kind is not :running { return }
  edit above = passages[passages.size - 1]
  if above.with_stamps is none { above.with_stamps = copy above.text }
  if edit above.with_stamps is some(text) { text.add(" {passage.written()}") }
}

fn Passage.new(kind: Kind, take text: Text, take written: Text) -> Passage {
  Passage { kind, text, with_stamps: if written == text { none } else { written } }
}

fn kind_of(block: Block) -> Kind {
  if block.heading_level is some(level) { :heading(level) } else { :running }
}

fn passage_of(block: Block) -> Passage {
  if not block.struck.is_empty() { return passages_in(block, [(0, block.text.size)])[0] }
  Passage.new(kind_of(block), stamps.without_stamps(block.text), block.text.replace("\n", " "))
}

fn markdown_rows_of(block: Block, rows: [(Int, Int)]) -> List<Passage> {
  own = passages_in(block, rows)
  if not block.is_markdown_table { return own }
  even = markdown_tables.evened(block)
  var passages =
    passages_in(even, markdown_tables.rows_in(even.text) else panic("it's still a table"))
  for at, edit passage in passages {
    // Padding can decide where a stamp begins and ends.
    has_same_words = own[at].with_stamps is none and passage.with_stamps is none
    if has_same_words and own[at].text != passage.text { passage.as_padded = copy own[at].text }
  }

  passages
}

// Returns a passage for each of these stretches of the block's text.
fn passages_in(block: Block, stretches: [(Int, Int)]) -> List<Passage> {
  (in_stamp, is_struck) = (stamps.in_stamps(block.text), struck_bytes(block))
  stretches.map(((start, end)) => {
    (text, strikes) = (block.text[start..end], is_struck[start..end])
    Passage.new(
      kind_of(block),
      with_strikes(text, strikes, at => not in_stamp[start + at]),
      with_strikes(text, strikes, _ => true),
    )
  })
}

fn struck_bytes(block: Block) -> List<Bool> {
  var is_struck = List.filled(block.text.size, false), next = 0
  if block.struck.is_empty() { return is_struck }
  for at, byte in block.text.bytes {
    if is_space(byte) { continue }
    is_struck[at] = block.struck[next] > 0
    next += 1
  }

  is_struck
}

// Returns the characters at the offsets that `keeps` accepts, with ~~ around each struck run.
fn with_strikes(text: Str, is_struck: [Bool], keeps: fn(Int) -> Bool) -> Text {
  var shown = "", at = 0, is_in_strike = false, is_after_space = false
  for c in text.chars {
    if is_space(text[at]) {
      is_after_space = not shown.is_empty()
    } else if keeps(at) {
      if is_in_strike and not is_struck[at] { shown.add("~~") }
      if is_after_space { shown.push(' ') }
      if is_struck[at] and not is_in_strike { shown.add("~~") }
      shown.push_char(c)
      (is_in_strike, is_after_space) = (is_struck[at], false)
    }

    at += c.utf8_size()
  }

  if is_in_strike { shown + "~~" } else { shown }
}

fn row_of(blocks: [Block]) -> Passage {
  parts = blocks.map(block => passage_of(block))
  text = between_bars(blocks, parts.map(part => part.text[..]))
  Passage.new(:whole, text, between_bars(blocks, parts.map(part => part.written())))
}

// `texts` has one for each block. Returns "" if they're all empty.
fn between_bars(blocks: [Block], texts: [Str]) -> Text {
  var line = "", next_column = 0
  for at, block in blocks {
    if texts[at].is_empty() { continue }
    cell = block.cell else panic("a row's blocks are in cells")
    if cell.column >= next_column { line.add("| ".repeat(1 + cell.column - next_column)) }
    line.add("{texts[at]} ")
    next_column = cell.column + cell.width
  }

  if line.is_empty() { line } else { line + "|" }
}
