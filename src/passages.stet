// Sets a page's text out as translators are shown it, with a line for each passage.
import ./document { Block, Document, is_space }
import ./stamps

// Only running text, such as a paragraph or a list's item, can be split or joined.
pub type Kind = running | heading(level: Int) | whole

pub data Passage {
  kind: Kind,
  text: Text,

  // If it has any stamps, or some come just after it. Fresh wrapping can turn a stamp into text, or
  // back, and this tells that from an edit.
  with_stamps: Text? = none,
}

pub fn Passage.line(self) -> Text {
  if @kind is :heading(level) { "{"#".repeat(level)} {@text}" } else { @text }
}

// `page` has to have its stamps and line breaks still.
pub fn of(page: Document) -> List<Passage> {
  var passages = List<Passage>()
  for blocks in page.blocks.chunks_by(block => block.row) {
    if blocks[0].row is not none {
      add(edit passages, row_of(blocks))
    } else {
      for block in blocks { add(edit passages, passage_of(block)) }
    }
  }

  passages
}

// One that's nothing but stamps isn't a passage.
fn add(edit passages: List<Passage>, take passage: Passage) {
  if not passage.text.is_empty() { return passages.push(passage) }
  if passages.is_empty() or passage.kind is not :running { return }
  edit above = passages[passages.size - 1]
  if above.with_stamps is none { above.with_stamps = copy above.text }
  if edit above.with_stamps is some(text) { text.add(" {passage.written()}") }
}

pub fn Passage.written(self) -> Str { @with_stamps else @text }

fn Passage.new(kind: Kind, take text: Text, take written: Text) -> Passage {
  Passage { kind, text, with_stamps: if written == text { none } else { written } }
}

fn passage_of(block: Block) -> Passage {
  kind = if block.heading_level is some(level) { Kind.heading(level) } else { :running }
  if block.struck.is_empty() {
    return Passage.new(kind, stamps.without_stamps(block.text), block.text.replace("\n", " "))
  }

  in_stamp = stamps.in_stamps(block.text)
  Passage.new(kind, with_strikes(block, at => not in_stamp[at]), with_strikes(block, _ => true))
}

// Returns the characters at the offsets that `keeps` accepts, with ~~ around each struck run.
fn with_strikes(block: Block, keeps: fn(Int) -> Bool) -> Text {
  var text = "", at = 0, next_strike = 0, is_in_strike = false, is_after_space = false
  for c in block.text.chars {
    if is_space(block.text[at]) {
      is_after_space = not text.is_empty()
    } else {
      if keeps(at) {
        is_struck = block.struck[next_strike] > 0
        if is_in_strike and not is_struck { text.add("~~") }
        if is_after_space { text.push(' ') }
        if is_struck and not is_in_strike { text.add("~~") }
        text.push_char(c)
        (is_in_strike, is_after_space) = (is_struck, false)
      }

      next_strike += c.utf8_size()
    }

    at += c.utf8_size()
  }

  if is_in_strike { text + "~~" } else { text }
}

fn row_of(blocks: [Block]) -> Passage {
  parts = blocks.map(block => passage_of(block))
  text = between_bars(blocks, parts.map(part => part.text[..]))
  Passage.new(:whole, text, between_bars(blocks, parts.map(part => part.written())))
}

// `texts` has one for each block. Returns "" if they're all empty.
fn between_bars(blocks: [Block], texts: [Str]) -> Text {
  var line = "", next_column = 0
  for at, block in blocks {
    if texts[at].is_empty() { continue }
    cell = block.cell else panic("a row's blocks are in cells")
    if cell.column >= next_column { line.add("| ".repeat(1 + cell.column - next_column)) }
    line.add("{texts[at]} ")
    next_column = cell.column + cell.width
  }

  if line.is_empty() { line } else { line + "|" }
}
