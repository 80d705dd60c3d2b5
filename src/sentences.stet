// Steps through the words of one sentence, for the readers of stamps and dates. A step returns a
// new cursor, so a reader can try one reading and fall back on another.
import unicode
import ./calendar

// How firmly a word is tied to the one before it.
pub type Tie =
  | close  // by a space or a comma, or a line break that the sentence plainly runs over
  | loose  // by a dash, a bracket, or a full stop that may not end the sentence
  | apart  // by a colon, or any other line break

// Stands just after `word`, which came after `gap`.
pub data Cursor { rest: Str, word: Str = "", gap: Str = "", tie: Tie = :close }

// Returns none at the end of the sentence, or at a sign such as £.
pub fn Cursor.next(self) -> Cursor? {
  stop_size = if @rest.starts_with(".") and @is_after(calendar.words_with_stops) { 1 } else { 0 }
  gap = @rest[..stop_size + gap_size(@rest[stop_size..])]
  after = @rest[gap.size..]
  word = first_word(after)
  if word.is_empty() { return none }
  Cursor { rest: after[word.size..], word, gap, tie: @tie_to(word, gap) }
}

pub fn Cursor.is_after(self, words: [Text]) -> Bool {
  words.any(word => @word.equals_no_case_ascii(word))
}

// Steps over the next word if it's one of `words`.
pub fn Cursor.past(self, words: [Text]) -> Cursor? {
  next = try @next()
  if next.is_after(words) { next } else { none }
}

pub fn Cursor.past_any(self, words: [Text]) -> Cursor { @past(words) else self }

// Whether the sentence or the line stops here, apart from a name, as in "by Ann".
pub fn Cursor.is_at_end(self) -> Bool {
  next = @next() else return true
  next.gap.has('\n') or next.is_after(["by", "gan"])
}

fn Cursor.tie_to(self, after: Str, gap: Str) -> Tie {
  if gap.has(':') { return :apart }
  if gap.has('\n') {
    return if gap.has(',') or is_in_small_letters(after) { :close } else { :apart }
  }

  is_stop_idle =
    @is_after(calendar.short_forms) and (after[0].is_digit() or is_in_small_letters(after))
  marks = (if is_stop_idle { gap.trim_prefix(".") } else { gap }).trim_chars(ascii_set(" *_,"))
  if marks.is_empty() or (marks is "-" | "/" and not gap.has(' ')) { :close } else { :loose }
}

fn is_separator(c: Char) -> Bool {
  c is ' ' | '*' | '_' | '(' | ')' | '[' | ']' | ',' | ':' | '-' | '–' | '—' | '/' | '+' | '@'
}

// A gap has at most one line break, or a page of bare punctuation would take quadratic time.
fn gap_size(text: Str) -> Int {
  size = run_size(text, c => is_separator(c))
  below = text[size..].strip_prefix("\n") else return size
  size + 1 + run_size(below, c => is_separator(c))
}

// A word is a run of letters, or a numeral such as 10:15 or 3/5/26. So "3rd" is two words.
fn first_word(text: Str) -> Str {
  var end = text.skip(0, ascii_set("0123456789"))
  if end > 0 {
    while text.get(end) is some('.' | ':' | '/' | '-') and text.get(end + 1)?.is_digit() == true {
      end = text.skip(end + 1, ascii_set("0123456789"))
    }

    return text[..end]
  }

  start = text.first_bytes(3)
  if calendar.dotted_words.any(word => start.equals_no_case_ascii(word)) { return start }
  text[..run_size(text, c => unicode.is_letter(c) or c is '\'' | '’')]
}

// Returns what follows the punctuation that `text` begins with. Any that leads into the next word,
// as in " (by Ann)", stays with that word.
pub fn after_punctuation(text: Str) -> Str {
  size = run_size(text, c => is_separator(c) or c is '.' | '!' | '?' | ';' | '|' | '·' | '\\')
  if text.get(size) is none | some('\n') { return text[size..].trim_start() }
  text[(text[..size].find_last(' ') else size)..].trim_start()
}

// Whether the first word, after any emphasis or bracket, begins with a small letter.
pub fn is_in_small_letters(text: Str) -> Bool {
  text.trim_start_chars(ascii_set("*_([")).chars.first() is some(first) and unicode.is_lower(first)
}

fn run_size(text: Str, accepts: fn(Char) -> Bool) -> Int {
  var size = 0
  for c in text.chars {
    if not accepts(c) { break }
    size += c.utf8_size()
  }

  size
}
