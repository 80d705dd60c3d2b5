// Finds stamps such as "Last updated 3 May 2026", which date a page and say nothing else. README.md
// has the rule.
import ./dates
import ./sentences { Cursor, is_in_small_letters }

const verbs: List<Text> = [
  "updated", "update", "modified", "edited", "reviewed", "revised",
  "diweddarwyd", "diweddariad", "diweddaru", "addaswyd", "golygwyd", "adolygwyd",
]

const words_for_last: List<Text> = ["last", "diwethaf", "ddiwethaf"]

const label_words = verbs
  + words_for_last
  + ["this", "the", "page", "was", "y", "dudalen", "tudalen", "hon", "wedi'i", "wedi’i"]

// `text` has a single space or line break between its words. The result has only spaces.
pub fn without_stamps(text: Str) -> Text {
  take_out(text, (_, _) => {})
}

// Returns whether each byte of such a text is part of a stamp.
pub fn in_stamps(text: Str) -> List<Bool> {
  var marks = List.filled(text.size, false)
  _ = take_out(text, (start, end) => for at in start..end { marks[at] = true })
  marks
}

fn take_out(text: Str, on_stamp: fn(Int, Int)) -> Text {
  var kept = List<Str>(), rest = text, begins_sentence = true, begins_line = true
  while not rest.is_empty() {
    if (begins_sentence or begins_line) and stamp_at(rest) is some(stamp) {
      // A wrapped sentence such as "Prices will be updated on 1 April 2027" may break at any word.
      carries_on = not begins_sentence
        and kept.last() is some(above)
        and is_in_small_letters(above)
        and is_in_small_letters(rest)
      if stamp.says_last or not carries_on {
        on_stamp(text.size - rest.size, text.size - stamp.rest.size)
        rest = stamp.rest
        begins_sentence = true
        continue
      }
    }

    (word, after) = rest.cut_in(ascii_set(" \n"))
    kept.push(word)
    begins_sentence = ends_sentence(word)
    begins_line = rest.get(word.size) == '\n'
    rest = after else ""
  }

  kept.join(" ")
}

const key_verbs = verbs + ["published", "created", "generated", "cyhoeddwyd"]
const key_fillers = words_for_last + ["date", "dyddiad", "time", "page", "on", "at", "ar"]

// Whether a key of front matter, in lower case, is a label such as "lastmodifieddate".
pub fn is_dating_key(key: Str) -> Bool {
  key_verbs.any(verb => {
    (before, some(after)) = key.cut_text(verb) else return false
    is_filler(before) and is_filler(after)
  })
}

fn is_filler(text: Str) -> Bool {
  var rest = text.trim_start()
  while key_fillers.first_where(word => rest.starts_with(word)) is some(word) {
    rest = rest[word.size..].trim_start()
  }

  rest.is_empty()
}

test is_dating_key {
  "lastmodifieddate" => true
  "updatedate"       => true
  "updateddate"      => true
  "last edited"      => true
  "lastdate"         => false
  "updatedfare"      => false
  ""                 => false
}

fn ends_sentence(word: Str) -> Bool {
  bare = word.trim_end_chars(ascii_set("*_)]\"'")).trim_suffix("”").trim_suffix("’")
  [".", "!", "?", "|", "·"].any(end => bare.ends_with(end))
}

data Found { says_last: Bool, rest: Str }

// Reads the stamp that `text` begins with. In "Updated 3 May 2026 by Ann", it ends before "by".
fn stamp_at(text: Str) -> Found? {
  var end = Cursor { rest: text }, label = List<Text>()
  while end.past(label_words) is some(next) and next.tie != :apart and not next.is_after(label) {
    label.push(next.word.lower_ascii())
    end = next
  }

  if not label.any(word => verbs.has(word)) { return none }
  says_last = label.any(word => words_for_last.has(word))
  date = try dates.read(end)
  if not date.has_year and not says_last { return none }
  Found { says_last, rest: sentences.after_punctuation(date.end.rest) }
}

test without_stamps {
  "Last updated: 3rd May 2026"                        => ""
  "*Diweddarwyd ddiwethaf ar 3ydd o Fai, 2026*"       => ""
  "Come early. Updated 2026-05-03 at 10:15. Bring a cup." => "Come early. Bring a cup."
  "Home | This page was last edited on 3/5/26 by Ann" => "Home | by Ann"
  "The fair is on 3 May 2026"                         => "The fair is on 3 May 2026"
  "3 May 2026"                                        => "3 May 2026"
  "Fares will be updated on 3 May"                    => "Fares will be updated on 3 May"
  "Updated 3 May: the fair is off"                    => "Updated 3 May: the fair is off"
  "Updated: 250"                                      => "Updated: 250"
}
