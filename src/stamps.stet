// Finds sentences such as "Last updated 3 May 2026", which date a page and say nothing else.

const verbs: List<Text> = [
  "updated", "update", "modified", "edited", "reviewed", "revised",
  "diweddarwyd", "diweddariad", "diweddaru", "addaswyd", "golygwyd", "adolygwyd",
]

const fillers: List<Text> = [
  "", "this", "page", "was", "last", "on", "at", "the", "of", "am", "pm", "gmt", "bst", "utc", "y",
  "dudalen", "tudalen", "hon", "wedi'i", "wedi’i", "diwethaf", "ddiwethaf", "ar", "o", "yb", "yh",
  "monday", "tuesday", "wednesday", "thursday", "friday", "saturday", "sunday", "dydd", "ddydd",
  "llun", "mawrth", "mercher", "iau", "gwener", "sadwrn", "sul",
]

const months: List<Text> = [
  "january", "february", "march", "april", "may", "june", "july", "august", "september", "october",
  "november", "december", "jan", "feb", "mar", "apr", "jun", "jul", "aug", "sep", "sept", "oct",
  "nov", "dec", "ionawr", "chwefror", "mawrth", "ebrill", "mai", "mehefin", "gorffennaf", "awst",
  "medi", "hydref", "tachwedd", "rhagfyr", "fawrth", "fai", "fehefin", "orffennaf", "fedi",
  "dachwedd", "ragfyr",
]

const punctuation = ascii_set("*_()[].,:|-")

// `text` has single spaces between its words, and so does the result.
pub fn without_stamps(text: Str) -> Text {
  words = text.words().list()
  var kept = List<Str>(), at = 0
  while at < words.size {
    if (at == 0 or ends_sentence(words[at - 1])) and stamp_size(words[at..]) is some(size) {
      at += size
    } else {
      kept.push(words[at])
      at += 1
    }
  }

  kept.join(" ")
}

fn ends_sentence(word: Str) -> Bool { [".", "!", "?", "|", "·"].any(end => word.ends_with(end)) }

// Returns the number of words in the stamp that `words` begins with. In "Updated 3 May by Ann", the
// stamp ends before "by".
fn stamp_size(words: [Str]) -> Int? {
  var has_verb = false, date_parts = 0, size = 0
  for written in words {
    word = written.trim_chars(punctuation).lower_ascii()
    if word is "by" | "gan" { break }
    if verbs.has(word) {
      has_verb = true
    } else if months.has(word) or word.get(0)?.is_digit() == true {
      if not has_verb { return none }
      date_parts += word.split_in(ascii_set("-/.")).size
    } else if not fillers.has(word) {
      return none
    }

    size += 1
    if ends_sentence(written) { break }
  }

  if date_parts >= 2 { size } else { none }
}

test without_stamps {
  "Last updated: 3rd May 2026"                        => ""
  "*Diweddarwyd ddiwethaf ar 3ydd o Fai, 2026*"       => ""
  "Come early. Updated 2026-05-03 at 10:15. Bring a cup." => "Come early. Bring a cup."
  "Home | This page was last edited on 3/5/26 by Ann" => "Home | by Ann"
  "The fair is on 3 May 2026"                         => "The fair is on 3 May 2026"
  "3 May 2026"                                        => "3 May 2026"
  "Fares will be updated on 3 May"                    => "Fares will be updated on 3 May"
  "Updated 3 May: the fair is off"                    => "Updated 3 May: the fair is off"
  "Updated: 250"                                      => "Updated: 250"
}
