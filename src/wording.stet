// What a page's words say about whether it's a translation at all.
import unicode
import xxh
import ./clues
import ./document { Document }
import ./stamps

pub type Language = welsh | english

pub data Wording {
  word_count: Size,
  language: Language?,
  phrases: List<u64>,  // an even sample of its runs of three words
  has_prose: Bool,     // it has words outside its headings and links
  has_caption: Bool,   // a title, an alt text or the like has several words
  is_bare: Bool,       // it has nothing but headings and links
  is_apology: Bool,    // it's short, and says that there's no translation
}

// A page with more words than this has something of its own to say.
pub const most_words_in_stub = 40

const sample_size = 64

pub fn Wording.of(page: Document) -> Wording {
  text = unicode.lower(page.blocks.map(block => block.text[..]).join(" "))
  words = clues.words_in(text)
  has_prose = page.blocks.any(block => {
    block.heading_level is none
      and not clues.words_in(stamps.without_stamps(block.unlinked_text)).is_empty()
  })

  Wording {
    word_count: words.size,
    language: language_of(words),
    phrases: sample_phrases(words),
    has_prose,
    has_caption: page.details.any(detail => is_caption(detail)),
    is_bare: not has_prose and page.pictures.is_empty(),
    is_apology: words.size <= most_words_in_stub and apologies.any(phrase => text.contains(phrase)),
  }
}

// Front matter such as "layout: gallery" or "title: 2026" is the same in both languages.
fn is_caption(detail: Str) -> Bool {
  value = detail.cut_text(": ").1 else detail
  value.words().filter(word => word.chars.all(c => unicode.is_letter(c))).size > 1
}

const apologies: List<Text> = [
  "only available in",
  "not available in",
  "not yet available in",
  "english only",
  "welsh only",
  "not been translated",
  "not yet translated",
  "translation to follow",
  "translation coming",
  "saesneg yn unig",
  "cymraeg yn unig",
  "gymraeg yn unig",
  "ar gael yn gymraeg eto",
  "ddim ar gael yn gymraeg",
  "cyfieithiad i ddilyn",
  "heb ei chyfieithu",
  "heb ei gyfieithu",
]

// Common words that belong to just one of the languages.
const welsh_words: Set<Text> = Set.of([
  "y", "yr", "yn", "ym", "yng", "ac", "ar", "mae", "bydd", "roedd", "oedd", "yw", "sydd", "wedi",
  "gan", "gyda", "ei", "eu", "ein", "eich", "hefyd", "ond", "neu", "bod", "fod", "hon", "hwn", "ni",
])

const english_words: Set<Text> = Set.of([
  "the", "and", "of", "to", "is", "in", "for", "with", "was", "were", "will", "are", "that", "this",
  "on", "has", "have", "from", "be", "by", "it", "we", "you", "our", "but", "or", "there", "they",
])

// Returns none for a page that's too short to tell, or is in both languages.
fn language_of(words: [Str]) -> Language? {
  welsh = words.count(word => welsh_words.has(word))
  english = words.count(word => english_words.has(word))
  if max(welsh, english) < max(3, 4 * min(welsh, english)) { return none }
  if welsh > english { :welsh } else { :english }
}

// Keeps the lowest hashes, so that pages with much the same text keep much the same phrases.
fn sample_phrases(words: [Str]) -> List<u64> {
  var hashes = List<u64>()
  for end in 3..=words.size { hashes.push(xxh.xxh64(words[end - 3..end].join(" "))) }
  hashes.sort()
  hashes.dedup()
  copy hashes.first_items(sample_size)
}

// Estimates how much of their text two pages have in common, from 0 to 100.
pub fn Wording.percent_shared(self, other: Wording) -> Int {
  size = max(@phrases.size, other.phrases.size)
  if size == 0 {
    0
  } else {
    100 * @phrases.count(phrase => other.phrases.has(phrase)) / size
  }
}
