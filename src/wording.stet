// What a page's words say about whether it's a translation at all.
import unicode
import xxh
import ./clues
import ./contents { Contents }
import ./stamps

pub type Language = welsh | english

pub data Wording {
  word_count: Size,
  language: Language?,
  phrases: List<u64>,  // an even sample of its runs of three words
  has_prose: Bool,     // it has words outside its headings and links
  has_caption: Bool,   // a title, an alt text or the like has several words
  is_bare: Bool,       // it has nothing but headings and links
  is_apology: Bool,    // it's short, and says that there's no translation
  body: Body,
}

// The words outside a page's headings. A short hash stands for each, since every page has these.
pub type Body { words: List<u16>, tally: Tally }

// A page with more words than this has something of its own to say.
pub const most_words_in_stub = 40

const sample_size = 64

pub fn Wording.of(page: Contents) -> Wording {
  texts = page.blocks.map(block => unicode.lower(block.text))
  var words = List<Str>(), hashes = List<u16>(), in_body = Tally {}, tally = Tally {}
  for at, text in texts {
    own = clues.words_in(text)
    counted = Tally.of(own)
    words.extend(own)
    tally.add(counted)
    if page.blocks[at].heading_level is not none { continue }
    for word in own { hashes.push(u16.wrap(xxh.xxh64(word))) }
    in_body.add(counted)
  }

  has_prose = page.blocks.any(block => {
    block.heading_level is none
      and not clues.words_in(stamps.without_stamps(block.unlinked_text)).is_empty()
  })

  Wording {
    word_count: words.size,
    language: tally.language(),
    phrases: sample_phrases(words),
    has_prose,
    has_caption: page.details.any(detail => is_caption(detail)),
    is_bare: not has_prose and page.pictures.is_empty(),
    is_apology: words.size <= most_words_in_stub and has_apology(texts.join(" ")),
    body: Body { words: copy hashes[..], tally: in_body },  // with no spare room
  }
}

// Front matter such as "layout: gallery" or "title: 2026" is the same in both languages.
fn is_caption(detail: Str) -> Bool {
  value = detail.cut_text(": ").1 else detail
  value.words().filter(word => word.chars.all(c => unicode.is_letter(c))).size > 1
}

const apologies: List<Text> = [
  "only available in",
  "not available in",
  "not yet available in",
  "english only",
  "welsh only",
  "not been translated",
  "not yet translated",
  "translation to follow",
  "translation coming",
  "saesneg yn unig",
  "cymraeg yn unig",
  "gymraeg yn unig",
  "ar gael yn gymraeg eto",
  "ddim ar gael yn gymraeg",
  "cyfieithiad i ddilyn",
  "heb ei chyfieithu",
  "heb ei gyfieithu",
]

fn has_apology(text: Str) -> Bool { apologies.any(phrase => text.contains(phrase)) }

// Common words that belong to just one of the languages.
const welsh_words: Set<Text> = Set.of([
  "y", "yr", "yn", "ym", "yng", "ac", "ar", "mae", "bydd", "roedd", "oedd", "yw", "sydd", "wedi",
  "gan", "gyda", "ei", "eu", "ein", "eich", "hefyd", "ond", "neu", "bod", "fod", "hon", "hwn", "ni",
])

const english_words: Set<Text> = Set.of([
  "the", "and", "of", "to", "is", "in", "for", "with", "was", "were", "will", "are", "that", "this",
  "on", "has", "have", "from", "be", "by", "it", "we", "you", "our", "but", "or", "there", "they",
])

// How many of those a text has.
data Tally { welsh: Size = 0, english: Size = 0 }

fn Tally.of(words: [Str]) -> Tally {
  Tally {
    welsh: words.count(word => welsh_words.has(word)),
    english: words.count(word => english_words.has(word)),
  }
}

fn Tally.add(edit self, other: Tally) {
  @welsh += other.welsh
  @english += other.english
}

// Returns none for a text that's too short to tell, or is in both languages.
fn Tally.language(self) -> Language? {
  if max(@welsh, @english) < max(3, 4 * min(@welsh, @english)) { return none }
  if @welsh > @english { :welsh } else { :english }
}

pub fn Body.language(self) -> Language? { @tally.language() }

// The language of the words that it adds to a body that it repeats.
pub fn Body.language_beyond(self, other: Body) -> Language? {
  welsh = try Size.of(@tally.welsh - other.tally.welsh)
  Tally { welsh, english: try Size.of(@tally.english - other.tally.english) }.language()
}

// Whether it has all of the other's words in their order, and no more of its own than a stub has.
pub fn Body.repeats(self, other: Body) -> Bool {
  if not (0 <= @words.size - other.words.size <= most_words_in_stub) { return false }
  var found = 0
  for word in @words {
    if other.words.get(found) == word { found += 1 }
  }

  found == other.words.size
}

// Keeps the lowest hashes, so that pages with much the same text keep much the same phrases.
fn sample_phrases(words: [Str]) -> List<u64> {
  var hashes = List<u64>()
  for end in 3..=words.size { hashes.push(xxh.xxh64(words[end - 3..end].join(" "))) }
  hashes.sort()
  hashes.dedup()
  copy hashes.first_items(sample_size)
}

// Estimates how much of their text two pages have in common, from 0 to 100.
pub fn Wording.percent_shared(self, other: Wording) -> Int {
  size = max(@phrases.size, other.phrases.size)
  if size == 0 {
    0
  } else {
    100 * @phrases.count(phrase => other.phrases.has(phrase)) / size
  }
}
