// Recognizes pages that only hold a translation's place.
import ./addresses { PageId, Place, Target }
import ./pairing { PagePath, Pairing }
import ./sides { Both, Side }
import ./site { Page, Site }
import ./wording { Language }

pub table Form   | wording: Str {
  link           | "is just a link to"
  placeholder    | "is just a placeholder for"  // it's a stub that doesn't link across
  copied         | "is a copy of"
  same_text      | "has the same text as"  // one is a copy, but there's no telling which
  wrong_language | "is in the same language as"
}

// A phrase on more pages than this is part of the site's template.
const most_pages_with_phrase = 64

pub type StandIns {
  pub readonly site: read Site,
  languages: Both<Language>?,
  originals: Both<List<PageId?>>,
}

pub fn StandIns.find(site: Site) -> StandIns {
  claim identical(result.site, site)

  judge = StandIns { site, languages: languages_of(site), originals: Both { left: [], right: [] } }
  originals = sides.both(side => {
    by_phrase = index_phrases(site.on(side.other()).pages)
    site.on(side).pages.map(page => judge.find_original(side, page, by_phrase))
  })

  StandIns { ..judge, originals }
}

// The Welsh tree is the one with the greater share of Welsh pages, however many are copies.
fn languages_of(site: Site) -> Both<Language>? {
  welsh = sides.both(side => site.on(side).pages.count(page => page.wording.language == :welsh))
  english = sides.both(side => site.on(side).pages.count(page => page.wording.language == :english))
  lean = welsh.left * english.right - welsh.right * english.left
  if lean == 0 { return none }
  sides.facing(if lean > 0 { Side.left } else { :right }, Language.welsh, Language.english)
}

fn index_phrases(pages: [Page]) -> Map<u64, List<PageId>> {
  var by_phrase = Map<u64, List<PageId>>()
  for id, page in pages {
    for phrase in page.wording.phrases { by_phrase.get_or_insert(phrase, []).push(id) }
  }

  by_phrase.retain((_, holders) => holders.size <= most_pages_with_phrase)
  by_phrase
}

fn StandIns.find_original(
  self,
  side: Side,
  page: Page,
  by_phrase: Map<u64, List<PageId>>,
) -> PageId? {
  if page.redirect is some(original) { return original }

  // A stub may also link to a front page, which has a shorter path than the page that it's for.
  others = @site.on(side.other()).pages
  linked = page.links_across.filter(id => @form(side, page, others[id]) == :link)
  if linked.max_by(id => addresses.route(others[id].path).size) is some(id) { return id }

  var votes = Map<PageId, Int>()
  for phrase in page.wording.phrases {
    for id in by_phrase.get(phrase) else continue { votes.increment(id) }
  }

  closest = (try votes.entry_list().max_by(entry => entry.value)).key
  if @form(side, page, others[closest]) is some(:copied | :same_text) { closest } else { none }
}

// Returns the page in the other tree that this one links to or copies, in place of translating it.
pub fn StandIns.original(self, page: Target) -> PageId? { @originals.on(page.side)[page.page] }

pub data StandIn { form: Form, original: Place }

// Judges a page against its partner, or if it has none, against its original.
pub fn StandIns.verdict(self, target: Target, known: Pairing) -> StandIn? {
  (side, other_side) = (target.side, target.side.other())
  page = @site.on(side).pages[target.page]
  partner = known.pair_of(side, page.path)
      .map(pair => @site.on(other_side).ids.get(pair.pages.on(other_side)))
    else none
  judged = try (partner else @original(target))
  form = try @form(side, page, @site.on(other_side).pages[judged])

  // A placeholder is for its partner, even if it has the same few words as some other page.
  named = if form == :placeholder { judged } else { @original(target) else judged }
  original = @site.on(other_side).pages[named]
  StandIn { form, original: Place { side: other_side, path: original.path } }
}

// Whether either page of a pair falls short of translating the other.
pub fn StandIns.is_untranslated(self, pages: Both<PagePath>) -> Bool {
  // A page with words in it never passes for a translation of its exact copy.
  claim if @site.left.page(pages.left) is some(left)
      and @site.right.page(pages.right) is some(right)
      and left.digest == right.digest
      and left.wording.word_count > 0
      and right.wording.word_count > 0 {
    result
  }

  @is_stand_in(:left, pages) or @is_stand_in(:right, pages)
}

// Whether the page on `side` does.
pub fn StandIns.is_stand_in(self, side: Side, pages: Both<PagePath>) -> Bool {
  @form_in(side, pages) is not none
}

pub fn StandIns.is_stub(self, side: Side, pages: Both<PagePath>) -> Bool {
  @form_in(side, pages) is some(:link | :placeholder)
}

fn StandIns.form_in(self, side: Side, pages: Both<PagePath>) -> Form? {
  page = try @site.on(side).page(pages.on(side))
  @form(side, page, try @site.on(side.other()).page(pages.on(side.other())))
}

// Pairs free stand-ins with their free originals. It leaves out an original that several stand in
// for, as a front page may be.
pub fn StandIns.pairs(self, known: Pairing) -> List<Both<PagePath>> {
  var found = Set<Both<PagePath>>()
  for side in Side.all {
    for id, original in @originals.on(side) {
      pages = site.paths_of(@site, sides.facing(side, Int(id), original else continue))
      if Side.all.all(end => known.pair_of(end, pages.on(end)) is none) { found.add(pages) }
    }
  }

  var counts = sides.both(_ => Map<PagePath, Int>())
  for pages in found {
    for side in Side.all { counts.on(side).increment(pages.on(side)) }
  }

  found.keys().filter(pages => Side.all.all(side => counts.on(side)[pages.on(side)] == 1))
}

// Says how `page`, which is on `side`, falls short of being a translation of `other`.
pub fn StandIns.form(self, side: Side, page: Page, other: Page) -> Form? {
  // Whatever a short page says, it never passes for a far longer one.
  claim if page.wording.word_count <= 40
      and other.wording.word_count > 4 * page.wording.word_count + 20 {
    result
      == if page.redirect is none and page.links_across.is_empty() {
        Form.placeholder
      } else {
        :link
      }
  }

  if page.redirect is not none { return :link }
  stub = if page.links_across.is_empty() { Form.placeholder } else { :link }
  if is_far_shorter(page.wording.word_count, other.wording.word_count) { return stub }
  if @copies(side, page, other) { return :copied }
  if is_empty_beside(page, other) { return stub }

  percent = page.wording.percent_shared(other.wording)
  if @is_written_for(side.other(), page) {
    return if percent >= 50 { :copied } else { :wrong_language }
  }

  if @copies(side.other(), other, page) { return none }
  has_words = page.wording.word_count > 0 or page.wording.has_caption
  if page.digest == other.digest and has_words and not @is_written_for(side, other) {
    return :same_text
  }

  // Lists of names are mostly the same in both languages, even once they're translated.
  is_explained = @is_written_for(side, other)
    or (@is_written_for(side, page) and @is_written_for(side.other(), other))
  if percent >= 80 and not is_explained { :same_text } else { none }
}

// Whether `page` has all of the other's text, in the wrong language, with at most a note of its
// own. If nothing else shows which tree is Welsh, that note may.
fn StandIns.copies(self, side: Side, page: Page, other: Page) -> Bool {
  (body, original) = (page.wording.body, other.wording.body)
  language = original.language() else return false
  expected = @languages.map(known => known.on(side)) else body.language_beyond(original)
  expected is some(own) and own != language and body.repeats(original)
}

fn StandIns.is_written_for(self, side: Side, page: Page) -> Bool {
  @languages is some(languages) and page.wording.language == languages.on(side)
}

// Two pages that both say nothing, such as two bare headings, are a pair.
fn is_empty_beside(page: Page, other: Page) -> Bool {
  (says_nothing(page) and not says_nothing(other))
    or (only_points_across(page) and other.wording.has_prose)
}

fn only_points_across(page: Page) -> Bool {
  page.wording.word_count <= wording.most_words_in_stub
    and not page.wording.has_prose
    and not page.links_across.is_empty()
}

// Whether a page of `words` words is too short to be a translation of one that has `other_words`.
pub fn is_far_shorter(words: Int, other_words: Int) -> Bool {
  words <= wording.most_words_in_stub and other_words > 4 * words + 20
}

fn says_nothing(page: Page) -> Bool {
  page.wording.word_count <= wording.most_words_in_stub
    and (page.wording.is_apology or (page.wording.is_bare and page.links.is_empty()))
}
