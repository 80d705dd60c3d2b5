// A mistaken name can make a translation look like a stand-in, whose edits don't count. So while
// any names are ignored, each pair with a stand-in also has the history that it would have as a
// translation, and takes that over if new names show that it was one.
import json { Json }
import ./addresses { Addresses, Place }
import ./contents { Contents }
import ./digests { Digest }
import ./document
import ./history { Sighting }
import ./ignoring { Ignored }
import ./pairing { PagePath, Pair, Pairing, Snapshot }
import ./records { Records }
import ./sides { Both, Side }
import ./site { Page, has_both }
import ./stand_ins { StandIns }
import ./texts { Key }
import ./versions { Version }

// The pairs with those other histories. A pair stays here once it has no stand-in, or has been
// parted, for as long as it could have an edit that a name has hidden.
pub data Masked { pairs: Map<Both<PagePath>, Pair> = Map() }
pub Masked is Json

// Returns them as they are once a survey has found `pairing` and seen `now`.
pub fn observe(earlier: Records, pairing: Pairing, now: Both<Snapshot>, judge: StandIns) -> Masked {
  if earlier.ignored.names.is_empty() { return Masked {} }
  var masked = copy earlier.masked
  masked.pairs.retain((pages, _) => earlier.pairing.get(pages)?.history.is_settled != true)
  for _, pair in pairing.by_left {
    if has_stand_in(pair, now) { add(edit masked, earlier.pairing.get(pair.pages) else pair) }
  }

  // The name may also have taken away the evidence for a pair.
  for _, was in earlier.pairing.by_left {
    if pairing.get(was.pages) is none and judge.is_untranslated(was.pages) { add(edit masked, was) }
  }

  for _, edit pair in masked.pairs {
    pair.history.observe(Sighting { contents: pair.contents(now) })
  }

  masked.pairs.retain((pages, pair) => {
    if has_both(judge.site, pages) {
      pair.history.ahead() is not none or judge.is_untranslated(pages)
    } else {
      pairing.get(pages) is not none
    }
  })

  masked
}

// The last survey has given no such history to a pair that has been confirmed since, or to any pair
// if it was before v8.
pub fn as_last_surveyed(records: Records) -> Masked {
  var masked = copy records.masked
  if records.ignored.names.is_empty() { return masked }
  for _, pair in records.pairing.by_left {
    if has_stand_in(pair, records.last_survey) { add(edit masked, pair) }
  }

  masked
}

fn has_stand_in(pair: Pair, survey: Both<Snapshot>) -> Bool {
  survey.left.may_stand_in(pair.pages.left) or survey.right.may_stand_in(pair.pages.right)
}

fn add(edit masked: Masked, pair: Pair) {
  if masked.pairs.has(pair.pages) { return }
  var history = pair.history
  history.observe(Sighting { contents: history.seen })
  masked.pairs[pair.pages] = Pair { ..pair, history }
}

// A survey that replaces the names that are ignored.
pub data NameChange {
  masked: read Masked,
  old_names: read Ignored,
  new_names: read Ignored,
  judge: read StandIns,
  around: read Addresses,
}

// Returns the pairs that only the old names kept from being translations. `as_before` gives a page
// of the site as those names would have it.
pub fn NameChange.find_mistakes(
  self,
  folder: Path,
  as_before: fn(Place) -> Contents?,
) -> Set<Both<PagePath>> {
  pairs = @masked.pairs.values()
  keys = pairs.flat_map(pair => Side.all.flat_map(side => {
    [pair.history.agreed, pair.history.seen].map(digests => key_of(pair, side, digests))
  }))

  kept = texts.find(folder, keys)
  Set.of(pairs.filter_map(pair => {
    agreed = pair.history.agreed
    before = try @pages_of(pair, agreed, @old_names, kept)
    after = try @pages_of(pair, agreed, @new_names, kept)
    if not @falls_short(before) or @falls_short(after) { return none }

    var now = @pages_of(pair, pair.history.seen, @old_names, kept) else copy before
    for side in Side.all {
      place = Place { side, path: pair.pages.on(side) }
      if as_before(place) is some(page) { now.on(side) = Page.of(place, page, @around) }
    }

    is_first_translation =
      not @falls_short(now) and Side.all.any(side => @was_real(side, before, after))
    if is_first_translation { none } else { copy pair.pages }
  }))
}

fn key_of(pair: Pair, side: Side, digests: Both<Digest>) -> Key {
  Key { digest: digests.on(side), page: Place { side, path: pair.pages.on(side) } }
}

fn NameChange.pages_of(
  self,
  pair: Pair,
  digests: Both<Digest>,
  ignored: Ignored,
  kept: Map<Key, Version>,
) -> Both<Page>? {
  pages = sides.both(side => @page_of(key_of(pair, side, digests), ignored, kept))
  Both { left: try pages.left, right: try pages.right }
}

// No name affects a Markdown page, so its present text will do.
fn NameChange.page_of(self, key: Key, ignored: Ignored, kept: Map<Key, Version>) -> Page? {
  if contents.format_of(key.page.path) == :markdown {
    return copy try @judge.site.on(key.page.side).page(key.page.path)
  }

  markup = (try (try kept.get(key)).html).markup()
  Page.of(key.page, contents.of(document.from_markup(markup, ignored)), @around)
}

fn NameChange.falls_short(self, pages: Both<Page>) -> Bool {
  Side.all.any(side => @judge.form(side, pages.on(side), pages.on(side.other())) is not none)
}

// A sidebar can make a real stand-in pass for a translation. It's then a copy or an apology, or
// it's still short if it only gets back the words that the names took from it and not from its
// partner.
fn NameChange.was_real(self, side: Side, before: Both<Page>, after: Both<Page>) -> Bool {
  (page, partner) = (before.on(side), before.on(side.other()))
  form = @judge.form(side, page, partner) else return false
  from_partner = after.on(side.other()).wording.word_count - partner.wording.word_count
  form is not :link | :placeholder
    or page.wording.is_apology
    or 2 * (after.on(side).wording.word_count - from_partner) < partner.wording.word_count
}

// Gives each of those pairs its other history, even if it has been parted.
pub fn lift(edit records: Records, mistaken: Set<Both<PagePath>>) {
  claim records.pairing.keeps_decisions(old records.pairing)
  claim every left, _ in records.pairing.by_left { (old records.pairing).by_left.has(left) }
  claim every left, was in (old records.pairing).by_left {
    records.pairing.by_left.get(left) is some(pair)
      and pair.pages == was.pages
      and pair.standing == was.standing
      and if mistaken.has(was.pages) { pair.history.keeps_change(was.history) } else { pair == was }
  }

  var lifted = copy records.masked.pairs
  lifted.retain((pages, _) => mistaken.has(pages))
  for pages, pair in lifted {
    if records.pairing.get(pages) is not none { continue }
    edit former = records.parted.pairs.get_or_insert(pages, pair)
    former.history.unmask(pair.history)
  }

  records.masked.pairs.retain((pages, _) => not lifted.has(pages))
  records.pairing.unmask(lifted)
}
