// The pairs of pages, and what editors have decided about them. Every change to a pair goes through
// this module, so its claims hold whatever the matching proposes.
import json { Json }
import ./digests { Digest, Fingerprint }
import ./history { History, NewDigests, Sighting, changed_alone }
import ./sides { Both, Side }

// A page's path below its tree, such as news/fair.md.
pub type PagePath = Text

pub table Standing | title: Str {
  confirmed        | "Confirmed"  // by an editor
  matched          | "Matched"    // by a survey, on good evidence
  uncertain        | "Uncertain"  // a survey's best guess
}

pub data Pair {
  pages: Both<PagePath>,
  standing: Standing,
  history: History,
  // a stub's, if all that matched them was a link that may mean another page
  guessed_by: Side? = none,
}

pub Pair is Json

// A survey was sure of the pair, and it has been more than a stand-in and its original.
pub fn Pair.is_matched_translation(self) -> Bool {
  @standing == :matched and @history.translated is not none and @guessed_by is none
}

pub type Pairing {
  pub readonly by_left: Map<PagePath, Pair> = Map(),
  left_by_right: Map<PagePath, PagePath> = Map(),
  pub readonly rejected: Set<Both<PagePath>> = Set(),
}
  claim every left, pair in @by_left {
    pair.pages.left == left and @left_by_right.get(pair.pages.right) == left
  }
  claim every right, left in @left_by_right {
    @by_left.get(left) is some(pair) and pair.pages.right == right
  }
  // Pages that an editor has kept apart aren't paired.
  claim every _, pair in @by_left { not @rejected.has(pair.pages) }

// Two pairs that share either page are the same pair.
pub proof fn one_partner_each(pairing: Pairing) {
  claim every _, first in pairing.by_left {
    every _, second in pairing.by_left {
      if first.pages.left == second.pages.left or first.pages.right == second.pages.right {
        first == second
      }
    }
  }
}

pub spec fn Pairing.is_confirmed(self, pages: Both<PagePath>) -> Bool {
  @by_left.get(pages.left) is some(pair) and pair.pages == pages and pair.standing == :confirmed
}

pub spec fn Pairing.keeps_confirmed(self, earlier: Pairing) -> Bool {
  every _, pair in earlier.by_left {
    if pair.standing == :confirmed { @is_confirmed(pair.pages) }
  }
}

pub spec fn Pairing.keeps_decisions(self, earlier: Pairing) -> Bool {
  @keeps_confirmed(earlier) and identical(@rejected, earlier.rejected)
}

// Every pair of `earlier` is here as it was, with its standing and its history.
pub spec fn Pairing.keeps_pairs(self, earlier: Pairing) -> Bool {
  every left, pair in earlier.by_left { @by_left.get(left) == pair }
}

// A pair that `earlier` had too has the same history.
pub spec fn Pairing.keeps_histories(self, earlier: Pairing) -> Bool {
  every _, pair in @by_left {
    if earlier.get(pair.pages) is some(was) { pair.history == was.history }
  }
}

pub fn Pairing.new() -> Pairing { Pairing {} }

pub fn Pairing.pair_of(self, side: Side, page: Str) -> read Pair? {
  match side {
    :left => @by_left.get(page)
    :right => @by_left.get(try @left_by_right.get(page))
  }
}

// Returns the pair that has just these two pages.
pub fn Pairing.get(self, pages: Both<PagePath>) -> read Pair? {
  pair = try @by_left.get(pages.left)
  if pair.pages == pages { pair } else { none }
}

pub fn Pairing.sorted_pairs(self) -> List<Pair> {
  @by_left.values().sorted_by(pair => pair.pages.left[..])
}

// Returns false, and adds nothing, if either page has a partner or an editor has rejected the pair.
pub fn Pairing.add(edit self, pair: Pair) -> Bool {
  claim @keeps_decisions(old self)
  claim if result { @by_left.get(pair.pages.left) == pair } else { identical(self, old self) }
  claim every left: PagePath {
    left == pair.pages.left or @by_left.get(left) == (old @by_left).get(left)
  }

  claim result
    == ((old self).pair_of(:left, pair.pages.left) is none
      and (old self).pair_of(:right, pair.pages.right) is none
      and not @rejected.has(pair.pages))

  if @by_left.has(pair.pages.left) or @left_by_right.has(pair.pages.right) { return false }
  if @rejected.has(pair.pages) { return false }
  @by_left[pair.pages.left] = pair
  @left_by_right[pair.pages.right] = pair.pages.left
  true
}

fn Pairing.remove(edit self, side: Side, page: Str) {
  pages = copy (@pair_of(side, page) else return).pages
  _ = @by_left.swap_remove(pages.left)
  _ = @left_by_right.swap_remove(pages.right)
}

// Returns the editors' decisions, with as many of a survey's proposals as fit beside them.
pub fn Pairing.renewed(self, proposals: [Pair]) -> Pairing {
  spec are_known = every pair in proposals { @by_left.get(pair.pages.left) == pair }
  claim result.keeps_decisions(self)

  // Pairs that it has already always fit, and are kept as they are.
  claim if are_known {
    @keeps_pairs(result) and every pair in proposals { result.by_left.get(pair.pages.left) == pair }
  }

  var renewed = copy self
  for _, pair in @by_left {
    invariant renewed.keeps_decisions(self) and @keeps_pairs(renewed)

    if pair.standing != :confirmed { renewed.remove(:left, pair.pages.left) }
  }

  for at, pair in proposals {
    invariant renewed.keeps_decisions(self)
    invariant if are_known {
      @keeps_pairs(renewed)
        and every done in proposals[..at] { renewed.by_left.get(done.pages.left) == done }
    }

    _ = renewed.add(pair)
  }

  renewed
}

// What a survey saw of one tree.
pub data Snapshot {
  digests: Map<PagePath, Digest> = Map(),
  full_digests: Map<PagePath, Digest> = Map(),  // for the pages whose fingerprints had one
  stand_ins: Set<PagePath> = Set(),  // the pages that were only links, copies or placeholders
  same_text: Set<PagePath> = Set(),  // those that may have been a copy or its original
  short_pages: Map<PagePath, Int> = Map(),  // the word counts of those that could be stubs
}

pub Snapshot is Json { full_digests as "digests_with_stamps" }

pub fn Snapshot.fingerprint(self, page: Str) -> Fingerprint? {
  Fingerprint { digest: try @digests.get(page), full: copy @full_digests.get(page) }
}

pub fn Snapshot.may_stand_in(self, page: Str) -> Bool {
  @stand_ins.has(page) or @same_text.has(page)
}

// Takes in the contents of every page. One that's missing counts as unchanged.
pub fn Pairing.observe(edit self, before: Both<Snapshot>, now: Both<Snapshot>) {
  claim @keeps_decisions(old self)
  claim every left: PagePath {
    @by_left.get(left)?.pages == (old @by_left).get(left)?.pages
      and @by_left.get(left)?.standing == (old @by_left).get(left)?.standing
  }

  claim every left, was in old @by_left {
    @by_left[left].history.follows(was.history, was.contents(now))
  }

  // Only a stand-in keeps a pair from being known as a translation.
  claim every left, was in old @by_left {
    if every side: Side {
      now.on(side).digests.has(was.pages.on(side))
        and not now.on(side).may_stand_in(was.pages.on(side))
    } {
      @by_left[left].history.knows_translation()
    }
  }

  // And a stand-in never takes the place of the last translation.
  claim every left, was in old @by_left {
    if now.left.may_stand_in(was.pages.left) or now.right.may_stand_in(was.pages.right) {
      @by_left[left].history.translated == was.history.translated
    }
  }

  // A change is noticed in a pair that isn't known as one too, unless either page was a stand-in.
  claim every left, was in old @by_left {
    every side: Side {
      if was.history.translated is none
          and changed_alone(side, was.history.agreed, was.contents(now))
          and not before.left.stand_ins.has(was.pages.left)
          and not before.right.stand_ins.has(was.pages.right) {
        @by_left[left].history.ahead() == side
      }
    }
  }

  for _, edit pair in @by_left { pair.history.observe(pair.sighting(before, now)) }
}

pub fn Pair.contents(self, now: Both<Snapshot>) -> Both<Digest> {
  claim every side: Side {
    result.on(side) == (now.on(side).digests.get(@pages.on(side)) else @history.seen.on(side))
  }

  sides.both(side => copy (now.on(side).digests.get(@pages.on(side)) else @history.seen.on(side)))
}

fn Pair.sighting(self, before: Both<Snapshot>, now: Both<Snapshot>) -> Sighting {
  contents = @contents(now)
  has_replaced_stand_in = not @history.is_settled and Side.all.any(side => {
    // A stand-in that's ahead took the place of a page, which is what the next one is compared
    // with.
    is_agreed = @history.translated is none or @history.ahead() != side
    before.on(side).stand_ins.has(@pages.on(side))
      and contents.on(side) != @history.seen.on(side)
      and is_agreed
  })

  // There's no judging a page while its partner is missing, so an earlier translation is kept.
  is_translation = Side.all.all(side => {
    not now.on(side).may_stand_in(@pages.on(side))
      and (now.on(side).digests.has(@pages.on(side)) or @history.translated is none)
  })

  Sighting { contents, has_replaced_stand_in, is_translation, stand_ins: @stand_ins_in(now) }
}

pub fn Pair.stand_ins_in(self, survey: Both<Snapshot>) -> Both<Bool> {
  sides.both(side => survey.on(side).may_stand_in(@pages.on(side)))
}

// For pages that the survey didn't have as a pair, which are never taken for a translation. `now`
// hasn't judged them against each other, so `stand_ins` says which are known to fall short.
pub fn Pair.observe_apart(
  edit self,
  before: Both<Snapshot>,
  now: Both<Snapshot>,
  stand_ins: Both<Bool>,
) {
  @history.observe(Sighting { ..@sighting(before, now), is_translation: false, stand_ins })
}

// One of the pages to be confirmed is already in this other confirmed pair.
pub data AlreadyConfirmed { pages: Both<PagePath> }

// Takes the pages from any partners that a survey gave them, and lifts an earlier rejection.
pub fn Pairing.confirm(edit self, pages: Both<PagePath>, history: History) {
  claim @keeps_confirmed(old self)
  claim if succeeds { @is_confirmed(pages) } else { identical(self, old self) }
  claim every other in old @rejected { other == pages or @rejected.has(other) }
  claim if succeeds { @by_left[pages.left].history == history }
  claim every left, pair in old @by_left {
    left == pages.left or pair.pages.right == pages.right or @by_left.get(left) == pair
  }

  @check_free(:left, pages)
  @check_free(:right, pages)
  @remove(:left, pages.left)
  @remove(:right, pages.right)
  _ = @rejected.swap_remove(pages)
  _ = @add(Pair { pages, standing: :confirmed, history })
}

fn Pairing.check_free(self, side: Side, pages: Both<PagePath>) {
  pair = @pair_of(side, pages.on(side)) else return
  if pair.standing == :confirmed and pair.pages != pages {
    fail AlreadyConfirmed { pages: pair.pages }
  }
}

// Parts the pages if they're a pair, and stops later surveys from pairing them.
pub fn Pairing.reject(edit self, pages: Both<PagePath>) {
  claim every other: Both<PagePath> {
    @rejected.has(other) == (other == pages or (old @rejected).has(other))
  }

  claim every left, pair in old @by_left { pair.pages == pages or @by_left.get(left) == pair }

  if @get(pages) is not none { @remove(:left, pages.left) }
  @rejected.add(pages)
}

// Takes the pages to be in step as they were last seen. Returns false if they aren't a pair.
pub fn Pairing.settle(edit self, pages: Both<PagePath>) -> Bool {
  claim @keeps_decisions(old self)
  claim every left, pair in old @by_left { pair.pages == pages or @by_left.get(left) == pair }

  edit pair = @by_left.get(pages.left) else return false
  if pair.pages != pages { return false }
  pair.history.settle()
  true
}

pub fn Pairing.replace_digest(edit self, side: Side, page: Str, digest: Digest) {
  claim @keeps_decisions(old self)
  claim every left, was in old @by_left {
    @by_left.get(left)
      == if was.pages.on(side) == page {
        Pair { ..was, history: was.history.with_digest(side, digest) }
      } else {
        was
      }
  }

  left = copy (@pair_of(side, page) else return).pages.left
  @by_left[left].history = @by_left[left].history.with_digest(side, digest)
}

// For each page that has any.
pub type NewDigestsByPage = Both<Map<PagePath, NewDigests>>

pub fn Pair.reread(self, new: NewDigestsByPage) -> Pair {
  own = sides.both(side => copy (new.on(side).get(@pages.on(side)) else NewDigests {}))
  Pair { ..self, history: @history.reread(own) }
}

pub fn Pairing.reread(edit self, new: NewDigestsByPage) {
  claim @keeps_decisions(old self)
  claim every left: PagePath {
    @by_left.get(left) == (old @by_left).get(left).map(was => was.reread(new))
  }

  for _, edit pair in @by_left { pair = pair.reread(new) }
}

pub fn Pairing.forget_translations(edit self, is_mistaken: fn(Pair) -> Bool) {
  claim @keeps_decisions(old self)
  claim every left, _ in @by_left { (old @by_left).has(left) }
  claim every left, was in old @by_left {
    @by_left.get(left) is some(pair)
      and pair.pages == was.pages
      and pair.standing == was.standing
      and pair.history.seen == was.history.seen
      and pair.history.is_settled == was.history.is_settled
      and pair.history.ahead() == was.history.ahead()
  }

  for _, edit pair in @by_left {
    if is_mistaken(pair) { pair.history.forget_translation() }
  }
}

pub fn Pairing.unmask(edit self, others: Map<Both<PagePath>, Pair>) {
  claim @keeps_decisions(old self)
  claim every left, _ in @by_left { (old @by_left).has(left) }
  claim every left, was in old @by_left {
    @by_left.get(left) is some(pair)
      and pair.pages == was.pages
      and pair.standing == was.standing
      and if others.has(was.pages) { pair.history.keeps_change(was.history) } else { pair == was }
  }

  for _, edit pair in @by_left {
    if others.get(pair.pages) is some(other) { pair.history.unmask(other.history) }
  }
}

pub fn Pairing.note_guesses(edit self, stub_of: fn(Pair) -> Side?) {
  claim @keeps_decisions(old self)
  claim every left, _ in @by_left { (old @by_left).has(left) }
  claim every left, was in old @by_left {
    @by_left.get(left) is some(pair)
      and pair.pages == was.pages
      and pair.standing == was.standing
      and pair.history == was.history
  }

  for _, edit pair in @by_left { pair.guessed_by = stub_of(pair) }
}

// Gives a page a new path, in its pair and in its rejections. Returns false, and changes nothing,
// if either kind of entry has that path already.
pub fn Pairing.rename(edit self, side: Side, from: PagePath, to: PagePath) -> Bool {
  claim result
    == ((old self).pair_of(side, to) is none
      and every pages in old @rejected { pages.on(side) != to })
  claim if not result { identical(self, old self) }
  claim if result {
    every _, pair in old @by_left {
      pages = renamed(pair.pages, side, from, to)
      @by_left.get(pages.left) == Pair { ..pair, pages }
    }
  }

  claim if result {
    every pages in old @rejected { @rejected.has(renamed(pages, side, from, to)) }
  }

  if @pair_of(side, to) is not none or @rejected.any(pages => pages.on(side) == to) { return false }
  if copy @pair_of(side, from) is some(pair) {
    @remove(side, from)
    _ = @add(Pair { ..pair, pages: renamed(pair.pages, side, from, to) })
  }

  @rejected = Set.of(@rejected.map(pages => renamed(pages, side, from, to)))
  true
}

fn renamed(pages: Both<PagePath>, side: Side, from: PagePath, to: PagePath) -> Both<PagePath> {
  if pages.on(side) == from { sides.facing(side, to, pages.on(side.other())) } else { pages }
}
