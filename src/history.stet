// Decides whether one page of a pair has left the other behind. It sees only digests of the pages'
// contents, so no file time can affect it.
import json { Json }
import ./digests { Digest }
import ./sides { Both, Side }

// A change to the page on `side` since `agreed`. `partner` is the last version of the other page
// that wasn't a stand-in, and isn't taken to have the change.
pub data Waiting { side: Side, agreed: Both<Digest>, partner: Digest }
pub Waiting is Json

pub type History {
  pub readonly agreed: Both<Digest>,      // the contents when the pages were last in step
  pub readonly seen: Both<Digest>,        // the contents at the last survey
  pub readonly is_settled: Bool = false,  // an editor has accepted the pages as they were seen

  // What was agreed when the pair was last a translation, or was settled. A stand-in doesn't move
  // this, so the page that follows it can be compared with the one that came before.
  pub readonly translated: Both<Digest>? = none,

  // The latest change, which is never a stand-in's. It's only forgotten once the pair is a
  // translation in step, since a page that couldn't be judged may be put back.
  pub readonly waiting: Waiting? = none,
}
  claim shares_a_page(@agreed, @seen) or @waiting?.agreed == @agreed
  claim @waiting is none or @translated is not none
  claim if @translated is some(last) and shares_a_page(@seen, last) { @agreed == last }

pub History is Json

pub fn shares_a_page(one: Both<Digest>, other: Both<Digest>) -> Bool {
  one.left == other.left or one.right == other.right
}

// Whether the page on `side` differs from `earlier`, while its partner doesn't.
pub spec fn changed_alone(side: Side, earlier: Both<Digest>, now: Both<Digest>) -> Bool {
  now.on(side) != earlier.on(side) and now.on(side.other()) == earlier.on(side.other())
}

pub fn History.in_step(take contents: Both<Digest>) -> History {
  claim result.ahead() is none and result.seen == old contents

  History { agreed: contents, seen: contents }
}

// A new pair, whose page on `side` brings a change from `earlier`.
pub fn History.with_change(side: Side, earlier: Digest, contents: Both<Digest>) -> History {
  claim result.seen == contents and result.is_waiting(side) == (contents.on(side) != earlier)

  agreed = sides.facing(side, earlier, contents.on(side.other()))
  var history = History { agreed, seen: contents, translated: agreed }
  history.note_change()
  history
}

// Takes the pages to be in step as they were last seen, on an editor's word.
pub fn History.settle(edit self) {
  claim @ahead() is none and @seen == old @seen and @translated == @seen

  self = History { agreed: @seen, seen: @seen, is_settled: true, translated: @seen, waiting: none }
}

// For records from before v3.
pub fn History.take_for_translation(edit self) { @translated = @agreed }

// For pages that were taken for a translation in step just as they are, but turn out not to be one.
pub fn History.forget_translation(edit self) {
  claim @agreed == old @agreed and @seen == old @seen and @is_settled == old @is_settled
  claim if (old self).ahead() is not none { self == old self }

  if @translated == @seen and not @is_settled { self = History { agreed: @seen, seen: @seen } }
}

// The page that's ahead is the one whose change was last waiting.
pub fn History.has_waiting_change(self) -> Bool {
  @ahead() is some(side) and @waiting?.side == side
}

// It has the same pages and settling, and the same one is ahead if its change was waiting.
pub spec fn History.keeps_change(self, earlier: History) -> Bool {
  @seen == earlier.seen
    and @is_settled == earlier.is_settled
    and if earlier.has_waiting_change() { @ahead() == earlier.ahead() }
}

// Takes over the history that the pair would have had, if names hadn't made a page of it look like
// a stand-in. That never undoes a settling, or clears a change that's waiting.
pub fn History.unmask(edit self, other: History) {
  claim @keeps_change(old self)

  if @is_settled or other.is_settled or other.seen != @seen { return }
  if not @has_waiting_change() or @ahead() == other.ahead() { self = other }
}

// Forgets whatever has been agreed since the pair was last a translation.
pub fn History.without_stand_ins(self) -> History {
  claim result.translated == @translated

  if @translated is some(last) and last != @agreed {
    History { agreed: last, seen: last, translated: last, waiting: @waiting }
  } else {
    self
  }
}

// The same page is ahead as in `earlier`, unless one has gone back to contents that were agreed.
pub spec fn History.stands_as(self, earlier: History) -> Bool {
  @ahead() == earlier.ahead() or any side: Side {
    digest = @seen.on(side)
    digest != earlier.seen.on(side)
      and (digest == earlier.agreed.on(side)
        or (earlier.translated is some(last) and digest == last.on(side)))
  }
}

// Gives a new digest to a page that hasn't changed since it was last seen.
pub fn History.with_digest(self, side: Side, digest: Digest) -> History {
  claim result.seen.on(side) == digest and result.seen.on(side.other()) == @seen.on(side.other())
  claim result.is_settled == @is_settled

  // The same page is ahead, unless this one now has contents that were agreed.
  claim result.ahead() == @ahead()
    or (result.ahead() is none and result.seen == @agreed)
    or (@is_in_doubt() and digest == @agreed.on(side))
    or (@translated is some(last) and last != @agreed and last.on(side) == digest)

  @with_digests((own, known) => if own == side and known == @seen.on(side) {
    digest
  } else {
    known
  })
}

// Replaces each digest that it has with the one that `new` gives, for the page on that side.
inline fn History.with_digests(self, new: fn(Side, Digest) -> Digest) -> History {
  seen = each_new(@seen, new)
  translated = @translated.map(last => each_new(last, new))
  var agreed = each_new(@agreed, new)
  if translated is some(last) and shares_a_page(seen, last) { agreed = last }
  waiting = @waiting.map(change => Waiting {
    side: change.side,
    agreed: each_new(change.agreed, new),
    partner: new(change.side.other(), change.partner),
  })

  History { agreed, seen, is_settled: @is_settled, translated, waiting }
}

inline fn each_new(digests: Both<Digest>, new: fn(Side, Digest) -> Digest) -> Both<Digest> {
  Both { left: new(:left, digests.left), right: new(:right, digests.right) }
}

// The digests that one page's versions have once they're read with other names, by their old ones.
pub data NewDigests { by_old: Map<Digest, Digest> = Map() }

pub fn NewDigests.of(self, digest: Digest) -> Digest { copy (@by_old.get(digest) else digest) }

// An earlier version keeps its digest if it could otherwise not be told from the `latest`.
pub fn NewDigests.apart_from(self, latest: Digest, digest: Digest) -> Digest {
  if digest != latest and @of(digest) == @of(latest) { digest } else { @of(digest) }
}

// A page that was ahead still is, unless it now has a digest that was agreed earlier. Pages that
// were in step still are, unless something has stood in for their last translation.
pub spec fn History.survives_rereading(self, earlier: History) -> Bool {
  @is_settled == earlier.is_settled
    and if earlier.ahead() is not none
        or earlier.translated is none
        or earlier.translated == earlier.agreed {
          @stands_as(earlier) and if earlier.ahead() is none { @ahead() is none }
        }
}

// Knows each version by its new digest. A page that's ahead stays so, even if its change is all in
// a part that's now ignored, since the name may be a mistake.
pub fn History.reread(self, new: Both<NewDigests>) -> History {
  claim every side: Side { result.seen.on(side) == new.on(side).of(@seen.on(side)) }
  claim result.survives_rereading(self)
  claim if new.left.by_old.is_empty() and new.right.by_old.is_empty() { result == self }

  @with_digests((side, digest) => {
    own = new.on(side)
    if @ahead() == side { own.apart_from(@seen.on(side), digest) } else { own.of(digest) }
  })
}

// Both pages have changed, but one did first, and the other may not have caught up.
pub fn History.is_in_doubt(self) -> Bool { not shares_a_page(@agreed, @seen) }

// Returns the side that has changed without the other.
pub fn History.ahead(self) -> Side? {
  if @is_in_doubt() { return @waiting?.side }
  if @seen.left != @agreed.left { return :left }
  if @seen.right != @agreed.right { return :right }
  none
}

// Whether the page on `side` is ahead by a change of its own, and not just for being a stand-in.
pub fn History.is_waiting(self, side: Side) -> Bool {
  @ahead() == side and @waiting is some(change) and change.side == side and change.agreed == @agreed
}

// Takes any page that's ahead to have a change that's waiting, if neither is a stand-in. A page
// can't fall behind until it has been translated.
pub fn History.note_change(edit self) {
  if @translated is none { return }
  @waiting =
    @ahead().map(side => Waiting { side, agreed: @agreed, partner: @seen.on(side.other()) })
}

// Takes this version of the partner not to have caught up with the waiting change.
pub fn History.doubt(edit self, partner: Digest) {
  @waiting = @waiting.map(change => Waiting { ..change, partner })
}

// What was agreed is known as a translation, and any page that's ahead has a change that's waiting.
pub spec fn History.knows_translation(self) -> Bool {
  @translated == @agreed and if @ahead() is some(side) { @is_waiting(side) }
}

// The page on `side` was waiting, and has been edited again, but not back to what was agreed.
pub spec fn History.is_edited_again(self, side: Side, contents: Both<Digest>) -> Bool {
  digest = contents.on(side)
  @is_waiting(side)
    and digest != @seen.on(side)
    and digest != @agreed.on(side)
    and if @translated is some(last) { digest != last.on(side) }
}

// The page on `side` has a change that comes back, since its partner is as it was earlier.
pub spec fn History.brings_back(self, side: Side, contents: Both<Digest>) -> Bool {
  @waiting is some(change)
    and (changed_alone(side, change.agreed, contents)
      or (change.side == side and contents.on(side.other()) == change.partner))
}

// The rules for what a survey that finds `contents` makes of an `earlier` history.
pub spec fn History.follows(self, earlier: History, contents: Both<Digest>) -> Bool {
  opaque
  @seen == contents
    // Unchanged contents put no page ahead, and clear no waiting change.
    and (if contents == earlier.seen { @ahead() == earlier.ahead() })
    // What an editor has settled stays so until either page changes.
    and @is_settled == (earlier.is_settled and contents == earlier.seen)
    // An edit to a page that's waiting never clears its change, whatever its partner does.
    and (every side: Side {
      if earlier.is_edited_again(side, contents) { @ahead() == side }
    })
    and every side: Side {
      // A page that differs from when the pair was last a translation in step is ahead if its
      // partner doesn't, whatever has stood in for either. No other is put ahead unless it has just
      // changed, or its partner is put back.
      if earlier.translated is some(last) and changed_alone(side, last, contents) {
        @ahead() == side and @agreed == last
      } else if @ahead() == side {
        earlier.ahead() == side
          or contents.on(side) != earlier.seen.on(side)
          or earlier.brings_back(side, contents)
      }
    }
}

// What a survey found of a pair.
pub data Sighting {
  contents: Both<Digest>,
  has_replaced_stand_in: Bool = false,  // a page that was a link, copy or placeholder has changed
  is_translation: Bool = true,  // neither page is any of those now
  stand_ins: Both<Bool> = Both { left: false, right: false },  // the pages that are known to be
}

// Only the partner can catch up, by changing alone into something new that isn't a stand-in.
fn History.outlasts(self, change: Waiting, found: Sighting) -> Bool {
  (side, other) = (change.side, change.side.other())
  has_caught_up = found.contents.on(side) == @seen.on(side) and not found.stand_ins.on(other)
  found.contents.on(other) == change.partner or (@is_waiting(side) and not has_caught_up)
}

// Once both pages have changed, they count as in step again, unless a change outlasts that.
pub fn History.observe(edit self, found: Sighting) {
  spec contents = found.contents
  spec was = old self
  claim @seen == contents
  claim @is_settled == (was.is_settled and contents == was.seen)
  claim @translated == if found.is_translation { some(@agreed) } else { was.translated }
  claim if found.is_translation { @knows_translation() }
  claim @follows(was, contents)

  // Unchanged contents change nothing, however often they're surveyed.
  claim if contents == was.seen { @agreed == was.agreed }

  // An edit to both pages never clears a waiting change, unless it undoes it.
  claim every side: Side {
    if was.is_edited_again(side, contents) { @ahead() == side }
  }

  // A page is only ever put ahead by a change to its own contents, which a stand-in or an edit to
  // its partner may have hidden.
  claim every side: Side {
    if @ahead() == side and was.ahead() != side {
      contents.on(side) != was.seen.on(side)
        or (was.translated is some(last) and changed_alone(side, last, contents))
        or was.brings_back(side, contents)
    }
  }

  // A change on one side alone is noticed, and stays noticed until the partner changes, whatever
  // has stood in for either page since they were a translation.
  claim every side: Side {
    if was.translated is some(last) and changed_alone(side, last, contents) {
      @ahead() == side and @agreed == last
    }
  }

  // If neither page is as it was then, they're compared with what has been agreed since, unless a
  // change comes back with the version of its partner that lacked it.
  spec is_as_translated = was.translated is some(last) and shares_a_page(contents, last)
  spec comes_back =
    was.waiting is some(change) and contents.on(change.side.other()) == change.partner
  claim every side: Side {
    if changed_alone(side, was.agreed, contents)
        and not is_as_translated
        and not found.has_replaced_stand_in
        and (not comes_back or was.waiting?.agreed == was.agreed) {
      @ahead() == side and @agreed == was.agreed
    }
  }

  claim every side: Side {
    if was.translated is none
        and changed_alone(side, was.agreed, contents)
        and not found.has_replaced_stand_in {
      @ahead() == side
    }
  }

  // Catching up doesn't put the other page out of date, and nor does undoing the change,
  // translating a stand-in, or an edit to both pages when nothing was waiting.
  spec still_waits = comes_back or any side: Side {
    was.is_waiting(side)
      and (contents.on(side) != was.seen.on(side) or found.stand_ins.on(side.other()))
  }

  claim if not is_as_translated
      and not still_waits
      and contents != was.seen
      and (found.has_replaced_stand_in or not shares_a_page(contents, was.agreed)) {
    @ahead() is none
  }

  claim if contents == was.translated { @ahead() is none }
  claim if not is_as_translated
      and contents == was.agreed
      and (not comes_back or was.waiting?.agreed == was.agreed) {
    @ahead() is none
  }

  if found.contents != @seen {
    var agreed = @agreed
    if @translated is some(last) and shares_a_page(found.contents, last) {
      agreed = last
    } else if @waiting is some(change) and @outlasts(change, found) {
      agreed = change.agreed
    } else if found.has_replaced_stand_in or not shares_a_page(found.contents, @agreed) {
      agreed = found.contents
    }

    self = History { ..self, agreed, seen: found.contents, is_settled: false }
    if @ahead() is some(side) and not found.stand_ins.on(side) {
      // A partner that's as it was translated may only look like a stub beside the change.
      other = side.other()
      is_as_it_was = @translated is some(last) and last.on(other) == @seen.on(other)
      if is_as_it_was or not found.stand_ins.on(other) { @note_change() }
    }
  }

  if found.is_translation {
    @translated = @agreed
    @note_change()
  }
}
