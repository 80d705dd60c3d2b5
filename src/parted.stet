// Remembers the translations that are no longer pairs, so that a waiting change is still there if
// they're paired again. An uncertain pair comes and goes with its neighbors, and an editor may undo
// a rejection.
import json { Json }
import ./pairing { PagePath, Pair, Pairing, Snapshot }
import ./sides { Both, Side }
import ./stand_ins { StandIns }

// In the order in which they were parted.
pub data Parted { pairs: Map<Both<PagePath>, Pair> = Map() }
pub Parted is Json

// Takes in the pairs that only `before` has, and lets go of those that `now` has.
pub fn Parted.update(edit self, before: Pairing, now: Pairing) {
  claim every _, was in before.by_left {
    if was.history.translated is not none and now.get(was.pages) is none {
      @pairs.get(was.pages) == was
    }
  }

  @pairs.retain((pages, _) => now.get(pages) is none)
  for _, pair in before.by_left {
    // A stand-in's original has nothing to wait for.
    if pair.history.translated is not none and now.get(pair.pages) is none {
      @pairs[pair.pages] = pair
    }
  }
}

pub fn Parted.observe(edit self, before: Both<Snapshot>, now: Both<Snapshot>, judge: StandIns) {
  for pages, edit pair in @pairs {
    pair.observe_apart(before, now, sides.both(side => judge.is_stand_in(side, pages)))
  }
}
