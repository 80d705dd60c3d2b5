// Decides whether one page of a pair has left the other behind. It sees only digests of the pages'
// contents, so no file time can affect it.
import json { Json }
import ./sides { Both, Side }

// Stands for a page's contents. Pages that say the same thing have the same digest.
pub type Digest = Text

pub type History {
  pub readonly agreed: Both<Digest>,      // the contents when the pages were last in step
  pub readonly seen: Both<Digest>,        // the contents at the last survey
  pub readonly is_settled: Bool = false,  // an editor has accepted the pages as they were seen
}
  claim @agreed.left == @seen.left or @agreed.right == @seen.right

pub History is Json

pub fn History.in_step(take contents: Both<Digest>) -> History {
  claim result.ahead() is none and result.seen == old contents

  History { agreed: contents, seen: contents }
}

// Takes the pages to be in step as they were last seen, on an editor's word.
pub fn History.settle(edit self) {
  claim @ahead() is none and @seen == old @seen

  self = History { agreed: @seen, seen: @seen, is_settled: true }
}

// Gives a new digest to a page that hasn't changed since it was last seen.
pub fn History.replace_digest(edit self, side: Side, digest: Digest) {
  claim @seen.on(side) == digest and @seen.on(side.other()) == (old @seen).on(side.other())
  claim @is_settled == old @is_settled

  // No page is put ahead, and one stays ahead unless it now has the contents that were agreed.
  claim @ahead() == (old self).ahead() or (@ahead() is none and @seen == old @agreed)

  if @agreed.on(side) == @seen.on(side) { @agreed.on(side) = digest }
  @seen.on(side) = digest
}

// Returns the side that has changed without the other.
pub fn History.ahead(self) -> Side? {
  if @seen.left != @agreed.left { return :left }
  if @seen.right != @agreed.right { return :right }
  none
}

// Takes in what a survey found. Once both pages have changed, they count as in step again.
pub fn History.observe(edit self, contents: Both<Digest>) {
  claim @seen == contents

  // Unchanged contents change nothing, however often they're surveyed.
  claim if contents == old @seen { self == old self }

  // A page is only ever put ahead by a change to its own contents.
  claim every side: Side {
    if @ahead() == side and (old self).ahead() != side { contents.on(side) != (old @seen).on(side) }
  }

  // A change on one side alone is noticed, and stays noticed until the partner changes.
  claim every side: Side {
    if contents.on(side) != (old @agreed).on(side)
        and contents.on(side.other()) == (old @agreed).on(side.other()) {
      @ahead() == side and @agreed == old @agreed
    }
  }

  // Catching up doesn't put the other page out of date, and nor does undoing the change.
  claim if contents.left != old @agreed.left and contents.right != old @agreed.right {
    @ahead() is none
  }

  claim if contents == old @agreed { @ahead() is none }

  if contents != @seen { @is_settled = false }
  if contents.left != @agreed.left and contents.right != @agreed.right { @agreed = contents }
  @seen = contents
}
