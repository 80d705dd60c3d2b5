// An editor's decisions. They're about the pages as the last survey saw them, so an edit that has
// been made since then is still reported by the next one.
import ./history { History }
import ./pairing { PagePath, Pair, Pairing }
import ./records { Records }
import ./sides { Both, Side }
import ./succession { Succession }

pub table Decision | done: Str {
  confirm          | "Confirmed"
  reject           | "Rejected"
  settle           | "Settled"
}

pub type Refusal =
  | no_survey
  | not_one_from_each(trees: Both<Text>)
  | unknown_page(Text)
  | taken(by: Both<Text>)
  | not_a_pair

// Whether `after` has the decision about `pages`, and all else that `before` had.
spec fn is_carried_out(
  decision: Decision,
  pages: Both<PagePath>,
  before: Pairing,
  after: Pairing,
) -> Bool {
  is_done = match decision {
    // Confirming a pair doesn't clear its waiting change.
    :confirm => after.is_confirmed(pages)
      and if before.get(pages) is some(was) { after.by_left[pages.left].history == was.history }
    :reject => after.rejected.has(pages) and after.get(pages) is none
    :settle => after.get(pages) is some(pair)
      and before.get(pages) is some(was)
      and pair.standing == was.standing
      and pair.history.seen == was.history.seen
      and pair.history.is_settled
      and pair.history.ahead() is none
  }

  is_done
    and (if decision != :reject { after.keeps_confirmed(before) })
    // Nothing but confirming those very pages lifts a rejection.
    and (every other in before.rejected {
      after.rejected.has(other) or (decision == :confirm and other == pages)
    })
    // No other pair or rejection is made.
    and (every other in after.rejected {
      before.rejected.has(other) or (decision == :reject and other == pages)
    })
    and (every left, pair in after.by_left {
      pair.pages == pages or before.by_left.get(left) == pair
    })
    // Other pairs are left as they were, unless they're unconfirmed and lose a page to this one.
    and every left, was in before.by_left {
      is_outranked = decision == :confirm
        and was.standing != :confirmed
        and (left == pages.left or was.pages.right == pages.right)
      was.pages == pages or is_outranked or after.by_left.get(left) == was
    }
}

pub spec fn is_decided(
  decision: Decision,
  one: Str,
  other: Str,
  before: Records,
  after: Records,
) -> Bool {
  pages_in(before.trees, one, other) is some(pages)
    and is_carried_out(decision, pages, before.pairing, after.pairing)
    and after.trees == before.trees
    and after.ignored == before.ignored
    and identical(after.last_survey, before.last_survey)
}

// The pages are named as in a report, in either order.
pub fn decide(edit records: Records, decision: Decision, one: Str, other: Str) {
  claim if succeeds {
    is_decided(decision, one, other, old records, records)
  } else {
    identical(records, old records)
  }

  pages = pages_in(records.trees, one, other) else fail Refusal.not_one_from_each(records.trees)
  for side in Side.all {
    is_missing = not records.last_survey.on(side).digests.has(pages.on(side))
    if is_missing and records.pairing.get(pages) is none {
      fail Refusal.unknown_page(full_names(records.trees, pages).on(side))
    }
  }

  before = copy records.pairing
  match decision {
    :confirm => records.pairing.confirm(pages, confirmed_history(records, pages)) catch e {
      fail Refusal.taken(full_names(records.trees, e.pages))
    }
    :reject => records.pairing.reject(pages)
    :settle => if not records.pairing.settle(pages) { fail Refusal.not_a_pair }
  }

  records.parted.update(before, records.pairing)
  records.leads.update(before, records.pairing)
}

// No survey has seen a new pair's pages together, so they're compared here as the last one saw
// them.
fn confirmed_history(records: Records, pages: Both<PagePath>) -> History {
  claim if records.pairing.get(pages) is some(was) { result == was.history }

  if records.pairing.get(pages) is some(pair) { return pair.history }

  last_survey = records.last_survey
  history = Succession.new(records, records.leads).history_for(
    pages,
    (side, path) => copy last_survey.on(side).digests.get(path),
    (side, former) => last_survey.on(side).may_stand_in(former.on(side)),
  )

  var pair = Pair { pages, standing: :confirmed, history }
  pair.observe_apart(last_survey, last_survey, pair.stand_ins_in(last_survey))
  pair.history
}

fn pages_in(trees: Both<Text>, one: Str, other: Str) -> Both<PagePath>? {
  pages_named(trees, one, other) else pages_named(trees, other, one)
}

fn pages_named(trees: Both<Text>, left: Str, right: Str) -> Both<PagePath>? {
  Both { left: try path_named(trees.left, left), right: try path_named(trees.right, right) }
}

// Returns the page's path below `tree`, given its name in a report.
pub fn path_named(tree: Str, name: Str) -> PagePath? {
  copy try name.trim_prefix("./").strip_prefix("{tree}/")
}

fn full_names(trees: Both<Text>, pages: Both<PagePath>) -> Both<Text> {
  sides.both(side => "{trees.on(side)}/{pages.on(side)}")
}

pub fn Refusal.message(self) -> Text {
  match self {
    :no_survey => "there are no records here yet: run a survey first"
    :not_one_from_each(trees) =>
      "name one page that begins with {trees.left}/ and one with {trees.right}/"
    :unknown_page(page) => "the last survey didn't find {page}"
    :taken(pair) => "{pair.left} and {pair.right} are already confirmed: reject that pair first"
    :not_a_pair => "those pages aren't a pair: confirm them first"
  }
}
