// An editor's decisions. They're about the pages as the last survey saw them, so an edit that has
// been made since then is still reported by the next one.
import ./pairing { PagePath }
import ./records { Records }
import ./sides { Both, Side }

pub table Decision | done: Str {
  confirm          | "Confirmed"
  reject           | "Rejected"
  settle           | "Settled"
}

pub type Refusal =
  | no_survey
  | not_one_from_each(trees: Both<Text>)
  | unknown_page(Text)
  | taken(by: Both<Text>)
  | not_a_pair

// The pages are named as in a report, in either order.
pub fn decide(edit records: Records, decision: Decision, one: Str, other: Str) {
  claim if decision != :reject { records.pairing.keeps_confirmed(old records.pairing) }
  claim if fails { identical(records, old records) }

  // Nothing but confirming those very pages lifts a rejection.
  claim every pages in old records.pairing.rejected {
    records.pairing.rejected.has(pages)
      or (decision == :confirm and pages_in(records.trees, one, other) == pages)
  }

  // The decision is carried out, and confirming a pair doesn't clear its waiting change.
  claim if succeeds {
    pages_in(records.trees, one, other) is some(pages) and match decision {
      :confirm => records.pairing.is_confirmed(pages)
        and if (old records.pairing).get(pages) is some(was) {
          records.pairing.by_left[pages.left].history == was.history
        }
      :reject => records.pairing.rejected.has(pages) and records.pairing.get(pages) is none
      :settle => records.pairing.get(pages) is some(pair) and pair.history.ahead() is none
    }
  }

  // Other pairs are left as they were, unless they're unconfirmed and lose a page to this one.
  claim if pages_in(records.trees, one, other) is some(pages) {
    every left, was in old records.pairing.by_left {
      is_outranked = decision == :confirm
        and was.standing != :confirmed
        and (left == pages.left or was.pages.right == pages.right)
      was.pages == pages or is_outranked or records.pairing.by_left.get(left) == was
    }
  }

  pages = pages_in(records.trees, one, other) else fail Refusal.not_one_from_each(records.trees)
  history = records.history_of(pages) else {
    side = if records.last_survey.left.digests.has(pages.left) { Side.right } else { :left }
    fail Refusal.unknown_page(full_names(records.trees, pages).on(side))
  }

  match decision {
    :confirm => records.pairing.confirm(pages, history) catch e {
      fail Refusal.taken(full_names(records.trees, e.pages))
    }
    :reject => records.pairing.reject(pages)
    :settle => if not records.pairing.settle(pages) { fail Refusal.not_a_pair }
  }
}

fn pages_in(trees: Both<Text>, one: Str, other: Str) -> Both<PagePath>? {
  pages_named(trees, one, other) else pages_named(trees, other, one)
}

fn pages_named(trees: Both<Text>, left: Str, right: Str) -> Both<PagePath>? {
  Both {
    left: try left.trim_prefix("./").strip_prefix("{trees.left}/"),
    right: try right.trim_prefix("./").strip_prefix("{trees.right}/"),
  }
}

fn full_names(trees: Both<Text>, pages: Both<PagePath>) -> Both<Text> {
  sides.both(side => "{trees.on(side)}/{pages.on(side)}")
}

pub fn Refusal.message(self) -> Text {
  match self {
    :no_survey => "there are no records here yet: run a survey first"
    :not_one_from_each(trees) =>
      "name one page that begins with {trees.left}/ and one with {trees.right}/"
    :unknown_page(page) => "the last survey didn't find {page}"
    :taken(pair) => "{pair.left} and {pair.right} are already confirmed: reject that pair first"
    :not_a_pair => "those pages aren't a pair: confirm them first"
  }
}
