type Name = a | b | c
data Names { left: Name, right: Name }
type Step = confirm(Names) | reject(Names) | survey(List<Names>)

fn Names.pages(self) -> Both<PagePath> { Both { left: @left.name, right: @right.name } }
fn Names.overlaps(self, other: Names) -> Bool { @left == other.left or @right == other.right }
fn any_history() -> History { History.in_step(Both { left: "x", right: "y" }) }

fn Names.matched(self) -> Pair {
  Pair { pages: @pages(), standing: :matched, history: any_history() }
}

test "a Pairing agrees with plain lists" (steps: List<Step>) {
  var pairing = Pairing.new()
  var confirmed = List<Names>(), matched = List<Names>(), rejected = List<Names>()
  for step in steps {
    match step {
      :confirm(names) => if confirmed.any(other => other != names and other.overlaps(names)) {
        expect pairing.confirm(names.pages(), any_history()) fails AlreadyConfirmed { .. }
      } else {
        pairing.confirm(names.pages(), any_history())
        confirmed.push_unique(names)
        matched.retain(other => not other.overlaps(names))
        rejected.retain(other => other != names)
      }
      :reject(names) => {
        pairing.reject(names.pages())
        confirmed.retain(other => other != names)
        matched.retain(other => other != names)
        rejected.push(names)
      }
      :survey(proposals) => {
        pairing = pairing.renewed(proposals.map(names => names.matched()))
        matched.clear()
        for names in proposals {
          is_taken = (confirmed + matched).any(other => other.overlaps(names))
          if not is_taken and not rejected.has(names) { matched.push(names) }
        }
      }
    }

    expect pairing.by_left.size == confirmed.size + matched.size
    expect confirmed.all(names => pairing.get(names.pages())?.standing == :confirmed)
    expect matched.all(names => pairing.pair_of(:right, names.right.name) == names.matched())
  }
}
