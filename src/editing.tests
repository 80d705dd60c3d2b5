import ./sample { site_of }
import ./survey

type Other = Int where 0 <= it <= 2

type Step =
  | edit_own
  | edit_other(Other)
  | hide(Other)  // or bring it back
  | confirm(Other)
  | reject
  | settle

type Steps = List<Step> where it.size <= 10

// One page, and three in the other tree that surveys and editors may pair it with.
data Paper {
  side: Side,
  records: Records = Records.new(Both { left: "cy", right: "en" }),
  surveys: Int = 0,
  edited: Int = 0,                      // the survey that found the page's last edit
  others_edited: [Int; 3] = [0, 0, 0],  // or that found them gone or back
  others_versions: [Int; 3] = [0, 0, 0],
  is_hidden: [Bool; 3] = [false, false, false],
  former: Set<Other> = Set(),
  found: Int? = none,  // the survey that first found a change that nobody has dealt with
  is_dealt_with: Bool = true,
}

fn Paper.pages(self, other: Other) -> Both<PagePath> {
  sides.facing<Text>(@side, "news/own.md", "news/other{"s".repeat(other)}.md")
}

fn Paper.partner(self) -> Other? {
  [0, 1, 2].first_where(other => @records.pairing.get(@pages(other)) is not none)
}

fn Paper.is_ahead(self) -> Bool {
  @records.pairing.pair_of(@side, "news/own.md")?.history.ahead() == @side
}

fn Paper.decide(edit self, decision: Decision, other: Other) {
  pages = @pages(other)
  decide(edit @records, decision, "cy/{pages.left}", "en/{pages.right}")
}

fn Paper.survey(edit self) {
  (own, others) = (@records.trees.on(@side), @records.trees.on(@side.other()))
  lines = [0, 1, 2].filter(other => not @is_hidden[other]).map(other => {
    path = @pages(other).on(@side.other())
    "{others}/{path}: # B|![](/2.jpg) 5600 7800 other{"s".repeat(other)} {"!".repeat(@others_versions[other])}"
  })

  site = site_of("""
    cy/news/ffair.md: # Ffair|![](/1.jpg) 1250 3400
    en/news/fair.md: # Fair|![](/1.jpg) 1250 3400
    {own}/news/own.md: # A|![](/2.jpg) 5600 7800 own {"!".repeat(@edited)}
    {lines.join("\n")}
    """)

  @records = survey.run(site, @records).records
  @surveys += 1
}

fn Paper.take_step(edit self, step: Step) {
  match step {
    :edit_own => (@edited, @is_dealt_with) = (@surveys, false)
    :edit_other(other) | :hide(other) => {
      if step is :hide(_) { @is_hidden[other] = not @is_hidden[other] }
      if step is :edit_other(_) { @others_versions[other] += 1 }
      @others_edited[other] = @surveys
    }
    :confirm(other) => if not @is_hidden[other] {
      if @partner() is some(partner) and partner != other {
        standing = @records.pairing.get(@pages(partner))?.standing
        if standing == :confirmed { @decide(:reject, partner) }
      }

      return @decide(:confirm, other)
    }
    :reject => if @partner() is some(partner) { @decide(:reject, partner) }
    :settle => if @partner() is some(partner) {
      @decide(:settle, partner)
      (@found, @is_dealt_with) = (none, true)
    }
  }

  @survey()
}

test "a change goes to any new partner that's untouched since before it, until it's dealt with" (
  side: Side,
  steps: Steps,
) {
  var paper = Paper { side }
  paper.survey()
  expect paper.partner() is not none
  for step in [Step.edit_own] + steps + [:confirm(1), :confirm(2)] {
    (was, was_ahead) = (paper.partner(), paper.is_ahead())
    if was is some(other) { paper.former.add(other) }
    paper.take_step(step)
    partner = paper.partner() else continue
    if was == partner {
      if paper.is_ahead() and not was_ahead { paper.found = paper.edited }
      if was_ahead and not paper.is_ahead() { (paper.found, paper.is_dealt_with) = (none, true) }
    } else if paper.former.has(partner) {
      // These pages are compared as if their pair had lasted, whatever was settled in another.
      if paper.is_ahead() { paper.is_dealt_with = false }
    } else {
      since = paper.others_edited[partner]
      if paper.found is some(found) and since < found { expect paper.is_ahead() }

      // A page that takes the place of one that has gone takes over its history.
      has_lost_one = paper.former.any(other => paper.is_hidden[other])
      if (paper.is_dealt_with or since >= paper.edited) and not has_lost_one {
        expect not paper.is_ahead()
      }
    }
  }
}
