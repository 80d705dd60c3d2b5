// Naming parts of the template with --ignore, and changing those names.
import server/scenarios { read_file, remove_file, run_command, write_file }
import ./helpers {
  all_well, append, behind, bus_cy, bus_en, caught_up, changes_shown, decide, english, failure,
  in_doubt, move_file, new_fare, new_issue, replace_in, sidebars, surveyed, text_of, welsh,
  while_ignoring, with_no_pages, with_paper, with_sidebars, with_stamped_paper, without_names,
}

with scenarios

const quarry = "<h1>The quarry</h1><img src=/streic.jpg><p>The great strike began in 1900 and it was three years before the men went back to the quarry.</p>"

fn add_quarry() {
  write_file("cy/chwarel.html", "{quarry}{sidebars[0]}\n")
  write_file("en/quarry.html", "{quarry}{sidebars[1]}\n")
  expect surveyed() == all_well
}

const copied_quarry: List<Text> = [
  "Untranslated pages (1)",
  "cy/chwarel.html is a copy of en/quarry.html",
]

test "named parts aren't contents, and the names are remembered until they're replaced" {
  with_sidebars(() => {
    add_quarry()
    expect run_command("survey cy en --ignore sidebar,promo,sidebar").stdout == """
      Surveyed cy/ (3 pages) and en/ (3 pages).
      Ignoring: sidebar, promo

      Untranslated pages (1)
        cy/chwarel.html is a copy of en/quarry.html

      """

    new_issue("412", "413")
    replace_in(bus_en, "£2.40", "£2.60")
    replace_in(bus_en, "£1.", "£2.")
    replace_in("en/hall.html", "£20", "£22")
    expect surveyed() == while_ignoring("sidebar, promo", copied_quarry + behind(bus_en, bus_cy))
    expect changes_shown() == """
      Changes to en/bus.html, for cy/bws.html
        Under "The bus":
        - The 67 bus leaves at 8.15 and the fare is £2.40.
        - Children pay £1.
        + The 67 bus leaves at 8.15 and the fare is £2.60.
        + Children pay £2.
      """

    decide("settle {bus_cy} {bus_en}")
    expect surveyed("--ignore adverts,sidebar") == while_ignoring("adverts, sidebar", copied_quarry)
    expect run_command("survey cy en --ignore 'promo,side bar'")
      == failure(2, "--ignore takes names without spaces, and with one comma between each two")

    new_issue("413", "414")
    replace_in("en/hall.html", "£22", "£24")
    hall_ahead = behind("en/hall.html", "cy/neuadd.html")
    expect surveyed() == while_ignoring("adverts, sidebar", copied_quarry + hall_ahead)
    expect surveyed("--ignore ''") == behind("en/hall.html", "cy/neuadd.html", " earlier")
  })
}

test "a dry run uses the names that it's given, or else those that are remembered" {
  with_sidebars(() => {
    add_quarry()
    expect surveyed("--dry-run --ignore sidebar") == while_ignoring("sidebar", copied_quarry)
    expect surveyed() == all_well
    _ = surveyed("--ignore sidebar")
    expect surveyed("--dry-run --ignore ''") == all_well
    expect surveyed("--dry-run") == while_ignoring("sidebar", copied_quarry)
  })
}

test "Markdown has no parts to ignore, and wrong names make no records" {
  with_paper(() => {
    expect run_command("survey cy en --ignore a,").exit_code == 2
    expect read_file(".twinpages/records.json") is none

    append(english, "<div id=promo>Buy!</div>")
    expect surveyed("--ignore promo,\u{1b}") == while_ignoring("promo, \u{fffd}")
    replace_in(english, "Buy", "Sell")
    expect surveyed()[1..] == behind(english, welsh)
  })
}

// Has the sidebar ignored or not, and returns the option that changes that.
fn before_new_names() -> Text {
  if each(false, true) { return "--ignore sidebar" }
  _ = surveyed("--ignore sidebar")
  each("--ignore ''", "--ignore promo")
}

test "a change outlasts new names or comes with them, and can still be undone" {
  with_sidebars(() => {
    option = before_new_names()
    replace_in(bus_en, "£2.40", "£2.60")
    when = each("", " earlier")
    if when != "" { _ = surveyed() }
    for how in ["{option} --dry-run", option] {
      expect without_names(surveyed(how)) == behind(bus_en, bus_cy, when)
    }

    expect changes_shown() == new_fare
    replace_in(bus_en, "£2.60", "£2.40")
    expect without_names(surveyed()) == caught_up(bus_en, bus_cy)
  })
}

test "a new name takes its part out of a change that was already waiting" {
  with_sidebars(() => {
    replace_in(bus_en, "£2.40", "£2.60")
    _ = surveyed()
    new_issue("412", "413")
    if each(false, true) { expect surveyed() == in_doubt(bus_en, bus_cy) }
    expect surveyed("--ignore sidebar")[1..] == behind(bus_en, bus_cy, " earlier")
    expect changes_shown() == new_fare
  })
}

test "a change that was all in a newly named part stays listed, in case the name is a mistake" {
  with_sidebars(() => {
    replace_in("en/hall.html", "£20", "£22")
    _ = surveyed()
    shown = changes_shown()
    waiting = behind("en/hall.html", "cy/neuadd.html", " earlier")
    expect surveyed("--ignore promo")[1..] == waiting and surveyed()[1..] == waiting
    expect changes_shown().lines()[1..] == ["  Only its layout has changed."]
    expect without_names(surveyed(each("--ignore ''", "--ignore adverts"))) == waiting
    expect changes_shown() == shown
  })
}

test "an edit doesn't count in a part that the survey starts or stops ignoring" {
  with_sidebars(() => {
    _ = surveyed("--ignore promo")
    replace_in("en/hall.html", "£20", "£22")
    replace_in("en/hall.html", "412", "413")
    expect surveyed("--ignore sidebar") == while_ignoring("sidebar")
  })
}

test "a page that's away while the names change comes back unchanged" {
  with_sidebars(() => {
    option = before_new_names()
    text = text_of(bus_en)
    is_missing = each(false, true)
    if is_missing { remove_file(bus_en) } else { write_file(bus_en, "English only") }
    if each(false, true) { _ = surveyed() }
    _ = surveyed(option)
    write_file(bus_en, text)
    if option == "--ignore sidebar" { new_issue("412", "413") }
    expect without_names(surveyed())
      == if is_missing { all_well } else { caught_up(bus_en, bus_cy) }
  })
}

test "a page keeps its confirmation if it moves as the names change" {
  with_sidebars(() => {
    option = before_new_names()
    decide("confirm {bus_cy} {bus_en}")
    replace_in(bus_en, "412", "413")
    move_file(bus_en, "en/coach.html")
    expect without_names(surveyed(option)) == all_well
    expect run_command("pairs").stdout.contains("Confirmed (1)\n  {bus_cy} and en/coach.html\n")
  })
}

test "new names leave a Markdown page's change as it was, however it's wrapped" {
  with_stamped_paper(() => {
    replace_in("en/hall.md", "# The", "# The new")
    _ = surveyed()
    waiting = surveyed()
    shown = changes_shown()
    replace_in("en/hall.md", "600123\n", "600123 ")
    expect surveyed("--ignore sidebar") == while_ignoring("sidebar", waiting)
    expect changes_shown() == shown
  })
}

test "translating a copy that a sidebar had hidden leaves the original up to date" {
  with_sidebars(() => {
    add_quarry()
    expect surveyed("--ignore sidebar")[1..] == copied_quarry
    write_file(
      "cy/chwarel.html",
      "<h1>Y chwarel</h1><p>Roedd y streic yn 1900 yn hir.{sidebars[0]}",
    )
    expect surveyed()[1..] == caught_up("cy/chwarel.html", "en/quarry.html")
  })
}

type Region = story | sidebar | promo
type Choice = [Bool; 2]  // whether to ignore the sidebar, and the promotion
type Act = edit_in(Region, in_welsh: Bool) | survey(names: Choice?) | settle
type Acts = List<Act> where it.size <= 14

fn is_ignored(region: Region, names: Choice) -> Bool { region != :story and names[Int(region) - 1] }

// Each region has a number, which an edit makes higher than any so far.
fn write_regions(numbers: [[Int; 3]; 2]) {
  for at, page in [bus_cy, bus_en] {
    words = ["mae yn y", "is in the"][at]
    write_file(
      page,
      Region.all
        .map(region => {
          "<div id={region.name}><p>{region.name} {words} {numbers[at][Int(region)]}</div>"
        })
        .join(""),
    )
  }
}

test "changes agree with a simple model however the names change" (acts: Acts) {
  with_no_pages(() => {
    var numbers = [[0; 3]; 2], names: Choice = [false, false], ahead: Int? = none
    write_regions(numbers)
    _ = surveyed()
    decide("confirm {bus_cy} {bus_en}")
    var last = numbers, agreed = numbers
    for step, act in acts + [:survey(none)] {
      if act is :edit_in(region, in_welsh) {
        numbers[if in_welsh { 0 } else { 1 }][Int(region)] = step + 1
        write_regions(numbers)
      }

      if act is :settle {
        decide("settle {bus_cy} {bus_en}")
        (ahead, agreed) = (none, last)
      }

      :survey(given) = act else continue
      next = given else names
      changed = [0, 1].filter(at => Region.all.any(region => {
        numbers[at][Int(region)] != last[at][Int(region)]
          and not is_ignored(region, names)
          and not is_ignored(region, next)
      }))

      if changed is [at] {
        ahead = if ahead == 1 - at { none } else { at }
      }

      (last, names) = (numbers, next)
      if ahead is none { agreed = numbers }

      list = Region.all.filter(region => is_ignored(region, names)).map(region => region.name)
      report = surveyed(if given is none { "" } else { "--ignore '{list.join(",")}'" })
      expect report.has("Ignoring: {list.join(", ")}") == not list.is_empty()
      expect report.has("Changed on one side only (1)") == (ahead is not none)
      at = ahead else continue
      expect report[report.size - 1].starts_with("{[bus_cy, bus_en][at]} changed")
      shown = changes_shown()
      expect not list.any(name => shown.contains(name))
      expect shown.contains("+ story {["mae yn y", "is in the"][at]}")
        == (numbers[at][0] != agreed[at][0])
    }
  })
}
