// Names that take in a page's story, and so make it look like a stand-in.
import server/scenarios { write_file }
import ./helpers {
  Tree, all_well, append, behind, bus_cy, bus_en, caught_up, changes_shown, choir_story, decide,
  fair_story, forget, move_file, placeholder, replace_in, roof_story, surveyed, while_ignoring,
  with_no_pages, with_sidebars, without_names, write_july,
}

with scenarios

test "a name that makes a page look like a stub doesn't lose its change" {
  with_sidebars(() => {
    replace_in(bus_en, "<img src=/bws.jpg>", "<div id=story><img src=/bws.jpg>")
    append(bus_en, "</div>")
    expect surveyed() == all_well
    replace_in(bus_en, "The bus", "The late bus")
    if each(false, true) { _ = surveyed() }
    expect surveyed("--ignore sidebar,story")[1..] == placeholder(bus_en, bus_cy)
    expect surveyed("--ignore sidebar")[1..] == behind(bus_en, bus_cy, " earlier")
  })
}

const fair_cy = "cy/ffair.html"
const fair_en = "en/fair.html"

test "an edit outside a part that was named by mistake is listed once the name is dropped" {
  with_no_pages(() => {
    write_file(
      fair_cy,
      "<h1>Ffair 14 Mehefin</h1><img src=/f.jpg><div id=stori>{fair_story[0]}</div>",
    )
    write_file(fair_en, "<h1>Fair 14 June</h1><img src=/f.jpg><div id=story>{fair_story[1]}</div>")
    expect surveyed() == all_well
    listed = while_ignoring("stori", placeholder(fair_cy, fair_en))
    expect surveyed("--ignore stori") == listed
    replace_in(fair_cy, "14 Mehefin", "21 Mehefin")
    when = each(" earlier", "")
    if when != "" { expect surveyed() == listed }
    for how in ["--dry-run", ""] {
      expect surveyed("--ignore '' {how}") == behind(fair_cy, fair_en, when)
    }

    expect changes_shown().lines()[1..] == ["  - # Ffair 14 Mehefin", "  + # Ffair 21 Mehefin"]
  })
}

test "a real stub's first translation leaves its original up to date, whenever its name is dropped" {
  with_no_pages(() => {
    stub = each(
      "Cyfieithiad i ddilyn.",
      "Yn dod yn fuan.",
      "<a href=/en/fair>English</a>",
      fair_story[1],
    )
    tops =
      [0, 1].map(at => "<div id=sidebar>{roof_story[at]} {choir_story[at]}</div><img src=/f.jpg>")
    for at in 0..2 { write_july(at) }
    write_file(fair_cy, "{tops[0]}<p>{stub}")
    write_file(fair_en, "{tops[1]}<p>{fair_story[1]}")
    expect surveyed() == all_well
    expect surveyed("--ignore sidebar")[1] == "Untranslated pages (1)"
    write_file(fair_cy, "{tops[0]}<p>{fair_story[0]}")
    report = surveyed(each("", "--ignore ''"))
    expect without_names(report) == caught_up(fair_cy, fair_en)
    expect surveyed("--ignore ''") == all_well
  })
}

type Touch = heading | sentence | inside                // the last is in the named part
type Spell = List<(Touch?, Touch?)> where it.size <= 4  // each survey's edits, to the two pages

// The page at `at` has its story in the part that will be named, and the other has an empty one.
fn write_touched(at: Int, counts: [[Int; 3]; 2]) {
  for tree, page in [fair_cy, fair_en] {
    [heading, sentences, inside] = counts[tree]
    (in_part, below) = if tree == at { (fair_story[tree], "") } else { ("", fair_story[tree]) }
    added = ["Mae'r ffair yn y neuadd eleni. ", "The fair is in the hall this year. "][tree]
    write_file(
      page,
      "<h1>Bala {heading}</h1><img src=/f.jpg><div id=part>{in_part} {inside}</div><p>{below}<p>{added.repeat(sentences)}",
    )
  }
}

test "once a mistaken name is dropped, each page is ahead that would have been without it" (
  tree: Tree,
  earlier: (Touch?, Touch?),
  is_named_from_start: Bool,
  spell: Spell,
  last: (Touch?, Touch?),
) {
  set_time_limit(120s)
  with_no_pages(() => {
    var counts = [[0; 3]; 2], ahead: Int? = none, is_disputed = false
    write_touched(Int(tree), counts)
    _ = surveyed(if is_named_from_start { "--ignore part" } else { "" })
    decide("confirm {fair_cy} {fair_en}")
    var report = List<Text>()
    for step, (left, right) in [earlier, (none, none)] + spell + [last] {
      var edited = List<Int>()
      for at, touch in [left, right] {
        kind = touch else continue
        counts[at][Int(kind)] += 1
        if kind != :inside or (step == 0 and not is_named_from_start) { edited.push(at) }
      }

      if edited is [at] {
        // A stub can't catch up, and one that grows is taken for a first translation. Either can
        // leave a change listed that the model hasn't, and dropping a name mustn't clear that.
        has_grown = counts[Int(tree)][Int(Touch.sentence)] > 0
        if ahead == 1 - at and step < spell.size + 2 and (at == Int(tree) or has_grown) {
          is_disputed = true
        }

        ahead = if ahead == 1 - at { none } else { at }
      }

      write_touched(Int(tree), counts)
      option = if step == 1 {
        "--ignore part"
      } else if step == spell.size + 2 {
        "--ignore ''"
      } else {
        ""
      }

      report = surveyed(option)
    }

    if is_disputed { return }
    expect report.has("Changed on one side only (1)") == (ahead is not none)
    if ahead is some(at) {
      expect report[1].starts_with("{[fair_cy, fair_en][at]} changed")
    }
  })
}

test "a masked edit is found after the partner has caught up with an earlier one" {
  with_no_pages(() => {
    write_touched(0, [[0, 0, 0], [0, 0, 0]])
    expect surveyed() == all_well
    write_touched(0, [[0, 1, 0], [0, 0, 0]])
    _ = surveyed("--ignore part")
    write_touched(0, [[0, 1, 0], [0, 1, 0]])
    expect surveyed()[1..] == placeholder(fair_cy, fair_en)
    write_touched(0, [[1, 1, 0], [0, 1, 0]])
    expect surveyed("--ignore ''") == behind(fair_cy, fair_en)
  })
}

test "a partner that has caught up with a masked edit isn't ahead" {
  with_no_pages(() => {
    write_touched(0, [[0, 0, 0], [0, 0, 0]])
    _ = surveyed()
    for (welsh_edits, english_edits) in [(1, 0), (1, 1), (2, 1), (2, 2)] {
      write_touched(0, [[welsh_edits, 0, 0], [english_edits, 0, 0]])
      _ = surveyed("--ignore part")
    }

    expect surveyed("--ignore ''") == all_well
  })
}

test "a masked edit outlasts a move, other names and a rejection, but not a settling" {
  with_no_pages(() => {
    write_touched(0, [[0, 0, 0], [0, 0, 0]])
    _ = surveyed()
    _ = surveyed("--ignore part")
    write_touched(0, [[1, 0, 0], [0, 0, 0]])
    _ = surveyed("--ignore promo,part")
    page = each(fair_cy, "cy/2027.html")
    decision = each("", "settle", "reject")
    if decision != "" { decide("{decision} {fair_cy} {fair_en}") }
    if page != fair_cy { move_file(fair_cy, page) }
    if each(false, true) { _ = surveyed() }
    _ = surveyed("--ignore promo")
    if decision == "reject" { decide("confirm {page} {fair_en}") }
    expect surveyed()[1..]
      == if decision == "settle" { all_well } else { behind(page, fair_en, " earlier") }
  })
}

test "a masked edit is found if the name was given before v8, or the partner is in Markdown" {
  with_no_pages(() => {
    write_touched(0, [[0, 0, 0], [0, 0, 0]])
    partner = each(fair_en, "en/fair.md")
    if partner != fair_en { move_file(fair_en, partner) }
    expect surveyed("--ignore part")[1..] == placeholder(fair_cy, partner)
    if each(false, true) {
      for field in ["masked", "has_older_rules"] { forget(field) }
    }

    replace_in(fair_cy, "Bala 0", "Bala 1")
    expect surveyed("--ignore ''") == behind(fair_cy, partner)
  })
}
