// Records that earlier releases saved, oldest first. older/releases.stet lists those releases.
import server/scenarios { remove_file, write_file }
import ../contents
import ../older/before_v8_markdown
import ../sample
import ./helpers {
  apology, append, at_bus, at_bws, behind, bus_cy, bus_en, caught_up, changes_shown, copied_fair,
  decide, downgrade_before_v3, downgrade_before_v5, downgrade_before_v7, downgrade_before_v8,
  english, fair_story, forget, format_one_page, in_doubt, is_kept, move_file, new_child_fare,
  new_fare, new_issue, replace_in, roof_story, rugby_story, rugby_top, shelves, surveyed, text_of,
  unformatted, welsh, while_ignoring, with_fare_waiting_before_v8, with_long_pair, with_no_pages,
  with_paper, with_sidebars, without_names,
}

with scenarios

// These were saved before "3 Ion 2026" was read as a date, and without any digests with stamps.
const records_from_v1 = """
  \{"trees": \{"left": "cy", "right": "en"}, "rejected": [],
  "pairs": [\{"pages": \{"left": "ffair.md", "right": "fair.md"}, "standing": "matched", "history": \{
    "agreed": \{"left": "b3cd0476f714302e0e62de5a8c024b76", "right": "ae0a815b519a0fdc9f97be7999f55f92"},
    "seen": \{"left": "b3cd0476f714302e0e62de5a8c024b76", "right": "426de50504573743e3706c63d1a1a930"},
    "is_settled": false}}],
  "last_survey": \{
    "left": \{"digests": \{"ffair.md": "b3cd0476f714302e0e62de5a8c024b76"}, "stand_ins": []},
    "right": \{"digests": \{"fair.md": "426de50504573743e3706c63d1a1a930"}, "stand_ins": []}}}
  """

const not_kept = "  Its earlier text wasn't kept."

test "records from v1 still open, and keep their waiting change" {
  with_no_pages(() => {
    write_file(".twinpages/records.json", records_from_v1)
    expect changes_shown() == "Changes to en/fair.md, for cy/ffair.md\n{not_kept}"
    write_file(
      "cy/ffair.md",
      "# Y ffair\n\n![](/ffair.jpg) Daeth 250 o bobl.\n\nDiweddarwyd ddiwethaf: 3 Ion 2026",
    )
    write_file(
      "en/fair.md",
      "# The fair\n\n![](/ffair.jpg) There were 250 people.\n\nUpdated 3 May 2026\n\nMore.",
    )
    expect surveyed() == behind("en/fair.md", "cy/ffair.md", " earlier")
  })
}

test "records from before v3 keep a change through a stub" {
  with_long_pair(() => {
    original = text_of("en/rugby.md")
    is_upgraded_first = each(false, true)
    if is_upgraded_first { downgrade_before_v3() }
    write_file("en/rugby.md", "The fair is postponed.")
    _ = surveyed()
    if not is_upgraded_first { downgrade_before_v3() }
    write_file("en/rugby.md", original.replace("14", "28"))
    expect surveyed() == behind("en/rugby.md", "cy/rygbi.md")
  })
}

test "a stub in records from before v3 isn't taken for a translation if it never was one" {
  with_paper(() => {
    write_file("cy/rygbi.md", rugby_top + "Yn dod yn fuan.")
    write_file("en/rugby.md", rugby_top + rugby_story[1])
    _ = surveyed()
    downgrade_before_v3()
    write_file("cy/rygbi.md", rugby_top + rugby_story[0])
    expect surveyed() == caught_up("cy/rygbi.md", "en/rugby.md")
  })
}

// These were saved when "last_edited" was contents, with a change waiting on the English page.
const records_from_v3 = """
  \{"trees": \{"left": "cy", "right": "en"}, "rejected": [], "knows_translations": true,
  "pairs": [\{"pages": \{"left": "a.md", "right": "b.md"}, "standing": "matched", "history": \{
    "agreed": \{"left": "b71b10bcd0bab9cc5222d627373cc4ad", "right": "a19962936231900f1815d675bde8fa51"},
    "seen": \{"left": "b71b10bcd0bab9cc5222d627373cc4ad", "right": "1afc51c9f74fc468094cedb2179693c2"}}}],
  "last_survey": \{
    "left": \{"digests": \{"a.md": "b71b10bcd0bab9cc5222d627373cc4ad"}},
    "right": \{"digests": \{"b.md": "1afc51c9f74fc468094cedb2179693c2"}}}}
  """

test "records from v3 keep their waiting change, though their digests had front matter's dates" {
  with_no_pages(() => {
    write_file(".twinpages/records.json", records_from_v3)
    write_file("cy/a.md", "---\nlast_edited: 2026-05-03\n---\nUn")
    write_file("en/b.md", "---\nlast_edited: 2026-05-03\n---\nOne more")
    expect surveyed() == behind("en/b.md", "cy/a.md", " earlier")
  })
}

test "an edit to both pages doesn't clear a change in records from before v5" {
  with_paper(() => {
    _ = surveyed()
    append(english, "More.")
    _ = surveyed()
    is_rejected = each(false, true)
    if is_rejected { decide("reject {welsh} {english}") }
    downgrade_before_v5()
    for page in [welsh, english] { append(page, "413") }
    _ = surveyed()
    if is_rejected { decide("confirm {welsh} {english}") }
    expect surveyed() == in_doubt(english, welsh)
  })
}

test "records from before v6 show each waiting change, as far as its text was kept" {
  with_paper(() => {
    _ = surveyed()
    append(english, "More.")
    _ = surveyed()
    for shelf in shelves() { remove_file(shelf) }
    if each(false, true) { downgrade_before_v3() }
    title = "Changes to {english}, for {welsh}"
    expect changes_shown() == "{title}\n{not_kept}"

    is_partner_kept = each(false, true)
    if is_partner_kept { _ = surveyed() }
    for page in [welsh, english] { append(page, "413") }
    _ = surveyed()
    meanwhile = if is_partner_kept { "  Under \"Y ffair\":\n  + 413" } else { not_kept }
    expect changes_shown() == "{title}\n{not_kept}\nChanges to {welsh} meanwhile\n{meanwhile}"

    decide("settle {welsh} {english}")
    append(english, "Again.")
    _ = surveyed()
    expect changes_shown() == "{title}\n  Under \"The fair\":\n  + Again."
  })
}

test "records from before v7 keep a change through new names, and show it without issue numbers" {
  with_sidebars(() => {
    replace_in(bus_en, "£2.40", "£2.60")
    _ = surveyed()
    downgrade_before_v7()
    expect surveyed("--ignore sidebar")[1..] == behind(bus_en, bus_cy, " earlier")
    expect changes_shown() == new_fare
    if each(false, true) {
      new_issue("412", "413")
      expect surveyed()[1..] == behind(bus_en, bus_cy, " earlier")
      expect changes_shown() == new_fare
    } else {
      replace_in(bus_en, "£2.60", "£2.40")
      expect surveyed()[1..] == caught_up(bus_en, bus_cy)
    }
  })
}

test "a missing page comes back unchanged after new names, even without its markup" {
  with_sidebars(() => {
    move_file(bus_en, "aside")
    _ = surveyed()
    if each(false, true) {
      downgrade_before_v7()
    } else {
      for shelf in shelves() { remove_file(shelf) }
    }

    for names in ["sidebar", "promo,sidebar"] { _ = surveyed("--ignore {names}") }
    move_file("aside", each(bus_en, "en/coach.html"))
    expect surveyed() == while_ignoring("promo, sidebar")
  })
}

test "translating a copy that records from before v8 had missed leaves the original up to date" {
  with_no_pages(() => {
    write_file("en/fair.md", "# The fair\n\n![](/f.jpg) {fair_story[1]}\n")
    write_file("cy/ffair.md", "# Y ffair\n\n{apology}\n\n![](/f.jpg) {fair_story[1]}\n")
    _ = surveyed()

    // That leaves the pair as a translation in step.
    decide("settle cy/ffair.md en/fair.md")
    replace_in(".twinpages/records.json", `"is_settled": true`, `"is_settled": false`)
    forget("has_older_rules")
    expect surveyed() == copied_fair
    write_file("cy/ffair.md", "# Y ffair\n\n![](/f.jpg) {fair_story[0]}\n")
    expect surveyed() == caught_up("cy/ffair.md", "en/fair.md")
  })
}

test "Markdown that's read as it was before v8 has the digests that v7 saved" {
  digests = unformatted.map(source => contents.digest(contents.of(before_v8_markdown.read(source))))
  expect digests == ["371ebb40d3c17d7506a694f2bd16e98c", "21f8a6af68eb0be5710b1f142bb99e70"]
}

test "records from before v8 keep a change through formatting, and it can still be undone" {
  set_time_limit(120s)
  with_fare_waiting_before_v8(() => {
    expect changes_shown() == new_child_fare
    waiting = behind("en/bus.md", "cy/bws.md", " earlier")
    if each(false, true) { expect surveyed() == waiting }
    format_one_page()
    option = each("", "--ignore sidebar")
    for how in ["{option} --dry-run", option] { expect without_names(surveyed(how)) == waiting }
    expect changes_shown() == new_child_fare
    replace_in("en/bus.md", "£1.50", "£1.20")
    expect without_names(surveyed()) == caught_up("en/bus.md", "cy/bws.md")
    expect not is_kept("£1.50")
  })
}

test "records from before v8 keep a change through a move or a missing page" {
  with_fare_waiting_before_v8(() => {
    decide("confirm cy/bws.md en/bus.md")
    move_file("cy/bws.md", "aside")
    if each(false, true) { _ = surveyed() }
    move_file("aside", "cy/old.md")
    move_file("en/bus.md", "en/old.md")
    write_file("en/bus.md", roof_story[1])
    expect surveyed()[2..] == behind("en/old.md", "cy/old.md", " earlier")
    expect changes_shown().lines()[1..] == new_child_fare.lines()[1..]
  })
}

test "an edit counts in the first survey of records from before v8" {
  with_fare_waiting_before_v8(() => {
    (from, to) = each(("£1.20", "£1.50"), ("yn mynd", "yn dod"), ("sgwâr\n---", "sgwâr\n  #1\n---"))
    replace_in("cy/bws.md", from, to)
    expect surveyed() == caught_up("cy/bws.md", "en/bus.md")
  })
}

test "a change that's waiting in records from before v8 stays, even if it was only formatting" {
  with_no_pages(() => {
    (plain, noted) = ("---\ntitle: Bus\n---\nOne", "---\n# A note\ntitle: Bus\n---\nOne")
    write_file("cy/bws.md", "Un")
    write_file("en/bus.md", plain)
    _ = surveyed()
    decide("confirm cy/bws.md en/bus.md")
    append("en/bus.md", "more")
    _ = surveyed()
    stood_in = contents.digest(sample.read(:markdown, text_of("en/bus.md")))
    downgrade_before_v8([(at_bws, "Un"), (at_bus, plain)])
    replace_in(
      ".twinpages/records.json",
      stood_in,
      contents.digest(contents.of(before_v8_markdown.read(noted))),
    )
    write_file("en/bus.md", noted)
    for _ in 0..2 {
      expect surveyed() == behind("en/bus.md", "cy/bws.md", " earlier")
    }
  })
}
