// Links, copies and placeholders, and their first translations.
import server/scenarios { remove_file, run_command, write_file }
import ./helpers {
  all_well, apology, append, behind, caught_up, choir_story, copied_fair, decide, fair_story,
  move_file, placeholder, roof_story, rugby_story, rugby_top, surveyed, welsh, with_no_pages,
  with_paper, write_july,
}

with scenarios

const hall_story = [
  "# Y neuadd\n\nCodwyd y neuadd yn 1908 am £1,250, a bydd ar agor ddydd Sadwrn.",
  "# The hall\n\nThe hall was built in 1908 for £1,250, and it will be open on Saturday.",
]

// Adds an English page, and enough Welsh to show which tree is which.
fn add_hall() {
  append(welsh, "Roedd y ffair yn y neuadd.")
  write_file("en/news/hall.md", hall_story[1])
}

test "a stand-in is untranslated, and translating it leaves the original up to date" {
  with_paper(() => {
    add_hall()
    (source, wording) =
      each((hall_story[1], "a copy of"), ("[English](/en/news/hall)", "just a link to"))
    write_file("cy/neuadd.md", source)
    expected: List<Text> = ["Untranslated pages (1)", "cy/neuadd.md is {wording} en/news/hall.md"]
    expect surveyed() == expected
    append("en/news/hall.md", "Come!")
    expect surveyed() == expected

    write_file("cy/neuadd.md", hall_story[0])
    expect surveyed()[0] == "Back in step (1)"
    append("cy/neuadd.md", "Dewch!")
    expect surveyed() == behind("cy/neuadd.md", "en/news/hall.md")
  })
}

test "a real translation takes the place of a copy" {
  with_paper(() => {
    add_hall()
    write_file("cy/hall.md", hall_story[1])
    _ = surveyed()
    write_file("cy/newyddion/neuadd.md", hall_story[0])
    expect surveyed() == ["Untranslated pages (1)", "cy/hall.md is a copy of en/news/hall.md"]
    expect run_command("pairs").stdout.contains("cy/newyddion/neuadd.md and en/news/hall.md")
  })
}

test "an editor can accept a copy, until either page changes" {
  with_paper(() => {
    add_hall()
    write_file("cy/hall.md", hall_story[1])
    reported = surveyed()
    decide("settle cy/hall.md en/news/hall.md")
    expect surveyed() == all_well
    append(each("cy/hall.md", "en/news/hall.md"), "Come!")
    expect surveyed() == reported
  })
}

test "an exact copy is noticed however little text it has" {
  with_paper(() => {
    source = each(
      "# Summer gallery\n\n![](/1.jpg) ![](/2.jpg)",
      "---\ntitle: The summer fair\nsummary: There will be stalls for all of us\n---\n",
    )

    for path in ["cy/haf.md", "en/haf.md"] { write_file(path, source) }
    expect surveyed() == [
      "Untranslated pages (2)",
      "cy/haf.md has the same text as en/haf.md",
      "en/haf.md has the same text as cy/haf.md",
    ]
  })
}

test "a copy under an apology is a copy, until it's translated" {
  with_no_pages(() => {
    // Without these, only the apology shows which tree is Welsh.
    if each(true, false) {
      for at in 0..2 { write_july(at) }
    }

    write_file("en/fair.md", "# The fair\n\n![](/f.jpg) {fair_story[1]}\n")
    write_file("cy/ffair.md", "# Y ffair\n\n{apology}\n\n![](/f.jpg) {fair_story[1]}\n")
    for _ in 0..2 { expect surveyed() == copied_fair }
    write_file("cy/ffair.md", "# Y ffair\n\n![](/f.jpg) {fair_story[0]}\n")
    expect surveyed() == caught_up("cy/ffair.md", "en/fair.md")
  })
}

test "a link is just a link even beside a short page" {
  with_paper(() => {
    (link, remark) = each(
      ("# Y neuadd\n\n![](/hall.jpg) [English](/en/hall)", "![](/hall.jpg)"),
      ("[English](/en/hall) [Y ffair](newyddion/ffair.md)", ""),
      ("[English](/en/hall)", "The tour is in English only."),
    )

    write_file("cy/neuadd.md", link)
    write_file("en/hall.md", "{hall_story[1]} {remark}")
    expect surveyed() == ["Untranslated pages (1)", "cy/neuadd.md is just a link to en/hall.md"]
  })
}

test "a stand-in's pair doesn't hold on to a page that translates something else" {
  with_paper(() => {
    append(welsh, "Roedd y ffair yn y neuadd.")
    front_page =
      "{hall_story[1]}\n\nThe paper is for all of us in the valley, and it comes out monthly."
    write_file("en/index.md", front_page)
    write_file("en/rugby.md", rugby_top + rugby_story[1])
    write_file("cy/rygbi.md", each("[English](/en/)", front_page))
    expect surveyed()[1].ends_with(" en/index.md")
    write_file("cy/rygbi.md", rugby_top + rugby_story[0])
    expect surveyed()
      == ["Untranslated pages (1)", "en/index.md"] + caught_up("cy/rygbi.md", "en/rugby.md")
  })
}

const about_us = """
  # About

  {roof_story[1]} {roof_story[1]}

  ## Who we are

  We are all volunteers, and the paper is for the whole of the valley.
  """

test "a stub's link to another site, or to a front page, makes no lasting pair" {
  with_no_pages(() => {
    (page, sentence) = each(
      ("en/about.md", "Cawsom grant gan [y Loteri](https://lottery.example/about)."),
      ("en/index.md", "Cyfieithiad i ddilyn. [English](/en/)"),
    )

    write_file(page, about_us)
    write_file("cy/cor.md", "# Y côr\n\n{sentence}")
    expect surveyed() == ["Untranslated pages (1)", "cy/cor.md is just a link to {page}"]
    is_confirmed = each(false, true)
    if is_confirmed { decide("confirm cy/cor.md {page}") }
    write_file("cy/cor.md", "# Y côr\n\n{choir_story[0]}")
    alone: List<Text> = ["Untranslated pages (2)", "cy/cor.md", page]
    expect surveyed() == if is_confirmed { caught_up("cy/cor.md", page) } else { alone }
    expect surveyed() == if is_confirmed { all_well } else { alone }
  })
}

test "a page that says it isn't translated is a placeholder until it is" {
  with_no_pages(() => {
    excuse = each(
      "Nid yw'r dudalen hon ar gael yn Gymraeg.",
      "Cyfieithiad Cymraeg i ddilyn.",
      "Yn dod yn fuan.",
    )

    write_file("cy/rygbi.md", rugby_top + excuse)
    write_file("en/rugby.md", rugby_top + rugby_story[1])
    expect surveyed() == placeholder("cy/rygbi.md", "en/rugby.md")
    write_file("cy/rygbi.md", rugby_top + rugby_story[0])
    expect surveyed() == caught_up("cy/rygbi.md", "en/rugby.md")
  })
}

test "an English page can be a placeholder, and two short pages are a pair" {
  with_paper(() => {
    write_file("cy/rygbi.md", rugby_top + rugby_story[0])
    write_file("en/rugby.md", rugby_top + "Coming soon.")
    expect surveyed() == placeholder("en/rugby.md", "cy/rygbi.md")
  })
}

test "an editor can settle a page that's short on purpose" {
  with_paper(() => {
    write_file("cy/rygbi.md", rugby_top + "Colli eto.")
    write_file("en/rugby.md", rugby_top + rugby_story[1])
    expect surveyed() == placeholder("cy/rygbi.md", "en/rugby.md")
    decide("settle cy/rygbi.md en/rugby.md")
    for _ in 0..2 { expect surveyed() == all_well }
    append("en/rugby.md", "More.")
    expect surveyed() == placeholder("cy/rygbi.md", "en/rugby.md")
  })
}

test "a placeholder is listed with its partner, and not with a page that it's like" {
  with_paper(() => {
    write_file("cy/rygbi.md", rugby_top + "Coming soon.")
    write_file("en/rugby.md", rugby_top + rugby_story[1])
    write_file("en/table.md", "# Bala, Bethesda\n\nComing soon.")
    _ = surveyed()
    decide("confirm cy/rygbi.md en/rugby.md")
    expect surveyed()[1] == "cy/rygbi.md is just a placeholder for en/rugby.md"
  })
}

test "translating a placeholder that had no partner leaves the original up to date" {
  with_paper(() => {
    write_file("cy/rygbi.md", "Yn dod yn fuan.")
    write_file("en/rugby.md", rugby_top + rugby_story[1])
    expect surveyed() == ["Untranslated pages (2)", "cy/rygbi.md", "en/rugby.md"]
    if each(false, true) { decide("confirm cy/rygbi.md en/rugby.md") }
    write_file("cy/rygbi.md", rugby_top + rugby_story[0])
    expect surveyed() == caught_up("cy/rygbi.md", "en/rugby.md")
  })
}

test "a placeholder can be removed before its translation arrives, and the original isn't behind" {
  with_paper(() => {
    write_file("cy/rygbi.md", rugby_top + "Cyfieithiad i ddilyn.")
    write_file("en/rugby.md", rugby_top + rugby_story[1])
    _ = surveyed()
    remove_file("cy/rygbi.md")
    for _ in 0..each(0, 2) { _ = surveyed() }
    (path, expected) =
      each(("cy/rygbi.md", caught_up("cy/rygbi.md", "en/rugby.md")), ("cy/bala.md", all_well))
    write_file(path, rugby_top + rugby_story[0])
    expect surveyed() == expected
  })
}

test "a stand-in is still known for one while its original is missing" {
  with_paper(() => {
    write_file("cy/rygbi.md", rugby_top + each("Yn dod yn fuan.", rugby_story[1]))
    write_file("en/rugby.md", rugby_top + rugby_story[1])
    append(welsh, "Roedd y ffair yn y neuadd.")
    expect surveyed()[0] == "Untranslated pages (1)"
    move_file("en/rugby.md", "aside")
    _ = surveyed()
    write_file("cy/rygbi.md", rugby_top + rugby_story[0])
    if each(false, true) { _ = surveyed() }
    move_file("aside", "en/rugby.md")
    expect not surveyed().has("Changed on one side only (1)")
  })
}

test "a stub that's translated while its original is missing can then get ahead" {
  with_paper(() => {
    write_file("cy/rygbi.md", rugby_top + "Yn dod yn fuan.")
    write_file("en/rugby.md", rugby_top + rugby_story[1])
    _ = surveyed()
    move_file("en/rugby.md", "aside")
    write_file("cy/rygbi.md", rugby_top + rugby_story[0])
    _ = surveyed()
    append("cy/rygbi.md", "Mwy.")
    is_back_as_stub = each(false, true)
    if is_back_as_stub {
      write_file("en/rugby.md", "Coming soon.")
      _ = surveyed()
    }

    move_file("aside", "en/rugby.md")
    when = if is_back_as_stub { " earlier" } else { "" }
    expect surveyed() == behind("cy/rygbi.md", "en/rugby.md", when)
  })
}
