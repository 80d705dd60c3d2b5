// Pages that are moved, renamed or archived.
import server/scenarios { remove_file, run_command, write_file }
import ./helpers {
  all_well, append, behind, changes_shown, choir_story, decide, english, latest, move_file,
  replace_in, surveyed, text_of, welsh, with_no_pages, with_paper, write_july,
}

with scenarios

test "a page that's moved keeps its confirmation, its rejections and its lead" {
  with_paper(() => {
    write_file("en/letter.md", "Dear editor")
    _ = surveyed()
    decide("reject {welsh} {english}")
    decide("confirm {welsh} en/letter.md")
    append(welsh, "Mwy.")
    _ = surveyed()

    move_file(welsh, "cy/archif/ffair.md")
    move_file("en/letter.md", "aside")
    _ = surveyed()
    move_file("aside", "en/archive/letter.md")
    expect surveyed()[2..] == behind("cy/archif/ffair.md", "en/archive/letter.md", " earlier")
    listed = run_command("pairs").stdout
    expect listed.contains("Confirmed (1)\n  cy/archif/ffair.md and en/archive/letter.md\n")
    expect listed.contains("Rejected (1)\n  cy/archif/ffair.md and {english}\n")
  })
}

test "a gallery that's moved keeps its confirmation and its lead" {
  with_paper(() => {
    write_file("cy/haf/a.md", "---\ntitle: Oriel\n---\n![](/1.jpg)")
    write_file("en/summer/a.md", "---\ntitle: Gallery\n---\n![](/1.jpg)")
    _ = surveyed()
    decide("confirm cy/haf/a.md en/summer/a.md")
    append("en/summer/a.md", "![](/2.jpg)")
    _ = surveyed()
    move_file("cy/haf/a.md", "cy/2026/a.md")
    move_file("en/summer/a.md", "en/2026/a.md")
    expect surveyed() == behind("en/2026/a.md", "cy/2026/a.md", " earlier")
    expect run_command("pairs").stdout.contains("Confirmed (1)\n  cy/2026/a.md and en/2026/a.md\n")
  })
}

test "a page that's renamed and edited at once leaves its partner behind" {
  with_paper(() => {
    _ = surveyed()
    append(english, "More.")
    move_file(english, "en/news/fete.md")
    expect surveyed() == behind("en/news/fete.md", welsh)
  })
}

test "a page isn't followed if it could have become either of two" {
  with_paper(() => {
    _ = surveyed()
    decide("confirm {welsh} {english}")
    write_file("en/a.md", text_of(english))
    move_file(english, "en/b.md")
    expect surveyed()[1] == "{welsh}: its partner {english} has gone"
  })
}

test "a page that's moved to a missing page's path doesn't displace that one's pair" {
  with_paper(() => {
    write_file("cy/llythyr.md", "Annwyl olygydd")
    write_file("en/letter.md", "Dear editor")
    _ = surveyed()
    decide("confirm {welsh} {english}")
    decide("confirm cy/llythyr.md en/letter.md")
    remove_file("en/letter.md")
    _ = surveyed()
    move_file(english, "en/letter.md")
    expect surveyed()
      == ["Untranslated pages (1)", "{welsh}: its partner {english} has gone"]
        + behind("en/letter.md", "cy/llythyr.md")
    expect run_command("pairs").stdout.contains("Confirmed (2)")
  })
}

const june = ["cy/mehefin.md", "en/june.md"]

// Runs a scene on a paper whose latest story has a new price waiting in English.
fn with_june_waiting(scene: fn()) {
  with_no_pages(() => {
    write_file(latest[0], "# Mehefin\n\n![](/cor.jpg) {choir_story[0]}\n\nMae'r tocynnau yn £5.\n")
    write_file(latest[1], "# June\n\n![](/cor.jpg) {choir_story[1]}\n\nTickets are £5.\n")
    expect surveyed() == all_well
    replace_in(latest[1], "£5", "£8")
    expect surveyed() == behind(latest[1], latest[0])
    scene()
  })
}

test "a pair that's archived keeps its change, and the pages at its old paths are new" {
  with_june_waiting(() => {
    for at in 0..2 { move_file(latest[at], june[at]) }
    write_july(1)
    is_translated = each(false, true)
    if is_translated { write_july(0) }
    alone: List<Text> = if is_translated { [] } else { ["Untranslated pages (1)", latest[1]] }
    expect surveyed() == alone + behind(june[1], june[0], " earlier")
    expect changes_shown() == """
      Changes to en/june.md, for cy/mehefin.md
        Under "June":
        - Tickets are £5.
        + Tickets are £8.
      """
  })
}

test "one page that turns up elsewhere may be a backup, and so may two whose originals stay" {
  with_june_waiting(() => {
    write_file(june[1], text_of(latest[1]))
    if each(false, true) { write_file(june[0], text_of(latest[0])) }
    replace_in(latest[1], "£8", "£9")
    expect surveyed().last_items(2) == behind(latest[1], latest[0])
  })
}
