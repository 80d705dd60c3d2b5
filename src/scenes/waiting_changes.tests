// How long a change to one page of a pair stays in the report.
import server/scenarios { remove_file, write_file }
import ../versions
import ./helpers {
  Tree, ahead_now, all_well, append, behind, bus_cy, bus_en, caught_up, decide, differing, english,
  in_doubt, move_file, replace_in, rugby_pages, surveyed, text_of, welsh, with_long_pair,
  with_paper, with_stamped_paper,
}

with scenarios

test "a change on either side is reported until the partner follows" {
  with_paper(() => {
    (first, second) = each((welsh, english), (english, welsh))
    _ = surveyed()
    write_file(first, "Rewritten, with nothing left in common.")
    expect surveyed() == behind(first, second)
    expect surveyed() == behind(first, second, " earlier")

    append(second, "More.")
    expect surveyed() == ["Back in step (1)", "{second} changed, and is taken to match {first}"]
    expect surveyed() == all_well
  })
}

test "a change isn't forgotten while a page is missing" {
  with_paper(() => {
    _ = surveyed()
    append(welsh, "Mwy.")
    move_file(english, "aside")
    expect surveyed() == ["Untranslated pages (1)", "{welsh}: its partner {english} has gone"]
    move_file("aside", english)
    expect surveyed() == behind(welsh, english, " earlier")
  })
}

test "a waiting change is still listed after an edit to both pages" {
  with_paper(() => {
    _ = surveyed()
    append(english, "There will be no fair next year.")
    expect surveyed() == behind(english, welsh)
    for page in [welsh, english] { replace_in(page, "/ffair.jpg", "/2026/ffair.jpg") }
    for _ in 0..2 { expect surveyed() == in_doubt(english, welsh) }
  })
}

test "a site-wide edit leaves each waiting change, until it's caught up or settled" {
  with_stamped_paper(() => {
    append("en/fair.md", "There will be no fair next year.")
    append(bus_cy, "<p>Dim bws ar y Sul.</p>")
    _ = surveyed()
    for page in ["cy/ffair.md", bus_cy, "cy/cor.md"] { append(page, "Rhifyn 413") }
    for page in ["en/fair.md", bus_en, "en/choir.md"] { append(page, "Issue 413") }
    expect surveyed() == [
      "Changed on one side only (2)",
      "cy/bws.html changed earlier, and en/bus.html may not have caught up",
      "en/fair.md changed earlier, and cy/ffair.md may not have caught up",
    ]

    append("cy/ffair.md", "Ni fydd ffair y flwyddyn nesaf.")
    expect surveyed() == in_doubt(bus_cy, bus_en) + caught_up("cy/ffair.md", "en/fair.md")
    decide("settle cy/bws.html en/bus.html")
    expect surveyed() == all_well
  })
}

test "an edit to both pages never clears a change, whatever the pair goes through" {
  with_long_pair(() => {
    (page, partner) = each(rugby_pages)
    replace_in(page, "14", "28")
    _ = surveyed()
    if each(false, true) {
      for path in [page, partner] { append(path, "412") }
      _ = surveyed()
    }

    // One page may be a stand-in, and the pair may be parted, until the edit is found.
    texts = [page, partner].map(path => "{text_of(path)}\n\n413")
    is_rejected = each(false, true)
    if is_rejected { decide("reject {page} {partner}") }
    match each(0..4) {
      0 => write_file(page, "Yn dod yn fuan.")
      1 => write_file(partner, "Yn dod yn fuan.")
      2 => write_file(partner, text_of(page))
      else => {}
    }

    _ = surveyed()
    for at, path in [page, partner] { write_file(path, texts[at]) }
    _ = surveyed()
    if is_rejected { decide("confirm {page} {partner}") }
    expect surveyed() == in_doubt(page, partner)
  })
}

test "an edit to both pages doesn't clear a change if it renames one of them" {
  with_paper(() => {
    _ = surveyed()
    decide("confirm {welsh} {english}")
    was_waiting = each(false, true)
    if was_waiting { append(english, "More.") }
    _ = surveyed()
    for page in [welsh, english] { append(page, "413") }
    (cy, en) = each(("cy/ffair.md", english), (welsh, "en/fair.md"))
    if cy != welsh { move_file(welsh, cy) } else { move_file(english, en) }
    _ = surveyed()
    decide("reject {welsh} {english}")
    if each(false, true) { decide("confirm {cy} {en}") }
    expect surveyed() == if was_waiting { in_doubt(en, cy) } else { all_well }
  })
}

test "a change in doubt outlasts a new stamp, fresh wrapping, a move and a stub" {
  with_long_pair(() => {
    (page, partner) = each(rugby_pages)
    replace_in(page, "14", "28")
    _ = surveyed()
    for path in [page, partner] { append(path, "Ffôn 600123\nDiweddarwyd 4 Mai 2026") }
    expect surveyed() == in_doubt(page, partner)
    replace_in(partner, "4 Mai 2026", "9 Mai 2026")
    expect surveyed() == in_doubt(page, partner)
    replace_in(partner, "600123\n", "600123 ")
    expect surveyed() == in_doubt(page, partner)
    moved = partner.replace(".md", "-2027.md")
    move_file(partner, moved)
    expect surveyed() == in_doubt(page, moved)

    // A stub can't be judged while the page is missing.
    (text, partner_text) = (text_of(page), text_of(moved))
    if each(false, true) { remove_file(page) }
    write_file(moved, "Yn dod yn fuan.")
    _ = surveyed()
    write_file(page, text)
    write_file(moved, partner_text)
    expect surveyed() == in_doubt(page, moved)
  })
}

type Event = write(Tree) | undo(Tree) | touch(Tree) | settle | survey
type Events = List<Event> where it.size <= 12

// A page's version is the number of lines that have been added to it.
test "reports of one-sided changes agree with a simple model" (events: Events) {
  with_paper(() => {
    paths = [welsh, english]
    originals = paths.map(path => text_of(path))
    var versions = [0, 0], last_surveyed = [0, 0], in_step = [0, 0]
    var ahead: Int? = none
    _ = surveyed()

    // Each run ends with an edit to both pages.
    for at, event in events + [:survey, :write(:cy), :write(:en), :survey] {
      match event {
        :write(tree) => versions[Int(tree)] += 1
        :undo(tree) => versions[Int(tree)] = in_step[Int(tree)]
        :touch(_) | :survey => {}
        :settle => {
          decide("settle {welsh} {english}")
          in_step = last_surveyed
          ahead = none
        }
      }

      if event is :write(tree) | :undo(tree) | :touch(tree) {
        added = "\n\nLlanfair".repeat(versions[Int(tree)])
        write_file(paths[Int(tree)], "{originals[Int(tree)]}{added}\n\nUpdated {at + 1} May 2027")
      }

      if event is not :survey { continue }
      changed = differing(versions, in_step)
      ahead = ahead_now(ahead, changed, differing(versions, last_surveyed))
      if ahead is none { in_step = versions }
      report = surveyed()
      for tree in 0..2 {
        when = if versions[tree] == last_surveyed[tree] { " earlier" } else { "" }
        is_listed = report == behind(paths[tree], paths[1 - tree], when)
        expect is_listed == (ahead == tree and changed.size == 1)
        expect (report == in_doubt(paths[tree], paths[1 - tree]))
          == (ahead == tree and changed.size == 2)
      }

      last_surveyed = versions
    }
  })
}
