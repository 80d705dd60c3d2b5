// What counts as an edit, and what doesn't: dates, stamps, wrapping and formatting.
import tasks
import server/scenarios { write_file }
import ./helpers {
  all_well, append, behind, bus_cy, bus_en, changes_shown, decide, english, format_one_page,
  new_child_fare, none_waiting, replace_in, surveyed, text_of, unformatted, welsh, with_no_pages,
  with_paper, with_stamped_paper,
}

with scenarios

test "a newer date on the same contents puts nothing out of date" {
  with_paper(() => {
    _ = surveyed()
    expect tasks.sleep(48h) is :woke
    write_file(english, text_of(english))
    write_file(
      welsh,
      "---\nlastmod: 2027-03-03\n---\n{text_of(welsh)}\n\nDiweddarwyd 3 Mawrth 2027",
    )
    expect surveyed() == all_well
  })
}

test "a new stamp isn't an edit" {
  with_stamped_paper(() => {
    replace_in("en/fair.md", "Jan. 3", "Feb. 9")
    replace_in(bus_cy, "3 Mai", "9 Medi")
    replace_in("en/hall.md", "Mon, 4 May 2026 at 10:15 a.m.", "Tue, 9 June 2026 at 3:15 p.m.")
    expect surveyed() == all_well
  })
}

test "a new stamp doesn't clear a waiting change" {
  with_stamped_paper(() => {
    replace_in("en/fair.md", "raised.", "raised. There will be no fair next year.")
    expect surveyed() == behind("en/fair.md", "cy/ffair.md")
    replace_in("cy/ffair.md", "3 Ion", "9 Chwef")
    expect surveyed() == behind("en/fair.md", "cy/ffair.md", " earlier")
  })
}

test "news that looks like a stamp is an edit" {
  with_stamped_paper(() => {
    (page, partner, from, to) = each(
      ("en/choir.md", "cy/cor.md", "7.30 on Friday", "8.30 on Saturday"),
      ("en/choir.md", "cy/cor.md", "14 June at 7pm", "21 June at 8pm"),
      ("en/hall.md", "cy/neuadd.md", "1 April", "8 April"),
    )

    replace_in(page, from, to)
    expect surveyed() == behind(page, partner)
  })
}

test "a newer date in front matter isn't an edit, and doesn't clear one" {
  with_paper(() => {
    key = each("last_modified_date", "lastEdited", "diweddariad")
    for page in [welsh, english] {
      write_file(page, "---\n{key}: 2026-05-03\n---\n{text_of(page)}")
    }

    _ = surveyed()
    replace_in(english, "05-03", "06-09")
    expect surveyed() == all_well
    append(english, "More.")
    _ = surveyed()
    replace_in(welsh, "05-03", "06-09")
    expect surveyed() == behind(english, welsh, " earlier")
  })
}

test "a new date for an event is an edit, and the page's own isn't" {
  with_paper(() => {
    front_matter = each(
      "---\ndate: 2026-05-03\nsitemap:\n  lastmod: 2026-05-03\nevents:\n  - name: Swper\n    date: 2026-06-14\n---",
      "+++\ndate = 2026-05-03\n[event]\ndate = 2026-06-14\n[extra]\nupdated = 2026-05-03\n+++",
    )

    for page in [welsh, english] { write_file(page, "{front_matter}\n{text_of(page)}") }
    _ = surveyed()
    replace_in(english, "05-03", "05-09")
    expect surveyed() == all_well
    replace_in(english, "06-14", "06-21")
    expect surveyed() == behind(english, welsh)
  })
}

// Each bit of a number in `wrappings` says whether a space is now a line break.
type Wrappings = List<u32> where it.size <= 4

test "wrapping a paragraph afresh changes nothing, whichever page is ahead" (wrappings: Wrappings) {
  words =
    "Call Ann Last updated 3 May 2026 7.30 Prices will be updated on 1 April 2027".words().list()
  with_paper(() => {
    original = text_of(english)
    append(english, words.join(" "))
    _ = surveyed()
    (ahead, partner) = each((welsh, english), (english, welsh))
    append(ahead, "More.")
    _ = surveyed()
    ending = if ahead == english { "\n\nMore." } else { "" }
    for breaks in [u32(0b10)] + wrappings {
      wrapped = List.filled_by(words.size, at => {
        "{words[at]}{if (breaks >> at) & 1 == 1 { "\n" } else { " " }}"
      })

      write_file(english, "{original}\n\n{wrapped.join("")}{ending}")
      expect surveyed() == behind(ahead, partner, " earlier")
    }
  })
}

test "a stamp that's wrapped into a line is contents from then on" {
  with_stamped_paper(() => {
    replace_in("en/hall.md", "600123\nLast", "600123 Last")
    expect surveyed() == all_well
    replace_in("en/hall.md", "4 May", "11 May")
    expect surveyed() == behind("en/hall.md", "cy/neuadd.md")
  })
}

test "wrapping before a number or inside a link isn't an edit" {
  with_paper(() => {
    append(english, "Free for those under 12. See [the hall] or [a map](m.md \"Map\").")
    append(english, "[the hall]: hall.md")
    _ = surveyed()
    (from, to) = each((" 12", "\n12"), ("See [the ", "See [the\n"), ("m.md ", "m.md\n"))
    replace_in(english, from, to)
    expect surveyed() == all_well
  })
}

test "formatting Markdown puts no page behind, clears no change and isn't shown" {
  with_no_pages(() => {
    write_file("cy/bws.md", unformatted[0])
    write_file("en/bus.md", unformatted[1])
    expect surveyed() == all_well
    is_waiting = each(true, false)
    if is_waiting { replace_in("en/bus.md", "£1.20", "£1.50") }
    _ = surveyed()
    format_one_page()
    expect surveyed()
      == if is_waiting { behind("en/bus.md", "cy/bws.md", " earlier") } else { all_well }
    expect changes_shown() == if is_waiting { new_child_fare } else { none_waiting }
  })
}

test "a new icon in a menu isn't an edit" {
  with_stamped_paper(() => {
    append(bus_en, "<nav><svg><title>Twitter</title></svg></nav>")
    expect surveyed() == all_well
  })
}

test "an edit counts even in text that looks like markup" {
  with_stamped_paper(() => {
    (page, partner, text) = each(
      ("en/fair.md", "cy/ffair.md", "It is free for children under\n12. Adults pay £2."),
      ("en/fair.md", "cy/ffair.md", "[Ann]: I told all 12 of them \"no\""),
      ("en/fair.md", "cy/ffair.md", "Children <under 12 years> go free."),
      (bus_en, bus_cy, "<blockquote>Handy<footer>Ann, aged 12</footer></blockquote>"),
    )

    append(page, text)
    _ = surveyed()
    decide("settle {page} {partner}")
    replace_in(page, "12", "16")
    expect surveyed() == behind(page, partner)
  })
}

// Adds the same markup to both pages of a pair, and then edits the English one.
fn check_edit_is_listed(format: Str, markup: Str, from: Str, to: Str) {
  with_stamped_paper(() => {
    (page, partner) = if format == "html" {
      (bus_en, bus_cy)
    } else {
      ("en/fair.md", "cy/ffair.md")
    }

    for path in [page, partner] { append(path, markup) }
    expect surveyed() == all_well
    replace_in(page, from, to)
    expect surveyed() == behind(page, partner)
  })
}

test "moving a time to the next cell is an edit" {
  times = "<table><tr><th>Monday</th><th>Tuesday</th></tr><tr><td>7.30</td><td></td></tr></table>"
  check_edit_is_listed("html", times, "<td>7.30</td><td></td>", "<td></td><td>7.30</td>")
}

test "striking out more of a line is an edit" {
  check_edit_is_listed(
    "html",
    "<p><s>Concert</s> and supper</p>",
    "</s> and supper",
    " and supper</s>",
  )
}

test "a new price in a section's footer is an edit" {
  dance = "<section><p>Come.</p><footer>Tickets £5</footer></section><footer>2026</footer>"
  check_edit_is_listed("html", dance, "£5", "£8")
}

test "new words in what only looks like a link are an edit" {
  check_edit_is_listed("md", `[Ann](who said "yes")`, "yes", "no")
}

test "new words after a fence's marks in code are an edit" {
  check_edit_is_listed("md", "```\ntea\n``` and bread\n```", "bread", "cake")
}

test "a page with <main> in indented code finds its partner, and its edits are seen" {
  with_paper(() => {
    for page in [welsh, english] { append(page, "Bala:\n\n    <main>") }
    expect surveyed() == all_well
    replace_in(english, "people", "children")
    expect surveyed() == behind(english, welsh)
  })
}
