// What `changes` prints.
import server/scenarios { remove_file, run_command, write_file }
import ./helpers {
  all_well, append, bus_cy, bus_en, bus_story, changes_shown, decide, english, failure, floods_cy,
  floods_en, in_doubt, move_file, none_waiting, parking_en, replace_in, surveyed, text_of, welsh,
  with_no_pages, with_paper, with_stamped_paper, with_wrong_pair,
}

with scenarios

const fair_in_sections = [
  """
    # Y ffair

    ![](/ffair.jpg) Daeth 250 o bobl i'r ffair ac mae £1,340 wedi ei godi.

    ## Tocynnau

    Mae tocynnau yn £5. Mae plant am ddim.

    Dewch â chadair.

    - Te
    - Cacen

    ## Diolch

    Mae'r pwyllgor yn diolch i bawb. Mae'r ysgol yn diolch hefyd.

    Diweddarwyd ddiwethaf: 3 Mai 2026
    """,
  """
    # The fair

    ![](/ffair.jpg) There were 250 people at the fair and £1,340 was raised.

    ## Tickets

    Tickets are £5. Children are free.

    Bring a chair.

    - Tea
    - Cake

    ## Thanks

    The committee is grateful to all. So is the school.

    Last updated: 3 May 2026
    """,
]

const bus_with_timetable = [
  """
    <title>Y bws</title>{bus_story[0]}
    <table><tr><th>Lle<th>Llun<th>Mawrth<tr><td>Gerlan<td>7.30<td></table>
    <p>Bws a thrên ar y Sul.</p><div class=side>Rhifyn 412</div>
    """,
  """
    <title>The bus</title>{bus_story[1]}
    <table><tr><th>Place<th>Monday<th>Tuesday<tr><td>Gerlan<td>7.30<td></table>
    <p>Bus and train on Sunday.</p><div class=side>Issue 412</div>
    """,
]

// Runs a scene on a paper of four pairs, each of which has a change that a survey has found.
fn with_four_changes(scene: fn()) {
  with_no_pages(() => {
    for (path, text) in [
      ("cy/ffair.md", fair_in_sections[0]),
      ("en/fair.md", fair_in_sections[1]),
      (bus_cy, bus_with_timetable[0]),
      (bus_en, bus_with_timetable[1]),
      (
        "cy/cor.md",
        "# Y côr\n\n![](/cor.jpg) Mae 48 yn y côr ac mae 315 o [docynnau](/tickets-2026.pdf) ar werth.",
      ),
      (
        "en/choir.md",
        "# The choir\n\n![](/cor.jpg) There are 48 in the choir and 315 [tickets](/tickets-2026.pdf) are on sale.",
      ),
      (
        "cy/neuadd.html",
        "<h1>Y neuadd</h1><img src=/neuadd.jpg><p>Mae lle i 180 yn y neuadd ac mae yno ers 1911.</p><table><tr><td>Noson<td>£35</table>",
      ),
      (
        "en/hall.html",
        "<h1>The hall</h1><img src=/neuadd.jpg><p>There is room for 180 in the hall and it was built in 1911.</p><table><tr><td>Evening<td>£35</table>",
      ),
    ] {
      write_file(path, text)
    }

    expect surveyed() == all_well and changes_shown() == none_waiting
    for (path, from, to) in [
      ("en/fair.md", "250 people at the fair ", "280 people at the fair\n"),
      ("en/fair.md", "£5. Children are free.\n\nBring a chair.", "£5.\nChildren are free."),
      ("en/fair.md", "- Cake", "- Cake\n- Ice cream"),
      ("en/fair.md", "all. So is the school.", "all.\n\nSo is the school.\n\n![](/band.jpg)"),
      ("en/fair.md", "3 May", "9 May"),
      (bus_cy, "bws</title>", "bws newydd</title>"),
      (bus_cy, "<td>7.30<td>", "<td><td>7.30"),
      (bus_cy, "Bws a", "<s>Bws a</s>"),
      ("cy/cor.md", "# Y côr", "# Y côr meibion"),
      ("cy/cor.md", "2026", "2027"),
      ("en/hall.html", "<table>", "<table><tr><td><td>"),
    ] {
      replace_in(path, from, to)
    }

    expect surveyed()[0] == "Changed on one side only (4)"
    scene()
  })
}

test "each waiting change is shown as it was last surveyed" {
  with_four_changes(() => {
    replace_in("en/fair.md", "£5", "£8")
    expect changes_shown() == """
      Changes to cy/bws.html, for en/bus.html
        Under "Y bws":
        - | Gerlan | 7.30 |
        - Bws a thrên ar y Sul.
        + | Gerlan | | 7.30 |
        + ~~Bws a~~ thrên ar y Sul.
        Elsewhere:
        - detail: Y bws
        + detail: Y bws newydd

      Changes to cy/cor.md, for en/choir.md
        - # Y côr
        + # Y côr meibion
        Elsewhere:
        - link: /tickets-2026.pdf
        + link: /tickets-2027.pdf

      Changes to en/fair.md, for cy/ffair.md
        Under "The fair":
        - There were 250 people at the fair and £1,340 was raised.
        + There were 280 people at the fair and £1,340 was raised.
        Under "Tickets":
        - Bring a chair.
        + Ice cream
        Elsewhere:
        + picture: /band.jpg

      Changes to en/hall.html, for cy/neuadd.html
        Only its layout has changed.
      """
  })
}

test "edits add up or drop out, and a partner in doubt has its own shown" {
  with_four_changes(() => {
    for (from, to) in [("280", "250"), ("£5", "£8"), ("9 May", "12 May")] {
      replace_in("en/fair.md", from, to)
    }

    for page in [bus_cy, bus_en] { replace_in(page, "412", "413") }
    replace_in("en/choir.md", "# The", "# The male voice")
    replace_in("en/choir.md", "2026", "2027")
    expect surveyed()[1] == in_doubt(bus_cy, bus_en)[1]
    expect changes_shown(each(bus_en, "./cy/bws.html")) == """
      Changes to cy/bws.html, for en/bus.html
        Under "Y bws":
        - | Gerlan | 7.30 |
        - Bws a thrên ar y Sul.
        - Rhifyn 412
        + | Gerlan | | 7.30 |
        + ~~Bws a~~ thrên ar y Sul.
        + Rhifyn 413
        Elsewhere:
        - detail: Y bws
        + detail: Y bws newydd
      Changes to en/bus.html meanwhile
        Under "The bus":
        - Issue 412
        + Issue 413
      """

    decide("settle cy/bws.html en/bus.html")
    expect changes_shown("cy/cor.md") == none_waiting
    expect changes_shown() == """
      Changes to en/fair.md, for cy/ffair.md
        Under "Tickets":
        - Tickets are £5. Children are free.
        - Bring a chair.
        + Tickets are £8. Children are free.
        + Ice cream
        Elsewhere:
        + picture: /band.jpg

      Changes to en/hall.html, for cy/neuadd.html
        Only its layout has changed.
      """
  })
}

test "changes are only shown for a page that the last survey found" {
  with_paper(() => {
    write_file("en/sport/goal.md", "# Goal")
    _ = surveyed()
    append(welsh, "Mwy.")
    remove_file(english)
    _ = surveyed()
    write_file("en/new.md", "# New")
    for page in [english, "en/new.md", "fair.md", "en/"] {
      expect run_command("changes {page}") == failure(1, "the last survey didn't find {page}")
    }

    for page in ["", welsh, "en/sport/goal.md"] { expect changes_shown(page) == none_waiting }
  })
}

test "control characters are made harmless wherever they are" {
  with_paper(() => {
    append(english, "## A\u{7}")
    append(welsh, "## B")
    _ = surveyed()
    append(english, "\u{1b}[2J\tx <img src='\u{202e}\n.jpg' alt='\u{9b}'>")
    _ = surveyed()
    expect changes_shown().replace("\u{fffd}", "?").lines()[1..]
      == [`  Under "A?":`, "  + ?[2J x", "  Elsewhere:", "  + picture: ? .jpg", "  + detail: ?"]
  })
}

test "a change is shown from its start for a new partner, as soon as that's confirmed" {
  with_wrong_pair(() => {
    if each(false, true) {
      decide("reject {floods_cy} {parking_en}")
      expect changes_shown() == none_waiting
    }

    append(floods_cy, "Diolch.")
    _ = surveyed()
    page = each(floods_cy, "cy/llifogydd.md")
    if page != floods_cy { move_file(floods_cy, page) }
    _ = surveyed()
    decide("confirm {page} {floods_en}")
    expect changes_shown() == """
      Changes to {page}, for {floods_en}
        Under "Llifogydd":
        + Mae ar agor eto.
        + Diolch.
      """
  })
}

test "a page is shown in its own latest paragraphs, whichever others have its words" {
  with_paper(() => {
    append(english, "Tea. Cake. Jam.")
    _ = surveyed()
    write_file(each("en/a.md", "en/z.md"), text_of(english))
    replace_in(english, "Tea. ", "Tea.\n\n")
    _ = surveyed()
    replace_in(english, "Jam", "Ham")
    _ = surveyed()
    replace_in(english, "Cake. Ham.", "Cake.\n\nHam.")
    _ = surveyed()
    expect changes_shown().lines()[2..] == ["  - Cake. Jam.", "  + Cake.", "  + Ham."]
  })
}

test "no new date is shown beside a change, and nor is a stamp that's only wrapped" {
  with_stamped_paper(() => {
    page = "en/hall.md"
    write_file(page, "---\ndate: 2026-05-03\nlast_edited: 2026-05-03\n---\n{text_of(page)}")
    _ = surveyed()
    replace_in(page, "# The", "# The new")
    _ = surveyed()
    (from, to) = each(
      ("05-03", "06-09"),
      ("Mon, 4 May", "Tue, 9 June"),
      (".jpg", ".jpg?v=20260609"),
      ("600123\n", "600123 "),
    )

    replace_in(page, from, to)
    _ = surveyed()
    expect changes_shown().lines()[1..] == ["  - # The hall", "  + # The new hall"]
  })
}
