// A survey's report, which pages it pairs, and what it refuses.
import server/scenarios {
  CommandResult, main_host, read_file, remove_file, run_command, write_file,
}
import ./helpers {
  all_well, english, failure, replace_in, surveyed, uncertain_cy, uncertain_en, welsh,
  with_no_pages, with_paper,
}

with scenarios

test "only pages are surveyed, whichever tree is named first" {
  with_paper(() => {
    for path in ["cy/.git/a.md", "cy/._a.md", "cy/a.css", "cy/a.md/b.txt"] { write_file(path, "") }
    result = run_command("survey cy en")
    expect result == CommandResult {
      stdout: "Surveyed cy/ (1 page) and en/ (1 page).\nNothing needs attention.\n",
    }

    expect run_command("survey ./en/ /here/cy") == result
  })
}

test "a survey refuses trees that it can't read in full, or tell apart" {
  with_paper(() => {
    expect run_command("survey cy fr") == failure(2, "\"fr\": no such file or folder")
    expect run_command("survey cy cy/newyddion")
      == failure(2, "the trees have to be separate, with neither inside the other")

    main_host().edit_disk(disk => disk.denied = ["en/news/fair.md"])
    expect run_command("survey cy en") == failure(2, "\"en/news\": access is denied")
  })
}

test "editors are told of untranslated pages in both trees, and of uncertain pairs" {
  with_paper(() => {
    write_file("cy/newyddion/cerdd.md", "# Cerdd")
    write_file("cy/hanes/\u{1b}[2J.md", "# Hanes")
    write_file("en/news/letter.md", "# Letter")
    write_file("en/sport/goal.md", "# Goal")
    expect surveyed() == [
      "Untranslated pages (2)",
      "cy/hanes/\u{fffd}[2J.md",
      "en/sport/goal.md",
      "Uncertain pairs (1)",
      "cy/newyddion/cerdd.md and en/news/letter.md",
    ]
  })
}

test "a picture is recognized under a translated name" {
  with_paper(() => {
    write_file("cy/hanes/neuadd.md", "# Neuadd\n![](../lluniau/neuadd.png)")
    write_file("cy/lluniau/neuadd.png", "the same bytes")
    write_file("en/history/hall.md", "# Hall\n![](hall.png)")
    write_file("en/history/hall.png", "other bytes")
    expect surveyed("--dry-run")[0] == "Untranslated pages (2)"
    write_file("en/history/hall.png", "the same bytes")
    expect surveyed() == all_well
  })
}

test "a pair is remembered after its evidence has gone, unless it was a dry run" {
  with_paper(() => {
    is_dry_run = each(false, true)
    _ = surveyed(if is_dry_run { "--dry-run" } else { "" })
    write_file(welsh, "# Wedi'i chanslo")
    write_file(english, "# Canceled")
    expect surveyed()[0]
      == if is_dry_run { "Untranslated pages (2)" } else { "Nothing needs attention." }
  })
}

test "folder names are remembered after the pages that taught them have gone" {
  with_paper(() => {
    _ = surveyed()
    remove_file(welsh)
    remove_file(english)
    _ = surveyed()
    write_file("cy/newyddion/2027/index.md", "# Eleni")
    write_file("en/news/2027/index.md", "# This year")
    expect surveyed() == all_well
  })
}

test "records are never put in a tree, used for other trees, or replaced if damaged" {
  with_paper(() => {
    expect run_command("survey cy en --records en/new")
      == failure(2, "the records can't be inside a tree: choose another folder with --records")

    _ = surveyed()
    write_file("fr/a.md", "")
    expect run_command("survey cy fr")
      == failure(2, "these records are for cy and en: choose another folder with --records")
    expect run_command("survey cy fr --records french").exit_code == 0

    saved = read_file(".twinpages/records.json") else panic("the survey saved its records")
    conflict = `"rejected": [{"left": "newyddion/ffair.md", "right": "news/fair.md"}]`
    damaged = each("", saved[..50], saved.replace(`"rejected": []`, conflict))
    write_file(".twinpages/records.json", damaged)
    result = run_command("survey cy en")
    expect result.exit_code == 2 and result.stderr.contains("records.json is damaged")
    expect read_file(".twinpages/records.json") == damaged
  })
}

test "records with impossible counts are refused as damaged" {
  with_paper(() => {
    _ = surveyed()
    (from, to) = each(
      (`"next_survey": 1`, `"next_survey": 9223372036854775807`),
      (`"news/fair.md": 5`, `"news/fair.md": -9223372036854775808`),
    )

    replace_in(".twinpages/records.json", from, to)
    expect run_command("survey cy en")
      == failure(2, "records.json is damaged, and was left as it is: a count is out of range")
  })
}

test "an editor's round, from a dry run to the changes, keeps to the records that are named" {
  with_no_pages(() => {
    settings = "ticket_price: 5\nlastmod: 2026-05-03\n---"
    write_file(
      welsh,
      "---\ntitle: Y ffair\n{settings}\n# Y ffair\n\n![](/ffair.jpg) Daeth 250 o bobl.\n",
    )
    write_file(
      english,
      "---\ntitle: The fair\n{settings}\n# The fair\n\n![](/ffair.jpg) There were 250 people.\n",
    )
    write_file(uncertain_cy, "# Y bws\n\nDim bws yfory.\n")
    write_file(uncertain_en, "# The bus\n\nNo bus tomorrow.\n")
    for page in ["cy/enwau.md", "en/names.md"] {
      write_file(page, "Ann Jones, Huw Parry, Siân Owen\n")
    }

    first_report = """
      Surveyed cy/ (3 pages) and en/ (3 pages).

      Untranslated pages (2)
        cy/enwau.md has the same text as en/names.md
        en/names.md has the same text as cy/enwau.md

      Uncertain pairs (1)
        cy/newyddion/bws.md and en/news/bus.md

      """

    expect run_command("survey cy en --dry-run --records kept")
      == CommandResult { stdout: first_report }
    expect run_command("pairs --records kept")
      == failure(1, "there are no records here yet: run a survey first")
    expect run_command("survey en cy --records kept") == CommandResult { stdout: first_report }
    expect run_command("reject {uncertain_en} {uncertain_cy} --records kept")
      == CommandResult { stdout: "Rejected.\n" }
    expect run_command("pairs --records kept") == CommandResult {
      stdout: """
        Pairs in cy/ and en/.

        Matched (2)
          cy/enwau.md and en/names.md
          cy/newyddion/ffair.md and en/news/fair.md

        Folder names (1)
          newyddion and news

        Rejected (1)
          cy/newyddion/bws.md and en/news/bus.md

        """,
    }

    expect run_command("settle {uncertain_cy} {uncertain_en} --records kept")
      == failure(1, "those pages aren't a pair: confirm them first")

    replace_in(english, "price: 5", "price: 8")
    replace_in(english, "05-03", "05-09")
    replace_in(english, "![](/ffair.jpg)", "<del>![](/ffair.jpg)</del>")
    expect run_command("survey cy en --records kept") == CommandResult {
      stdout: """
        Surveyed cy/ (3 pages) and en/ (3 pages).

        Untranslated pages (4)
          cy/enwau.md has the same text as en/names.md
          cy/newyddion/bws.md
          en/names.md has the same text as cy/enwau.md
          en/news/bus.md

        Changed on one side only (1)
          en/news/fair.md changed, but cy/newyddion/ffair.md hasn't

        """,
    }

    expect run_command("changes --records kept") == CommandResult {
      stdout: """
        Changes to en/news/fair.md, for cy/newyddion/ffair.md
          Elsewhere:
          - picture: /ffair.jpg
          + picture: ~~/ffair.jpg~~
          - detail: ticketprice: 5
          + detail: ticketprice: 8

        """,
    }

    expect read_file(".twinpages/records.json") is none
  })
}
