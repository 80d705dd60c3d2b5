// The pages' text in the records' folder.
import server/scenarios { main_host, read_file, remove_file, run_command, write_file }
import ./helpers {
  all_well, caught_up, changes_shown, decide, english, failure, is_kept, none_waiting, prepare_work,
  replace_in, shelves, surveyed, welsh, with_paper,
}

with scenarios

test "a survey keeps its pages' words, unless it's a dry run or it fails" {
  with_paper(() => {
    _ = surveyed("--dry-run")
    main_host().edit_disk(disk => disk.denied = [english])
    expect run_command("survey cy en").exit_code == 2 and shelves().is_empty()
    main_host().edit_disk(disk => disk.denied = [])
    _ = surveyed()
    expect is_kept("There were 250 people.") and is_kept("Daeth 250 o bobl.")
  })
}

test "pages' text is never put in a tree, or replaced if damaged" {
  with_paper(() => {
    write_file("page-texts/a.md", "")
    expect run_command("survey cy page-texts --records .")
      == failure(2, "the records can't be inside a tree: choose another folder with --records")
    remove_file("page-texts/a.md")

    _ = surveyed()
    shelf = shelves()[0]
    write_file(shelf, "torn")
    result = run_command("survey cy en")
    expect result.exit_code == 2 and result.stderr.contains("in the records is damaged")
    expect read_file(shelf) == "torn"
    remove_file(shelf)
    expect surveyed() == all_well and is_kept("There were") and is_kept("Daeth")
  })
}

test "text is dropped once it can't be needed" {
  with_paper(() => {
    write_file("en/sport/goal.md", "# Goal")
    _ = surveyed()
    remove_file("en/sport/goal.md")
    for (from, to) in [("people", "adults"), ("adults", "children")] {
      replace_in(english, from, to)
      _ = surveyed()
    }

    expect is_kept("people") and is_kept("children")
    expect not is_kept("adults") and not is_kept("Goal")
    if each(false, true) {
      decide("settle {welsh} {english}")
    } else {
      replace_in(welsh, "bobl", "blant")
      expect surveyed() == caught_up(welsh, english) and not is_kept("bobl")
    }

    expect not is_kept("people") and shelves().size <= 2
  })
}

test "a decision is carried out even if text can't be dropped" {
  with_paper(() => {
    prepare_work()
    for shelf in shelves() { write_file(shelf, "torn") }
    expect run_command("changes").exit_code == 2
    result = run_command("settle {welsh} {english}")
    expect result.exit_code == 0 and result.stderr.contains("couldn't drop the text")
    expect changes_shown() == none_waiting
  })
}
