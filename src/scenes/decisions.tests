// Confirming, rejecting and settling pairs.
import server/scenarios { CommandResult, remove_file, run_command, write_file }
import ./helpers { all_well, append, behind, decide, english, failure, surveyed, welsh, with_paper }

with scenarios

test "a confirmed pair is kept against the evidence, and while its pages are missing" {
  with_paper(() => {
    write_file("en/letter.md", "Dear editor")
    _ = surveyed()
    expect run_command("confirm ./en/letter.md {welsh}") == CommandResult { stdout: "Confirmed.\n" }
    expect surveyed() == ["Untranslated pages (1)", english]

    remove_file("en/letter.md")
    expect surveyed()
      == ["Untranslated pages (2)", "{welsh}: its partner en/letter.md has gone", english]
    remove_file(welsh)
    _ = surveyed()
    expect run_command("pairs").stdout.contains("{welsh} and en/letter.md (2 pages missing)")
  })
}

test "a rejected pair stays apart until it's confirmed" {
  with_paper(() => {
    _ = surveyed()
    expect run_command("pairs").stdout == """
      Pairs in cy/ and en/.

      Matched (1)
        {welsh} and {english}

      Folder names (1)
        newyddion and news

      """

    decide("reject {welsh} {english}")
    expect surveyed() == ["Untranslated pages (2)", welsh, english]
    expect run_command("pairs").stdout.ends_with("/.\n\nRejected (1)\n  {welsh} and {english}\n")
    decide("confirm {welsh} {english}")
    expect surveyed() == all_well
  })
}

test "settling covers the change that was reported, and confirming covers none" {
  with_paper(() => {
    _ = surveyed()
    append(welsh, "Cywiriad.")
    _ = surveyed()
    decide("confirm {welsh} {english}")
    expect surveyed() == behind(welsh, english, " earlier")
    decide("settle {welsh} {english}")
    expect surveyed() == all_well

    append(welsh, "Heb ei weld.")
    decide("settle {welsh} {english}")
    expect surveyed() == behind(welsh, english)
  })
}

test "a decision that can't be carried out is refused" {
  with_paper(() => {
    expect run_command(each("pairs", "confirm a b", "changes", "changes a"))
      == failure(1, "there are no records here yet: run a survey first")

    write_file("en/letter.md", "# Letter")
    _ = surveyed()
    decide("confirm {welsh} {english}")
    expect run_command("confirm {welsh} en/letter.md")
      == failure(1, "{welsh} and {english} are already confirmed: reject that pair first")
    expect run_command("confirm {english} en/letter.md")
      == failure(1, "name one page that begins with cy/ and one with en/")
    expect run_command("reject {welsh} en/a.md")
      == failure(1, "the last survey didn't find en/a.md")
    expect run_command("reject cy/a.md {english}")
      == failure(1, "the last survey didn't find cy/a.md")
    expect run_command("settle {welsh} en/letter.md")
      == failure(1, "those pages aren't a pair: confirm them first")
  })
}
