// These tests run the real main on a simulated machine.
import server/scenarios { CommandResult, main_host, run_command, write_file }

// Runs a scene on a small paper that has been translated in full.
fn with_paper(scene: fn()) {
  scenarios.run(main, autostart: false, () => {
    write_file("cy/newyddion/ffair.md", "# Y ffair\n\n![](/ffair.jpg) Daeth 250 o bobl.")
    write_file("en/news/fair.md", "# The fair\n\n![](/ffair.jpg) There were 250 people.")
    scene()
  })
}

fn failure(exit_code: u8, message: Str) -> CommandResult {
  CommandResult { exit_code, stderr: "twinpages: {message}\n" }
}

test "only pages are surveyed, whichever tree is named first" with scenarios {
  with_paper(() => {
    for path in ["cy/.git/a.md", "cy/._a.md", "cy/a.css", "cy/a.md/b.txt"] { write_file(path, "") }
    result = run_command("survey cy en")
    expect result.stdout.starts_with("Surveyed cy (1 page) and en (1 page)")
    expect run_command("survey ./en/ /here/cy") == result
  })
}

test "a survey refuses trees that it can't read in full, or tell apart" with scenarios {
  with_paper(() => {
    expect run_command("survey cy fr") == failure(2, "\"fr\": no such file or folder")
    expect run_command("survey cy cy/newyddion")
      == failure(2, "the trees have to be separate, with neither inside the other")

    main_host().edit_disk(disk => disk.denied = ["en/news/fair.md"])
    expect run_command("survey cy en") == failure(2, "\"en/news\": access is denied")
  })
}
