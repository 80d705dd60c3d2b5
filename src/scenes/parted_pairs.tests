// Pairs that are parted and made again, perhaps with a page's successor.
import server/scenarios { read_file, remove_file, run_command, write_file }
import ../versions
import ./helpers {
  Tree, ahead_now, append, behind, changes_shown, decide, differing, english, expected_changes,
  in_doubt, move_file, replace_in, surveyed, text_of, uncertain_cy, uncertain_en, welsh,
  with_long_pair, with_paper,
}

with scenarios

// Runs a scene on a paper with an uncertain pair, whose English page is ahead.
fn with_uncertain_pair(scene: fn()) {
  with_paper(() => {
    write_file(uncertain_cy, "# Y bws\n\nDim bws yfory.")
    write_file(uncertain_en, "# The bus\n\nNo bus tomorrow.")
    _ = surveyed()
    replace_in(uncertain_en, "tomorrow", "today")
    expect surveyed()
      == ["Uncertain pairs (1)", "{uncertain_cy} and {uncertain_en}"]
        + behind(uncertain_en, uncertain_cy)
    scene()
  })
}

test "an uncertain pair that's dropped for a while keeps its waiting change" {
  with_uncertain_pair(() => {
    original = text_of(uncertain_cy)
    rival = "en/news/art.md"
    match each(0..3) {
      0 => remove_file(uncertain_cy)
      1 => write_file(uncertain_cy, "")
      else => write_file(rival, "# Art\n\nA show.")
    }

    expect surveyed()[0].starts_with("Untranslated pages")
    if read_file(rival) is not none { remove_file(rival) }
    write_file(uncertain_cy, original)
    expect surveyed()[2..] == behind(uncertain_en, uncertain_cy, " earlier")
  })
}

test "an uncertain pair keeps its change if its own edit parts it, and it's then confirmed" {
  with_uncertain_pair(() => {
    append(uncertain_en, "## Later\n\nIt is back on Monday.")
    expect surveyed() == ["Untranslated pages (2)", uncertain_cy, uncertain_en]
    decide("confirm {uncertain_cy} {uncertain_en}")
    expect surveyed() == behind(uncertain_en, uncertain_cy, " earlier")
  })
}

test "a pair that's rejected by mistake keeps its waiting change" {
  with_paper(() => {
    _ = surveyed()
    append(english, "More.")
    _ = surveyed()
    decide("reject {welsh} {english}")
    for _ in 0..each(0, 2) { _ = surveyed() }
    decide("confirm {welsh} {english}")
    expect surveyed() == behind(english, welsh, " earlier")
  })
}

test "a parted pair is followed through a move and fresh wrapping" {
  with_paper(() => {
    append(welsh, "Ffôn 600123\nDiweddarwyd 4 Mai 2026")
    _ = surveyed()
    append(english, "More.")
    _ = surveyed()
    decide("reject {welsh} {english}")
    replace_in(welsh, "600123\n", "600123 ")
    _ = surveyed()
    move_file(welsh, "cy/ffair.md")
    _ = surveyed()
    decide("confirm cy/ffair.md {english}")
    expect surveyed() == behind(english, "cy/ffair.md", " earlier")
  })
}

test "a change still waits if an editor pairs a page with its partner's successor" {
  with_paper(() => {
    _ = surveyed()
    is_confirmed = each(false, true)
    if is_confirmed { decide("confirm {welsh} {english}") }
    remove_file(english)
    write_file("en/off.md", "The fair is off this year.")
    expect surveyed()
      == ["Untranslated pages (2)", "{welsh}: its partner {english} has gone", "en/off.md"]
    if is_confirmed { decide("reject {welsh} {english}") }
    decide("confirm {welsh} en/off.md")
    expect surveyed() == behind("en/off.md", welsh, " earlier")
  })
}

test "a change still waits if the partner's successor left a stub, and is paired after a rejection" {
  with_long_pair(() => {
    decide("confirm cy/rygbi.md en/rugby.md")
    replace_in("en/rugby.md", "14", "28")
    move_file("cy/rygbi.md", "cy/bala.md")
    write_file("cy/rygbi.md", "Wedi symud.")
    _ = surveyed()
    decide("reject cy/rygbi.md en/rugby.md")
    if each(false, true) { decide("confirm cy/bala.md en/rugby.md") }
    expect surveyed()[2..] == behind("en/rugby.md", "cy/bala.md", " earlier")
  })
}

type Step =
  | edit_page(Tree)
  | edit_both
  | hide(Tree)
  | succeed(Tree)
  | add_rival
  | reject
  | confirm
  | settle
  | survey

type Steps = List<Step> where it.size <= 12

// Two pages are the same distance apart whether or not they're a pair. A page's version is the
// number of times that it has been edited.
data PartingModel {
  paths: [Text; 2] = [uncertain_cy, uncertain_en],
  versions: [Int; 2] = [0, 1],
  seen: [Int; 2] = [0, 1],
  in_step: [Int; 2] = [0, 0],
  ahead: Int? = 1,
}

fn PartingModel.is_paired(self) -> Bool {
  run_command("pairs").stdout.cut_text("Rejected").0.contains(@paths.join(" and "))
}

fn PartingModel.check_survey(edit self) {
  report = surveyed().map(line => line.replace(" earlier, but", ", but"))
  last_seen = @seen
  is_there = @paths.map(path => read_file(path) is not none)
  for at in 0..2 {
    if is_there[at] { @seen[at] = @versions[at] }
  }

  changed = differing(@seen, @in_step)
  @ahead = ahead_now(@ahead, changed, differing(@seen, last_seen))
  if @ahead is none { @in_step = @seen }
  if is_there.has(false) or not @is_paired() { return }
  for at in 0..2 {
    (page, partner) = (@paths[at], @paths[1 - at])
    expect report.has(behind(page, partner)[1]) == (@ahead == at and changed.size == 1)
    expect report.has(in_doubt(page, partner)[1]) == (@ahead == at and changed.size == 2)
  }

  expect changes_shown(@paths[0]) == expected_changes(@paths, @ahead, at => @differences(at))
}

// The English page's first edit is to a word, and each other edit adds a paragraph.
fn PartingModel.differences(self, at: Int) -> List<Text> {
  var lines = List.filled(@seen[at] - @in_step[at], copy "+ !")
  if lines.is_empty() { return [] }
  if at == 1 and @in_step[at] == 0 {
    lines[0] = "+ No bus today."
    lines.insert(0, "- No bus tomorrow.")
  }

  ["Under \"{["Y bws", "The bus"][at]}\":"] + lines
}

fn PartingModel.decide(self, decision: Str) { decide("{decision} {@paths.join(" ")}") }

test "changes agree with a simple model however a pair is parted and made again" (steps: Steps) {
  set_time_limit(120s)
  with_uncertain_pair(() => {
    var model = PartingModel {}
    for step in steps + [:survey, :confirm, :survey] {
      match step {
        :edit_page(tree) => {
          model.versions[Int(tree)] += 1
          append(model.paths[Int(tree)], "!")
        }
        :edit_both => for at in 0..2 {
          model.versions[at] += 1
          append(model.paths[at], "!")
        }
        :hide(tree) => {
          move_file(model.paths[Int(tree)], "aside")
          model.check_survey()
          move_file("aside", model.paths[Int(tree)])
          model.check_survey()
        }
        // The page is renamed and edited at once, so that the editor has to pair it again.
        :succeed(tree) => {
          model.decide("confirm")
          model.check_survey()
          former = model.paths.join(" ")
          path = model.paths[Int(tree)].replace(".md", "x.md")
          move_file(model.paths[Int(tree)], path)
          append(path, "!")
          model.paths[Int(tree)] = path
          model.versions[Int(tree)] += 1
          model.check_survey()
          decide("reject {former}")
          model.decide("confirm")
        }
        :add_rival => write_file("en/news/art.md", "# Art\n\nA show.")
        :reject => model.decide("reject")
        :confirm => model.decide("confirm")
        :settle => if model.is_paired() {
          model.decide("settle")
          (model.in_step, model.ahead) = (model.seen, none)
        }
        :survey => model.check_survey()
      }
    }
  })
}
