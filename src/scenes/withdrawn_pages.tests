// Translations in which a page is a stand-in for a while.
import server/scenarios { read_file, remove_file, write_file }
import ./helpers {
  Tree, all_well, append, behind, caught_up, changes_shown, decide, differing, english,
  expected_changes, in_doubt, move_file, none_waiting, placeholder, replace_in, rugby_pages,
  rugby_story, rugby_top, surveyed, text_of, welsh, with_long_pair, with_paper,
}

with scenarios

test "a page that's a stub for a while is ahead if it comes back changed" {
  with_long_pair(() => {
    (page, partner) = each(rugby_pages)
    original = text_of(page)
    write_file(page, "The fair is postponed.")
    expect surveyed() == placeholder(page, partner)
    write_file(page, original.replace("14", "28"))
    expect surveyed() == behind(page, partner)
    expect surveyed() == behind(page, partner, " earlier")
  })
}

test "a change still waits after its partner has been a stand-in" {
  with_long_pair(() => {
    (page, partner) = each(rugby_pages)
    original = text_of(partner)
    replace_in(page, "14", "28")
    expect surveyed() == behind(page, partner)
    write_file(partner, each("Yn dod yn fuan.", "[Bala](/{page})", text_of(page)))
    expect surveyed()[0].starts_with("Untranslated pages")
    write_file(partner, original)
    expect surveyed() == behind(page, partner, " earlier")
  })
}

test "a change still waits after there was no telling which page was the copy" {
  with_paper(() => {
    original = text_of(welsh)
    _ = surveyed()
    append(english, "More.")
    expect surveyed() == behind(english, welsh)
    write_file(welsh, text_of(english))
    expect surveyed()[1] == "{welsh} has the same text as {english}"
    write_file(welsh, original)
    expect surveyed() == behind(english, welsh, " earlier")
  })
}

test "a page that comes back from being a stub can catch up" {
  with_long_pair(() => {
    original = text_of("cy/rygbi.md")
    write_file("cy/rygbi.md", "Yn dod yn fuan.")
    _ = surveyed()
    replace_in("en/rugby.md", "14", "28")
    _ = surveyed()
    write_file("cy/rygbi.md", original.replace("14", "28"))
    expect surveyed() == caught_up("cy/rygbi.md", "en/rugby.md")
    expect surveyed() == all_well
  })
}

test "a change still waits if its partner moves, and leaves a stub or once was one" {
  with_long_pair(() => {
    (page, partner) = each(rugby_pages)
    (original, moved) = (text_of(partner), partner.replace(".md", "-2027.md"))
    replace_in(page, "14", "28")
    _ = surveyed()
    write_file(partner, "Wedi symud. Moved.")
    (is_stub_seen, is_stub_removed) = (each(false, true), each(false, true))
    if is_stub_seen { _ = surveyed() }
    if is_stub_removed { remove_file(partner) }
    write_file(moved, original)
    when = if is_stub_removed and not is_stub_seen { " earlier" } else { "" }
    expect surveyed().last_items(2) == behind(page, moved, when)
  })
}

test "a stub that comes back changed under another name is ahead" {
  with_long_pair(() => {
    original = text_of("en/rugby.md")
    write_file("en/rugby.md", "The fair is postponed.")
    _ = surveyed()
    remove_file("en/rugby.md")
    write_file("en/bala.md", original.replace("14", "28"))
    is_followed = each(false, true)
    if is_followed { replace_in("cy/rygbi.md", "14", "28") }
    expect surveyed() == if is_followed { all_well } else { behind("en/bala.md", "cy/rygbi.md") }
  })
}

test "a change outlasts a stub if the pair got in step while a page was missing" {
  with_long_pair(() => {
    replace_in("en/rugby.md", "14", "21")
    _ = surveyed()
    move_file("en/rugby.md", "aside")
    replace_in("cy/rygbi.md", "14", "21")
    _ = surveyed()
    write_file("en/rugby.md", "The match is postponed.")
    expect surveyed() == placeholder("en/rugby.md", "cy/rygbi.md")
    write_file("en/rugby.md", text_of("aside").replace("21", "28"))
    expect surveyed() == behind("en/rugby.md", "cy/rygbi.md")
  })
}

type Version = Int where 0 <= it <= 2
type Shape = full(Version) | stub | link | copied | missing
type Turn = put(Tree, Shape) | put_both(Shape, Shape) | move(Tree) | settle | confirm | survey
type Turns = List<Turn> where it.size <= 14

// The page at `at` is ahead, and its partner was `behind` when it was last full.
data Wait { at: Int, behind: Shape }

// What a pair should report, worked out from the rules alone.
data PairModel {
  paths: [Text; 2] = ["cy/rygbi.md", "en/rugby.md"],
  shapes: [Shape; 2] = [:full(0), :full(0)],
  seen: [Shape; 2] = [:full(0), :full(0)],  // a missing page is as it was
  in_step: [Shape; 2]? = none,              // none until both pages have been full
  in_step_and_there: [Shape; 2]? = none,    // the same, but a missing page can't move it on
  waiting: Wait? = none,
  waiting_and_there: Wait? = none,
  texts: [Text; 2] = ["", ""],
  seen_texts: [Text; 2] = ["", ""],
  writes: Int = 0,
}

// Each write has a new stamp. Two short pages would be a pair, so a stand-in needs a full partner.
fn PairModel.put(edit self, at: Int, shape: Shape) {
  if shape is not :full(_) and @shapes[1 - at] is not :full(_) { return }
  @shapes[at] = shape
  @writes += 1
  text = match shape {
    :full(version) => "{rugby_story[at]}\n\nBala {version + 1}"
    :stub => "Yn dod yn fuan."
    :link => "[Bala](/{@paths[1 - at]})"
    :copied => copy rugby_story[1 - at]
    :missing => {
      if read_file(@paths[at]) is not none { remove_file(@paths[at]) }
      return
    }
  }

  @texts[at] = text
  write_file(@paths[at], "{rugby_top}{text}\n\nUpdated {@writes} May 2027")
}

fn PairModel.is_translated(self) -> Bool { @shapes.all(shape => shape is :full(_)) }

fn PairModel.changed_since(self, earlier: [Shape; 2]) -> List<Int> {
  [0, 1].filter(at => @seen[at] != earlier[at])
}

fn PairModel.check_survey(edit self) {
  report = surveyed().map(line => line.replace(" earlier, but", ", but"))
  edited = differing(@texts, @seen_texts).filter(at => @shapes[at] is not :missing)
  for at in 0..2 {
    if @shapes[at] is not :missing {
      (@seen[at], @seen_texts[at]) = (@shapes[at], copy @texts[at])
    }
  }

  // What was agreed while a page was missing doesn't count once either page is as it was before.
  if @in_step_and_there is some(last) and @changed_since(last).size < 2 { @in_step = last }
  if @waiting_and_there is some(wait) and @seen[1 - wait.at] == wait.behind {
    (@in_step, @waiting) = (@in_step_and_there, wait)
  }

  // A change waits until it's undone, or its partner alone becomes something new that's full.
  changed = @changed_since(@in_step else @seen)
  if @waiting is some(wait) {
    partner = @seen[1 - wait.at]
    has_caught_up = edited == [1 - wait.at] and partner is :full(_) and partner != wait.behind
    if not changed.has(wait.at) or (has_caught_up and changed.size == 2) { @waiting = none }
  }

  if @seen.all(shape => shape is :full(_)) {
    ahead = if changed.size == 2 { @waiting?.at } else { changed.first() }
    @waiting = ahead.map(at => Wait { at, behind: @seen[1 - at] })
    if ahead is none { @in_step = @seen }
  }

  if @in_step_and_there is none { @in_step_and_there = @in_step }

  if @shapes.find_where(shape => shape is not :full(_)) is some(at) {
    listed = if @shapes[at] is :missing {
      "{@paths[1 - at]}: its partner"
    } else {
      "{@paths[at]} is"
    }

    expect report.size == 2 and report[0] == "Untranslated pages (1)"
    expect report[1].starts_with(listed)
    expect changes_shown() == none_waiting
    return
  }

  (@in_step_and_there, @waiting_and_there) = (@in_step, @waiting)
  if @waiting is some(wait) {
    (page, partner) = (@paths[wait.at], @paths[1 - wait.at])
    expect report == if changed.size == 2 { in_doubt(page, partner) } else { behind(page, partner) }
  } else {
    expect report == all_well or (report.size == 2 and report[0] == "Back in step (1)")
  }

  expect changes_shown() == expected_changes(@paths, @waiting?.at, at => @differences(at))
}

fn PairModel.differences(self, at: Int) -> List<Text> {
  (:full(before), :full(after)) = ((@in_step else @seen)[at], @seen[at]) else panic("both are full")
  if before == after { return [] }
  [`Under "Bala 24, Bethesda 17":`, "- Bala {before + 1}", "+ Bala {after + 1}"]
}

test "changes agree with a simple model through stand-ins, removals and moves" (
  tree: Tree,
  is_stub_first: Bool,
  turns: Turns,
) {
  set_time_limit(120s)
  with_paper(() => {
    // These show which tree is Welsh, even while the other pair has a copy.
    append(welsh, "Roedd y ffair yn y neuadd.")
    append(english, "The fair was in the hall.")

    var model = PairModel {}
    for at in 0..2 { model.put(at, :full(0)) }
    if is_stub_first { model.put(Int(tree), :stub) }
    model.check_survey()
    for turn in turns {
      match turn {
        :put(side, shape) => model.put(Int(side), shape)
        :put_both(left, right) => {
          model.check_survey()
          model.put(0, left)
          model.put(1, right)
          model.check_survey()
        }
        :move(side) => if model.shapes[Int(side)] is not :missing {
          model.check_survey()
          moved = model.paths[Int(side)].replace(".md", "x.md")
          move_file(model.paths[Int(side)], moved)
          model.paths[Int(side)] = moved
          model.check_survey()
        }
        :settle => if model.is_translated() {
          model.check_survey()
          decide("settle {model.paths.join(" ")}")
          (model.in_step, model.in_step_and_there) = (model.shapes, model.shapes)
          (model.waiting, model.waiting_and_there) = (none, none)
        }
        :confirm => decide("confirm {model.paths.join(" ")}")
        :survey => model.check_survey()
      }
    }

    // Whatever is still waiting has to be reported once both pages are back.
    model.check_survey()
    for at in 0..2 {
      if model.shapes[at] is not :full(_) { model.put(at, :full(0)) }
    }

    model.check_survey()
  })
}
