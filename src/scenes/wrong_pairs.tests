// The change that a page brings to a new partner.
import server/scenarios { remove_file, write_file }
import ./helpers {
  append, behind, caught_up, decide, downgrade_before_v5, english, floods_cy, floods_en, move_file,
  parking_en, replace_in, rugby_story, surveyed, welsh, with_paper, with_wrong_pair,
}

with scenarios

test "a page keeps its change when an editor corrects its pair" {
  with_wrong_pair(() => {
    if each(false, true) { decide("reject {floods_cy} {parking_en}") }
    for _ in 0..each(0, 2) { _ = surveyed() }
    decide("confirm {floods_cy} {floods_en}")
    expect surveyed()
      == ["Untranslated pages (1)", parking_en] + behind(floods_cy, floods_en, " earlier")
    append(floods_en, "It is open again.")
    expect surveyed()[2..] == caught_up(floods_en, floods_cy)
  })
}

test "a page keeps its change when a survey corrects its pair" {
  with_paper(() => {
    write_file("en/letter.md", "Dear editor")
    move_file(english, "aside")
    _ = surveyed()
    decide("confirm {welsh} en/letter.md")
    move_file("aside", "en/fete.md")
    _ = surveyed()
    append(welsh, "Mwy.")
    _ = surveyed()
    if each(false, true) {
      remove_file("en/letter.md")
      _ = surveyed()
    }

    decide("reject {welsh} en/letter.md")
    expect surveyed().last_items(2) == behind(welsh, "en/fete.md", " earlier")
  })
}

test "a change outlasts a wrong partner's edits, moves, and an upgrade from before v5" {
  with_wrong_pair(() => {
    upgraded = each(0..3)  // before the rejection, after it, or never
    if upgraded == 0 { downgrade_before_v5() }
    decide("reject {floods_cy} {parking_en}")
    if upgraded == 1 { downgrade_before_v5() }
    for _ in 0..2 {
      append(parking_en, "More.")
      _ = surveyed()
    }

    move_file(floods_cy, "cy/llifogydd.md")
    move_file(floods_en, "en/floods.md")
    _ = surveyed()
    decide("confirm cy/llifogydd.md en/floods.md")
    expect surveyed()[2..] == behind("cy/llifogydd.md", "en/floods.md", " earlier")
  })
}

test "a page that's edited between a rejection and a confirmation is ahead" {
  with_wrong_pair(() => {
    decide("settle {floods_cy} {parking_en}")
    decide("reject {floods_cy} {parking_en}")
    is_edited = each(false, true)
    if is_edited { append(floods_cy, "Mwy.") }
    _ = surveyed()
    decide("confirm {floods_cy} {floods_en}")
    expect surveyed()[2..] == if is_edited { behind(floods_cy, floods_en, " earlier") } else { [] }
  })
}

test "a partner that's newer than the change isn't put behind, and nor is one that it's undone for" {
  with_wrong_pair(() => {
    if each(false, true) { downgrade_before_v5() }
    decide("reject {floods_cy} {parking_en}")
    match each(0..3) {
      0 => append(floods_en, "It is open again.")
      1 => replace_in(floods_cy, "\n\nMae ar agor eto.", "")
      else => {
        move_file(floods_en, "aside")
        _ = surveyed()
        move_file("aside", floods_en)
      }
    }

    _ = surveyed()
    decide("confirm {floods_cy} {floods_en}")
    expect surveyed() == ["Untranslated pages (1)", parking_en]
  })
}

test "two pages that each bring a change start in step" {
  with_wrong_pair(() => {
    decide("settle {floods_cy} {parking_en}")
    for page in [floods_cy, english] { append(page, "Bala") }
    expect surveyed().has("Changed on one side only (2)")
    if each(false, true) { downgrade_before_v5() }
    decide("confirm {floods_cy} {english}")
    expect surveyed().all(line => not line.contains("changed"))
  })
}

test "a change outlasts going back to a wrong partner that was edited meanwhile" {
  with_wrong_pair(() => {
    decide("reject {floods_cy} {parking_en}")
    append(parking_en, "More.")
    _ = surveyed()
    decide("confirm {floods_cy} {parking_en}")
    expect surveyed() == ["Untranslated pages (1)", floods_en]
    decide("reject {floods_cy} {parking_en}")
    decide("confirm {floods_cy} {floods_en}")
    expect surveyed()[2..] == behind(floods_cy, floods_en, " earlier")
  })
}

test "a change outlasts a wrong pair that it makes too uneven to be a translation" {
  with_wrong_pair(() => {
    decide("settle {floods_cy} {parking_en}")
    decide("confirm {floods_cy} {parking_en}")
    append(floods_en, rugby_story[1])
    _ = surveyed()
    append(floods_cy, rugby_story[0])
    expect surveyed().has("{parking_en} is just a placeholder for {floods_cy}")
    decide("reject {floods_cy} {parking_en}")
    decide("confirm {floods_cy} {floods_en}")
    expect surveyed()[2..] == behind(floods_cy, floods_en, " earlier")
  })
}
