// Words a survey's findings for the editors.
import printf
import ./sides { Side }
import ./site { Site }

pub fn of_survey(found: Site) -> Text {
  sizes = Side.all.map(side => {
    "{shown(found.on(side).name)} ({found.on(side).pages.size.with_noun("page", "pages")})"
  })

  "Surveyed {sizes.join(" and ")}.\n"
}

// A file's name may hold anything, including a terminal's escape codes.
fn shown(name: Str) -> Text { printf.replace_control_chars(name) }
