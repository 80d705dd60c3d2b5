// Words a survey's findings for the editors.
import printf
import ./addresses { Place }
import ./findings { Findings }
import ./pairing { PagePath }
import ./sides { Both, Side }
import ./site { Site }

// Names pages as editors see and type them, with the tree's name in front.
pub data Names { trees: Both<Text> }

// A file's name may hold anything, including a terminal's escape codes.
pub fn Names.page(self, side: Side, path: Str) -> Text {
  printf.replace_control_chars("{@trees.on(side)}/{path}")
}

pub fn Names.pair(self, pages: Both<PagePath>) -> Text {
  "{@page(:left, pages.left)} and {@page(:right, pages.right)}"
}

pub fn of_survey(site: Site, found: Findings) -> Text {
  names = Names { trees: sides.both(side => copy site.on(side).name) }
  sizes = Side.all.map(side => {
    "{names.page(side, "")} ({site.on(side).pages.size.with_noun("page", "pages")})"
  })

  sections = [
    section("Untranslated pages", found.untranslated.map(page => names.page(page.side, page.path))),
    section("Uncertain pairs", found.uncertain.map(pages => names.pair(pages))),
  ].join("")

  "Surveyed {sizes.join(" and ")}.\n{if sections.is_empty() { "Nothing needs attention.\n" } else { sections }}"
}

fn section(title: Str, lines: [Text]) -> Text {
  if lines.is_empty() { return "" }
  "\n{title} ({lines.size})\n{lines.map(line => "  {line}\n").join("")}"
}
