// Words a survey's findings for the editors.
import printf
import ./addresses { Place }
import ./findings { Change, Findings, Untranslated }
import ./folders { Folders }
import ./ignoring { Ignored }
import ./pairing { PagePath, Standing }
import ./records { Records }
import ./sides { Both, Side }
import ./site { Site }

// Names pages as editors see and type them, with the tree's name in front.
pub data Names { trees: Both<Text> }

// A file's name may hold anything, including a terminal's escape codes.
pub fn Names.page(self, side: Side, path: Str) -> Text {
  printf.replace_control_chars("{@trees.on(side)}/{path}")
}

pub fn Names.pair(self, pages: Both<PagePath>) -> Text {
  "{@page(:left, pages.left)} and {@page(:right, pages.right)}"
}

pub fn of_survey(site: Site, found: Findings, skipped: [Place], ignored: Ignored) -> Text {
  names = Names { trees: sides.both(side => copy site.on(side).name) }
  sizes = Side.all.map(side => {
    "{names.page(side, "")} ({site.on(side).pages.size.with_noun("page", "pages")})"
  })

  sections = [
    section("Untranslated pages", found.untranslated.map(page => names.untranslated(page))),
    section("Uncertain pairs", found.uncertain.map(pages => names.pair(pages))),
    section("Changed on one side only", found.behind.map(change => names.behind(change))),
    section("Back in step", found.caught_up.map(change => names.caught_up(change))),
    section("Symbolic links that weren't followed", skipped.map(link => names.place(link))),
  ].join("")

  listed = printf.replace_control_chars(ignored.names.join(", "))
  second_line = if ignored.names.is_empty() { "" } else { "Ignoring: {listed}\n" }
  "Surveyed {sizes.join(" and ")}.\n{second_line}{if sections.is_empty() { "Nothing needs attention.\n" } else { sections }}"
}

pub fn of_pairs(records: Records) -> Text {
  names = Names { trees: records.trees }
  pairs = records.pairing.sorted_pairs()
  by_standing = Standing.all.map(standing => {
    lines = pairs.filter(pair => pair.standing == standing).filter_map(pair => {
      missing =
        Side.all.count(side => not records.last_survey.on(side).digests.has(pair.pages.on(side)))
      if missing == 0 { return names.pair(pair.pages) }
      if standing != :confirmed { return none }
      "{names.pair(pair.pages)} ({missing.with_noun("page", "pages")} missing)"
    })

    section(standing.title, lines)
  })

  folder_names = Folders.learn(records.pairing).names.left.filter_map((left, right) => {
    if left == right { none } else { printf.replace_control_chars("{left} and {right}") }
  })

  "Pairs in {names.pair(Both { left: "", right: "" })}.\n{by_standing.join("")}"
    + section("Folder names", folder_names.sorted())
    + section("Rejected", records.pairing.rejected.map(pages => names.pair(pages)))
}

fn Names.place(self, place: Place) -> Text { @page(place.side, place.path) }

fn Names.untranslated(self, found: Untranslated) -> Text {
  page = @place(found.page)
  match found.reason {
    :no_partner => page
    :partner_gone(partner) => "{page}: its partner {@place(partner)} has gone"
    :stands_in(stand_in) => "{page} {stand_in.form.wording} {@place(stand_in.original)}"
  }
}

fn Names.behind(self, change: Change) -> Text {
  (changed, partner) = @changed_and_partner(change)
  if change.is_in_doubt {
    return "{changed} changed earlier, and {partner} may not have caught up"
  }

  "{changed} changed{if change.is_new { "" } else { " earlier" }}, but {partner} hasn't"
}

fn Names.caught_up(self, change: Change) -> Text {
  (changed, partner) = @changed_and_partner(change)
  "{changed} changed, and is taken to match {partner}"
}

fn Names.changed_and_partner(self, change: Change) -> (Text, Text) {
  other = change.side.other()
  (@page(change.side, change.pages.on(change.side)), @page(other, change.pages.on(other)))
}

fn section(title: Str, lines: [Text]) -> Text {
  if lines.is_empty() { return "" }
  "\n{title} ({lines.size})\n{lines.map(line => "  {line}\n").join("")}"
}
