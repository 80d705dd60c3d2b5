import ./contents { Format }
import ./sample

fn shown(format: Format, before: Str, after: Str) -> List<Text> {
  between(
    Version.of(format, sample.parse(format, before)),
    Version.of(format, sample.parse(format, after)),
  )
}

// Each | is a break between paragraphs.
fn in_markdown(before: Str, after: Str) -> Text {
  shown(:markdown, before.replace("|", "\n\n"), after.replace("|", "\n\n")).join("|")
}

const only_layout = "Only its layout has changed."

test "differences are grouped by the nearest unchanged heading" {
  expect in_markdown("a|# H|b|c|d|## J|e|## H|f", "A|# H|B|c|## K|e|## H|F")
    == `- a|+ A|Under "H":|- b|+ B|- d|- ## J|+ ## K|Under "H":|- f|+ F`
  expect in_markdown("# H|a|## J|b", "# H|a|### J|B") == `Under "H":|- ## J|- b|+ ### J|+ B`
}

test "links, pictures and details follow, each in the page's order" {
  expect in_markdown("![Tea](a.jpg) [x](1) [y](2)", "![Cake](b.jpg) [x](0) [y](2) [z](3)")
    == [
      "- x y",
      "+ x y z",
      "Elsewhere:",
      "- link: 1",
      "+ link: 0",
      "+ link: 3",
      "- picture: a.jpg",
      "+ picture: b.jpg",
      "- detail: Tea",
      "+ detail: Cake",
    ].join("|")
}

test in_markdown {
  "a b|c", "a|b|C"                               => "- c|+ C"
  "a|b", "- a\n- b"                              => only_layout
  "a b", "ab"                                    => "- a b|+ ab"
  "a b", "# a|b"                                 => "- a b|+ # a|+ b"
  "![a b](x)", "![a](x)![b]()"                   => "Elsewhere:|+ picture: |- detail: a b|+ detail: a|+ detail: b"
  "a|Updated 3 May 2026", "Updated 9 May 2026|A" => "- a|+ A"
}

test "struck words that are split aren't shown, but rows that are joined are" {
  expect shown(:html, "<p><s>a b</s> c", "<p><s>a<p>b</s> c") == [only_layout]
  expect shown(:html, "<table><tr><td>a<tr><td>b", "<table><tr><td>a<td><td>b")
    == ["- | a |", "- | b |", "+ | a | | b |"]
}

test "one row of a Markdown table is shown alone" {
  expect shown(:markdown, "| a |\n|-|\n| 1 |\n| 2 |", "| a  |\n|----|\n| 10 |\n| 2  |")
    == ["- | 1 |", "+ | 10 |"]
}

test "a stamp that's only wrapped into a line, or out of one, isn't shown" {
  breaks = [" ", "\n", "|"]
  (before, after) = ("Ann{each(breaks)}Updated 3 May 2026", "Ann{each(breaks)}Updated 3 May 2026")
  expect in_markdown("£5|{before}", "£8|{after}") == "- £5|+ £8"
}

test "a new date in the middle of a line is shown" {
  expect in_markdown("Ann\nUpdated 3 May 2026", "Ann Updated 9 May 2026")
    == "- Ann|+ Ann Updated 9 May 2026"
}

const markup: List<Text> = [
  "<s>",
  "</s>",
  "<p>",
  "\n\n",
  "\n",
  "<h2>",
  "\n# ",
  "<table>",
  "</table>",
  "<tr>",
  "<td>",
  "|",
  "\n|-|\n",
  " same ",
  " same ",
  " Updated 3 May 2026 ",
  " @ ",
  " @ ",
  "<img src=@>",
  "<img alt=@>",
  "<a href=@>",
]

// Each @ is a word that no other is, and bits of `edits` say which of those are edited.
test "just the words, links and pictures that differ are shown, wherever they are" (
  format: Format,
  pieces: List<u8>,
  edits: u64,
) {
  var before = "", after = "", edited = List<Int>()
  for at, choice in pieces {
    piece = markup[Int(choice) % markup.size]
    is_edited = piece.has('@') and (edits >> (at % 64)) & 1 == 1
    if is_edited { edited.push(at) }
    before.add(piece.replace("@", "old{at}x"))
    after.add(piece.replace("@", if is_edited { "new{at}x" } else { "old{at}x" }))
  }

  lines = shown(format, before, after)
  for at in edited {
    expect lines.any(line => line.starts_with("- ") and line.contains("old{at}x"))
    expect lines.any(line => line.starts_with("+ ") and line.contains("new{at}x"))
  }

  expect lines.all(line => not line.starts_with("+ ") or line.contains("new"))
  expect (lines == [only_layout]) == edited.is_empty()
}
