import ./sample

fn lines(format: Format, source: Str) -> List<Text> {
  of(format, sample.parse(format, source)).map(passage => passage.line())
}

test lines {
  :markdown, "Un\n===\n### Dau\ntri\n  pedwar"                        => ["# Un", "### Dau", "tri pedwar"]
  :markdown, "- un\n- ~~dau~~ <b>tri</b>"                             => ["un", "~~dau~~ tri"]
  :markdown, "Updated 3 May 2026\n\nun\nUpdated 3 May 2026\ndau"      => ["un dau"]
  :html, "<nav>Menu</nav><h2>Un<br>dau</h2><p> tri&nbsp; pedwar"      => ["## Un dau", "tri pedwar"]
  :html, "<s>Bws\n</s><del>a</del> thr<s>ê</s>n <s>Sul</s>"           => ["~~Bws a~~ thr~~ê~~n ~~Sul~~"]
  :html, "<s>Un. Updated 3 May 2026. Dau</s><p><s>Updated 3 May 2026" => ["~~Un. Dau~~"]
}

fn rows(cells: Str) -> List<Text> { lines(:html, "<table>{cells}</table>") }

test rows {
  "<tr><td>Gerlan<td><td>7.30<td>"                        => ["| Gerlan | | 7.30 |"]
  "<tr><td><tr><th><th>a<tr><td>b"                        => ["| | a |", "| b |"]
  "<td><h3>a</h3><p>b<td><s>c</s>"                        => ["| a b | ~~c~~ |"]
  "<td colspan=2>a<td colspan=2><td>b"                    => ["| a | | | b |"]
  "<td>a<td rowspan=2>b<td>c<tr><td>d"                    => ["| a | b | c |", "| d |"]
  "<caption>a</caption><td>b</table><table><td>c"         => ["a", "| b |", "| c |"]
  "<td>a<td><table><td>b</table><td>c"                    => ["| a |", "| b |", "| | | c |"]
  "<td>a<td>Updated 3 May 2026<tr><td>Updated 3 May 2026" => ["| a |"]
}

fn markdown_rows(source: Str) -> List<Text> { lines(:markdown, source) }

test markdown_rows {
  "| a | b |\n|---|:-:|\n| c  | |\n| - | - |" => ["| a | b |", "| c | |", "| - | - |"]
  "Un\ndau\n| a |\n|-|\n| b |\ntri\npedwar"   => ["Un dau", "| a |", "| b |", "tri pedwar"]
  "a | b\n--|--\nc | d\ne | f"                => ["a | b", "c | d", "e | f"]
  "| a<br>b | c |\n| <s>d</s> | e |"          => ["| a b | c |", "| ~~d~~ | e |"]
  "| a |\n|-|\n| b |\nUpdated 3 May 2026"     => ["| a |", "| b |"]
  "Home | News |\nSport"                      => ["Home | News | Sport"]
}

test "a row that's only padded afresh is the same passage" {
  texts = ["a|b\n-|-\nc|<s>d</s>", "a  | b\n---|---\nc | <s>d</s>"].map(source => {
    of(:markdown, sample.parse(:markdown, source)).map(passage => copy passage.text)
  })

  expect texts[0] == texts[1]
}

expect lines(:html, "<p>| a |\n| b |") == ["| a | | b |"]

test "a passage knows its stamps, and those that follow it" {
  page = sample.parse(:markdown, "Un\nUpdated 3 May 2026\n\nRevised 4 May 2026\n\nDau")
  expect of(:markdown, page) == [
    Passage { kind: :running, text: "Un", with_stamps: "Un Updated 3 May 2026 Revised 4 May 2026" },
    Passage { kind: :running, text: "Dau" },
  ]
}

const markup: List<Text> = [
  "<s>",
  "</s>",
  "w",
  "7",
  " ",
  "&#770;",
  "\u{344}",
  "&nbsp;",
  "<br>",
  "<p>",
  "<h2>",
  "\n",
  "\n\n",
  "<table>",
  "</table>",
  "<tr>",
  "<td>",
  "<td rowspan=2>",
  "Updated 3 May 2026",
  ".",
  "|",
  "|-|",
]

fn bare_words(text: Str) -> List<Text> {
  text.replace("~~", "").replace("|", " ").replace("-", " ").words().map(word => copy word)
}

test "the passages have just the words that are contents" (format: Format, pieces: List<u8>) {
  source = pieces.map(at => markup[Int(at) % markup.size]).join("")
  expect of(format, sample.parse(format, source)).flat_map(passage => bare_words(passage.text))
    == sample.read(format, source).blocks.flat_map(block => bare_words(block.text))
}
