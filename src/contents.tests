import ./sample { read }

const markdown_page = """
  ---
  title: The fair
  lastmod: 2026-05-01
  ---
  # The fair

  Come to the [hall](hall.md) on 3 May.

  ![A stall](stall.jpg?v=1)

  Last updated 1 May 2026
  """

const html_page = """
  <meta name=last-modified content=2026-05-01><!-- built at 09:00 -->
  <nav>Home</nav><h1>The fair</h1><p class=a><b>Come</b> on 3 May.<footer>2026</footer>
  """

fn changes(format: Format, from: Str, to: Str) -> Bool {
  source = if format == :html { html_page } else { markdown_page }
  if not source.contains(from) { panic("the sample has no {from}") }
  digest(read(format, source)) != digest(read(format, source.replace(from, to)))
}

test changes {
  :markdown, "2026-05-01", "2027-01-09"     => false
  :markdown, "1 May 2026", "9 January 2027" => false
  :markdown, "Last updated 1 May 2026", ""  => false
  :markdown, "v=1", "v=2"                   => false
  :markdown, "\n", "\r\n"                   => false
  :markdown, "Come to", "Come \n  to"       => false
  :markdown, "3 May", "4 May"               => true
  :markdown, "title: The", "title: A"       => true
  :markdown, "# The", "## The"              => true
  :markdown, "hall.md", "barn.md"           => true
  :markdown, "stall.jpg", "cake.jpg"        => true
  :markdown, "A stall", "A cake"            => true
  :html, "2026", "2027"                     => false
  :html, "09:00", "10:00"                   => false
  :html, "Home", "Home News"                => false
  :html, "class=a", "class=b"               => false
  :html, "3 May", "4 May"                   => true
  :html, "b>", "del>"                       => true
}

test "a Latin-1 page says the same as its UTF-8 copy" {
  expect digest(read(:html, ['t', 0xe2, 'n'])) == digest(read(:html, "tân"))
  expect digest(read(:html, ['t', 0xe2, 'n'])) != digest(read(:html, ['t', 0xf4, 'n']))
}

test format_of {
  "a/b.HTM" => :html
  "b.cy.md" => :markdown
  "md"      => none
  "b.md~"   => none
}

// Each @ is somewhere that a reader would see text.
const markdown_places = """
  ---
  title: The @ fair
  tags:
    - @

  summary: "@"
  ---
  # @

  @
  ===

  Text @ and *@* and **@** and `@` and ~~@~~ and [@](a.md) and ![@](a.jpg) and <b>@</b>.
  Updated 3 May 2026. @

  - @
    1. @

  > @

  | @ | Fare |
  |---|------|
  | Bus | @ |

      @

  ```
  @
  ```

  A note.[^1] A [@][hall] link.

  [^1]: @

  [hall]: hall.md

  <div>@</div>
  """

const html_places = """
  <title>@</title><body><h1>@</h1><h6>@</h6>@<p>Text @<br>@ <a href=a.html>@</a> <s>@</s>
  <img src=a.jpg alt="@"><ul><li>@</ul><dl><dt>@<dd>@</dl><blockquote>@</blockquote><pre>@</pre>
  <table><caption>@</caption><tr><th>@<td>@</table><figure><figcaption>@</figcaption></figure>
  <details><summary>@</summary>@</details><aside>@</aside><time>@</time><button>@</button>
  <article><header>@</header><p>Updated 3 May 2026. @<footer>@</footer></article>
  """

test "a change to a word or a number counts, wherever it is in the text" {
  (format, source) = each((Format.markdown, markdown_places), (Format.html, html_places))
  (from, to) =
    each(("Bala", "Corwen"), ("14", "28"), ("£2.40", "£24.0"), ("1 2", "12"), ("tân", "tan"))
  parts = source.split('@').list()
  for at in 1..parts.size {
    changed = parts[..at].join(from) + to + parts[at..].join(from)
    is_noticed = digest(read(format, changed)) != digest(read(format, parts.join(from)))
    expect (parts[at - 1], is_noticed) == (parts[at - 1], true)
  }
}

test "a setting that dates the page isn't contents, however its key is put together" {
  verb = each("updated", "modified", "edited", "reviewed", "revised", "published", "diweddarwyd")
  key = each("@", "last_@", "@-on", "Date@", "last_@_date", "@ at", "@_diwethaf").replace("@", verb)
  plain = digest(read(:markdown, "Text"))
  for date in [
    "2026-05-03",
    "'2026-05-03 10:15:00 -0500'",
    "2026-05-03T10:15:00.250Z",
    "1777800000",
    "Sun, 3 May 2026 at 10:15 a.m.",
    "3ydd o Fai 2026",
  ] {
    expect (date, digest(read(:markdown, "---\n{key}: {date}\n---\nText"))) == (date, plain)
  }
}

test "a setting that doesn't just date the page is contents" {
  setting =
    each("event_date: @ June 2026", "on: 2026-06-@", "revised_fare: @", "revised: Bus @ is off")
  digests = ["14", "28"].map(n => digest(read(:markdown, "---\n{setting.replace("@", n)}\n---")))
  expect digests[0] != digests[1]
}

test "nothing that's in a page's surroundings is contents" {
  page = each("<nav>@</nav><p>Text", "<p>Text<footer>@</footer>", "@<main>Text</main>@")
  part = each(
    "Home",
    "<h2>News</h2>",
    "<a href=a.html>Home</a>",
    "<img src=a.jpg alt=Logo>",
    "<figure><img src=a.jpg></figure>",
    "<blockquote>Great<footer>Ann</footer></blockquote>More",
    "<iframe src=map></iframe>",
    "<svg><title>Twitter</title></svg>",
    "<s>Old</s>",
  )

  expect digest(read(:html, page.replace("@", part))) == digest(read(:html, "Text"))
}

// A reader sees each of these as it's written, and each @ is a number.
table Phrase | text: Str {
  age        | "free under @. Adults pay"
  aside      | "(those under @) go free"
  speaker    | "[Ann]: I told @ of them \"no\""
  reply      | "Who? [Ann]: @"
  angles     | "<under @ years>"
  comparison | "if age <ten pay £@, and if >ten pay more"
  arrow      | "see <!-- @ steps"
  links      | "[the big hall] and [a map](m.md \"The map\") for @"
}

type Phrases = List<Phrase> where 1 <= it.size <= 4

// Each bit of `breaks` says whether a space is a line break.
fn wrapped_digest(text: Str, breaks: u64) -> Digest {
  var source = "Text\n\n[the big hall]: hall.md\n\n"
  for at, word in text.words().list() {
    // Here a line would begin a comment or a quotation.
    may_break = not word.starts_with("<!--") and not word.starts_with(">")
    source.add("{if may_break and (breaks >> (at % 64)) & 1 == 1 { "\n" } else { " " }}{word}")
  }

  digest(read(:markdown, source))
}

test "each number in a paragraph counts, and its wrapping doesn't" (phrases: Phrases, breaks: u64) {
  parts = phrases.map(phrase => phrase.text).join(" ").split('@').list()
  original = wrapped_digest(parts.join("12"), 0)
  for wrapping in [breaks, u64.max_value(), u64(0)] {
    expect wrapped_digest(parts.join("12"), wrapping) == original
    for at in 1..parts.size {
      changed = parts[..at].join("12") + "16" + parts[at..].join("12")
      expect wrapped_digest(changed, wrapping) != original
    }
  }
}

test "no stray tag, and no footer of a quotation or a figure, hides a page's text" {
  stray =
    each("", "</main>", "</nav><nav>", "</footer><footer>", "<template><main></main></template>")
  place = each(
    "<p>@",
    "<blockquote><footer>@</footer></blockquote>",
    "<figure><footer>@</footer></figure>",
  )
  digests = ["14", "28"].map(n => digest(read(:html, "{stray}{place.replace("@", n)}")))
  expect digests[0] != digests[1]
}

// Each is front matter with a setting at @, and whether that's at the top level.
const setting_places = [
  ("---\n@\n---", true),
  ("---\n# A note\n  title: Fair\n  @\n---", true),
  ("---\nevent:\n  name: Fair\n@\n---", true),
  ("---\ntags:\n  [fair]\nsummary: |\n  [More]\n@\n---", true),
  ("+++\ngrid = [\n  [1],\n[2]\n]\n@\n[event]\n+++", true),
  ("+++\nsummary = '''\n[More]\n'''\n@\n+++", true),
  ("---\nevent:\n  @\n---", false),
  ("---\n  event:\n\n# A note\n    @\n---", false),
  ("---\nevents:\n- @\n---", false),
  ("---\nevents:\n- name: Fair\n  @\n---", false),
  ("---\n[event]\n@\n---", false),
  ("+++\n[event]\nname = 'Fair'\n\n@\n+++", false),
  ("+++\ntags = ['a']\n  [[events.main]] # A note\n@\n+++", false),
  ("+++\nsummary = '''\n@\n'''\n+++", false),
]

test "a date dates the page only at the top level, and other dating keys do anywhere" {
  (source, is_top_level) = each(setting_places)
  key = each("date", "Dyddiad", "lastmod", "updated", "last_edited")
  sign = if source.starts_with("+++") { " =" } else { ":" }
  digests = ["14", "21"].map(day => {
    digest(read(:markdown, source.replace("@", "{key}{sign} 2026-06-{day}")))
  })

  expect (digests[0] == digests[1]) == (is_top_level or key is not "date" | "Dyddiad")
}

type Square = Int where 0 <= it <= 8

// Two words in the cells of a 3 by 3 table, which is written in one of several ways.
fn table_with(cells: [Square; 2], has_end_tags: Bool, has_spans: Bool) -> Digest {
  var source = "<table>"
  for row in 0..3 {
    source.add("<tr>")
    var empty = 0
    for column in 0..3 {
      words = [0, 1].filter(at => cells[at] == 3 * row + column).map(at => "<p>Bala {at}</p>")
      if words.is_empty() and has_spans {
        empty += 1
        continue
      }

      if empty > 0 { source.add("<td colspan={replace(edit empty, 0)}>") }
      source.add("<td>{words.join("")}{if has_end_tags { "</td>" } else { "" }}")
    }

    if has_end_tags { source.add("</tr>") }
  }

  digest(read(:html, "{source}</table>"))
}

test "the row and column that words are in are contents, and how a table is written isn't" (
  cells: [Square; 2],
  has_end_tags: Bool,
  has_spans: Bool,
) {
  var moved = cells
  moved[each(0..2)] = each(0..9)
  is_same = table_with(cells, true, false) == table_with(moved, has_end_tags, has_spans)
  expect is_same == (moved == cells)
}

test "the cells that words span are contents, and so is any table around theirs" {
  (from, to) = each(
    ("<table><tr><td>a", "<table><tr><td colspan=2>a"),
    ("<table><tr><td>a<tr><td>", "<table><tr><td rowspan=2>a<tr>"),
    ("<table><tr><td><tr><td>a", "<table><tr><td rowspan=2><tr><td>a"),
    ("<table><td>a</td></tr><td>b", "<table><td>a</td><td>b"),
    ("<table><tr><td>a</table>b", "<table><tr><td>a b</table>"),
    ("<table><td><table><td>a</table><td>", "<table><td><td><table><td>a</table>"),
    ("<table><td><table><td>a</table>b<td>", "<table><td><table><td>a</table><td>b"),
    ("<table><td><nav><table></table></nav>a<td>", "<table><td><nav><table></table></nav><td>a"),
  )

  expect digest(read(:html, from)) != digest(read(:html, to))
}

test "a stamp in a cell, and a table around a page's contents, aren't contents" {
  page = each("<table><td>Bala<td>Updated @ May 2026", "<table><td colspan=@><td><main>Bala</main>")
  expect digest(read(:html, page.replace("@", "3"))) == digest(read(:html, page.replace("@", "4")))
}

// The same words come again, in other blocks, and on both sides of a stamp.
const struck_words = "no no|no.|Updated @ May 2026.|May|<p>|no|£5|£8"

// Each of the low bits of `struck` says whether a piece is struck out.
fn struck_digest(struck: u8, day: Int, element: Str, is_joined: Bool) -> Digest {
  var source = ""
  for at, piece in struck_words.replace("@", "{day}").split('|').list() {
    source.add(if (struck >> at) & 1 == 1 { "<{element}>{piece}</{element}> " } else { "{piece} " })
  }

  digest(
    read(:html, if is_joined { source.replace("</{element}> <{element}>", "\n") } else { source })
  )
}

test "which words are struck out is contents, and how that's written isn't" (
  struck: u8,
  is_joined: Bool,
) {
  element = each("s", "del", "strike")
  original = struck_digest(struck, 3, "s", false)
  expect struck_digest(struck, 14, element, is_joined) == original
  for at in 0..8 {
    has_words = at != 2 and at != 4
    expect (struck_digest(struck ^ (1 << at), 3, element, is_joined) != original) == has_words
  }
}

test "a strike counts on part of a word, on a picture, or after one that's never closed" {
  (from, to) = each(
    ("<s>£5</s>8", "<s>£58</s>"),
    ("<s>a</s><img src=a.jpg>", "<s>a<img src=a.jpg></s>"),
    ("<li><del>a</li><li>b", "<li><del>a</li><li><del>b</del>"),
  )

  expect digest(read(:html, from)) != digest(read(:html, to))
}

test "any stray strikes, accents and stamps can be read" (pieces: List<u8>) {
  markup = ["<s>", "</s>", "w", "&#770;", "\u{344}", "&nbsp;", "<br>", "<p>", "Updated 3 May 2026."]
  source = pieces.map(at => markup[Int(at) % markup.size]).join("")
  expect digest(read(:html, source)) == digest(read(:html, source.replace("s>", "del>")))
}

test "a footer is contents just if it's in a part of the page that can have its own" {
  part = each("section", "aside", "details", "dialog", "fieldset", "blockquote", "figure")
  (page, is_contents) = each(
    ("<X>Text<footer>@</footer></X><footer>Site</footer>", true),
    ("<X><X><div><footer>A</footer></div></X><footer>@</footer></X>", true),
    ("<X>Never closed<X>Text<footer>@</footer></X>", true),
    ("<X>Text<footer>Own</footer></X><footer>@</footer>", false),
    ("<div><X>Never closed</div><footer>@</footer>", false),
    ("Text<footer><X><footer>@</footer></X></footer>", false),
    ("<X><footer>@</footer></X><main>Text</main>", false),
  )

  digests =
    ["£5", "£8"].map(price => digest(read(:html, page.replace("X", part).replace("@", price))))
  expect (digests[0] != digests[1]) == is_contents
}

test "words in quotes are only left out if they're a real link's title" {
  form = each("[Ann](X)", "![Ann](X)", "[Ann]\n\n[Ann]: X")
  (target, is_title) = each(
    (`a.md "@"`, true),
    (`<a b.md> "@"`, true),
    (`{{ site.url }}/a.md "@"`, true),
    (`a.md   "Say \"@\""`, true),
    (`a.md said "@"`, false),
    (`a.md? said "@"`, false),
    (`<a.md> said "@"`, false),
    (`a.md "@" again`, false),
    (`a.md "no" or "@"`, false),
    (`a.md "no" @`, false),
    (`a.md "@`, false),
  )

  source = form.replace("X", target)
  digests = ["yes", "no"].map(word => digest(read(:markdown, source.replace("@", word))))
  expect (digests[0] == digests[1]) == is_title
}

// Each has a line of code at @.
const code_places = [
  "```\n@\n```",
  "~~~ text\n@\n~~~~",
  "````\n```\n@\n````",
  "```\n~~~\n@\n```",
  "```\n    ```\n@\n```",
  "- ```\n  @\n  ```",
  "1. Item\n\n   ```\n   @\n   ```",
  "> ~~~\n> @\n> ~~~",
  "> ~~~\n> @",
  "    @",
  "\t@",
  "# Heading\n    @",
  "    Code\n\n      @",
  ">     @",
  "- Item\n\n      @",
  "-     @",
  "- Item\n# Heading\n\n    @",
  "<script>\n\n    </script>\n\n    @",
]

test "nothing in code is markup, and all that follows it is read as usual" {
  place = each(code_places)
  code = each(
    "<main> X",
    "<nav class=X>",
    "<script> X",
    "<!-- X -->",
    "``` X",
    "~~~~ X",
    `[a](b.md "X")`,
    `[a]: b.md "X"`,
    "<b title=X>",
  )

  source = "Before X\n\n{place.replace("@", code)}\n\nAfter X ![](a.jpg)"
  expect read(:markdown, source).pictures == ["a.jpg"]
  parts = source.split('X').list()
  for at in 1..parts.size {
    changed = parts[..at].join("tea") + "cake" + parts[at..].join("tea")
    expect digest(read(:markdown, changed)) != digest(read(:markdown, parts.join("tea")))
  }
}

test "an indented line isn't code if it carries on a paragraph or a list's item" {
  place = each(
    "Text\n    @",
    "<div>\n    @",
    "- Item\n\n    @",
    "1.  Item\nwrapped\n\n    @",
    "- Item\n\n    - Inner\n\n        @",
    "> - Item\n>\n>     @",
    "<pre>\n\n    @</pre>",
  )

  expect read(:markdown, place.replace("@", "<img src=a.jpg>")).pictures == ["a.jpg"]
}

type Gap = Int where 0 <= it <= 3
data Padding { gaps: [Gap; 8], dashes: [Gap; 3] }

// Two words in the cells of a 3 by 3 table under a heading row, which has outer bars or none.
fn markdown_table(cells: [Square; 2], padding: Padding, has_outer_bars: Bool) -> Text {
  var rows: List<List<Text>> = [["a", "b", "c"], padding.dashes.map(n => "-".repeat(n + 2))]
  for row in 0..3 {
    rows.push([0, 1, 2].map(column => {
      words = [0, 1].filter(at => cells[at] == 3 * row + column).map(at => "Bala{at}")
      if words.is_empty() and not has_outer_bars { "x" } else { words.join(" ") }
    }))
  }

  var source = "", next = 0
  for row in rows {
    padded = row.map(cell => {
      next += 2
      "{" ".repeat(padding.gaps[next % 8])}{cell}{" ".repeat(padding.gaps[(next + 1) % 8])}"
    })

    source.add(if has_outer_bars { "|{padded.join("|")}|\n" } else { "{padded.join("|")}\n" })
  }

  source
}

test "the cell that words are in is contents in Markdown, and a table's padding isn't" (
  cells: [Square; 2],
  one: Padding,
  other: Padding,
  has_outer_bars: Bool,
) {
  var moved = cells
  moved[each(0..2)] = each(0..9)
  before = markdown_table(cells, one, has_outer_bars)
  after = markdown_table(moved, other, has_outer_bars)
  expect (digest(read(:markdown, before)) == digest(read(:markdown, after))) == (moved == cells)
}

fn is_edit(source: Str, from: Str, to: Str) -> Bool {
  if not source.contains(from) { panic("the sample has no {from}") }
  digest(read(:markdown, source)) != digest(read(:markdown, source.replace(from, to)))
}

test is_edit {
  "|a|\n|-|\n|Updated 3 May 2026|", "|Updated 3 May 2026|", "| Updated 4 May 2026 |" => false
  "> |a|b|\n> |:-|-:|\n> |<s>c</s>||", "|:-|-:|", "| :---- | --: |" => false
  "|a|b|\n|-|-|\n|[c](d.md)|![](e.jpg)|", ")|", ") |"      => false
  "|a|b|\n|c|d|", "|c|", "| c |"                           => false
  "a|b\n-|-\nc|d e\nf|g", "d e\nf", "d\ne f"               => true
  "|a|b|\n|-|-|\n|-|c|", "|-|c", "|--|c"                   => true
  "|a|b|\n|-|-|", "|-|-|", "|:-|-|"                        => true
  "|a|\n|-|\n|b\\|c|", "\\|c", "\\| c"                     => true
  "a|b", "|", " | "                                        => true
  "```\n|a|\n|-|\n```", "|-|", "|--|"                      => true
  "    |a|\n    |-|", "|a|", "| a |"                       => true
  "---\ntitle: Fair # a\n---", "# a", "# b"                => false
  "---\nimage: a.jpg\n---", ".jpg", ".jpg # a"             => false
  "---\nsummary: A fair\n---", "A fair", ">-\n  A\n  fair" => false
  "---\ntags: [a,b]\n---", "[a,b]", "[\n  a, # c\n  b,\n]" => false
  "+++\na = \"\"\"\nb c\n\"\"\"\n+++", "b c", "b \\\n  c"  => false
  "+++\na = 1#b\n+++", "#b", "#c"                          => false
  "---\ntitle: 'Tis the fair\ndate: 2026-05-03\n---", "05-03", "06-09" => false
  "---\ntitle: Fair#1\n---", "#1", "#2"                    => true
  "---\ntitle: \"A \\\" #1\"\n---", "#1", "#2"             => true
  "---\ntitle: 'Ann''s #1'\n---", "#1", "#2"               => true
  "---\nlinks:\n  - /a#b\n---", "#b", "#c"                 => true
  "---\ntags:\n  - a\n  - b\n---", "a\n  - b", "a - b"     => true
  "---\na:\n  b: 1\n  c: 2\n---", "\n  c", " c"            => true
  "---\nsummary: >\n  Who won? Ann, see\n  results.png\n---", "Ann", "Bob" => true
}

// Each has a value at @, whose later lines begin with `indent`. A `~` is a place for a comment.
table Style | source: Str                                     | indent: Str | may_have_hash: Bool {
  folded    | "---\n~\nsummary: > ~\n  @\n~\ntitle: A ~\n---" | "  "        | true
  literal   | "---\nevent: ~\n  text: |-\n    @\n  ~\n---"    | "    "      | true
  in_list   | "---\nnews:\n- text: >\n    @\n  n: 1 ~\n---"   | "    "      | true
  quoted    | "---\nsummary: \"@\" ~\n~\n---"                 | "  "        | true
  single    | "---\nsummary: ~\n  '@' ~\n---"                 | "  "        | true
  plain     | "---\nsummary: @ ~\n  ~\ntitle: A\n---"         | "  "        | false
  below     | "---\nsummary:\n  ~\n  @ ~\n---"                | "  "        | false
  item      | "---\nnews:\n  - @ ~\n  - B\n---"               | "    "      | false
  flow      | "---\nnews: [\"@\", ~\n  B]\n---"               | "  "        | true
  toml      | "+++\n~\n[event] ~\ntext = '''\n@''' ~\n+++"    | ""          | true
}

// Each bit of `breaks` says whether a space is a line break.
fn settings_digest(style: Style, value: Str, breaks: u16, comment: Str) -> Digest {
  var wrapped = ""
  for at, word in value.words().list() {
    if at > 0 {
      wrapped.add(if (breaks >> at) & 1 == 1 { "\n{style.indent}" } else { " " })
    }

    wrapped.add(word)
  }

  digest(read(:markdown, style.source.replace("~", comment).replace("@", wrapped)))
}

test "each word of a setting's value counts, and its wrapping and comments don't" (
  style: Style,
  breaks: u16,
) {
  value = "Open 9 on Monday, from 9:30 for 9{if style.may_have_hash { " # 9 #9 days" } else { "" }}"
  original = settings_digest(style, value, 0, "")
  for comment in ["", "# A note", "#image: \"a.jpg", "# lastmod = ['2026"] {
    expect settings_digest(style, value, breaks, comment) == original
    parts = value.split('9').list()
    for at in 1..parts.size {
      changed = parts[..at].join("9") + "8" + parts[at..].join("9")
      expect settings_digest(style, changed, breaks, comment) != original
    }
  }
}

test "details, dates and struck pictures give the digests that v8 saved" {
  (format, source, saved, saved_in_full) = each<(Format, Str, Str, Text?)>(
    (
      :html,
      "<title>Fair</title><img src=a alt=A><s><img src=b alt=B><img></s><img src=c alt=C>",
      "8a516fa54c0366bd904acaf49ec635b4",
      none,
    ),
    (
      :html,
      "<nav><svg><title>Home</title></svg></nav><title>Fair</title>",
      "dc6bf8994412ed155d1dd70b04ccaca7",
      "d842860b4b11efcaa1a4f7a248c6d835",
    ),
    (
      :markdown,
      "---\ntitle: Fair\nimage: a.jpg\nedited: 2026-05-03\n---\n<s>![B](b.jpg)</s>",
      "7964923567cf0aaa056f8cecb3c26ebc",
      "5837badd17a4cbe041899bdb53d800af",
    ),
    (
      :markdown,
      "---\nnote: |\n  Tea\n  updated: 2026-05-03\n---",
      "50fbf703eff249eeb8fd544dcc7325fb",
      "366c96f3ab02f41050cb94df8bac17e4",
    ),
  )

  page = read(format, source)
  expect digest(page) == saved and page.full_digest == saved_in_full
}
