import ./editing
import ./sample { site_of }

// Shows each pair, with = if it's sure and ? if it's not.
fn pairs_in(lines: Str) -> List<Text> {
  run(site_of(lines), Records.new(Both { left: "cy", right: "en" })).records.pairing.by_left
    .values()
    .map(pair => {
      "{pair.pages.left} {if pair.standing == :uncertain { "?" } else { "=" }} {pair.pages.right}"
    })
    .sorted()
}

test "pages are paired by a picture, or by their numbers" {
  expect pairs_in("""
    cy/a/ffair.md: # Ffair|![](/pictures/1.jpg)
    cy/b/arian.md: # Arian|£1,250 a £3,400 erbyn 7:30
    cy/c/cerdd.md: # Cerdd|Pennill
    en/d/money.md: # Money|£1250 and £3400 by 7.30
    en/e/fair.html: <h1>Fair</h1><img src=https://paper.example/pictures/1.jpg>
    en/f/letter.md: # Letter|Dear editor
    """)
    == ["a/ffair.md = e/fair.html", "b/arian.md = d/money.md"]
}

test "headings decide between pages that are otherwise alike, but aren't enough to be sure" {
  expect pairs_in("""
    cy/a/un.md: # A|![](/1.jpg) 1250 3400|## B|### C|### D
    cy/a/dau.md: # A|![](/1.jpg) 1250 3400|## B|## C|## D
    en/b/one.md: # E|![](/1.jpg) 1250 3400|## F|### G|### H
    en/b/two.md: # E|![](/1.jpg) 1250 3400|## F|## G|## H
    """)
    == ["a/dau.md ? b/two.md", "a/un.md ? b/one.md"]
}

test "a tie is never sure, and pairs only one of the rivals" {
  expect pairs_in("""
    cy/a/un.md: # Un|![](/1.jpg) 1250 3400 5600 7800 9100 1234 2345
    en/b/one.md: # One|![](/1.jpg) 1250 3400 5600 7800 9100 1234 2345
    en/b/uno.md: # Uno|![](/1.jpg) 1250 3400 5600 7800 9100 1234 2345
    """)
    == ["a/un.md ? b/one.md"]
}

test "a stock picture isn't enough if the numbers disagree" {
  expect pairs_in("""
    cy/a/un.md: # Un|![](/hall.jpg) 1250 3400
    en/b/two.md: # Two|![](/hall.jpg) 5600 7800
    """)
    == ["a/un.md ? b/two.md"]
}

test "a tree may be empty" {
  expect pairs_in("cy/un.md: # Un").is_empty() and pairs_in("").is_empty()
}

test "a folder that one pair has taught settles a tie elsewhere" {
  expect pairs_in("""
    cy/2026/chwaraeon/gol.md: # Gôl|![](/goal.jpg)
    cy/2027/chwaraeon/cae.md: # Cae|![](/field.jpg) 1250 3400 5600 7800 9100 1234 2345
    en/2026/sport/goal.md: # Goal|![](/goal.jpg)
    en/2027/sport/pitch.md: # Pitch|![](/field.jpg) 1250 3400 5600 7800 9100 1234 2345
    en/2027/farming/field.md: # Field|![](/field.jpg) 1250 3400 5600 7800 9100 1234 2345
    """)
    == ["2026/chwaraeon/gol.md = 2026/sport/goal.md", "2027/chwaraeon/cae.md = 2027/sport/pitch.md"]
}

test "the last two pages in corresponding folders are only a guess" {
  expect pairs_in("""
    cy/bro/index.md: # Bro|[Gôl](gol.md) [Cerdd](cerdd.md)
    cy/bro/gol.md: # Gôl|![](/goal.jpg)
    cy/bro/cerdd.md: # Cerdd|Pennill
    en/local/index.md: # Local|[Goal](goal.md) [Letter](letter.md)
    en/local/goal.md: # Goal|![](/goal.jpg)
    en/local/letter.md: # Letter|Dear editor
    """)
    == [
      "bro/cerdd.md ? local/letter.md",
      "bro/gol.md = local/goal.md",
      "bro/index.md = local/index.md",
    ]
}

test "links to and from paired pages carry a pairing along" {
  expect pairs_in("""
    cy/index.md: # Hafan|[Nesaf](a/un.md)
    cy/a/un.md: # Un|1250 3400 [Nesaf](../b/dau.md)
    cy/b/dau.md: # Dau|5600 7800
    en/index.md: # Home|[Next](c/one.md)
    en/c/one.md: # One|1250 3400 [Next](../d/two.md)
    en/d/two.md: # Two|5600 7800
    """)
    == ["a/un.md = c/one.md", "b/dau.md = d/two.md", "index.md = index.md"]
}

test "language switches pair pages, unless they all lead to the front page" {
  expect pairs_in("""
    cy/a/un.html: <nav><a href=/en/b/one>English</a></nav>Un
    cy/c/dau.html: <nav><a href=/en/d/>English</a></nav>Dau
    cy/e/tri.html: <nav><a href=/en/d/>English</a></nav>Tri
    en/b/one.html: <nav><a href=/cy/a/un>Cymraeg</a></nav>One
    en/d/index.html: Home
    """)
    == ["a/un.html = b/one.html"]
}

// Generated pages draw on only a few of everything, so that ties and rivals are common.
type Name = a | b | index
type Part = picture(Name) | number(Name) | heading | link(Name) | switch(Name) | welsh | english
type Parts = List<Part> where it.size <= 5
data Sketch { is_welsh_tree: Bool, folder: Name, file: Name, parts: Parts }
type Sketches = List<Sketch> where it.size <= 10

fn lines_of(sketches: [Sketch]) -> Text {
  var sources = Map<Text, Text>()
  for sketch in sketches {
    (tree, other) = if sketch.is_welsh_tree { ("cy", "en") } else { ("en", "cy") }
    parts = sketch.parts.map(part => match part {
      :picture(name) => "![](/{name.name}.jpg)"
      :number(name) => "{1000 + Int(name)}"
      :heading => "## Ann"
      :link(name) => "[x]({name.name}.md)"
      :switch(name) => "[x](/{other}/{sketch.folder.name}/{name.name}.md)"
      :welsh => "Mae'r ffair yn y neuadd"
      :english => "The fair is in the hall"
    })

    sources["{tree}/{sketch.folder.name}/{sketch.file.name}.md"] = parts.join("|")
  }

  sources.map((path, source) => "{path}: {source}").join("\n")
}

// Surveys each version of the site in turn, and describes the outcomes without saying left or
// right.
fn outcomes(versions: [Text], left: Str, right: Str) -> List<List<Text>> {
  trees = Both<Text> { left, right }
  var saved = Records.new(trees)
  versions.map(lines => {
    site = site_of(lines, left, right)
    Outcome { records: next, findings: found } = run(site, saved)
    saved = next
    pairs = saved.pairing.sorted_pairs().map(pair => {
      pages = Side.all.map(side => "{trees.on(side)}/{pair.pages.on(side)}").sorted()
      "{pair.standing} {pages} {pair.history.ahead().map(side => copy trees.on(side)) else ""}"
    })

    untranslated = found.untranslated.map(entry => "{trees.on(entry.page.side)}/{entry.page.path}")
    changes = (found.behind + found.caught_up).map(change => {
      "changed {trees.on(change.side)}/{change.pages.on(change.side)} {change.is_new}"
    })

    (pairs + untranslated + changes).sorted()
  })
}

test "the findings are the same with the trees swapped" (
  first: Sketches,
  edits: Sketches,
  gone: u8,
) {
  kept = first[Int(gone) % (first.size + 1)..]
  versions = [lines_of(first), lines_of(first + edits), lines_of(kept + edits)]
  expect outcomes(versions, "cy", "en") == outcomes(versions, "en", "cy")
}

test "every page is in one pair or reported, and unchanged pages are never behind" (
  pages: Sketches,
) {
  site = site_of(lines_of(pages))
  var saved = Records.new(Both { left: "cy", right: "en" })
  for _ in 0..3 {
    Outcome { records: next, findings: found } = run(site, saved)
    saved = next
    expect found.behind.is_empty() and found.caught_up.is_empty()
    for side in Side.all {
      for page in site.on(side).pages {
        partners = saved.pairing.sorted_pairs().count(pair => pair.pages.on(side) == page.path)
        is_reported =
          found.untranslated.any(entry => entry.page.side == side and entry.page.path == page.path)
        expect partners == 1 or (partners == 0 and is_reported)
      }
    }
  }
}

type StubSize = Int where 1 <= it <= 42
type Margin = Int where -1 <= it <= 2

// The longer page has `margin` words more than the most that the shorter one can be paired with.
test "a short page is reported just if its partner is far longer, until it's translated" (
  size: StubSize,
  margin: Margin,
  side: Side,
) {
  trees = Both<Text> { left: "cy", right: "en" }
  long_size = 4 * size + 20 + margin
  sites = [size, long_size].map(words => site_of("""
    {trees.on(side)}/a.md: ![](/1.jpg) 1250 3400 {"bala ".repeat(words)}
    {trees.on(side.other())}/b.md: ![](/1.jpg) 1250 3400 {"corwen ".repeat(long_size)}
    """))

  first = run(sites[0], Records.new(trees))
  second = run(sites[1], first.records).findings
  is_stub = size <= 40 and margin > 0
  reported = first.findings.untranslated.map(entry => copy entry.page.path)
  expect reported.join(" ") == if is_stub { "a.md" } else { "" }
  expect second.untranslated.is_empty() and second.behind.is_empty() == is_stub
}

type Article = Int where 0 <= it <= 3
type Start = link(Article) | copied(Article) | stub(Article) | nothing

fn article(number: Int, words: Str) -> Text {
  "![](/{number}.jpg) {1250 + number} {3400 + number} {"{words} {"x".repeat(number + 1)} ".repeat(8)}"
}

test "what stood in for a translation has no say in which page it's paired with" (
  starts: [Start; 4],
  are_translated: [Bool; 4],
  side: Side,
) {
  trees = Both<Text> { left: "cy", right: "en" }
  words = Both<Text> { left: "mae yn y", right: "is in the" }
  (own, other) = (trees.on(side), trees.on(side.other()))
  originals = List.filled_by(4, at => "{other}/o{at}.md: {article(at, words.on(side.other()))}")
    + ["{own}/z.md: {words.on(side)}"]

  drafts = [0, 1, 2, 3].filter_map(at => {
    source = match starts[at] {
      :link(to) => "[x](/{other}/o{to})"
      :copied(of) => article(of, words.on(side.other()))
      :stub(of) => "![](/{of}.jpg) {1250 + of} {3400 + of}"
      :nothing => return none
    }

    "{own}/t{at}.md: {source}"
  })

  done = [0, 1, 2, 3].filter(at => are_translated[at])
  translations = done.map(at => "{own}/t{at}.md: {article(at, words.on(side))}")
  first = run(site_of((originals + drafts).join("\n")), Records.new(trees))
  second = run(site_of((originals + translations).join("\n")), first.records)
  for at in done {
    pages = sides.facing<Text>(side, "t{at}.md", "o{at}.md")
    expect second.records.pairing.get(pages) is not none
  }

  expect second.findings.behind.is_empty()
}

test "a page with any contents at all is followed when it moves" (parts: Parts, has_title: Bool) {
  lines = lines_of([Sketch { is_welsh_tree: true, folder: :a, file: :a, parts }])
    + if has_title { "|<title>Oriel</title>" } else { "" }
  trees = Both<Text> { left: "cy", right: "en" }
  var saved = run(site_of("{lines}\nen/b.md: Letter"), Records.new(trees)).records
  pages = Both<Text> { left: "a/a.md", right: "b.md" }
  saved.pairing.confirm(pages, saved.surveyed_history(pages) else panic("both were surveyed"))

  moved = site_of("{lines.replace("cy/a/a.md:", "cy/c.md:")}\nen/b.md: Letter")
  is_followed = run(moved, saved).records.pairing.by_left.get("c.md")?.standing == :confirmed
  expect is_followed == (has_title or not parts.is_empty())
}

// A story can stay, go to new paths, or take the paths of the story before it if those are free.
type Destination = same | new | handed_down
type Filler = nothing | story | stub

data Filing {
  ahead: Side?,
  is_confirmed: Bool,
  destination: Destination,
  fillers: [Filler; 2],  // for its old paths, if no other story takes them
}

fn story_at(path: Str, side: Side, number: Int, ending: Str = "") -> Text {
  text = article(number, if side == :left { "mae yn y" } else { "is in the" })
  "{if side == :left { "cy" } else { "en" }}/{path}: {text}{ending}"
}

test "however pairs are archived, each keeps its pages, its change and its decisions" (
  filings: [Filing; 3],
) {
  old_paths = [0, 1, 2].map(at => "p{at}.md")
  letter: List<Text> = ["en/letter.md: Dear editor"]
  ending = [0, 1, 2].map(at => sides.both(side => {
    if filings[at].ahead == side { "|Bala" } else { "" }
  }))

  var saved = Records.new(Both { left: "cy", right: "en" })
  for is_edited in [false, true] {
    lines = [0, 1, 2].flat_map(at => Side.all.map(side => {
      story_at(old_paths[at], side, at, if is_edited { ending[at].on(side) } else { "" })
    }))

    saved = run(site_of((lines + letter).join("\n")), saved).records
  }

  var paths = List<Text>()
  for at, filing in filings {
    names = ["cy/{old_paths[at]}", "en/{old_paths[at]}"]
    editing.decide(edit saved, :reject, names[0], "en/letter.md")
    if filing.is_confirmed { editing.decide(edit saved, :confirm, names[0], names[1]) }
    paths.push(match filing.destination {
      :same => copy old_paths[at]
      :handed_down if at > 0 and paths[at - 1] != old_paths[at - 1] => copy old_paths[at - 1]
      else => "old/p{at}.md"
    })
  }

  var lines = letter
  for at, filing in filings {
    for side in Side.all {
      lines.push(story_at(paths[at], side, at, ending[at].on(side)))
      if paths.has(old_paths[at]) { continue }
      match filing.fillers[Int(side)] {
        :nothing => {}
        :story => lines.push(story_at(old_paths[at], side, at + 3))
        :stub => lines.push("{saved.trees.on(side)}/{old_paths[at]}: Wedi symud. Moved.")
      }
    }
  }

  Outcome { records: next, findings: found } = run(site_of(lines.join("\n")), saved)
  for at, filing in filings {
    pages = Both<Text> { left: paths[at], right: paths[at] }
    was = saved.pairing.by_left[old_paths[at]]
    expect next.pairing.get(pages) == Pair { ..was, pages }
    expect found.behind.first_where(change => change.pages == pages)?.side == filing.ahead
    expect next.pairing.rejected.has(Both { left: paths[at], right: "letter.md" })
  }

  expect found.behind.size == filings.count(filing => filing.ahead is not none)
  expect next.pairing.rejected.size == 3 and found.caught_up.is_empty()
}

type Loose = other_site | no_scheme | redirect | front_page | relative_front_page
type Interlude = survey | reword | move | lose_partner | settle
type Interludes = List<Interlude> where it.size <= 4
type Length = Int where 3 <= it <= 60  // in sentences of 4 words

fn loose_link(link: Loose, tree: Str) -> (Text, Text) {
  match link {
    :other_site => ("about.md", "Ann [x](https://lottery.example/about)")
    :no_scheme => ("about.md", "Ann [x](//lottery.example/{tree}/about.html)")
    :redirect => ("about.md", "<meta http-equiv=refresh content='0;url=http://x.example/about'>")
    :front_page => ("index.md", "Ann [x](/{tree}/)")
    :relative_front_page => ("index.md", "Ann [x](../{tree}/index.md)")
  }
}

fn sure_and_unsure(pairing: Pairing) -> List<Text> {
  pairing.sorted_pairs().map(pair => "{pair.pages.left} {pair.pages.right} {pair.standing}")
}

test "a filled-in stub whose link could have meant anything is paired as if there were no records" (
  side: Side,
  link: Loose,
  interludes: Interludes,
  length: Length,
  has_picture: Bool,  // the filled-in page has the linked one's
) {
  trees = Both<Text> { left: "cy", right: "en" }
  words = Both<Text> { left: "mae yn y ", right: "is in the " }
  (own, other) = (trees.on(side), trees.on(side.other()))
  (target, first_stub) = loose_link(link, other)
  linked = "{other}/{target}: # A|![](/1.jpg) {"{words.on(side.other())}x ".repeat(10)}|## B"
  var path = "a.md", stub = first_stub
  var saved = run(site_of("{linked}\n{own}/{path}: {stub}"), Records.new(trees)).records
  expect saved.pairing.get(sides.facing(side, copy path, copy target)) is not none
  for at, interlude in interludes {
    match interlude {
      :survey => {}
      :reword => stub = "Cyfieithiad i ddilyn."
      :move => path = "a{"a".repeat(at + 1)}.md"
      :lose_partner => saved = run(site_of("{own}/{path}: {stub}"), saved).records
      :settle => editing.decide(edit saved, :settle, "{own}/{path}", "{other}/{target}")
    }

    outcome = run(site_of("{linked}\n{own}/{path}: {stub}"), saved)
    saved = outcome.records
    expect saved.pairing.get(sides.facing(side, copy path, copy target)) is not none
  }

  story = "{if has_picture { "![](/1.jpg) " } else { "" }}{"{words.on(side)}z ".repeat(length)}"
  site = site_of("{linked}\n{own}/{path}: {story}")
  (filled, afresh) = (run(site, saved), run(site, Records.new(trees)))
  expect sure_and_unsure(filled.records.pairing) == sure_and_unsure(afresh.records.pairing)
  expect filled.findings.untranslated == afresh.findings.untranslated
}

test "a stub that anything else paired keeps its partner when it's filled in" {
  linked = "en/about.md: # A|![](/1.jpg) {"is in the x ".repeat(10)}|## B"
  loose = "[x](https://paper.example/about)"
  stubs = each(
    "[x](/en/about)",
    "{loose} [x](../en/about.md)",
    "![](/1.jpg) {loose}",
    "{loose}, then [x](/en/about)",
    "[x](/en/about), then {loose}",
  )

  var saved = Records.new(Both { left: "cy", right: "en" })
  for source in stubs.split_text(", then ").list() + ["{"mae yn y z ".repeat(10)}"] {
    saved = run(site_of("{linked}\ncy/a.md: {source}"), saved).records
    expect sure_and_unsure(saved.pairing) == ["a.md about.md matched"]
  }
}

test "records from before v8 don't say what paired a stub, so that's judged again" {
  linked = "en/about.md: # A|{"is in the x ".repeat(10)}|## B"
  stub = site_of("{linked}\ncy/a.md: [x](https://lottery.example/about)")
  var saved = run(stub, Records.new(Both { left: "cy", right: "en" })).records
  saved.pairing.note_guesses(_ => none)
  saved = run(stub, Records { ..saved, is_before_v8: true }).records
  filled = run(site_of("{linked}\ncy/a.md: {"mae yn y z ".repeat(10)}"), saved)
  expect filled.findings.untranslated.size == 2
}
