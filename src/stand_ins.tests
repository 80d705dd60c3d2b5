import ./sample { site_of }

const article = "The fair is in the hall on Saturday, and there will be stalls for all of us."

// Says what cy/page is to en/fair.md, which has the article four times over.
fn form_of(extension: Str, source: Str) -> Form? {
  site = site_of("""
    cy/page.{extension}: {source}
    cy/z.md: Mae croeso i bawb yn y neuadd.
    en/fair.md: # The fair|{article.repeat(4)}
    """)

  StandIns.find(site).form(:left, site.left.pages[0], site.right.pages[0])
}

test form_of {
  "md", "# Y ffair|Mae'r ffair yn y neuadd."    => :placeholder
  "md", "# Y ffair|{"Mae'r ffair yn y neuadd. ".repeat(2)}" => none
  "md", "# Y ffair|[English](/en/fair)"         => :link
  "md", "Darllenwch am y ffair [yma](../en/fair.md)." => :link
  "html", "<meta http-equiv=refresh content='0;url=/en/fair'>" => :link
  "html", "<nav><a href=/en/fair>English</a></nav>Mae'r ffair yn y neuadd." => :placeholder
  "html", "<nav><a href=/en/fair>English</a></nav>{"Mae'r ffair yn y neuadd. ".repeat(3)}" => none
  "md", "{"Mae'r ffair yn y neuadd. ".repeat(10)} [English](/en/fair)" => none
  "md", "# Y ffair|Cyfieithiad i ddilyn."       => :placeholder
  "md", ""                                      => :placeholder
  "html", "<h1>Y ffair</h1>{article.repeat(4)}" => :copied
  "md", "This is a copy of what the page used to say." => :placeholder
  "md", "This is a copy of what the page used to say a year ago." => :wrong_language
}

// Lists each stand-in and its original.
fn originals(lines: Str) -> List<Text> {
  site = site_of(lines)
  stand_ins = StandIns.find(site)
  Side.all.flat_map(side => {
    site.on(side).ids.filter_map((path, page) => {
      original = try stand_ins.original(Target { side, page })
      "{path} for {site.on(side.other()).pages[original].path}"
    })
  })
}

test "the copy is the page that's in the wrong language, whichever tree it's in" {
  expect originals("""
    cy/cerdd.md: Mae'r haul ar y bryn ac yn y cwm.
    cy/ffair.md: {article}
    cy/hanes.md: Roedd capel yn y pentref.
    en/fair.md: {article}
    en/history.md: There was a chapel in the village.
    en/poem.md: Mae'r haul ar y bryn ac yn y cwm.
    """)
    == ["ffair.md for fair.md", "poem.md for cerdd.md"]
}

test "if there's no telling which is the copy, each stands in for the other" {
  expect originals("cy/a.md: Ann Jones, Huw Parry\nen/b.md: Ann Jones, Huw Parry")
    == ["a.md for b.md", "b.md for a.md"]
}

test "a translated list of names isn't a copy" {
  names = List.filled_by(60, n => "A{"n".repeat(n)}").join(", ")
  expect originals("cy/a.md: Mae yn y côr: {names}\nen/b.md: In the choir are: {names}").is_empty()
}

test "pages that are alike for having nothing to translate aren't copies" {
  source = each("# 2026|![](/1.jpg)", "<title>2026</title>", "![Bala](/1.jpg)")
  site = site_of("cy/a.md: {source}\nen/b.md: {source}")
  expect not StandIns.find(site).is_untranslated(Both { left: "a.md", right: "b.md" })
}

test "short pages that switch to each other aren't stubs" {
  expect originals("cy/a.md: # Oriel|[English](/en/b)\nen/b.md: # Gallery|[Cymraeg](/cy/a)")
    .is_empty()
}

test "a stub is for the page that it names, and not for the front page" {
  expect originals("""
    cy/ffair.md: [Home](/en/) [English](/en/fair)
    en/fair.md: {article}
    en/index.md: Welcome
    """)
    == ["ffair.md for fair.md"]
}

test "an apology is still a stub if it's far longer than its partner" {
  site = site_of("cy/a.md: Saesneg yn unig. {"Mae'n flin gennym. ".repeat(8)}\nen/b.md: Our hall")
  expect StandIns.find(site).form(:left, site.left.pages[0], site.right.pages[0]) == :placeholder
}

table Extra | source: Str {
  heading   | "# Y neuadd"
  picture   | "![Y neuadd](/hall.jpg)"
  own_link  | "[Hafan](z.md)"
  web_link  | "[Map](https://maps.example/bala)"
  rule      | "---"
  stamp     | "[Hafan](z.md) Diweddarwyd 3 Mai 2026"
}

type Extras = List<Extra> where it.size <= 6

test "a page with no text but a link across never passes for one with text" (extras: Extras) {
  text = each("Open today.", "The tour is in English only.", "[Home](/en/) [Cymraeg](/cy/a) Open.")
  site = site_of("""
    cy/a.md: {extras.map(extra => "{extra.source}|").join("")}[English](/en/b)
    cy/z.md: Croeso
    en/b.md: # The hall|{text}
    """)

  expect StandIns.find(site).form(:left, site.left.pages[0], site.right.pages[0]) == :link
}

type StorySize = Int where 1 <= it <= 30  // in sentences of 5 words
type NoteSize = Int where 0 <= it <= 44
type Offset = Int where 0 <= it <= 30

const function_words = Both<Text> { left: "mae yn y", right: "is in the" }

// The note is in the copy's own language, and is split between its start and some later place.
test "a page with all of its partner's text is a copy, whatever it adds, up to 40 words" (
  side: Side,
  sentences: StorySize,
  note_size: NoteSize,
  note_places: [Offset; 2],
) {
  trees = Both<Text> { left: "cy", right: "en" }
  story = List.filled_by(sentences, at => {
    "Bala {function_words.on(side.other())} {"x".repeat(at + 1)}."
  })

  own_words = function_words.on(side).words().list()
  note = List.filled_by(note_size, at => own_words[at % 3])
  (cut, place) = (note_places[0] % (note_size + 1), note_places[1] % (sentences + 1))
  parts = [note[..cut].join(" "), story[..place].join(" "), note[cut..].join(" ")]
  site = site_of("""
    {trees.on(side)}/a.md: # Un dau tri|{parts.join("|")}|{story[place..].join(" ")}
    {trees.on(side.other())}/a.md: # One|{story.join("|")}|## Two
    cy/z.md: {function_words.left}
    en/z.md: {function_words.right}
    """)

  judge = StandIns.find(site)
  (page, original) = (site.on(side).pages[0], site.on(side.other()).pages[0])
  if note_size <= 40 {
    expect judge.form(side, page, original) == :copied
    expect judge.form(side.other(), original, page) is none | some(:placeholder)
  } else if sentences <= 8 {
    expect judge.form(side, page, original) is none
  }
}

test "a translation that quotes less than all of its partner, or all in another order, isn't one" {
  sentences = ["The fair is in the hall.", "There will be stalls for all of us."]
  quoted = each(copy sentences[0], "{sentences[0]} There will be stalls for of all us.")
  site = site_of("""
    cy/a.md: {"Mae'r ffair yn y neuadd. ".repeat(3)}|{quoted}
    cy/z.md: {function_words.left}
    en/a.md: {sentences.join(" ")}
    """)

  expect not StandIns.find(site).is_untranslated(Both { left: "a.md", right: "a.md" })
}
