// What the scenes in this folder share. Each scene runs the real main on a simulated machine.
import bytes { Bytes }
import server/scenarios {
  CommandResult, main_host, read_file, read_file_bytes, remove_file, run_command, write_file,
}
import ../addresses { Place }
import ../contents
import ../ignoring { Ignored }
import ../main
import ../older/before_v8_markdown
import ../sample
import ../texts
import ../versions

// ---- Running commands ----

// Runs a scene on a simulated machine, with an empty disk.
pub fn with_no_pages(scene: fn()) { scenarios.run(main.main, autostart: false, scene) }

// Returns a survey's report, without its first line or its blank ones.
pub fn surveyed(options: Str = "") -> List<Text> {
  result = run_command("survey cy en {options}")
  expect result.exit_code == 0 and result.stderr == ""
  result.stdout.lines()[1..].filter(line => line != "").map(line => copy line.trim())
}

pub fn decide(command: Str) { expect run_command(command).exit_code == 0 }

// Returns what `changes` prints.
pub fn changes_shown(page: Str = "") -> Text {
  result = run_command("changes {page}")
  expect result.exit_code == 0 and result.stderr == ""
  copy result.stdout.strip_suffix("\n") else panic("the last line is ended")
}

// ---- Reading and editing files ----

pub fn text_of(path: Str) -> Text { read_file(path) else panic("{path} exists") }
pub fn append(path: Str, text: Str) { write_file(path, "{text_of(path)}\n\n{text}") }

pub fn replace_in(path: Str, from: Str, to: Str) {
  expect text_of(path).contains(from)
  write_file(path, text_of(path).replace(from, to))
}

pub fn move_file(from: Str, to: Str) {
  write_file(to, text_of(from))
  remove_file(from)
}

pub fn shelves() -> List<Text> {
  var names = List<Text>()
  main_host()
    .edit_disk(disk => names = disk.files.keys().filter(name => name.contains("page-texts/")))
  names
}

pub fn is_kept(words: Str) -> Bool {
  shelves().any(name => read_file_bytes(name)?.contains(words) == true)
}

// ---- What commands print ----

pub const all_well: List<Text> = ["Nothing needs attention."]

pub fn behind(changed: Str, partner: Str, when: Str = "") -> List<Text> {
  ["Changed on one side only (1)", "{changed} changed{when}, but {partner} hasn't"]
}

pub fn in_doubt(changed: Str, partner: Str) -> List<Text> {
  [
    "Changed on one side only (1)",
    "{changed} changed earlier, and {partner} may not have caught up",
  ]
}

pub fn caught_up(changed: Str, partner: Str) -> List<Text> {
  ["Back in step (1)", "{changed} changed, and is taken to match {partner}"]
}

pub fn placeholder(page: Str, partner: Str) -> List<Text> {
  ["Untranslated pages (1)", "{page} is just a placeholder for {partner}"]
}

pub fn while_ignoring(names: Str, lines: List<Text> = all_well) -> List<Text> {
  ["Ignoring: {names}"] + lines
}

pub fn without_names(report: List<Text>) -> List<Text> {
  report.filter(line => not line.starts_with("Ignoring: "))
}

pub fn failure(exit_code: u8, message: Str) -> CommandResult {
  CommandResult { exit_code, stderr: "twinpages: {message}\n" }
}

pub const none_waiting = "No changes are waiting."

// ---- What the slow models share ----

pub type Tree = cy | en

// Which page is ahead after a survey, given those that differ from when the pair was last in step,
// and those that differ from the survey before.
pub fn ahead_now(was_ahead: Int?, unlike_in_step: [Int], unlike_last: [Int]) -> Int? {
  if unlike_in_step.size < 2 { return unlike_in_step.first() }
  at = try was_ahead
  if unlike_last == [1 - at] { none } else { at }
}

pub fn differing<T: Equal>(one: [T], other: [T]) -> List<Int> {
  [0, 1].filter(at => one[at] != other[at])
}

// What `changes` should print for one pair, given each page's differences since it was in step.
pub fn expected_changes(paths: [Text], ahead: Int?, differences: fn(Int) -> List<Text>) -> Text {
  at = ahead else return none_waiting
  shown = (["Changes to {paths[at]}, for {paths[1 - at]}"] + differences(at)).join("\n  ")
  meanwhile = differences(1 - at)
  if meanwhile.is_empty() { return shown }
  "{shown}\nChanges to {paths[1 - at]} meanwhile\n  {meanwhile.join("\n  ")}"
}

// ---- Stories, in Welsh and then in English ----

pub const bus_story = [
  "<h1>Y bws</h1><img src=/bws.jpg><p>Mae bws 67 yn gadael am 8.15 ac yn costio £2.40.</p>",
  "<h1>The bus</h1><img src=/bws.jpg><p>The 67 bus leaves at 8.15 and the fare is £2.40.</p>",
]

pub const choir_story = [
  "Bydd y côr yn canu yn y capel nos Sadwrn, ac mae croeso i bawb. Mae'r tocynnau ar gael yn y siop, ac mae paned wedi ei chynnwys yn y pris hefyd.",
  "The choir will sing in the chapel on Saturday night, and all are welcome. The tickets are on sale in the shop, and a cup of tea is included in the price too.",
]

pub const fair_story = [
  "Mae'r ffair yn y neuadd ar y sgwâr ac mae croeso i bawb. Bydd stondinau a bwyd yn y pentref gyda cherddoriaeth hefyd, ac mae bws yn mynd o'r ysgol bob awr. Roedd y ffair yn llwyddiant mawr y llynedd gyda 2750 o bobl yn dod.",
  "The fair is in the hall on the square and all are welcome. There will be stalls and food in the village with music too, and a bus goes from the school every hour. The fair was a great success last year with 2750 people coming.",
]

pub const roof_story = [
  "Mae to'r neuadd yn gollwng eto, ac mae'r pwyllgor yn gofyn am help gyda'r gwaith cyn i'r gaeaf ddod. Galwch yn y siop os oes gennych ysgol i'w benthyg.",
  "The roof of the hall is leaking again, and the committee is asking for help with the repairs before the winter comes. Please call at the shop if you can lend a ladder.",
]

pub const rugby_top = "# Bala 24, Bethesda 17\n\n![](/rygbi.jpg)\n\n"

pub const rugby_story = [
  """
    Collodd y tîm cyntaf yn y Bala ddydd Sadwrn, ac mae'n rhaid iddynt ennill eu gêm olaf i aros yn yr
    adran. Roedd y blaenwyr yn gryf yn yr hanner cyntaf, ond roedd y gwynt yn eu herbyn ar ôl yr egwyl
    a manteisiodd y tîm cartref ar hynny.

    Dywedodd yr hyfforddwr ei fod yn falch o'r chwaraewyr ifanc, a gafodd eu galw ar fyr rybudd. Mae'r
    ymarfer nos Fawrth fel arfer, a bydd bws i'r gêm nesaf i bawb sydd am ddod i gefnogi.
    """,
  """
    The first team lost at Bala on Saturday, and they will have to win the last of their matches to
    stay in the division. The forwards were strong in the first half, but the wind was against them
    after the break and the home side made the most of it.

    The coach said that he was proud of the young players, who were called up at short notice.
    Training is on Tuesday as usual, and there will be a bus to the next match for anyone who wants to
    come and cheer.
    """,
]

pub const apology = """
  Mae'n ddrwg gennym, nid yw'r dudalen hon ar gael yn Gymraeg eto.
  Mae'r fersiwn Saesneg isod yn y cyfamser.
  """

pub const copied_fair: List<Text> = [
  "Untranslated pages (1)",
  "cy/ffair.md is a copy of en/fair.md",
]

pub const latest = ["cy/diweddaraf.md", "en/latest.md"]

pub fn write_july(at: Int) {
  write_file(latest[at], "# {["Gorffennaf", "July"][at]}\n\n![](/to.jpg) {roof_story[at]}\n")
}

// ---- A small paper, and pairs to add to it ----

pub const welsh = "cy/newyddion/ffair.md"
pub const english = "en/news/fair.md"

// Runs a scene on a small paper that has been translated in full.
pub fn with_paper(scene: fn()) {
  with_no_pages(() => {
    write_file(welsh, "# Y ffair\n\n![](/ffair.jpg) Daeth 250 o bobl.")
    write_file(english, "# The fair\n\n![](/ffair.jpg) There were 250 people.")
    scene()
  })
}

// Leaves a change that has been reported, and a new page that hasn't.
pub fn prepare_work() {
  write_file("en/letter.md", "Dear editor")
  _ = surveyed()
  append(welsh, "Mwy.")
  _ = surveyed()
  write_file("cy/cerdd.md", "Pennill")
}

pub const rugby_pages = [("cy/rygbi.md", "en/rugby.md"), ("en/rugby.md", "cy/rygbi.md")]

// Runs a scene on a paper with two long pages, which have been surveyed as a translation.
pub fn with_long_pair(scene: fn()) {
  with_paper(() => {
    write_file("cy/rygbi.md", "{rugby_top}{rugby_story[0]}\n\n14 Mehefin")
    write_file("en/rugby.md", "{rugby_top}{rugby_story[1]}\n\n14 June")
    expect surveyed() == all_well
    scene()
  })
}

pub const uncertain_cy = "cy/newyddion/bws.md"
pub const uncertain_en = "en/news/bus.md"

pub const floods_cy = "cy/newyddion/llifogydd.md"
pub const parking_en = "en/news/parking.md"
pub const floods_en = "en/old/floods.md"

// Runs a scene on a paper with a wrong pair, whose Welsh page is ahead.
pub fn with_wrong_pair(scene: fn()) {
  with_paper(() => {
    write_file(floods_cy, "# Llifogydd\n\nRoedd y ffordd ar gau ar ôl y glaw trwm.")
    write_file(parking_en, "# Parking\n\nThe council is asking for views on parking.")
    write_file(floods_en, "# Floods\n\nThe road was closed.\n\n## Why\n\nThere was heavy rain.")
    _ = surveyed()
    append(floods_cy, "Mae ar agor eto.")
    expect surveyed().last_items(2) == behind(floods_cy, parking_en)
    scene()
  })
}

// ---- A paper with stamps, and one with sidebars ----

pub const bus_cy = "cy/bws.html"
pub const bus_en = "en/bus.html"

const fair_to_stamp = [
  "# Y ffair\n\n![](/ffair.jpg) Daeth 250 o bobl i'r ffair ac mae £1,340 wedi ei godi.\n\n",
  "# The fair\n\n![](/ffair.jpg) There were 250 people at the fair and £1,340 was raised.\n\n",
]

// Runs a scene on a paper that has been surveyed once, and has stamps in several styles.
pub fn with_stamped_paper(scene: fn()) {
  with_no_pages(() => {
    write_file("cy/ffair.md", "{fair_to_stamp[0]}Diweddarwyd ddiwethaf: 3 Ion 2026\n")
    write_file("en/fair.md", "{fair_to_stamp[1]}Last updated Jan. 3, 2026\n")
    write_file(bus_cy, "{bus_story[0]}\n<p>Ffoniwch Ann<br>Diweddarwyd 3 Mai 2026</p>")
    write_file(bus_en, "{bus_story[1]}\n<p>Call Ann<br>Last updated 3 May 2026</p>")
    write_file(
      "cy/cor.md",
      """
        # Y côr

        ![](/cor.jpg) Mae 48 yn y côr ac mae 315 o docynnau ar werth.

        Diweddariad: 7.30 dydd Gwener
        """,
    )
    write_file(
      "en/choir.md",
      """
        # The choir

        ![](/cor.jpg) There are 48 in the choir and 315 tickets are on sale.

        Update: 7.30 on Friday

        Revised: 14 June at 7pm
        """,
    )
    write_file(
      "cy/neuadd.md",
      """
        # Y neuadd

        ![](/neuadd.jpg) Mae lle i 180 yn y neuadd. Bydd y prisiau yn newid ar 1 Ebrill 2027.

        Ffôn 600123
        Diweddarwyd 4 Mai 2026
        """,
    )
    write_file(
      "en/hall.md",
      """
        # The hall

        ![](/neuadd.jpg) There is room for 180 in the hall. Prices will be updated on 1 April 2027.

        Phone 600123
        Last updated: Mon, 4 May 2026 at 10:15 a.m.
        """,
    )
    expect surveyed() == all_well
    scene()
  })
}

pub const sidebars = [
  "<div id=sidebar><div><img src=/clawr-412.jpg alt=Clawr></div><p>Mae rhifyn 412 yn y siopau ac mae <a href=/rhifyn-412.pdf>ar y we</a> hefyd.</p></div>",
  "<div id=sidebar><div><img src=/clawr-412.jpg alt=Cover></div><p>Issue 412 is in the shops and it is <a href=/issue-412.pdf>on the web</a> too.</p></div>",
]

// Runs a scene on a paper whose template has no <main>, once that has been surveyed.
pub fn with_sidebars(scene: fn()) {
  with_no_pages(() => {
    write_file(
      bus_cy,
      "{sidebars[0]}{bus_story[0]}<div class=promotion>Mae plant yn talu £1.</div>\n",
    )
    write_file(bus_en, "{sidebars[1]}{bus_story[1]}<div class=promotion>Children pay £1.</div>\n")
    write_file(
      "cy/neuadd.html",
      "<h1>Y neuadd</h1><img src=/neuadd.jpg><p>Mae lle i 180 yn y neuadd ac mae yno ers 1911.</p>{sidebars[0]}\n",
    )
    write_file(
      "en/hall.html",
      "<h1>The hall</h1><img src=/neuadd.jpg><p>There is room for 180 in the hall and it was built in 1911.</p><div class=\"box promo\">Subscribe for £20.</div>{sidebars[1]}\n",
    )
    expect surveyed() == all_well
    scene()
  })
}

pub fn new_issue(from: Str, to: Str) {
  for page in [
    bus_cy,
    bus_en,
    "cy/neuadd.html",
    "en/hall.html",
    "cy/chwarel.html",
    "en/quarry.html",
  ] {
    if read_file(page) is some(text) { write_file(page, text.replace(from, to)) }
  }
}

pub const new_fare = """
  Changes to en/bus.html, for cy/bws.html
    Under "The bus":
    - The 67 bus leaves at 8.15 and the fare is £2.40.
    + The 67 bus leaves at 8.15 and the fare is £2.60.
  """

// ---- Markdown to format ----

pub const unformatted = [
  """
    ---
    # nodyn
    summary: >
      Mae'r bws yn mynd
      o'r sgwâr
    ---
    # Y bws

    ![](/bws.jpg) Mae bws 67 yn ôl, ac mae yn gadael y sgwâr am 8.15.

    |Pwy|Pris|
    |---|---|
    |Plant|£1.20|
    """,
  """
    ---
    summary: >
      The bus goes from
      the square
    ---
    # The bus

    ![](/bws.jpg) The 67 bus is back, and it will leave from the square at 8.15.

    |Who|Fare|
    |---|---|
    |Children|£1.20|
    """,
]

const formattings = [
  ("# nodyn", "# nodyn arall"),
  (" yn mynd\n  o'r", "\n  yn mynd o'r"),
  (
    "|Pwy|Pris|\n|---|---|\n|Plant|£1.20|",
    "| Pwy   | Pris  |\n| ----- | ----- |\n| Plant | £1.20 |",
  ),
  ("from\n  the square\n", "from the\n  square\n# A note\n"),
  ("|Who|Fare|\n|---|---|", "| Who | Fare |\n|-----|-----|"),
]

pub fn format_one_page() {
  (from, to) = each(formattings)
  replace_in(if unformatted[0].contains(from) { "cy/bws.md" } else { "en/bus.md" }, from, to)
}

pub const new_child_fare = """
  Changes to en/bus.md, for cy/bws.md
    Under "The bus":
    - |Children|£1.20|
    + |Children|£1.50|
  """

// ---- Records as earlier releases left them. older/releases.stet lists those ----

// Takes a field out of the records, wherever it is.
pub fn forget(field: Str) {
  var kept = List<Text>(), closing: Text? = none
  for line in text_of(".twinpages/records.json").lines() {
    if line.trim().starts_with("\"{field}\": ") {
      closing = if line.ends_with("\{") { "{line[..line.skip(0, " ")]}}" } else { copy line }
    }

    end = (copy closing) else {
      kept.push(line)
      continue
    }

    if line.starts_with(end) {
      closing = none
      if not line.ends_with(",") {
        kept[kept.size - 1] = copy kept[kept.size - 1].trim_suffix(",")
      }
    }
  }

  write_file(".twinpages/records.json", kept.join("\n"))
}

// Rewrites the records as they were before they said which pairs had been translations.
pub fn downgrade_before_v3() {
  downgrade_before_v5()
  for field in ["translated", "knows_translations"] { forget(field) }
}

// Rewrites the records as they were before they said which changes were waiting.
pub fn downgrade_before_v5() {
  for field in ["waiting", "knows_changes", "leads"] { forget(field) }
}

data OlderShelf { by_digest: Map<Text, Map<Place, List<u8>>> = Map() }
OlderShelf is Bytes

// Rewrites the records as they were before they had names to ignore, or pages' markup.
pub fn downgrade_before_v7() {
  forget("ignored")
  forget("ignored_earlier")
  for name in shelves() {
    saved = read_file_bytes(name) else panic("it was listed")
    var shelf = bytes.try_decode<OlderShelf>(saved) else panic("it's a shelf")
    for _, edit by_page in shelf.by_digest {
      for _, edit encoded in by_page {
        version = bytes.try_decode<versions.Version>(encoded) else panic("it's a version")
        encoded = bytes.encode(version.to_show(Ignored {}))
      }
    }

    write_file(name, bytes.encode(shelf))
  }
}

// Rewrites the records as they were when Markdown's formatting was contents. `known` has all of
// their versions.
pub fn downgrade_before_v8(known: [(Place, Text)]) {
  forget("has_older_rules")
  for name in shelves() { remove_file(name) }
  var by_name = Map<Text, OlderShelf>()
  for (place, source) in known {
    page = before_v8_markdown.read(source)
    digest = contents.digest(contents.of(page))
    replace_in(".twinpages/records.json", contents.digest(sample.read(:markdown, source)), digest)
    edit shelf = by_name.get_or_insert(texts.shelf_for(digest), OlderShelf {})
    shelf.by_digest.get_or_insert(digest, Map())[place] =
      bytes.encode(versions.Version.of(:markdown, page))
  }

  for name, shelf in by_name {
    write_file(".twinpages/page-texts/{name}", bytes.encode(shelf))
  }
}

pub const at_bws = Place { side: :left, path: "bws.md" }
pub const at_bus = Place { side: :right, path: "bus.md" }

// Runs a scene on records from before v8, with a new fare waiting in English.
pub fn with_fare_waiting_before_v8(scene: fn()) {
  with_no_pages(() => {
    write_file("cy/bws.md", unformatted[0])
    write_file("en/bus.md", unformatted[1])
    _ = surveyed()
    replace_in("en/bus.md", "£1.20", "£1.50")
    _ = surveyed()
    downgrade_before_v8([
      (at_bws, unformatted[0]),
      (at_bus, unformatted[1]),
      (at_bus, text_of("en/bus.md")),
    ])
    scene()
  })
}
