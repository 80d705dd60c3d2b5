import ./contents
import ./versions { Version }

table Snippet | source: Str {
  words       | "Tea at 3. "
  stamp       | "<br>Updated 3 May 2026"
  picture     | "<img src=a.jpg alt='A stall' width=9>"
  film        | "<iframe src=film></iframe>"
  redirect    | "<meta http-equiv=refresh content='0; url=/en/'>"
  title       | "<title>Ffair</title>"
  script      | "<script>x = 1</script><!-- draft -->"
}

type Element =
  | div
  | p
  | span
  | h2
  | a
  | s
  | tabled
  | tr
  | td
  | nav
  | main
  | footer
  | section
  | article
  | svg
  | template

type Name = plain | promo | sidebar
type Piece = whole(Snippet) | start(Element, Name) | end(Element) | close_last
type Pieces = List<Piece> where it.size <= 30

fn source_of(pieces: [Piece]) -> Text {
  var source = "", open = List<Element>()
  for piece in pieces {
    match piece {
      :whole(snippet) => source.add(snippet.source)
      :start(element, name) => {
        source.add("<{tag_of(element)} class={name.name} href=b colspan=2 rowspan=2>")
        open.push(element)
      }
      :end(element) => source.add("</{tag_of(element)}>")
      :close_last => if open.pop() is some(element) { source.add("</{tag_of(element)}>") }
    }
  }

  source + open.reversed().map(element => "Jam</{tag_of(element)}>").join("")
}

fn tag_of(element: Element) -> Str {
  if element == :tabled { "table" } else { element.name }
}

fn reading_of(page: Markup, ignored: Ignored) -> (Version, Text, Text?) {
  parsed = document.from_markup(page, ignored)
  read = contents.of(parsed)
  (Version.of(:html, parsed), contents.digest(read), read.full_digest)
}

test "an abridged page reads as the whole one does, with its own names or none" (
  pieces: Pieces,
  name: Name,
) {
  (page, ignored) = (Markup.of(source_of(pieces)), Ignored { names: [name.name] })
  kept = Abridged.of(page, ignored).markup()
  for names in [ignored, Ignored {}] { expect reading_of(kept, names) == reading_of(page, names) }
}

test "an abridged page can be read with other names" {
  page = Markup.of("""
    <div id=top><nav><a class=promo href=/>Home</a></nav></div>
    <h1>Fair <b class=promo>Buy!</b></h1><div id=sidebar>Issue 412<p class=promo>Buy!</p></div>
    """)

  choices = [Ignored {}, Ignored { names: ["promo"] }, Ignored { names: ["top", "sidebar"] }]
  (kept, names) = (Abridged.of(page, choices[each(0..3)]).markup(), choices[each(0..3)])
  expect reading_of(kept, names) == reading_of(page, names)
}

test "an ignored part reads the same if it's outside a <main>, or has one" {
  page = Markup.of(
    each(
      "<main><h2></main><a id=promo></h2></a><main>Jam",
      "Tea<s id=promo><main></main></s>Jam",
      "Tea<p id=promo></p>Jam<b id=promo><main></main></b>",
    )
  )

  ignored = Ignored { names: ["promo"] }
  expect reading_of(Abridged.of(page, ignored).markup(), ignored) == reading_of(page, ignored)
}

test "an abridged page has no words or links that are never contents" {
  page = Markup.of("<!-- A --><script>B</script><nav><a id=c href=d>E</a></nav><p style=f>G")
  expect Abridged.of(page, Ignored {}) == Abridged {
    steps: [
      :start("script", []),
      :end("script"),
      :start("nav", []),
      :end("nav"),
      :start("p", []),
      :text("G"),
    ],
    parts: [],
  }
}
