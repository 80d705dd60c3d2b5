fn texts(source: Str) -> Text { from_html(source).blocks.map(block => block.text).join("|") }

test texts {
  "<h1>Ffair</h1><p>Dydd\n  <b>Sad</b>wrn<br>am 2"           => "Ffair|Dydd\nSadwrn\nam 2"
  "<ul><li>un<li>dau</ul><td>1<td>2"                         => "un|dau|1|2"
  "<nav>Menu</nav><p>Text<footer>2027</footer>"              => "Text"
  "<article>Text<footer>By Ann</footer></article>"           => "Text|By Ann"
  "<div>Banner</div><main>Text<nav>Next</nav></main>Adverts" => "Text"
  "<script>x = 1</script><style>p</style><!-- draft -->Text" => "Text"
  "<nav>Menu<p>The menu was never closed"                    => "Menu|The menu was never closed"
  "dw\u{302}r&nbsp;&amp; t&acirc;n"                          => "dŵr & tân"
}

test "a page's headings, pictures and links are found" {
  page = from_html("""
    <title>The fair</title><link rel=alternate hreflang=cy href=/cy/ffair>
    <link rel=stylesheet href=site.css><meta http-equiv=Refresh content="5; URL='/new'">
    <nav><a href=/><img src=logo.png></a></nav>
    <h2><div>The fair</div></h2><img src=fair.jpg alt="A stall">
    <p>See <a href=map.html>the map</a>.<iframe src=film></iframe>
    """)

  expect page == Document {
    blocks: [
      Block { text: "The fair", heading_level: 2, unlinked_text: "The fair" },
      Block { text: "See the map.", unlinked_text: "See ." },
    ],
    details: ["The fair", "A stall"],
    pictures: ["fair.jpg"],
    links: ["map.html", "film"],
    outer_links: ["/cy/ffair", "/"],
    redirect: "/new",
  }
}

test "an empty heading doesn't make a heading of what follows" {
  expect from_html("<h1></h1><p>Text").blocks[0].heading_level is none
}
