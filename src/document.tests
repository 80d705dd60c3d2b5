fn texts(source: Str) -> Text { from_html(source).blocks.map(block => block.text).join("|") }

test texts {
  "<h1>Ffair</h1><p>Dydd\n  <b>Sad</b>wrn<br>am 2"           => "Ffair|Dydd\nSadwrn\nam 2"
  "<ul><li>un<li>dau</ul><td>1<td>2"                         => "un|dau|1|2"
  "<nav>Menu</nav><p>Text<footer>2027</footer>"              => "Text"
  "<article>Text<footer>By Ann</footer></article>"           => "Text|By Ann"
  "<div>Banner</div><main>Text<nav>Next</nav></main>Adverts" => "Text"
  "<script>x = 1</script><style>p</style><!-- draft -->Text" => "Text"
  "<nav>Menu<p>The menu was never closed"                    => "Menu|The menu was never closed"
  "dw\u{302}r&nbsp;&amp; t&acirc;n"                          => "dŵr & tân"
}

test "a page's headings, pictures and links are found" {
  page = from_html("""
    <title>The fair</title><link rel=alternate hreflang=cy href=/cy/ffair>
    <link rel=stylesheet href=site.css><meta http-equiv=Refresh content="5; URL='/new'">
    <nav><a href=/><img src=logo.png></a></nav>
    <h2><div>The fair</div></h2><img src=fair.jpg alt="A stall">
    <p>See <a href=map.html>the map</a>.<iframe src=film></iframe>
    """)

  expect page == Document {
    blocks: [
      Block { text: "The fair", heading_level: 2, unlinked_text: "The fair" },
      Block { text: "See the map.", unlinked_text: "See .", is_in_paragraph: true },
    ],
    extras: [:detail("The fair"), :detail("A stall"), :picture("fair.jpg", is_struck: false)],
    links: ["map.html", "film"],
    outer_links: ["/cy/ffair", "/"],
    redirect: "/new",
  }
}

test "an empty heading doesn't make a heading of what follows" {
  expect from_html("<h1></h1><p>Text").blocks[0].heading_level is none
}

fn without_promo(source: Str) -> Document {
  from_markup(Markup.of(source), Ignored { names: ["promo"] })
}

fn texts_without_promo(source: Str) -> Text {
  without_promo(source).blocks.map(block => block.text).join("|")
}

test texts_without_promo {
  "A<div id=promo><div>B</div>C</div>D"                     => "A|D"
  "<p class='box\tpromo'>A</p><P CLASS=promo>B</P>C"        => "C"
  "<p class=promotion>A</p><p id=Promo>B</p>"               => "A|B"
  "<p id='box promo'>A</p><promo>B</promo>"                 => "A|B"
  "<p>A <span class=promo>B<div>C</div></span> D"           => "A D"
  "<div id=promo><p class=promo>A</p>B</div>C"              => "C"
  "<html id=promo><body id=promo>A</body></html>"           => "A"
  "<main id=promo>A<p id=promo>B</p></main>"                => "A"
  "<div id=promo>A<div>B</div>C"                            => "A|B|C"
  "<p id=promo>A<p>B</p><ul><li id=promo>C<li>D</li></ul>"  => "A|B|C|D"
  "<div><section><div id=promo>A</section>B</div>"          => "A|B"
  "<div id=promo><ul><li><div>A</ul></div>B"                => "B"
  "<p><b>A<div id=promo>B</b></p>C</div>D"                  => "A|D"
  "<div><div id=promo />A</div><div id=promo><div/></div>B" => "A|B"
  "<div id=promo><script>'</div>'</script>A</div>B"         => "B"
}

test "a picture has no end tag, so it's only ignored inside another element" {
  expect without_promo("<img id=promo src=a></img><b id=promo><img src=b></b>").extras
    == [:picture("a", is_struck: false)]
}

test "an ignored part's links are kept as a menu's are" {
  page = without_promo("<div id=promo><a href=/cy/>Cymraeg</a></div>")
  expect page == Document { outer_links: ["/cy/"] }
}

test "nothing that's put in an ignored part changes the page" {
  element = each("div", "span", "section", "table", "del")
  around = each(
    "<nav>Menu</nav>A * B<footer>2027</footer>",
    "<h1>A * B</h1>",
    "<a href=a>A * B</a>",
    "<s>A * B</s>",
    "<main>A * B</main>",
  )

  inside = each(
    "Words<img src=a alt=B><iframe src=c></iframe>",
    "<h2>C</h2><a>D</a><s>E</s><s><table><tr><td>F</table>",
    "<main>C</main><title>D</title><meta http-equiv=refresh content='0;url=/'>",
    "<nav><footer><article><svg><title>C</title>",
  )

  pages = ["", inside].map(text => around.replace("*", "<{element} id=promo>{text}</{element}>"))
  expect without_promo(pages[0]) == without_promo(pages[1])
}
