// Follows a link on the page cy/newyddion/ffair.md.
fn followed(address: Str) -> Text? {
  names = Both<Text> { left: "cy", right: "en" }
  pages = Both<List<PagePath>> {
    left: ["index.md", "newyddion/ffair.md", "newyddion/dw\u{302}r.md", "a.html", "a.md"],
    right: ["index.html", "news/index.html", "news/fair.html"],
  }

  from = Place { side: :left, path: "newyddion/ffair.md" }
  target = try Addresses.new(names, pages, Map()).page(from, address)
  "{names.on(target.side)}/{pages.on(target.side)[target.page]}"
}

test followed {
  "../"                                => "cy/index.md"
  "./ffair.html?x=1#top"               => "cy/newyddion/ffair.md"
  "d%C5%B5r"                           => "cy/newyddion/dw\u{302}r.md"
  "../a.html"                          => "cy/a.html"
  "../a.md"                            => "cy/a.md"
  "../../en/news/fair.md"              => "en/news/fair.html"
  "/en/"                               => "en/index.html"
  "/paper/en/news"                     => "en/news/index.html"
  "/newyddion/ffair/"                  => "cy/newyddion/ffair.md"
  "https://paper.example/en/news/fair" => "en/news/fair.html"
  "https://en.paper.example/news/fair" => "en/news/fair.html"
  "https://other.example/"             => none
  "https://other.example/en/"          => none
  "/english/news/fair"                 => none
  "mailto:a"                           => none
  "#top"                               => none
  ""                                   => none
  "%zz/../../../../.."                 => none
}
