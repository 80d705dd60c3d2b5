import ./sample

fn read(format: Format, source: Str) -> Version { Version.of(format, sample.parse(format, source)) }

test "a Markdown page's other contents are in its order, without any that only date it" {
  version = read(:markdown, """
    ---
    title: The fair
    date: 2026-05-03
    last_edited: 2026-05-04
    image: top.jpg
    redirect_to: /fete
    ---
    ![A stall](stall.jpg?v=20260503) [Map](map.pdf?page=2)
    """)

  expect version.links == ["/fete", "map.pdf?page=2"]
  expect version.pictures == ["top.jpg", "stall.jpg"]
  expect version.details == ["title: The fair", "A stall"]
}

test "an HTML page's other contents are in its order, without its menus" {
  version = read(:html, """
    <title>The
    fair</title><nav><a href=/><svg><title>Home</title></svg></a></nav>
    <s><img src=a.jpg alt=Cake><img></s><img src=b.jpg><iframe src=" my
    film"></iframe>
    """)

  expect version == Version {
    links: ["my film"],
    pictures: ["~~a.jpg~~", "b.jpg"],
    details: ["The fair", "Cake"],
  }
}
