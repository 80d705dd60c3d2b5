import ./sample

// Shows each block, with its level if it's a heading.
fn blocks(source: Str) -> Text {
  read(source).blocks.map(block => "#".repeat(block.heading_level else 0) + block.text).join("|")
}

test blocks {
  "# Un #\ndau\ntri\n\n### Pedwar"             => "#Un|dau\ntri|###Pedwar"
  "Un\n===\nDau\n---\n\n---\ntri"              => "#Un|##Dau|tri"
  "- un\n  dau\n2. tri\n\n> pedwar\n> pump"    => "un\ndau|2. tri|pedwar\npump"
  "1. un\n   1. a\n2. dau\n\n   mwy\n3) tri"   => "un|a|dau|mwy|tri"
  "1. un\n\nam\n2. Dewch\n\n14. Mai"           => "un|am\n2. Dewch|14. Mai"
  "#hashtag"                                   => "#hashtag"
  "```\n# <script>\n```\nun"                   => "# <script>|un"
  "`<script>` \\[un](dau) [tri] x<y, pedwar!"  => "<script> [un](dau) [tri] x<y, pedwar!"
  "un <b>dau</b> <!-- a\n\nb --> tri"          => "un dau tri"
  "[^1]: nodyn\n\n[Ann]: I said no"            => "[^1]: nodyn|[Ann]: I said no"
  "\u{feff}---\r\ntitle: Un\r\n---\r\ndau\r\n" => "dau"
  "---\nnever closed"                          => "never closed"
}

test "pictures and links are found however they're written" {
  page = sample.read(:markdown, """
    [![Map](map.png "Title")](big_(2).html) [Two][b] [b] ![Three][] <https://four.example/>
    <img src="five.jpg">

    [B]: two.md
    [three]: <three.jpg>
    """)

  expect page.pictures == ["map.png", "three.jpg", "five.jpg"]
  expect page.links == ["big_(2).html", "two.md", "two.md", "https://four.example/"]
  expect page.details == ["Map", "Three"]
}

table Piece | text: Str {
  open      | "["
  picture   | "!["
  close     | "]"
  target    | "]("
  end       | ")"
  tick      | "`"
  slash     | "\\"
  less      | "<"
  rule      | "---"
  hash      | "# "
  line      | "\n"
  letter    | "ŵ"
}

test "no stray markup hides the text after it" (pieces: List<Piece>) {
  source = "Start\n\n{pieces.map(piece => piece.text).join("")}\n\nEnd"
  expect blocks(source).ends_with("End")
}
