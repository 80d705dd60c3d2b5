import ./markdown { read }

test "front matter's dates are kept apart from its contents" {
  page = read("""
    +++
    title = "Y Ffair"
    date = 2026-05-03
    last_modified_at = 2026-06-01
    image = "ffair.JPG"
    redirect_to = "/en/fair"
    +++
    """)

  expect page == Document {
    settings: [:detail("title: Y Ffair"), :picture("ffair.JPG", is_struck: false)],
    redirect: "/en/fair",
    date: "2026-05-03",
  }
}

test "a setting is shown on one line, as it's written" {
  page = read("""
    ---
    summary: >  # A note
      Open 9-5 on Monday,
      from 9:30
    hours:
      - Shut 1-2
        and at 4:30
    ---
    """)

  expect page.settings == [
    :detail("summary: Open 9-5 on Monday, from 9:30"),
    :detail("hours:"),
    :detail("- Shut 1-2 and at 4:30"),
  ]
}

const setting_pieces = [
  "a:",
  "a =",
  "- ",
  " ",
  "\n",
  "\n  ",
  "#",
  "\"",
  "'",
  "\\",
  "[",
  "]",
  "\{",
  ",",
  ">",
  "&",
  "ŵ",
  "updated: 2026-05-03",
]

test "no stray mark in front matter hides the next setting" (pieces: List<u8>, is_toml: Bool) {
  stray = pieces.map(at => setting_pieces[Int(at) % setting_pieces.size]).join("")
  (fence, sign) = if is_toml { ("+++", " =") } else { ("---", ":") }
  page = read("{fence}\n{stray}\ntitle{sign} End\n{fence}")

  // Only TOML's triple quotes can take it into their value.
  expect page.settings.last() == :detail("title: End")
    or (is_toml and (stray.contains("'".repeat(3)) or stray.contains("\"\"\"")))
}
