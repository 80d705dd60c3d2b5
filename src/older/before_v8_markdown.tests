// What `changes` shows between front matter that was kept before v8, and its later version.
fn shown(before: Str, after: Str) -> List<Text> {
  earlier = Version.of(:markdown, read("---\n{before}\n---"))
  later = Version.of(:markdown, markdown.read("---\n{after}\n---"))
  differences.in_contents(with_settings_of(later, earlier), later)
    .filter(line => line != "Elsewhere:")
}

test "no setting that's untouched is shown" {
  source = each(
    "# A note\n#draft: true\ntitle: Fair # B",
    "title: \"Fair #1\" # B",
    "summary: > # B\n  Open 9-5\n  On Monday, 9-5, from 9:30\n  # 1\ntitle: Fair",
    "summary:\n  'Open\n  now'",
    "tags: [a,b]\nmore: [\n  \"c\", # C\n  # D\n  \"d\",\n]",
    "hours:\n  - Open 9-5\n    from 9:30",
    "image: a.jpg # B\nlast_edited: 2026-05-03 # B",
  )

  expect shown(source, source) == []
}

test shown {
  "a: >\n  b\n  c d", "a: b c\n  d # e" => []
  "a: B", "a: b"                        => ["- detail: a: B", "+ detail: a: b"]
  "a: \"b #1\"", "a: b"                 => ["- detail: a: b #1", "+ detail: a: b"]
  "a: >\n  b\n  c", "a: b"              => ["- detail: c"]
  "a: |\n  # b", "a: |\n  # c"          => ["- detail: a: |", "- detail: # b", "+ detail: a: # c"]
}
