import system { FakeDisk }

with Fs, Disk, FileInfo, FileControl = FakeDisk.new()

fn key(digest: Str, path: Str) -> Key { Key { digest, page: Place { side: :left, path } } }

fn entry(digest: Str, path: Str, link: Str) -> Entry {
  Entry.new(key(digest, path), Version { links: [link] })
}

fn found(digest: Str, path: Str) -> Text? {
  copy (try find("records", [key(digest, path)]).values().first()).links[0]
}

test "a page's own version is found, or failing that, one with its digest" {
  expect found("aa1", "a.md") is none
  keep("records", [entry("aa1", "a.md", "one"), entry("aa1", "b.md", "two")])
  keep("records", [entry("aa2", "a.md", "three"), entry("aa1", "b.md", "split")])
  expect found("aa1", "a.md") == "one" and found("aa2", "a.md") == "three"
  expect found("aa1", "b.md") == "split" and found("aa2", "moved.md") == "three"
  expect found("aa3", "a.md") is none
}
