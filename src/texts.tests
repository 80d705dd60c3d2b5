import system { FakeDisk }

with Fs, Disk, FileInfo, FileControl = FakeDisk.new()

fn key(digest: Str, path: Str) -> Key { Key { digest, page: Place { side: :left, path } } }

fn entry(digest: Str, path: Str, link: Str) -> Entry {
  Entry.new(key(digest, path), Version { links: [link] })
}

fn found(digest: Str, path: Str) -> Text? {
  copy (try find("records", [key(digest, path)]).values().first()).links[0]
}

test "a page's own version is found, or failing that, one with its digest" {
  expect found("aa1", "a.md") is none
  keep("records", [entry("aa1", "a.md", "one"), entry("aa1", "b.md", "two")])
  keep("records", [entry("aa2", "a.md", "three"), entry("aa1", "b.md", "split")])
  expect found("aa1", "a.md") == "one" and found("aa2", "a.md") == "three"
  expect found("aa1", "b.md") == "split" and found("aa2", "moved.md") == "three"
  expect found("aa3", "a.md") is none
}

test "a page's copy is dropped if it isn't needed, unless another page has none of its own" {
  keep("records", [entry("aa1", "a.md", "one"), entry("aa1", "b.md", "two")])
  keep("records", [entry("aa2", "a.md", "three"), entry("bb1", "a.md", "four")])
  Fs.files["records/page-texts/README"] = []
  wanted = [key("aa1", "b.md"), key("aa2", "moved.md")]
  drop_unneeded("records", Needs {
    by_digest: Map.of(wanted, need => (copy need.digest, Set.of([copy need.page]))),
  })

  expect found("aa1", "a.md") == "two" and found("aa2", "moved.md") == "three"
  expect io.list_names("records/page-texts") == ["README", "aa"]
}
