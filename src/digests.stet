// The records know each version of a page by a digest. It's saved as one text, such as
// "b3cd…4b76*/9f1c…", which only this module puts together or takes apart:
// - A hash of the contents comes first.
// - A "*" flags a hash that's still as a release before v8 made it. See older/before_v8.stet.
// - A "/" begins a mark for the names that were ignored, if there were any. So a digest that was
//   made with other names is never taken for another version's.

// Pages that say the same thing have the same digest.
pub type Digest = Text

// With no flag and no names, the hash is the whole digest.
pub fn hash_of(digest: Digest) -> Str { digest.cut('/').0.trim_suffix("*") }

pub fn is_flagged(digest: Digest) -> Bool { digest.cut('/').0.ends_with("*") }
pub fn mark_of(digest: Digest) -> Str { digest.cut('/').1 else "" }

// Returns a digest with the same hash as `digest`.
pub fn remade(digest: Digest, mark: Str, has_flag: Bool = false) -> Digest {
  flag = if has_flag { "*" } else { "" }
  if mark.is_empty() { "{hash_of(digest)}{flag}" } else { "{hash_of(digest)}{flag}/{mark}" }
}

test "a digest is saved as it always has been, and its parts are read back" {
  (mark, has_flag, saved) = each(
    ("", false, "12ef"),
    ("", true, "12ef*"),
    ("9a", false, "12ef/9a"),
    ("9a", true, "12ef*/9a"),
  )
  expect remade(each("12ef", "12ef*/77"), mark, has_flag) == saved
  expect hash_of(saved) == "12ef" and mark_of(saved) == mark and is_flagged(saved) == has_flag
}

// A version's digests. The `full` one also covers whatever only dates the page, such as its stamps,
// and the titles of its menus' icons. A version with none of those doesn't have one.
pub data Fingerprint { digest: Digest, full: Digest? = none }

// Fresh wrapping can turn words into a stamp or back, and so change the digest, but not this.
pub fn Fingerprint.has_same_words(self, other: Fingerprint) -> Bool {
  (@full else @digest) == (other.full else other.digest)
}

// Returns one with the same hashes, and no flags.
pub fn Fingerprint.with_mark(self, mark: Str) -> Fingerprint {
  Fingerprint { digest: remade(@digest, mark), full: @full.map(full => remade(full, mark)) }
}
