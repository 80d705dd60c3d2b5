// Releases before v8 differ from today's in three ways that the next survey has to allow for. They
// took a copy under a note for a translation, and didn't say which pairs were guesses. They also
// took Markdown's formatting for contents, and so gave some pages other digests.
import ../addresses { Place }
import ../contents { Source }
import ../digests { Digest, hash_of, is_flagged }
import ../needs
import ../pairing { Pair }
import ../records { Records }
import ../renewal { Alias, Renewal }
import ../sides { Side }
import ../texts { Entry, Key }
import ./before_v8_markdown { Readings }

// Whether a pair that the records have as a translation may have a copy under a note.
pub fn may_have_missed_copies(records: Records) -> Bool { records.is_before_v8 }

// Whether the pair may be a guess, though the records don't say so.
pub fn may_have_missed_guess(records: Records, pair: Pair) -> Bool {
  records.is_before_v8 and pair.history.translated is none
}

// Whether this version's digest and text were made when Markdown's formatting was contents.
pub fn has_formatting(records: Records, key: Key) -> Bool {
  is_flagged(key.digest)
    or (records.is_before_v8 and contents.format_of(key.page.path) == :markdown)
}

// Keeps those digests from counting as a change. Each such version that a survey can find in the
// site gets its present digest. Any other is flagged, and later surveys look for it in the pages
// that change. `versions` has them all, for each page.
pub data Upgrade { records: read Records, versions: Map<Place, List<Digest>> = Map() }

pub fn Upgrade.new(records: Records) -> Upgrade {
  claim if not records.is_before_v8 and not records.has_flagged_digests {
    result.versions.is_empty()
  }

  var upgrade = Upgrade { records }
  if not records.is_before_v8 and not records.has_flagged_digests { return upgrade }
  for digest, pages in needs.of(records).by_digest {
    for page in pages {
      if has_formatting(records, Key { digest, page }) {
        upgrade.versions.get_or_insert(page, []).push(digest)
      }
    }
  }

  upgrade
}

// Returns none if the page is no Markdown, or can't have become an older version. The alias has a
// reading if the page is none of its own versions, but may be one that has been formatted afresh.
pub fn Upgrade.alias_of(self, page: Place, digest: Digest, source: Source) -> Alias<Readings>? {
  if @versions.is_empty() { return none }
  is_unchanged = @records.surveyed_digest(page) is some(last) and hash_of(last) == hash_of(digest)
  if is_unchanged and not @records.is_before_v8 { return none }

  parsed = try before_v8_markdown.parse(source)
  older = contents.fingerprint(contents.of(parsed), mark: "")
  is_unknown =
    @versions.get(page) is some(own) and not own.any(known => hash_of(known) == older.digest)
  Alias {
    digest,
    fingerprints: [older],
    reading: if is_unknown { Readings.of(parsed, source) } else { none },
  }
}

// Adds the new digests to `found`. `mark` is for the names that this survey ignores.
pub fn Upgrade.find(
  self,
  edit found: Renewal,
  aliases: Map<Place, Alias<Readings>>,
  mark: Str,
  folder: Path,
) {
  claim if succeeds and @versions.is_empty() { identical(found, old found) }

  if @versions.is_empty() { return }
  present = @find_in_site(aliases, folder)
  var to_copy = List<Key>()
  for page, own_versions in @versions {
    latest = present.get(Key { digest: copy (@records.surveyed_digest(page) else ""), page })
    for digest in own_versions {
      key = Key { digest, page }

      // A waiting change stays, even if it was only formatting.
      if present.get(key) is some(new)
          and (new != latest or digest == @records.surveyed_digest(page)) {
        if new != digest { found.add(key, new) }
        continue
      }

      found.has_flagged_digests = true
      if flagged(digest, mark) == digest { continue }
      found.add(key, flagged(digest, mark))
      to_copy.push(key)
    }
  }

  for key, version in texts.find(folder, to_copy) {
    found.entries.push(
      Entry.new(Key { digest: flagged(key.digest, mark), page: key.page }, version)
    )
  }
}

fn flagged(digest: Digest, mark: Str) -> Digest { digests.remade(digest, mark, has_flag: true) }

// Returns the present digest of each version that's in the site, even if it has moved or has been
// formatted afresh.
fn Upgrade.find_in_site(
  self,
  aliases: Map<Place, Alias<Readings>>,
  folder: Path,
) -> Map<Key, Digest> {
  var by_hash = Map<(Side, Text), Digest>()
  for page, alias in aliases {
    for older in alias.fingerprints { by_hash[(page.side, older.digest)] = alias.digest }
  }

  var present = Map<Key, Digest>(), unsure = List<Key>()
  for page, own_versions in @versions {
    for digest in own_versions {
      key = Key { digest, page }
      own = aliases.get(page)
      if own is some(now) and @is_same(key, now) {
        present[key] = now.digest
      } else if by_hash.get((page.side, copy hash_of(digest))) is some(moved) {
        present[key] = moved
      } else if own is some(now) and now.reading is not none {
        unsure.push(key)
      }
    }
  }

  reformatted = renewal.judge_kept(folder, unsure, (key, kept) => {
    if (try aliases[key.page].reading).says_same_as(try kept) { copy key } else { none }
  })

  for key in reformatted { present[key] = aliases[key.page].digest }
  present
}

// As in any survey, the last version may have been wrapped afresh. No names affect Markdown, so
// marks are left out.
fn Upgrade.is_same(self, key: Key, now: Alias<Readings>) -> Bool {
  if @records.surveyed_fingerprint(key) is some(last) { return now.matches(last.with_mark("")) }
  now.fingerprints.any(older => older.digest == hash_of(key.digest))
}
