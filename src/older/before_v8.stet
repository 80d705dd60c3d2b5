// Releases before v8 differ from today's in three ways that the next survey has to allow for. They
// took a copy under a note for a translation, and didn't say which pairs were guesses. They also
// took Markdown's formatting for contents, and so gave some pages other digests.
import cores
import ../addresses { Place }
import ../contents { Source }
import ../digests { Digest, Fingerprint, hash_of, is_flagged }
import ../needs
import ../pairing { Pair }
import ../records { Records }
import ../sides { Side }
import ../texts { Entry, Key }
import ./before_v8_markdown

// Whether a pair that the records have as a translation may have a copy under a note.
pub fn may_have_missed_copies(records: Records) -> Bool { records.is_before_v8 }

// Whether the pair may be a guess, though the records don't say so.
pub fn may_have_missed_guess(records: Records, pair: Pair) -> Bool {
  records.is_before_v8 and pair.history.translated is none
}

// Whether this version's digest and text were made when Markdown's formatting was contents.
pub fn has_formatting(records: Records, key: Key) -> Bool {
  is_flagged(key.digest)
    or (records.is_before_v8 and contents.format_of(key.page.path) == :markdown)
}

// Keeps those digests from counting as a change. Each such version that a survey can find in the
// site gets its present digest. Any other is flagged, and later surveys look for it in the pages
// that change. `versions` has them all, for each page.
pub data Upgrade { records: read Records, versions: Map<Place, List<Digest>> = Map() }

pub fn Upgrade.new(records: Records) -> Upgrade {
  claim if not records.is_before_v8 and not records.has_flagged_digests {
    result.versions.is_empty()
  }

  var upgrade = Upgrade { records }
  if not records.is_before_v8 and not records.has_flagged_digests { return upgrade }
  for digest, pages in needs.of(records).by_digest {
    for page in pages {
      if has_formatting(records, Key { digest, page }) {
        upgrade.versions.get_or_insert(page, []).push(digest)
      }
    }
  }

  upgrade
}

// A page of the site, with its present digest and what the older rules make of it.
pub data Lookalike {
  digest: Digest,
  older: Fingerprint,
  // if it's none of its page's versions, but may be one reformatted
  text: before_v8_markdown.Readings?,
}

// Returns none if the page is no Markdown, or can't have become an older version.
pub fn Upgrade.look_at(self, page: Place, digest: Digest, source: Source) -> Lookalike? {
  if @versions.is_empty() { return none }
  is_unchanged = @last_digest(page) is some(last) and hash_of(last) == hash_of(digest)
  if is_unchanged and not @records.is_before_v8 { return none }

  parsed = try before_v8_markdown.parse(source)
  older = contents.fingerprint(contents.of(parsed), mark: "")
  is_unknown =
    @versions.get(page) is some(own) and not own.any(known => hash_of(known) == older.digest)
  Lookalike {
    digest,
    older,
    text: if is_unknown { before_v8_markdown.Readings.of(parsed, source) } else { none },
  }
}

fn Upgrade.last_digest(self, page: Place) -> read Digest? {
  @records.last_survey.on(page.side).digests.get(page.path)
}

// `entries` has the text for the flagged digests that are new.
pub data Found {
  new: Map<Key, Digest> = Map(),
  entries: List<Entry> = [],
  has_flagged: Bool = false,
}

// `mark` is for the names that this survey ignores.
pub fn Upgrade.find(self, site: Map<Place, Lookalike>, mark: Str, folder: Path) -> Found {
  claim if succeeds and @versions.is_empty() { result.new.is_empty() and not result.has_flagged }

  if @versions.is_empty() { return Found {} }
  present = @find_in_site(site, folder)
  var found = Found {}, to_copy = List<Key>()
  for page, own_versions in @versions {
    latest = present.get(Key { digest: copy (@last_digest(page) else ""), page })
    for digest in own_versions {
      key = Key { digest, page }

      // A waiting change stays, even if it was only formatting.
      if present.get(key) is some(new) and (new != latest or digest == @last_digest(page)) {
        if new != digest { found.new[key] = new }
        continue
      }

      found.has_flagged = true
      flagged = digests.remade(digest, mark, has_flag: true)
      if flagged == digest { continue }
      found.new[key] = flagged
      to_copy.push(key)
    }
  }

  for key, version in texts.find(folder, to_copy) {
    found.entries.push(Entry.new(Key { digest: found.new[key], page: key.page }, version))
  }

  found
}

// Returns the present digest of each version that's in the site, even if it has moved or has been
// formatted afresh.
fn Upgrade.find_in_site(self, site: Map<Place, Lookalike>, folder: Path) -> Map<Key, Digest> {
  var by_hash = Map<(Side, Text), Digest>()
  for page, own in site { by_hash[(page.side, own.older.digest)] = own.digest }
  var present = Map<Key, Digest>(), unsure = List<Key>()
  for page, own_versions in @versions {
    for digest in own_versions {
      key = Key { digest, page }
      own = site.get(page)
      if own is some(now) and @is_same(key, now) {
        present[key] = now.digest
      } else if by_hash.get((page.side, copy hash_of(digest))) is some(moved) {
        present[key] = moved
      } else if own is some(now) and now.text is not none {
        unsure.push(key)
      }
    }
  }

  shelves = unsure.group_by(key => texts.shelf_for(key.digest)).values()
  reformatted = cores.map(shelves, keys => {
    kept = texts.find(folder, keys)
    keys.filter(key => {
      kept.get(key) is some(version)
        and site[key.page].text is some(now)
        and now.says_same_as(version)
    })
  })

  for keys in reformatted {
    for key in keys { present[key] = site[key.page].digest }
  }

  present
}

// As in any survey, the last version may have been wrapped afresh.
fn Upgrade.is_same(self, key: Key, now: Lookalike) -> Bool {
  last = @records.last_survey.on(key.page.side).fingerprint(key.page.path)
  now.older.digest == hash_of(key.digest)
    or (last is some(own)
      and own.digest == key.digest
      and now.older.has_same_words(own.with_mark("")))
}
