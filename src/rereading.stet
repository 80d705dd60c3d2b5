// Keeps new names to ignore from counting as a change. They give each page another digest, so this
// finds the one that each version in the records would have now.
import ./addresses { Addresses, Place }
import ./contents { Contents, Source }
import ./digests { Digest, Fingerprint }
import ./ignoring { Ignored }
import ./masking { Masked, NameChange }
import ./needs
import ./pairing { PagePath }
import ./records { Records }
import ./renewal { Alias, Renewal }
import ./sides { Both, Side }
import ./site { Site }
import ./stand_ins { StandIns }
import ./texts { Entry, Key }
import ./versions { Version }

fn fingerprint_with(ignored: Ignored, source: Source) -> Fingerprint {
  contents.fingerprint(contents.of(source.parse(ignored)), ignored.mark())
}

pub type Rereading {
  pub readonly records: read Records,
  pub readonly ignored: Ignored,
  outdated: List<Key>,                  // the versions whose digests were made with other names
  pub readonly earlier: List<Ignored>,  // and those names
  either: Ignored?,                     // the old names and the new, if this survey changes them
  pub readonly masked: Masked,          // the pairs that the old ones may have masked
  masked_pages: Set<Place>,             // and their pages, if it changes them
}

// The names stay as they were, and every digest was made with them.
pub spec fn Rereading.is_idle(self) -> Bool {
  @ignored == @records.ignored
    and @records.ignored_earlier.is_empty()
    and @earlier.is_empty()
    and @outdated.is_empty()
    and @either is none
    and identical(@masked, @records.masked)
}

// Without `given`, the names stay as they were. It leaves alone the versions that `is_upgraded`
// picks.
pub fn Rereading.new(records: Records, given: Ignored?, is_upgraded: fn(Key) -> Bool) -> Rereading {
  claim identical(result.records, records) and result.ignored == (given else records.ignored)
  claim if given is none and records.ignored_earlier.is_empty() { result.is_idle() }

  ignored = given else records.ignored
  mark = ignored.mark()
  others = (records.ignored_earlier + [records.ignored]).filter(names => names.mark() != mark)
  var outdated = List<Key>(), marks = Set<Text>()
  if not others.is_empty() {
    for digest, pages in needs.of(records).by_digest {
      if digests.mark_of(digest) == mark { continue }
      marks.add(digests.mark_of(digest))
      for page in pages {
        key = Key { digest, page }
        if not is_upgraded(key) { outdated.push(key) }
      }
    }
  }

  earlier = others.filter(names => marks.has(names.mark()))
  either = if records.ignored.mark() == mark { none } else { some(records.ignored.plus(ignored)) }
  var masked = copy records.masked, masked_pages = Set<Place>()
  if either is not none {
    masked = masking.as_last_surveyed(records)
    for pages, _ in masked.pairs {
      for side in Side.all { masked_pages.add(Place { side, path: pages.on(side) }) }
    }
  }

  Rereading { records, ignored, outdated, earlier, either, masked, masked_pages }
}

pub fn Rereading.adds_name(self) -> Bool {
  @ignored.names.any(name => not @records.ignored.names.has(name))
}

// Returns none if the page is as it was last surveyed, or no digest is out of date. The reading is
// its contents with the old names, if they may have masked its pair.
pub fn Rereading.alias_of(self, page: Place, digest: Digest, source: Source) -> Alias<Contents>? {
  if @outdated.is_empty() or @records.surveyed_digest(page) == digest { return none }
  var tried = copy @earlier
  if @either is some(names) { tried.push_unique(names) }
  Alias {
    digest,
    fingerprints: tried.map(names => fingerprint_with(names, source)),
    reading: if @masked_pages.has(page) {
      contents.of(source.parse(@records.ignored))
    } else {
      none
    },
  }
}

// A version is looked for in the site, and then in the text that's kept in `folder`. One that's in
// neither stays out of date, and later surveys look for it in the pages that have changed.
pub fn Rereading.find(self, aliases: Map<Place, Alias<Contents>>, folder: Path) -> Renewal {
  claim if succeeds and @is_idle() { result.is_empty() }

  // A version may have moved to any page that didn't have it before.
  var arrived = Map<(Side, Digest), Digest>()
  for page, alias in aliases {
    for print in alias.fingerprints {
      if @records.surveyed_digest(page) != print.digest {
        arrived[(page.side, print.digest)] = alias.digest
      }
    }
  }

  var found = Renewal {}, absent = List<Key>()
  for key in @outdated {
    version = @records.surveyed_fingerprint(key) else Fingerprint { digest: key.digest }
    if aliases.get(key.page) is some(own) and own.matches(version) {
      found.add(key, own.digest)
    } else if arrived.get((key.page.side, key.digest)) is some(digest) {
      found.add(key, digest)
    } else {
      absent.push(key)
    }
  }

  either = @either else return found
  results = renewal.judge_kept(folder, absent, (key, kept) => {
    (digest, entry) = try @reread(key, kept, aliases.get(key.page), either)
    (copy key, digest, entry)
  })

  for (key, digest, entry) in take results {
    found.add(key, digest)
    if take entry is some(text) { found.entries.push(text) }
  }

  found
}

// Returns the new digest of a version, and its text unless the page has that now.
fn Rereading.reread(
  self,
  key: Key,
  kept: read Version?,
  alias: read Alias<Contents>?,
  either: Ignored,
) -> (Digest, Entry?)? {
  var digest = digests.remade(key.digest, @ignored.mark())
  if kept is some(version) and version.html is some(page) {
    source = Source.html(page.markup())

    // An edit doesn't count if either the old names or the new ones leave it out.
    if alias is some(own) and own.matches(fingerprint_with(either, source)) {
      return (own.digest, none)
    }

    digest = fingerprint_with(@ignored, source).digest
  } else if contents.format_of(key.page.path) != :markdown {
    return none
  }

  (digest, kept.map(version => Entry.new(Key { digest, page: key.page }, version)))
}

// Returns the pairs that only the old names kept from being translations.
pub fn Rereading.find_mistakes(
  self,
  aliases: Map<Place, Alias<Contents>>,
  site: Site,
  around: Addresses,
  folder: Path,
) -> Set<Both<PagePath>> {
  claim if succeeds and @is_idle() { result.is_empty() }

  if @either is none or @masked_pages.is_empty() { return Set() }
  judge = StandIns.find(site)
  NameChange {
    masked: @masked,
    old_names: @records.ignored,
    new_names: @ignored,
    judge,
    around,
  }.find_mistakes(folder, page => copy (try aliases.get(page)).reading)
}
