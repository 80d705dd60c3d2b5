// Keeps new names from counting as a change. They give each page another digest, so before a survey
// compares anything, the records are made to know each version by the one that it would have now.
import ./addresses { Place }
import ./contents
import ./document { Document }
import ./history { Digest, NewDigests }
import ./ignoring { Ignored }
import ./needs
import ./pairing { NewDigestsByPage, PagePath }
import ./records { Records }
import ./sides { Side }
import ./site { Site }
import ./texts { Key }

// What a page comes to with some names. `words` covers its stamps too, so wrapping can't change it.
pub data Fingerprint { digest: Digest, words: Digest }

pub fn Fingerprint.of(take parsed: Document, ignored: Ignored) -> Fingerprint {
  (page, mark) = (contents.of(parsed), ignored.mark())
  digest = contents.digest(page)
  Fingerprint { digest: digest + mark, words: (page.digest_with_stamps else digest) + mark }
}

// A page of the site, with its present digest and its fingerprints with other names.
pub data Alias { digest: Digest, fingerprints: List<Fingerprint> }

pub type Rereading {
  pub readonly records: read Records,
  pub readonly ignored: Ignored,
  outdated: List<Key>,     // the versions whose digests were made with other names
  earlier: List<Ignored>,  // and those names
}

// Without `given`, the names stay as they were.
pub fn Rereading.new(records: Records, given: Ignored?) -> Rereading {
  ignored = given else records.ignored
  mark = ignored.mark()
  others = (records.ignored_earlier + [records.ignored]).filter(names => names.mark() != mark)
  var outdated = List<Key>(), marks = Set<Text>()
  if not others.is_empty() {
    for digest, pages in needs.of(records).by_digest {
      if ignoring.mark_of(digest) == mark { continue }
      marks.add(ignoring.mark_of(digest))
      for page in pages { outdated.push(Key { digest, page }) }
    }
  }

  Rereading { records, ignored, outdated, earlier: others.filter(names => marks.has(names.mark())) }
}

// Returns none if the page is as it was last surveyed, or no digest is out of date.
pub fn Rereading.alias_of(self, page: Place, digest: Digest, source: contents.Source) -> Alias? {
  if @outdated.is_empty() or @last_digest(page) == digest { return none }
  Alias { digest, fingerprints: @earlier.map(names => Fingerprint.of(source.parse(names), names)) }
}

fn Rereading.last_digest(self, page: Place) -> read Digest? {
  @records.last_survey.on(page.side).digests.get(page.path)
}

// Returns the new digests of the versions that the site has now.
pub fn Rereading.find(self, aliases: Map<Place, Alias>) -> NewDigestsByPage {
  // A version may have moved to any page that didn't have it before.
  var arrived = Map<(Side, Digest), Digest>()
  for page, alias in aliases {
    for print in alias.fingerprints {
      if @last_digest(page) != print.digest { arrived[(page.side, print.digest)] = alias.digest }
    }
  }

  var new = sides.both(_ => Map<PagePath, NewDigests>())
  for key in @outdated {
    digest =
      aliases.get(key.page).map(alias => alias.digest_if_same(@fingerprint_of(key))) else none
    if (digest else arrived.get((key.page.side, key.digest))) is some(found) {
      new.on(key.page.side).get_or_insert(key.page.path, NewDigests {}).by_old[key.digest] = found
    }
  }

  new
}

// The records only have the words of the version that was last surveyed.
fn Rereading.fingerprint_of(self, key: Key) -> Fingerprint {
  words = @records.last_survey.on(key.page.side).digests_with_stamps.get(key.page.path)
  is_last = @last_digest(key.page) == key.digest
  Fingerprint {
    digest: key.digest,
    words: if is_last { words else key.digest } else { key.digest },
  }
}

fn Alias.digest_if_same(self, version: Fingerprint) -> Digest? {
  is_same = @fingerprints.any(own => own.digest == version.digest or own.words == version.words)
  if is_same { @digest } else { none }
}

// Returns the records for the survey to start from.
pub fn Rereading.follow(self, new: NewDigestsByPage) -> Records {
  var next = Records { ..@records, ignored: @ignored, ignored_earlier: @earlier }
  next.pairing.reread(new)
  for _, edit pair in next.parted.pairs { pair = pair.reread(new) }
  next.leads.reread(new, next.last_survey)
  for side in Side.all {
    for path, edit digest in next.last_survey.on(side).digests {
      if new.on(side).get(path) is some(own) { digest = own.of(digest) }
    }
  }

  next
}
