// What's remembered from one survey to the next, and the one place where it's saved.
import io
import json { Json }
import system
import ./addresses { Place }
import ./digests { Digest, Fingerprint }
import ./history { History }
import ./ignoring { Ignored }
import ./leads { Leads }
import ./masking { Masked }
import ./needs
import ./older/before_v3
import ./older/before_v5
import ./pairing { PagePath, Pair, Pairing, Snapshot }
import ./parted { Parted }
import ./sides { Both, Side }
import ./texts { Key }

// A new field that holds pages' paths or digests has to be added to revisions.stet and needs.stet.
pub data Records {
  trees: Both<Text>,
  last_survey: Both<Snapshot>,
  pairing: Pairing,
  parted: Parted = Parted {},
  leads: Leads = Leads {},
  ignored: Ignored = Ignored {},
  ignored_earlier: List<Ignored> = [],  // other names that some of the digests were made with
  masked: Masked = Masked {},  // the pairs with a stand-in, as they'd be if the names are a mistake

  // Both of these are false once the records are up to date. See older/releases.stet.
  is_before_v8: Bool = false,         // a release before v8 made the last survey
  has_flagged_digests: Bool = false,  // a later survey left some digests as that one made them
}

pub fn Records.new(take trees: Both<Text>) -> Records {
  Records { trees, last_survey: sides.both(_ => Snapshot {}), pairing: Pairing.new() }
}

// Pages that have never been a pair count as in step at the last survey, if it saw them both.
pub fn Records.surveyed_history(self, pages: Both<PagePath>) -> History? {
  if @pairing.get(pages) is some(pair) { return pair.history }
  if @parted.pairs.get(pages) is some(pair) { return pair.history }
  left = try @last_survey.left.digests.get(pages.left)
  right = try @last_survey.right.digests.get(pages.right)
  History.in_step(Both { left, right })
}

pub fn Records.surveyed_digest(self, page: Place) -> read Digest? {
  @last_survey.on(page.side).digests.get(page.path)
}

// Returns none unless the last survey saw this version, since no other's full digest is kept.
pub fn Records.surveyed_fingerprint(self, version: Key) -> Fingerprint? {
  if @surveyed_digest(version.page) != version.digest { return none }
  @last_survey.on(version.page.side).fingerprint(version.page.path)
}

// The layout of records.json. Each default is for the releases that didn't save that field, which
// older/releases.stet lists.
data Saved {
  trees: Both<Text>,
  pairs: List<Pair>,
  rejected: List<Both<PagePath>>,
  last_survey: Both<Snapshot>,
  parted: Parted = Parted {},
  leads: Leads? = none,  // since v5
  ignored: Ignored = Ignored {},
  ignored_earlier: List<Ignored> = [],
  masked: Masked = Masked {},
  is_before_v8: Bool = true,
  has_flagged_digests: Bool = false,

  // These aren't a `version`, since a type with an earlier one can't be proved to read back.
  knows_translations: Bool = false,  // since v3
  knows_changes: Bool = false,       // since v5
}

Saved is Json {
  is_saved = true
  is_before_v8 as "has_older_rules"
  has_flagged_digests as "has_older_markdown"
}

pub data Damaged { reason: Text }

// A survey does sums with these numbers, and never saves ones that would overflow.
pub fn Records.check_counts(self) {
  has_negative =
    Side.all.any(side => @last_survey.on(side).short_pages.any((_, words) => words < 0))
  if has_negative or @leads.next_survey == Int.max_value() {
    fail Damaged { reason: "a count is out of range" }
  }
}

// Whether these are just the pairs and rejections of `pairing`, with no pair twice.
spec fn Saved.lists(self, pairing: Pairing) -> Bool {
  (every pair in @pairs { pairing.by_left.get(pair.pages.left) == pair })
    and (every _, pair in pairing.by_left { @pairs.has(pair) })
    and (every i, pair in @pairs {
      every j in 0..i { @pairs[j].pages.left != pair.pages.left }
    })
    and (every pages in @rejected { pairing.rejected.has(pages) })
    and (every pages in pairing.rejected { @rejected.has(pages) })
}

// The entries are sorted, so that the file changes little if it's kept under version control.
fn Saved.of(records: Records) -> Saved {
  claim result.lists(records.pairing)

  Saved {
    trees: records.trees,
    pairs: records.pairing.sorted_pairs(),
    rejected: records.pairing.rejected.keys().sorted_by(pages => (pages.left[..], pages.right[..])),
    last_survey: records.last_survey,
    parted: records.parted,
    leads: records.leads,
    ignored: records.ignored,
    ignored_earlier: records.ignored_earlier,
    masked: records.masked,
    is_before_v8: records.is_before_v8,
    has_flagged_digests: records.has_flagged_digests,
    knows_translations: true,
    knows_changes: true,
  }
}

fn Saved.pairing(self) -> Pairing {
  claim if succeeds { @lists(result) }
  claim every original: Pairing {
    if @lists(original) { succeeds }
  }

  var pairing = Pairing.new()
  for at, pages in @rejected {
    invariant pairing.by_left.is_empty()
    invariant every other: Both<PagePath> {
      pairing.rejected.has(other) == @rejected[..at].has(other)
    }

    pairing.reject(pages)
  }

  for at, pair in @pairs {
    invariant every other: Both<PagePath> { pairing.rejected.has(other) == @rejected.has(other) }
    invariant every i in 0..at { pairing.by_left.get(@pairs[i].pages.left) == @pairs[i] }
    invariant every _, added in pairing.by_left { @pairs[..at].has(added) }
    invariant every i in 0..at {
      every j in 0..i { @pairs[j].pages.left != @pairs[i].pages.left }
    }

    if not pairing.add(pair) {
      fail Damaged { reason: "the pair for {pair.pages.left} conflicts with another entry" }
    }
  }

  pairing
}

spec fn Saved.describes(self, records: Records) -> Bool {
  opaque
  @knows_translations
    and @knows_changes
    and @trees == records.trees
    and @last_survey == records.last_survey
    and @parted == records.parted
    and @leads == records.leads
    and @ignored == records.ignored
    and @ignored_earlier == records.ignored_earlier
    and @masked == records.masked
    and @is_before_v8 == records.is_before_v8
    and @has_flagged_digests == records.has_flagged_digests
    and @lists(records.pairing)
}

// Whether these bytes are a records file with just these records in it.
spec fn holds(bytes: [u8], records: Records) -> Bool {
  text = json.unmarked(bytes)
  is_utf8(text) and any saved: Saved {
    json.means_as_saved(text, saved) and saved.describes(records)
  }
}

fn encode(records: Records) -> Text {
  claim holds(result, records)

  json.pretty(json.encode(Saved.of(records))) + "\n"
}

fn decode(bytes: [u8]) -> Records {
  claim every records: Records {
    if holds(bytes, records) { succeeds and result.is_same(records) }
  }

  saved = json.decode_saved<Saved>(bytes) catch e { fail Damaged { reason: "{e}" } }
  proof equals_describe_alike(saved)
  saved.into_records()
}

proof fn equals_describe_alike(saved: Saved) {
  claim every other: Saved {
    every records: Records {
      if saved == other and other.describes(records) { saved.describes(records) }
    }
  }
}

fn Saved.into_records(take self) -> Records {
  claim every records: Records {
    if (old self).describes(records) { succeeds and result.is_same(records) }
  }

  // Older records keep their decisions and waiting changes too.
  claim if succeeds {
    (every pages in old @rejected { result.pairing.rejected.has(pages) })
      and every was in old @pairs {
        result.pairing.get(was.pages) is some(pair)
          and pair.standing == was.standing
          and pair.history.ahead() == was.history.ahead()
      }
  }

  if not @knows_translations {
    for edit pair in @pairs { before_v3.recall_translation(edit pair, @last_survey) }
  }

  if not @knows_changes {
    for edit pair in @pairs { before_v5.recall_change(edit pair, @last_survey) }
    for _, edit pair in @parted.pairs { before_v5.recall_change(edit pair, @last_survey) }
  }

  pairing = @pairing()
  leads = @leads else before_v5.recall_leads(pairing, @parted)
  Records {
    trees: @trees,
    last_survey: @last_survey,
    pairing,
    parted: @parted,
    leads,
    ignored: @ignored,
    ignored_earlier: @ignored_earlier,
    masked: @masked,
    is_before_v8: @is_before_v8,
    has_flagged_digests: @has_flagged_digests,
  }
}

// They have the same pairs, with their histories, and the same rejections, names and last survey.
pub spec fn Records.is_same(self, other: Records) -> Bool {
  @trees == other.trees
    and @last_survey == other.last_survey
    and @parted == other.parted
    and @leads == other.leads
    and @ignored == other.ignored
    and @ignored_earlier == other.ignored_earlier
    and @masked == other.masked
    and @is_before_v8 == other.is_before_v8
    and @has_flagged_digests == other.has_flagged_digests
    and (every left: PagePath {
      @pairing.by_left.get(left) == other.pairing.by_left.get(left)
    })
    and every pages: Both<PagePath> {
      @pairing.rejected.has(pages) == other.pairing.rejected.has(pages)
    }
}

// Whatever is saved is loaded again.
pub proof fn reads_back(records: Records) {
  claim if encode(records) returns text { decode(text).is_same(records) }
}

fn file_in(folder: Path) -> Path { "{folder}/records.json" }

// Returns none if there has been no survey.
pub fn load(folder: Path) -> Records? {
  claim before io.read(path, _) { path == file_in(folder) }
  claim if succeeds and result is none { io.read failed io.Error { reason: :missing, .. } }
  claim every io.read(_, _) returned bytes {
    every records: Records {
      if holds(bytes, records) {
        succeeds and result is some(loaded) and loaded.is_same(records)
      }
    }
  }

  decode(io.read(file_in(folder)) catch io.Error { reason: :missing, .. } { return none })
}

fn save(folder: Path, records: Records) {
  claim before io.save(path, bytes, is_durable) {
    path == file_in(folder) and holds(bytes, records) and is_durable
  }

  claim if succeeds { io.save returned _ }

  io.save(file_in(folder), encode(records))
}

// Saves what `change` makes of the records, while other runs wait. A survey reads the trees inside
// `change`, or a slow one could save an older view of them over a newer one.
pub fn update<E>(folder: Path, change: fn(Records?) -> Records fails E) {
  // Text is only dropped once the records that don't need it are safe.
  claim before drop_text(from, needy) {
    last save(to, next) returned _ and from == to and identical(needy, next)
  }

  claim never uses texts.drop_unneeded except [drop_text]

  _lock = io.lock("{folder}/")
  next = change(load(folder))
  save(folder, next)
  drop_text(folder, next)
}

fn drop_text(folder: Path, records: Records) {
  claim before texts.drop_unneeded(from, needed) {
    last needs.of(needy) returned found
      and from == folder
      and identical(needy, records)
      and identical(needed, found)
  }

  // The command has been carried out, so its report mustn't be lost. The next one tries again.
  texts.drop_unneeded(folder, needs.of(records)) catch failure {
    reason = match failure {
      texts.Damaged(e) => e.message()
      io.Error(e) => "{e}"
    }

    Log.line(
      "twinpages: couldn't drop the text that's no longer needed: {system.unquoted_line(reason)}"
    )
  }
}
