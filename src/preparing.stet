// Gets the records ready for a survey, whose pages may be read in another way than the last one's
// were. That happens in two cases: the names to ignore are new (rereading.stet), or the records are
// an earlier release's (older/before_v8.stet). Otherwise all of this does nothing.
import ./addresses { Place }
import ./contents { Contents, Source }
import ./digests { Digest }
import ./ignoring { Ignored }
import ./masking
import ./older/before_v8 { Upgrade }
import ./older/before_v8_markdown { Readings }
import ./pairing { PagePath }
import ./records { Records }
import ./renewal { Alias, Renewal }
import ./rereading { Rereading }
import ./sides { Both, Side }
import ./site { Site }
import ./stand_ins { StandIns }

pub type Preparation {
  pub readonly records: read Records,
  pub readonly names: Rereading,
  upgrade: Upgrade,
}
  claim identical(@names.records, @records)

// Every digest was made with the records' present names, and by this release's rules.
pub spec fn is_up_to_date(records: Records) -> Bool {
  records.ignored_earlier.is_empty()
    and not records.is_before_v8
    and not records.has_flagged_digests
}

// And the names stay as they were.
pub spec fn Preparation.is_idle(self) -> Bool {
  is_up_to_date(@records) and @names.is_idle() and @upgrade.versions.is_empty()
}

// Without `given`, the names stay as they were.
pub fn Preparation.new(records: Records, given: Ignored?) -> Preparation {
  claim identical(result.records, records) and result.names.ignored == (given else records.ignored)
  claim if given is none and is_up_to_date(records) { result.is_idle() }

  names = Rereading.new(records, given, key => before_v8.has_formatting(records, key))
  Preparation { records, names, upgrade: Upgrade.new(records) }
}

// What one page comes to in each of those cases, if it's needed.
pub data PageAliases { for_names: Alias<Contents>?, for_upgrade: Alias<Readings>? }

pub fn Preparation.aliases_of(self, page: Place, digest: Digest, source: Source) -> PageAliases {
  PageAliases {
    for_names: @names.alias_of(page, digest, source),
    for_upgrade: @upgrade.alias_of(page, digest, source),
  }
}

// Those of the whole site.
pub data Aliases {
  for_names: Map<Place, Alias<Contents>> = Map(),
  for_upgrade: Map<Place, Alias<Readings>> = Map(),
}

pub fn Aliases.add(edit self, page: Place, take own: PageAliases) {
  PageAliases { for_names, for_upgrade } = take own
  if take for_names is some(alias) { @for_names[page] = alias }
  if take for_upgrade is some(alias) { @for_upgrade[page] = alias }
}

// Finds the new digests, in the site or in the text that's kept in `folder`.
pub fn Preparation.find(self, aliases: Aliases, folder: Path) -> Renewal {
  claim if succeeds and @is_idle() { result.is_empty() }

  var found = @names.find(aliases.for_names, folder)
  @upgrade.find(edit found, aliases.for_upgrade, @names.ignored.mark(), folder)
  found
}

// Returns the records for the survey to start from.
pub fn Preparation.follow(
  self,
  found: Renewal,
  mistaken: Set<Both<PagePath>>,
  site: Site,
) -> Records {
  spec before = @records.pairing
  claim result.ignored == @names.ignored and result.trees == @records.trees
  claim result.pairing.keeps_decisions(before)

  // New names make no pair and part none. They clear no waiting change, and put no page ahead
  // unless the old ones had masked its pair.
  claim every left, _ in result.pairing.by_left { before.by_left.has(left) }
  claim every left, was in before.by_left {
    result.pairing.by_left.get(left) is some(pair)
      and pair.pages == was.pages
      and pair.standing == was.standing
      and (pair.history.survives_rereading(was.history)
        or (mistaken.has(was.pages) and not was.history.has_waiting_change()))
  }

  // With the same names and no new digests, every pair is just as it was.
  claim if @names.ignored == @records.ignored
      and not @records.is_before_v8
      and mistaken.is_empty()
      and found.is_empty() {
    result.pairing.keeps_pairs(before)
  }

  claim if @is_idle() and mistaken.is_empty() and found.is_empty() { result.is_same(@records) }

  var next = Records {
    ..@records,
    ignored: @names.ignored,
    ignored_earlier: @names.earlier,
    masked: @names.masked,
    has_flagged_digests: found.has_flagged_digests,
  }

  if not (found.new.left.is_empty() and found.new.right.is_empty()) {
    renewal.apply(edit next, found.new)
  }

  prove every left, was in before.by_left {
    next.pairing.by_left.get(left) is some(pair)
      and pair.pages == was.pages
      and pair.standing == was.standing
      and pair.history.survives_rereading(was.history)
      and pair.history.waiting?.side == was.history.waiting?.side
  }

  if not mistaken.is_empty() { masking.lift(edit next, mistaken) }

  prove every left, was in before.by_left {
    next.pairing.by_left.get(left) is some(pair)
      and pair.pages == was.pages
      and pair.standing == was.standing
      and (pair.history.survives_rereading(was.history)
        or (mistaken.has(was.pages) and not was.history.has_waiting_change()))
  }

  // A sidebar can make a copy or a stub pass for a translation. Its first real one mustn't then put
  // the original behind.
  if @names.adds_name() or before_v8.may_have_missed_copies(@records) {
    judge = StandIns.find(site)
    next.pairing.forget_translations(pair => {
      Side.all.all(
        side => site.on(side).page(pair.pages.on(side))?.digest == pair.history.seen.on(side)
      ) and judge.is_untranslated(pair.pages)
    })
  }

  next
}
