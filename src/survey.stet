// One survey of the site: pairs its pages, starting from what's already known.
import ./addresses { Target }
import ./changes
import ./digests { Digest }
import ./findings { Findings }
import ./guesses
import ./history { History, changed_alone }
import ./masking
import ./matching { Matcher }
import ./moves
import ./pairing { PagePath, Pair, Pairing, Snapshot, Standing }
import ./records { Records }
import ./sides { Both, Side }
import ./site { Site, has_both }
import ./stand_ins { StandIns }
import ./succession { Succession }
import ./wording
import ./wrapping

type Survey {
  site: read Site,
  earlier: read Records,
  matcher: Matcher,
  stand_ins: StandIns,
  succession: Succession,
}
  claim identical(@stand_ins.site, @site)

pub data Outcome { records: Records, findings: Findings }

// The digests of a pair's pages. One that's missing counts as unchanged.
pub spec fn contents_of(site: Site, pair: Pair) -> Both<Digest> {
  Both {
    left: site.left.page(pair.pages.left)?.digest else pair.history.seen.left,
    right: site.right.page(pair.pages.right)?.digest else pair.history.seen.right,
  }
}

// Both pages are there, and neither is a link, copy or placeholder.
pub spec fn is_translation(site: Site, pages: Both<PagePath>) -> Bool {
  has_both(site, pages) and not StandIns.find(site).is_untranslated(pages)
}

spec fn is_rewrapped(site: Site, earlier: Records, side: Side, pair: Pair) -> Bool {
  wrapping.rewrapped(earlier.last_survey.on(side), site.on(side), pair.pages.on(side)) is not none
}

spec fn is_either_rewrapped(site: Site, earlier: Records, pair: Pair) -> Bool {
  is_rewrapped(site, earlier, :left, pair) or is_rewrapped(site, earlier, :right, pair)
}

// Only the page on `side` of a sure pair differs from when they were last a translation in step.
spec fn has_left_partner(site: Site, side: Side, pair: Pair) -> Bool {
  (pair.standing == :confirmed or pair.is_matched_translation())
    and is_translation(site, pair.pages)
    and pair.history.translated is some(last)
    and changed_alone(side, last, contents_of(site, pair))
}

// Both pages are there, and each is as it was last seen or has only been wrapped afresh.
spec fn says_nothing_new(site: Site, earlier: Records, pair: Pair) -> Bool {
  contents = contents_of(site, pair)
  moves.stays(site, earlier, pair.pages)
    and (contents.left == pair.history.seen.left or is_rewrapped(site, earlier, :left, pair))
    and (contents.right == pair.history.seen.right or is_rewrapped(site, earlier, :right, pair))
}

// Every page that's listed as changed is one that `changes` shows.
spec fn Outcome.can_show_changes(self) -> Bool {
  opaque
  every change in @findings.behind {
    @records.pairing.get(change.pages) is some(pair)
      and pair.history.ahead() == change.side
      and changes.is_in_place(@records, pair)
  }
}

pub fn run(site: Site, take earlier: Records) -> Outcome {
  spec before = old earlier
  spec after = result.records.pairing
  claim result.findings.are_true_of(StandIns.find(site), after)
  claim result.can_show_changes()
  claim result.records.ignored == before.ignored

  // Editors' decisions are kept, even for pages that have moved or gone.
  claim every _, was in before.pairing.by_left {
    if was.standing == :confirmed {
      any _, pair in after.by_left {
        pair.standing == :confirmed and moves.may_become(site, before, was.pages, pair.pages)
      }
    }
  }

  claim every was in before.pairing.rejected {
    any pages in after.rejected { moves.may_become(site, before, was, pages) }
  }

  // Each translation is remembered with its waiting change, and a stand-in never takes its place.
  claim every _, pair in after.by_left {
    if is_translation(site, pair.pages) { pair.history.knows_translation() }
  }

  claim every _, was in before.pairing.by_left {
    if after.get(was.pages) is some(pair)
        and moves.stays(site, before, was.pages)
        and not is_translation(site, was.pages)
        and not is_either_rewrapped(site, before, was) {
      pair.history.translated == was.history.translated
    }
  }

  // A change to one page of a sure pair is reported, whatever has stood in for either meanwhile.
  claim every _, was in before.pairing.by_left {
    every side: Side {
      if has_left_partner(site, side, was)
          and moves.stays(site, before, was.pages)
          and not is_either_rewrapped(site, before, was) {
        result.findings.has_ahead(side, was.pages)
          and after.get(was.pages)?.history.translated == was.history.translated
      }
    }
  }

  // An edit to both pages never clears a waiting change, unless it undoes it.
  claim every _, was in before.pairing.by_left {
    every side: Side {
      if was.history.is_edited_again(side, contents_of(site, was))
          and is_translation(site, was.pages)
          and moves.stays(site, before, was.pages)
          and not is_either_rewrapped(site, before, was)
          and after.get(was.pages) is not none {
        result.findings.has_ahead(side, was.pages)
      }
    }
  }

  // If neither page says anything new, the same page is ahead as before.
  claim every _, was in before.pairing.by_left {
    if says_nothing_new(site, before, was) and after.get(was.pages) is some(pair) {
      pair.history.stands_as(was.history)
    }
  }

  moves.follow(edit earlier, site)
  spec moved = earlier
  wrapping.follow(edit earlier, site)

  // Only fresh wrapping can have touched a pair whose pages are still in place.
  prove every left, was in before.pairing.by_left {
    if moves.stays(site, before, was.pages) {
      moved.pairing.by_left.get(left) == was and every side: Side {
        wrapping.rewrapped(moved.last_survey.on(side), site.on(side), was.pages.on(side))
          == wrapping.rewrapped(before.last_survey.on(side), site.on(side), was.pages.on(side))
      }
    }
  }

  prove every left, was in before.pairing.by_left {
    if moves.stays(site, before, was.pages) and not is_either_rewrapped(site, before, was) {
      earlier.pairing.by_left.get(left) == was
    }
  }

  prove every left, was in before.pairing.by_left {
    if says_nothing_new(site, before, was) {
      earlier.pairing.by_left.get(left) is some(pair)
        and pair.pages == was.pages
        and pair.history.stands_as(was.history)
        and contents_of(site, pair) == pair.history.seen
    }
  }

  outcome = compare(site, earlier)

  // Without this step, the claim about confirmed pairs needs a far longer search.
  prove every left, was in moved.pairing.by_left {
    if was.standing == :confirmed {
      outcome.records.pairing.by_left.get(left) is some(pair)
        and pair.standing == :confirmed
        and pair.pages == was.pages
    }
  }

  prove every _, was in earlier.pairing.by_left {
    if outcome.records.pairing.get(was.pages) is some(pair) {
      (if contents_of(site, was) == was.history.seen {
        pair.history.ahead() == was.history.ahead() and pair.history.seen == was.history.seen
      })
        and every side: Side {
          if was.history.is_edited_again(side, contents_of(site, was)) {
            pair.history.ahead() == side
          }
        }
    }
  }

  // A sure pair lasts, so its changed page is ahead, and is reported.
  prove every left, was in earlier.pairing.by_left {
    if (was.standing == :confirmed or was.is_matched_translation())
        and was.history.translated is not none
        and is_translation(site, was.pages) {
      outcome.records.pairing.by_left.get(left) is some(pair) and pair.pages == was.pages
    }
  }

  prove every left, was in earlier.pairing.by_left {
    every side: Side {
      if has_left_partner(site, side, was) {
        outcome.records.pairing.by_left.get(left) is some(pair)
          and pair.pages == was.pages
          and pair.history.ahead() == side
          and pair.history.translated == was.history.translated
      }
    }
  }

  prove every _, was in earlier.pairing.by_left {
    every side: Side {
      if has_left_partner(site, side, was) {
        outcome.findings.has_ahead(side, was.pages)
          and outcome.records.pairing.get(was.pages)?.history.translated == was.history.translated
      }
    }
  }

  prove every _, was in earlier.pairing.by_left {
    every side: Side {
      if was.history.is_edited_again(side, contents_of(site, was))
          and is_translation(site, was.pages)
          and outcome.records.pairing.get(was.pages) is not none {
        outcome.findings.has_ahead(side, was.pages)
      }
    }
  }

  outcome
}

// The records have to know each page by its present path.
fn compare(site: Site, earlier: Records) -> Outcome {
  spec pairing_after = result.records.pairing
  claim result.findings.are_true_of(StandIns.find(site), pairing_after)
  claim result.can_show_changes()
  claim pairing_after.keeps_decisions(earlier.pairing) and result.records.trees == earlier.trees
  claim result.records.ignored == earlier.ignored
  claim every _, pair in pairing_after.by_left {
    if pair.history.ahead() is some(side) and is_translation(site, pair.pages) {
      result.findings.has_ahead(side, pair.pages)
    }
  }

  // A sure pair that has been a translation lasts while it's one, however its pages are rewritten.
  claim every _, was in earlier.pairing.by_left {
    if was.is_matched_translation() and is_translation(site, was.pages) {
      pairing_after.get(was.pages)?.standing == :matched
    }
  }

  claim every _, was in earlier.pairing.by_left {
    if pairing_after.get(was.pages) is some(pair) {
      pair.history.follows(was.history, contents_of(site, was))
    }
  }

  claim every _, pair in pairing_after.by_left {
    if is_translation(site, pair.pages) { pair.history.knows_translation() }
  }

  claim every _, was in earlier.pairing.by_left {
    if pairing_after.get(was.pages) is some(pair)
        and has_both(site, was.pages)
        and not is_translation(site, was.pages) {
      pair.history.translated == was.history.translated
    }
  }

  stand_ins = StandIns.find(site)
  matcher = Matcher.new(site, page => stand_ins.verdict(page, Pairing.new())?.form == :copied)
  var leads = copy earlier.leads
  leads.observe(earlier.last_survey, site)
  survey = Survey { site, earlier, matcher, stand_ins, succession: Succession.new(earlier, leads) }
  var pairing = survey.pair_pages()
  pairing.note_guesses(pair => guesses.stub_of(pair, earlier, survey.stand_ins, survey.matcher))
  last_survey = sides.both(side => survey.snapshot(side, pairing))
  spec paired = pairing

  pairing.observe(sides.both(side => survey.in_hindsight(side, pairing)), last_survey)
  prove every left, pair in paired.by_left {
    if has_both(site, pair.pages) and not is_translation(site, pair.pages) {
      pairing.by_left[left].history.translated == pair.history.translated
    }
  }

  prove every left, was in earlier.pairing.by_left {
    if pairing.get(was.pages) is not none {
      paired.by_left.get(left) is some(pair)
        and pair.pages == was.pages
        and pair.history == was.history
    }
  }

  var parted = copy earlier.parted
  parted.update(earlier.pairing, pairing)
  parted.observe(earlier.last_survey, last_survey, survey.stand_ins)
  masked = masking.observe(earlier, pairing, last_survey, survey.stand_ins)
  found = findings.of(survey.stand_ins, earlier, pairing)
  leads.update_parted(earlier, pairing, parted)
  leads.update(earlier.pairing, pairing)
  Outcome {
    findings: found,
    records: Records {
      trees: earlier.trees,
      last_survey,
      pairing,
      parted,
      leads,
      ignored: earlier.ignored,
      ignored_earlier: earlier.ignored_earlier,
      masked,
      has_flagged_digests: earlier.has_flagged_digests,
    },
  }
}

fn Survey.pair_pages(self) -> Pairing {
  claim result.keeps_decisions(@earlier.pairing) and result.keeps_histories(@earlier.pairing)
  claim every left, was in @earlier.pairing.by_left {
    if was.is_matched_translation()
        and has_both(@site, was.pages)
        and not @stand_ins.is_untranslated(was.pages) {
      result.by_left.get(left) == was
    }
  }

  // A sure pair lasts even if a page is rewritten, since that's when its partner falls behind. But
  // if one of its pages has gone or is a stand-in, the other may first find a real translation.
  // So may both, if only a stand-in has tied them together.
  matched = @earlier.pairing.sorted_pairs().filter(pair => pair.standing == :matched)
  lasting = matched.filter(pair => {
    pair.is_matched_translation()
      and not @has_lost_one(pair)
      and not @stand_ins.is_untranslated(pair.pages)
  })

  prove every pair in lasting { @earlier.pairing.by_left.get(pair.pages.left) == pair }
  prove every _, was in @earlier.pairing.by_left {
    if was.standing == :matched { matched.has(was) }
  }

  prove every _, was in @earlier.pairing.by_left {
    if was.is_matched_translation()
        and has_both(@site, was.pages)
        and not @stand_ins.is_untranslated(was.pages) {
      lasting.has(was)
    }
  }

  var pairing = @earlier.pairing.renewed(lasting)
  spec kept = pairing
  prove kept.keeps_histories(@earlier.pairing)
  prove every pair in lasting { kept.by_left.get(pair.pages.left) == pair }
  @add_others(edit pairing, matched)
  pairing
}

// Each step only pairs the pages that the earlier ones left free.
fn Survey.add_others(self, edit pairing: Pairing, matched: [Pair]) {
  claim @only_adds(old pairing, pairing)

  // Real translations choose first, since a stub's link is strong evidence too.
  @add_sure(edit pairing, page => @stand_ins.original(page) is none)
  waiting = matched.filter(pair => not guesses.has_ended(pair, @stand_ins))
  _ = @add_all(edit pairing, waiting.map(pair => copy pair.pages), :matched)
  prove @only_adds(old pairing, pairing)
  _ = @add_all(edit pairing, @stand_ins.pairs(pairing), :matched)
  prove @only_adds(old pairing, pairing)
  @add_sure(edit pairing, _ => true)
  prove @only_adds(old pairing, pairing)
  _ = @add_all(edit pairing, @matcher.plausible_pairs(pairing), :uncertain)
}

// Nothing is lost or changed, and a pair that comes back from the last survey has its history.
spec fn Survey.only_adds(self, before: Pairing, after: Pairing) -> Bool {
  after.keeps_pairs(before)
    and identical(after.rejected, before.rejected)
    and if before.keeps_histories(@earlier.pairing) { after.keeps_histories(@earlier.pairing) }
}

// Each round's pairs are evidence about their neighbors in the next.
fn Survey.add_sure(self, edit pairing: Pairing, may_pair: fn(Target) -> Bool) {
  claim @only_adds(old pairing, pairing)

  while @add_all(edit pairing, @matcher.sure_pairs(pairing, may_pair), :matched) {}
}

fn Survey.snapshot(self, side: Side, pairing: Pairing) -> Snapshot {
  spec tree = @site.on(side)
  claim every path: PagePath { result.digests.get(path) == tree.page(path)?.digest }
  claim every _, pair in pairing.by_left {
    if has_both(@site, pair.pages) {
      result.may_stand_in(pair.pages.on(side)) == @stand_ins.is_stand_in(side, pair.pages)
    }
  }

  var snapshot = Snapshot {}
  for id, page in @site.on(side).pages {
    invariant every path: PagePath {
      snapshot.digests.get(path)
        == if tree.ids.get(path) is some(at) and at < id {
          some(tree.pages[at].digest)
        } else {
          none
        }
    }

    invariant every _, pair in pairing.by_left {
      if has_both(@site, pair.pages) {
        snapshot.may_stand_in(pair.pages.on(side))
          == (tree.ids[pair.pages.on(side)] < id and @stand_ins.is_stand_in(side, pair.pages))
      }
    }

    snapshot.digests[page.path] = page.digest
    if page.full_digest is some(digest) { snapshot.full_digests[page.path] = digest }
    words = page.wording.word_count
    if words <= wording.most_words_in_stub { snapshot.short_pages[page.path] = words }

    // If there's no telling which page is the copy, a change to either may be to the original.
    match @stand_ins.verdict(Target { side, page: id }, pairing)?.form {
      none => {}
      some(:same_text) => snapshot.same_text.add(page.path)
      some(_) => snapshot.stand_ins.add(page.path)
    }
  }

  // A stand-in may be removed some time before its translation arrives, and there's no judging it
  // while its original is missing.
  for path in @earlier.last_survey.on(side).stand_ins {
    pair = pairing.pair_of(side, path) else continue
    is_unchanged = pair.history.seen.on(side) == snapshot.digests.get(path)
    if not snapshot.digests.has(path) or (is_unchanged and @has_lost_one(pair)) {
      snapshot.stand_ins.add(path)
    }
  }

  snapshot
}

// Returns what the last survey saw, with the stubs that it missed for want of their partners.
fn Survey.in_hindsight(self, side: Side, pairing: Pairing) -> Snapshot {
  var snapshot = copy @earlier.last_survey.on(side)
  for path, words in @earlier.last_survey.on(side).short_pages {
    pair = pairing.pair_of(side, path) else continue
    partner = @site.on(side.other()).page(pair.pages.on(side.other())) else continue
    if stand_ins.is_far_shorter(words, partner.wording.word_count) { snapshot.stand_ins.add(path) }
  }

  snapshot
}

fn Survey.has_lost_one(self, pair: Pair) -> Bool {
  @site.left.ids.has(pair.pages.left) != @site.right.ids.has(pair.pages.right)
}

// Adds each pair whose pages are still free, and returns whether there were any.
fn Survey.add_all(
  self,
  edit pairing: Pairing,
  pairs: [Both<PagePath>],
  standing: Standing,
) -> Bool {
  claim @only_adds(old pairing, pairing)

  var has_added = false
  for pages in pairs {
    if pairing.add(Pair { pages, standing, history: @starting_history(pages) }) { has_added = true }
  }

  has_added
}

// Returns the history that this survey compares the pages with.
fn Survey.starting_history(self, pages: Both<PagePath>) -> History {
  claim if @earlier.pairing.get(pages) is some(was) { result == was.history }

  if @earlier.pairing.get(pages) is some(pair) { return pair.history }
  @succession.history_for(
    pages,
    (side, path) => copy @site.on(side).page(path)?.digest,
    (side, former) => @stand_ins.is_stand_in(side, former),
  )
}
