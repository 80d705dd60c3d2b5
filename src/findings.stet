// What editors need to hear after a survey.
import ./addresses { Place, Target }
import ./pairing { PagePath, Pair, Pairing }
import ./records { Records }
import ./sides { Both, Side }
import ./site { Page, Site, has_both }
import ./stand_ins { StandIn, StandIns }

pub type Reason = no_partner | partner_gone(Place) | stands_in(StandIn)

pub data Untranslated { page: Place, reason: Reason }

// A pair in which the page on `side` has changed. `is_new` if that was since the last survey.
pub data Change {
  pages: Both<PagePath>,
  side: Side,
  is_new: Bool,
  is_in_doubt: Bool = false,  // both pages have changed since, so there's no telling
}

pub data Findings {
  untranslated: List<Untranslated> = [],
  uncertain: List<Both<PagePath>> = [],
  behind: List<Change> = [],
  caught_up: List<Change> = [],  // the page that changed last, or was behind, is now in step
}

pub spec fn Findings.lists(self, side: Side, path: PagePath) -> Bool {
  any entry in @untranslated { entry.page.side == side and entry.page.path == path }
}

pub spec fn Findings.has_ahead(self, side: Side, pages: Both<PagePath>) -> Bool {
  any change in @behind { change.side == side and change.pages == pages }
}

// The page has no partner, or its partner has gone, or it's a stub that nobody has settled.
pub spec fn is_alone_or_stub(site: Site, pairing: Pairing, side: Side, page: Page) -> Bool {
  pair = pairing.pair_of(side, page.path) else return true
  partner = site.on(side.other()).page(pair.pages.on(side.other())) else return true
  not pair.history.is_settled
    and page.wording.word_count <= 40
    and partner.wording.word_count > 4 * page.wording.word_count + 20
}

// The same, for a stand-in of any kind.
pub spec fn is_untranslated(
  stand_ins: StandIns,
  pairing: Pairing,
  side: Side,
  path: PagePath,
) -> Bool {
  pair = pairing.pair_of(side, path) else return true
  not has_both(stand_ins.site, pair.pages)
    or (not pair.history.is_settled and stand_ins.is_stand_in(side, pair.pages))
}

// The page is ahead, both pages are there, and neither is a stand-in that nobody has settled.
pub spec fn Change.is_true_of(self, stand_ins: StandIns, pairing: Pairing) -> Bool {
  pairing.get(@pages) is some(pair)
    and pair.history.ahead() == @side
    and has_both(stand_ins.site, @pages)
    and (pair.history.is_settled or not stand_ins.is_untranslated(@pages))
}

pub spec fn Findings.are_true_of(self, stand_ins: StandIns, pairing: Pairing) -> Bool {
  opaque
  site = stand_ins.site
  (every side: Side {
    every page in site.on(side).pages {
      @lists(side, page.path) == is_untranslated(stand_ins, pairing, side, page.path)
        and if is_alone_or_stub(site, pairing, side, page) { @lists(side, page.path) }
    }
  })
    // A page that's ahead is reported, unless one of the two is reported as untranslated.
    and (every _, pair in pairing.by_left {
      if pair.history.ahead() is some(side) and has_both(site, pair.pages) {
        @has_ahead(side, pair.pages)
          or (stand_ins.is_untranslated(pair.pages)
            and (@lists(:left, pair.pages.left) or @lists(:right, pair.pages.right)))
      }
    })
    and (every change in @behind { change.is_true_of(stand_ins, pairing) })
    and every _, pair in pairing.by_left {
      if pair.standing == :uncertain and has_both(site, pair.pages) { @uncertain.has(pair.pages) }
    }
}

pub fn of(stand_ins: StandIns, earlier: Records, pairing: Pairing) -> Findings {
  spec site = stand_ins.site
  claim result.are_true_of(stand_ins, pairing)

  var found = Findings {
    untranslated: untranslated_on(:left, stand_ins, pairing)
      + untranslated_on(:right, stand_ins, pairing),
  }

  spec listed = found.untranslated
  pairs = pairing.sorted_pairs()
  for at, pair in pairs {
    invariant identical(found.untranslated, listed)
    invariant every change in found.behind { change.is_true_of(stand_ins, pairing) }
    invariant every done in pairs[..at] {
      if done.standing == :uncertain and has_both(site, done.pages) {
        found.uncertain.has(done.pages)
      }
    }

    invariant every done in pairs[..at] {
      if done.history.ahead() is some(side) and has_both(site, done.pages) {
        found.has_ahead(side, done.pages)
          or (not done.history.is_settled and stand_ins.is_untranslated(done.pages))
      }
    }

    if not has_both(stand_ins.site, pair.pages) { continue }
    if pair.standing == :uncertain { found.uncertain.push(pair.pages) }

    // A page can't fall behind until it has been translated.
    if pair.history.is_settled or not stand_ins.is_untranslated(pair.pages) {
      found.add_change(pair, earlier)
    }
  }

  found
}

fn untranslated_on(side: Side, stand_ins: StandIns, pairing: Pairing) -> List<Untranslated> {
  claim every page in stand_ins.site.on(side).pages {
    if is_untranslated(stand_ins, pairing, side, page.path) {
      any entry in result { entry.page.side == side and entry.page.path == page.path }
    }
  }

  claim every entry in result {
    entry.page.side == side and is_untranslated(stand_ins, pairing, side, entry.page.path)
  }

  var found = List<Untranslated>()
  for id, page in stand_ins.site.on(side).pages {
    if why_untranslated(stand_ins, pairing, Target { side, page: id }) is some(reason) {
      found.push(Untranslated { page: Place { side, path: page.path }, reason })
    }
  }

  found
}

fn why_untranslated(stand_ins: StandIns, pairing: Pairing, page: Target) -> Reason? {
  claim (result is not none) == is_untranslated(
    stand_ins,
    pairing,
    page.side,
    stand_ins.site.on(page.side).pages[page.page].path,
  )

  site = stand_ins.site
  stand_in = stand_ins.verdict(page, pairing).map(found => Reason.stands_in(found))
  path = site.on(page.side).pages[page.page].path
  pair = pairing.pair_of(page.side, path) else return stand_in else :no_partner
  partner = Place { side: page.side.other(), path: pair.pages.on(page.side.other()) }
  if not site.on(partner.side).ids.has(partner.path) { return :partner_gone(partner) }
  if pair.history.is_settled { none } else { stand_in }
}

fn Findings.add_change(edit self, pair: Pair, earlier: Records) {
  // A change that was waiting never just leaves the findings.
  claim if earlier.pairing.get(pair.pages)?.history.ahead() is not none {
    (any change in @behind { change.pages == pair.pages })
      or any change in @caught_up { change.pages == pair.pages }
  }

  pages = pair.pages
  before = earlier.surveyed_history(pages)
  changed = Side.all.filter(side => {
    before is some(history) and history.seen.on(side) != pair.history.seen.on(side)
  })

  if pair.history.ahead() is some(side) {
    is_new = before is none or changed.has(side)
    @behind.push(Change { pages, side, is_new, is_in_doubt: pair.history.is_in_doubt() })
  } else if changed is [side] {
    @caught_up.push(Change { pages, side, is_new: true })
  } else if before?.ahead() is some(side) {
    @caught_up.push(Change { pages, side: side.other(), is_new: true })
  }
}
