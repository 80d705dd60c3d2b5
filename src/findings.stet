// What editors need to hear after a survey.
import ./addresses { Place, Target }
import ./pairing { PagePath, Pair, Pairing }
import ./records { Records }
import ./sides { Both, Side }
import ./site { Site }
import ./stand_ins { StandIn, StandIns }

pub type Reason = no_partner | partner_gone(Place) | stands_in(StandIn)

pub data Untranslated { page: Place, reason: Reason }

// A pair in which the page on `side` has changed. `is_new` if that was since the last survey.
pub data Change { pages: Both<PagePath>, side: Side, is_new: Bool }

pub data Findings {
  untranslated: List<Untranslated> = [],
  uncertain: List<Both<PagePath>> = [],
  behind: List<Change> = [],
  caught_up: List<Change> = [],  // one page changed, and that brought the pair back in step
}

pub fn of(site: Site, stand_ins: StandIns, earlier: Records, pairing: Pairing) -> Findings {
  var found = Findings {}
  for side in Side.all {
    for id, page in site.on(side).pages {
      if why_untranslated(site, stand_ins, pairing, Target { side, page: id }) is some(reason) {
        found.untranslated.push(Untranslated { page: Place { side, path: page.path }, reason })
      }
    }
  }

  for pair in pairing.sorted_pairs() {
    if not Side.all.all(side => site.on(side).ids.has(pair.pages.on(side))) { continue }
    if pair.standing == :uncertain { found.uncertain.push(pair.pages) }

    // A page can't fall behind until it has been translated.
    if pair.history.is_settled or not stand_ins.is_untranslated(pair.pages) {
      found.add_change(pair, earlier)
    }
  }

  found
}

fn why_untranslated(site: Site, stand_ins: StandIns, pairing: Pairing, page: Target) -> Reason? {
  stand_in = stand_ins.verdict(page, pairing).map(found => Reason.stands_in(found))
  path = site.on(page.side).pages[page.page].path
  pair = pairing.pair_of(page.side, path) else return stand_in else :no_partner
  partner = Place { side: page.side.other(), path: pair.pages.on(page.side.other()) }
  if not site.on(partner.side).ids.has(partner.path) { return :partner_gone(partner) }
  if pair.history.is_settled { none } else { stand_in }
}

fn Findings.add_change(edit self, pair: Pair, earlier: Records) {
  pages = pair.pages
  before = earlier.history_of(pages)
  changed = Side.all.filter(side => {
    before is some(history) and history.seen.on(side) != pair.history.seen.on(side)
  })

  if pair.history.ahead() is some(side) {
    @behind.push(Change { pages, side, is_new: before is none or changed.has(side) })
  } else if changed is [side] {
    @caught_up.push(Change { pages, side, is_new: true })
  }
}
