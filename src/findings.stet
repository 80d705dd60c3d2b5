// What editors need to hear after a survey.
import ./addresses { Place }
import ./pairing { PagePath, Pair, Pairing }
import ./records { Records }
import ./sides { Both, Side }
import ./site { Site }

pub type Reason = no_partner | partner_gone(Place)

pub data Untranslated { page: Place, reason: Reason }

// A pair in which the page on `side` has changed. `is_new` if that was since the last survey.
pub data Change { pages: Both<PagePath>, side: Side, is_new: Bool }

pub data Findings {
  untranslated: List<Untranslated> = [],
  uncertain: List<Both<PagePath>> = [],
  behind: List<Change> = [],
  caught_up: List<Change> = [],  // one page changed, and that brought the pair back in step
}

pub fn of(site: Site, earlier: Records, pairing: Pairing) -> Findings {
  var found = Findings {}
  for side in Side.all {
    for page in site.on(side).pages {
      place = Place { side, path: page.path }
      if why_untranslated(site, pairing, place) is some(reason) {
        found.untranslated.push(Untranslated { page: place, reason })
      }
    }
  }

  for pair in pairing.sorted_pairs() {
    if Side.all.all(side => site.on(side).ids.has(pair.pages.on(side))) { found.add(pair, earlier) }
  }

  found
}

fn why_untranslated(site: Site, pairing: Pairing, page: Place) -> Reason? {
  pair = pairing.pair_of(page.side, page.path) else return :no_partner
  partner = Place { side: page.side.other(), path: pair.pages.on(page.side.other()) }
  if site.on(partner.side).ids.has(partner.path) { none } else { :partner_gone(partner) }
}

fn Findings.add(edit self, pair: Pair, earlier: Records) {
  pages = pair.pages
  if pair.standing == :uncertain { @uncertain.push(pages) }

  before = earlier.history_of(pages)
  changed = Side.all.filter(side => {
    before is some(history) and history.seen.on(side) != pair.history.seen.on(side)
  })

  if pair.history.ahead() is some(side) {
    @behind.push(Change { pages, side, is_new: before is none or changed.has(side) })
  } else if changed is [side] {
    @caught_up.push(Change { pages, side, is_new: true })
  }
}
