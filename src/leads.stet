// Keeps each waiting change with its page as well as its pair, so that it isn't lost along with a
// wrong partner. Surveys are numbered from 0.
import json { Json }
import ./digests { Digest }
import ./pairing { NewDigestsByPage, PagePath, Pair, Pairing, Snapshot }
import ./parted { Parted }
import ./records { Records }
import ./sides { Both, Side }
import ./site { Site }

// A page's change from `agreed`, and the survey that first found it.
pub data Lead { agreed: Digest, found: Int }

pub data Leads {
  next_survey: Int = 0,
  by_page: Both<Map<PagePath, Lead>> = Both { left: Map(), right: Map() },

  // The survey since which each page has been there unchanged, unless that's 0.
  arrivals: Both<Map<PagePath, Int>> = Both { left: Map(), right: Map() },
}

pub Leads is Json

pub fn Leads.unchanged_since(self, side: Side, page: Str) -> Int {
  @arrivals.on(side).get(page) else 0
}

// Returns the change that the page on `side` brings to a new pair.
pub fn Leads.brought_to(self, pages: Both<PagePath>, side: Side) -> read Lead? {
  lead = try @by_page.on(side).get(pages.on(side))
  if @unchanged_since(side.other(), pages.on(side.other())) < lead.found { lead } else { none }
}

// Takes in a survey's pages, before they're paired.
pub fn Leads.observe(edit self, before: Both<Snapshot>, site: Site) {
  for side in Side.all {
    var arrivals = Map<PagePath, Int>()
    for page in site.on(side).pages {
      is_unchanged = before.on(side).digests.get(page.path) == page.digest
      since = if is_unchanged { @unchanged_since(side, page.path) } else { @next_survey }
      if since > 0 { arrivals[page.path] = since }
    }

    @arrivals.on(side) = arrivals
    @by_page.on(side).retain((path, lead) => site.on(side).page(path)?.digest != lead.agreed)
  }

  @next_survey += 1
}

// Takes in the changes that are waiting in `now`, and lets go of those that were dealt with. A page
// that's parted, or starts in step with a new partner, keeps its change for a later one.
pub fn Leads.update(edit self, before: Pairing, now: Pairing) {
  for _, pair in now.by_left {
    for side in Side.all {
      is_cleared = before.get(pair.pages)?.history.is_waiting(side) == true
        and pair.history.waiting?.side != side
      if is_cleared or pair.history.is_settled {
        _ = @by_page.on(side).swap_remove(pair.pages.on(side))
      }

      @note(side, pair)
    }
  }
}

// Takes in the changes that a survey found in parted pairs, unless the page's own pair has lasted.
pub fn Leads.update_parted(edit self, earlier: Records, pairing: Pairing, parted: Parted) {
  for pages, pair in parted.pairs {
    for side in Side.all {
      was_waiting = earlier.surveyed_history(pages)?.is_waiting(side) == true
      has_lasted = pairing.pair_of(side, pages.on(side)) is some(own)
        and earlier.pairing.get(own.pages) is not none
      if not was_waiting and not has_lasted { @note(side, pair) }
    }
  }
}

// Takes in the change that the page on `side` has waiting, if it has one.
pub fn Leads.note(edit self, side: Side, pair: Pair) {
  if not pair.history.is_waiting(side) { return }
  (page, agreed) = (pair.pages.on(side), pair.history.agreed.on(side))
  if @by_page.on(side).get(page)?.agreed == agreed { return }

  // A change that's as old as the records is still taken to be newer than survey 0's pages.
  @by_page.on(side)[page] = Lead { agreed, found: max(@unchanged_since(side, page), 1) }
}

// A change that's all in a part that's now ignored is kept, as it is in a pair.
pub fn Leads.reread(edit self, new: NewDigestsByPage, last_survey: Both<Snapshot>) {
  for side in Side.all {
    for path, edit lead in @by_page.on(side) {
      own = new.on(side).get(path) else continue
      latest = last_survey.on(side).digests.get(path) else lead.agreed
      lead.agreed = own.apart_from(latest, lead.agreed)
    }
  }
}

// `moved` has the new path for each old one.
pub fn Leads.rename(edit self, side: Side, moved: Map<PagePath, PagePath>) {
  for from, to in moved {
    if @by_page.on(side).swap_remove(from) is some(lead) { @by_page.on(side)[to] = lead }
    if @arrivals.on(side).swap_remove(from) is some(since) { @arrivals.on(side)[to] = since }
  }
}
