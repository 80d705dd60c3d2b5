// A stub's link may not mean the page that it seems to. One that names a host may lead to another
// site, and any page can link to a front page. So a pair that rests on such a link is only a guess,
// which lasts until the stub is filled in.
import ./addresses
import ./matching { Matcher }
import ./older/before_v8
import ./pairing { PagePath, Pair }
import ./records { Records }
import ./sides { Both, Side }
import ./site { Site }
import ./stand_ins { StandIns }
import ./wording

// Returns the side of the stub, if a pair that this survey has made or kept is such a guess.
pub fn stub_of(pair: Pair, earlier: Records, judge: StandIns, matcher: Matcher) -> Side? {
  if pair.standing != :matched { return none }
  was = earlier.pairing.get(pair.pages)
  if was?.guessed_by is some(side) and not is_filled_in(side, pair.pages, judge) {
    return if has_plain_link(judge.site, pair.pages) { none } else { side }
  }

  is_new = was?.standing != :matched or before_v8.may_have_missed_guess(earlier, pair)
  if not is_new { return none }
  ids = try site.ids_of(judge.site, pair.pages)
  stubs = Side.all.filter(side => {
    judge.site.on(side).pages[ids.on(side)].switches.any(link => link.page == ids.on(side.other()))
      and judge.is_stub(side, pair.pages)
  })

  stub = try stubs.min_by(side => judge.site.on(side).pages[ids.on(side)].wording.word_count)
  if has_plain_link(judge.site, pair.pages) or matcher.are_alike(ids) { none } else { stub }
}

pub fn has_ended(pair: Pair, judge: StandIns) -> Bool {
  pair.guessed_by is some(side) and is_filled_in(side, pair.pages, judge)
}

fn is_filled_in(side: Side, pages: Both<PagePath>, judge: StandIns) -> Bool {
  page = judge.site.on(side).page(pages.on(side)) else return false
  if site.has_both(judge.site, pages) {
    not judge.is_stub(side, pages)
  } else {
    page.wording.word_count > wording.most_words_in_stub
  }
}

// Whether either page has a link that can only mean the other.
fn has_plain_link(trees: Site, pages: Both<PagePath>) -> Bool {
  ids = site.ids_of(trees, pages) else return false
  Side.all.any(side => {
    is_front_page = addresses.route(pages.on(side.other())).is_empty()
    not is_front_page and trees.on(side).pages[ids.on(side)].switches
      .any(link => { link.page == ids.on(side.other()) and not link.names_host })
  })
}
