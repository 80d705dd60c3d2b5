// Passes a page's waiting change on to its new pair, and a pair's history on to a page that takes
// the place of one of its own, whether it's a survey or an editor that makes the new pair.
import ./digests { Digest }
import ./history { History }
import ./leads { Leads }
import ./pairing { PagePath, Pair }
import ./records { Records }
import ./sides { Both, Side }

// What has become of a page that may have been replaced.
type Fate = gone | stand_in(Digest) | in_place

pub type Succession {
  records: read Records,
  leads: read Leads,  // as of the survey that saw the new pair's pages
  last_parted: Both<Map<PagePath, Both<PagePath>>>,  // for each page, its latest sure pair of those
}

pub fn Succession.new(records: Records, leads: Leads) -> Succession {
  var last_parted = sides.both(_ => Map<PagePath, Both<PagePath>>())
  for pages, pair in records.parted.pairs {
    if pair.standing == :uncertain { continue }
    for side in Side.all { last_parted.on(side)[pages.on(side)] = pages }
  }

  Succession { records, leads, last_parted }
}

// Returns the history up to the last survey of two pages that weren't a pair then. `digest_of`
// gives none for a page that has gone, and `is_stand_in` is asked about one page of an earlier
// pair.
pub fn Succession.history_for(
  self,
  pages: Both<PagePath>,
  digest_of: fn(Side, PagePath) -> Digest?,
  is_stand_in: fn(Side, Both<PagePath>) -> Bool,
) -> History {
  contents =
    sides.both(side => digest_of(side, pages.on(side)) else panic("a new pair's pages exist"))
  inherited = @inherited(pages, contents, (side, former) => {
    digest = digest_of(side, former.on(side)) else return :gone
    if is_stand_in(side, former) { :stand_in(digest) } else { :in_place }
  })

  inherited else @records.surveyed_history(pages) else History.in_step(contents)
}

// Returns the history that a new pair takes over, if a page brings a change or just one has lost a
// sure partner.
fn Succession.inherited(
  self,
  pages: Both<PagePath>,
  contents: Both<Digest>,
  fate_of: fn(Side, Both<PagePath>) -> Fate,
) -> History? {
  brought = Side.all.filter_map(side => {
    History.with_change(side, (try @leads.brought_to(pages, side)).agreed, contents)
  })

  if not brought.is_empty() {
    // Pages that have been a pair before know for themselves who is ahead.
    if @records.parted.pairs.get(pages) is some(pair) { return pair.history }
    return if brought is [history] { history } else { History.in_step(contents) }
  }

  left_to_it = Side.all.filter_map(side => {
    pair = try @last_sure_pair(side, pages.on(side))
    if pair.pages == pages { return none }
    var history = try @history_left_by(side.other(), pair, fate_of(side.other(), pair.pages))
    if @edited_with_partner(pair, pages) is some(behind) { history.doubt(contents.on(behind)) }
    history
  })

  if left_to_it is [history] { history } else { none }
}

// If a page is renamed in an edit to both, its `former` pair sees just the other one change.
// Returns the side that was behind then, unless its page is newer than its partner in `pages`.
fn Succession.edited_with_partner(self, former: Pair, pages: Both<PagePath>) -> Side? {
  ahead = (try former.history.waiting).side
  lead = try @leads.by_page.on(ahead).get(former.pages.on(ahead))
  since = sides.both(side => @leads.unchanged_since(side, pages.on(side)))
  if lead.found < since.on(ahead.other()) <= since.on(ahead) { ahead.other() } else { none }
}

fn Succession.last_sure_pair(self, side: Side, page: Str) -> read Pair? {
  if @records.pairing.pair_of(side, page) is some(pair) and pair.standing != :uncertain {
    return pair
  }

  @records.parted.pairs.get(try @last_parted.on(side).get(page))
}

// The page on `side` leaves its history if it has gone or has become a stand-in, as it may when
// it's moved.
fn Succession.history_left_by(self, side: Side, pair: Pair, fate: Fate) -> History? {
  // A first translation doesn't take over from a stand-in, or it would put its original behind.
  translated = pair.history.translated else {
    was_stand_in = @records.last_survey.on(side).stand_ins.has(pair.pages.on(side))
    return if fate is :gone and not was_stand_in { pair.history } else { none }
  }

  has_given_way = fate is :gone or (fate is :stand_in(digest) and digest != translated.on(side))
  if has_given_way { pair.history.without_stand_ins() } else { none }
}
