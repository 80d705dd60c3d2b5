// One survey of the site: pairs its pages, starting from what's already known.
import ./history { Digest, History }
import ./matching { Matcher }
import ./pairing { PagePath, Pair, Pairing, Standing }
import ./records { Records }
import ./sides { Both, Side }
import ./site { Site }

type Survey { site: read Site, earlier: read Records }

pub fn run(site: Site, earlier: Records) -> Records {
  claim result.pairing.keeps_confirmed(earlier.pairing)

  survey = Survey { site, earlier }
  matcher = Matcher.new(site)

  // A sure pair lasts even if a page is rewritten, since that's when its partner falls behind. If
  // one of its pages has gone, the other may first find a sure partner among the rest.
  matched = earlier.pairing.sorted_pairs().filter(pair => pair.standing == :matched)
  var pairing = earlier.pairing.renewed(matched.filter(pair => not survey.has_lost_one(pair)))

  // Each round's pairs are evidence about their neighbors in the next.
  while survey.add_all(edit pairing, matcher.sure_pairs(pairing), :matched) {}
  _ = survey.add_all(edit pairing, matched.map(pair => copy pair.pages), :matched)
  _ = survey.add_all(edit pairing, matcher.plausible_pairs(pairing), :uncertain)

  digests = sides.both(side => {
    Map.of(site.on(side).pages, page => (copy page.path, copy page.digest))
  })

  pairing.observe(digests)
  Records { trees: earlier.trees, digests, pairing }
}

fn Survey.has_lost_one(self, pair: Pair) -> Bool {
  @site.left.ids.has(pair.pages.left) != @site.right.ids.has(pair.pages.right)
}

// Adds each pair whose pages are still free, and returns whether there were any.
fn Survey.add_all(
  self,
  edit pairing: Pairing,
  pairs: [Both<PagePath>],
  standing: Standing,
) -> Bool {
  claim pairing.keeps_confirmed(old pairing)

  var has_added = false
  for pages in pairs {
    if pairing.add(Pair { pages, standing, history: @history_of(pages) }) { has_added = true }
  }

  has_added
}

// Returns the history of these pages up to the last survey, even if they weren't a pair then.
fn Survey.history_of(self, pages: Both<PagePath>) -> History {
  if @earlier.pairing.get(pages) is some(pair) { return pair.history }

  // A page that was renamed and edited at once takes over from the one that has gone.
  broken = Side.all
    .filter_map(side => @earlier.pairing.pair_of(side, pages.on(side)))
    .filter(pair => pair.standing != :uncertain and @has_lost_one(pair))
  if broken is [pair] { return pair.history }

  @earlier.history_of(pages) else History.in_step(sides.both(side => {
    copy (@site.on(side).page(pages.on(side)) else panic("a new pair's pages exist")).digest
  }))
}
