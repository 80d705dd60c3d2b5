// One survey of the site: pairs its pages, starting from what's already known.
import ./history { Digest, History }
import ./matching { Matcher }
import ./pairing { PagePath, Pair, Pairing, Standing }
import ./sides { Both }
import ./site { Site }

pub fn run(site: Site, earlier: Pairing) -> Pairing {
  claim result.keeps_confirmed(earlier)

  matcher = Matcher.new(site)
  var pairing = earlier.renewed([])

  // Each round's pairs are evidence about their neighbors in the next.
  while add_all(edit pairing, site, matcher.sure_pairs(pairing), :matched) {}
  _ = add_all(edit pairing, site, matcher.plausible_pairs(pairing), :uncertain)
  pairing
}

// Adds each pair whose pages are still free, and returns whether there were any.
fn add_all(edit pairing: Pairing, site: Site, pairs: [Both<PagePath>], standing: Standing) -> Bool {
  claim pairing.keeps_confirmed(old pairing)

  var has_added = false
  for pages in pairs {
    history = History.in_step(digests_of(site, pages) else panic("a proposed page exists"))
    if pairing.add(Pair { pages, standing, history }) { has_added = true }
  }

  has_added
}

fn digests_of(site: Site, pages: Both<PagePath>) -> Both<Digest>? {
  Both {
    left: try site.left.page(pages.left)?.digest,
    right: try site.right.page(pages.right)?.digest,
  }
}
