// What editors need to hear after a survey.
import ./addresses { Place }
import ./pairing { PagePath, Pairing }
import ./sides { Both, Side }
import ./site { Site }

pub data Findings { untranslated: List<Place> = [], uncertain: List<Both<PagePath>> = [] }

pub fn of(site: Site, pairing: Pairing) -> Findings {
  var found = Findings {}
  for side in Side.all {
    for page in site.on(side).pages {
      if pairing.pair_of(side, page.path) is none {
        found.untranslated.push(Place { side, path: page.path })
      }
    }
  }

  for pair in pairing.sorted_pairs() {
    if pair.standing == :uncertain { found.uncertain.push(pair.pages) }
  }

  found
}
