// What the pairs that have been made say about the pages around them: those in the same folders,
// and those that they link to or are linked from.
import ./addresses { PageId }
import ./clues { Clue }
import ./evidence { Evidence, point }
import ./folders { Folders }
import ./pairing { Pairing }
import ./sides { Both, Side }
import ./site { Site }

const same_folder_score = 15 * point

pub type Neighbors {
  pub readonly evidence: Evidence,
  folders: Both<List<Clue>>,  // for each page, one that's the same in the corresponding folder
}

// Only free pages get these clues, so each clue is worth more as its other holders are paired off.
pub fn Neighbors.new(site: Site, known: Pairing, is_free: Both<List<Bool>>) -> Neighbors {
  learned = Folders.learn(known)
  folders = sides.both(side => {
    var by_folder = Map<Text, Clue>()
    site.on(side).pages.map(page => {
      folder = addresses.folder_of(page.path)
      copy by_folder.get_or_insert_by(folder, () => folder_clue(learned, side, folder))
    })
  })

  links = sides.both(side => link_clues(site, known, side, is_free.on(side)))
  evidence = Evidence.gather(sides.both(side => Int(is_free.on(side).size)), (side, id) => {
    if not is_free.on(side)[id] { return [] }
    folder = folders.on(side)[id]
    stem = addresses.file_name(site.on(side).pages[id].path).cut_last('.').0
    links.on(side)[id] + [folder, Clue.of(:file_name, "{folder.key} {stem}", 35)]
  })

  Neighbors { evidence, folders }
}

fn folder_clue(learned: Folders, side: Side, folder: Str) -> Clue {
  pair = sides.facing(side, copy folder, learned.counterpart(side, folder))
  Clue.of(:folder, "{pair.left}//{pair.right}", 10)
}

// Gives each free page a clue for each sure pair that it links to, and each that links to it.
fn link_clues(site: Site, known: Pairing, side: Side, is_free: [Bool]) -> List<List<Clue>> {
  pages = site.on(side).pages
  pair_names = pages.map(page => {
    pair = try known.pair_of(side, page.path)
    if pair.standing == :uncertain { none } else { some(pair.pages.left[..]) }
  })

  var found = List.filled(pages.size, List<Clue>())
  for from, page in pages {
    for to in page.links {
      if is_free[from] and pair_names[to] is some(name) {
        found[from].push(Clue.of(:link, "to {name}", 15))
      }

      if is_free[to] and pair_names[from] is some(name) {
        found[to].push(Clue.of(:link, "from {name}", 15))
      }
    }
  }

  found
}

pub fn Neighbors.score(self, pages: Both<PageId>) -> Int {
  is_same_folder = @folders.left[pages.left] == @folders.right[pages.right]
  @evidence.score(pages) + if is_same_folder { same_folder_score } else { 0 }
}
