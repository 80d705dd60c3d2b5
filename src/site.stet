// What a survey knows about the two trees once it has read them.
import ./addresses { Addresses, PageId, Place, Target }
import ./clues { Clue }
import ./contents { Contents }
import ./digests { Digest, Fingerprint }
import ./pairing { PagePath }
import ./sides { Both }
import ./wording { Wording }

// A link or a redirect to a page of the other tree.
pub data Switch { page: PageId, names_host: Bool }

pub data Page {
  path: PagePath,
  digest: Digest,
  full_digest: Digest?,  // if its fingerprint has one
  clues: List<Clue>,
  outline: Text,
  wording: Wording,
  links: List<PageId>,         // the pages of its own tree that its text links to
  links_across: List<PageId>,  // and those of the other tree
  redirect: PageId?,           // a page of the other tree that readers are sent straight on to
  switches: List<Switch>,      // wherever they are on the page
}

pub fn Page.fingerprint(self) -> Fingerprint { Fingerprint { digest: @digest, full: @full_digest } }

// The pages are sorted by path, and a PageId is a position among them.
pub type Tree {
  pub readonly name: Text,
  pub readonly pages: List<Page>,
  pub readonly ids: Map<PagePath, PageId>,
}
  claim every id, page in @pages { @ids.get(page.path) == id }
  claim every path, id in @ids { 0 <= id < @pages.size and @pages[id].path == path }

pub type Site = Both<Tree>

pub fn Tree.new(name: Str, take pages: List<Page>) -> Tree {
  claim identical(result.pages, old pages)

  var ids = Map<PagePath, PageId>()
  for id, page in pages {
    if ids.has(page.path) { panic("a tree lists each path once") }
    ids[page.path] = id
  }

  Tree { name, pages, ids }
}

pub fn Tree.page(self, path: Str) -> read Page? { @pages[try @ids.get(path)] }

// `mark` is for the names that `source` was read with.
pub fn Page.of(at: Place, source: Contents, around: Addresses, mark: Str = "") -> Page {
  pictures = source.pictures.map(address => around.picture(at, address))
  var switches = Set<Switch>()
  in_text = targets_of(source.links, at, around, edit switches)
  outside_text = targets_of(source.outer_links, at, around, edit switches)
  redirect = targets_of(
    source.redirect.map(address => List.filled(1, address)) else [],
    at,
    around,
    edit switches,
  )

  // Both ends of a link between the trees have the clue for the page that it leads to.
  var ends = Set.of((in_text + outside_text).filter(target => target.side != at.side))

  // An earlier version may be read after its page has gone.
  if around.page_at(at) is some(own) { ends.add(own) }
  Fingerprint { digest, full } = contents.fingerprint(source, mark)
  Page {
    path: at.path,
    digest,
    full_digest: full,
    clues: clues.on_page(at.path, source, pictures)
      + ends.map(target => Clue.of(:switch, "{target.side.name} {target.page}", 30)),
    outline: clues.outline(source),
    wording: Wording.of(source),
    links: in_text.filter(target => target.side == at.side).map(target => target.page),
    links_across: in_text.filter(target => target.side != at.side).map(target => target.page),
    redirect: redirect.first_where(target => target.side != at.side)?.page,
    switches: switches.keys(),
  }
}

// Adds those that lead to the other tree to `switches`.
fn targets_of(
  links: [Text],
  from: Place,
  around: Addresses,
  edit switches: Set<Switch>,
) -> List<Target> {
  var targets = Set<Target>()
  for address in links {
    target = around.page(from, address) else continue
    targets.add(target)
    if target.side != from.side {
      switches.add(Switch { page: target.page, names_host: addresses.names_host(address) })
    }
  }

  targets.keys()
}

pub fn paths_of(site: Site, ids: Both<PageId>) -> Both<PagePath> {
  sides.both(side => copy site.on(side).pages[ids.on(side)].path)
}

pub fn has_both(site: Site, paths: Both<PagePath>) -> Bool {
  site.left.ids.has(paths.left) and site.right.ids.has(paths.right)
}

// Returns none unless both pages are there.
pub fn ids_of(site: Site, paths: Both<PagePath>) -> Both<PageId>? {
  Both { left: try site.left.ids.get(paths.left), right: try site.right.ids.get(paths.right) }
}
