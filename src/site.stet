// What a survey knows about the two trees once it has read them.
import ./addresses { Addresses, PageId, Place, Target }
import ./clues { Clue }
import ./contents
import ./document { Document }
import ./history { Digest }
import ./pairing { PagePath }
import ./sides { Both }
import ./wording { Wording }

pub data Page {
  path: PagePath,
  digest: Digest,
  digest_with_stamps: Digest?,  // if it has any
  clues: List<Clue>,
  outline: Text,
  wording: Wording,
  links: List<PageId>,         // the pages of its own tree that its text links to
  links_across: List<PageId>,  // and those of the other tree
  redirect: PageId?,           // a page of the other tree that readers are sent straight on to
}

// The pages are sorted by path, and a PageId is a position among them.
pub type Tree {
  pub readonly name: Text,
  pub readonly pages: List<Page>,
  pub readonly ids: Map<PagePath, PageId>,
}
  claim every id, page in @pages { @ids.get(page.path) == id }
  claim every path, id in @ids { 0 <= id < @pages.size and @pages[id].path == path }

pub type Site = Both<Tree>

pub fn Tree.new(name: Str, take pages: List<Page>) -> Tree {
  claim identical(result.pages, old pages)

  var ids = Map<PagePath, PageId>()
  for id, page in pages {
    if ids.has(page.path) { panic("a tree lists each path once") }
    ids[page.path] = id
  }

  Tree { name, pages, ids }
}

pub fn Tree.page(self, path: Str) -> read Page? { @pages[try @ids.get(path)] }

// `mark` is for the names that `source` was read with.
pub fn Page.of(at: Place, source: Document, around: Addresses, mark: Str = "") -> Page {
  pictures = source.pictures.map(address => around.picture(at, address))
  in_text = targets_of(source.links, at, around)
  outside_text = targets_of(source.outer_links, at, around)

  // Both ends of a link between the trees have the clue for the page that it leads to.
  var switches = Set.of((in_text + outside_text).filter(target => target.side != at.side))
  switches.add(around.page_at(at) else panic("a page is in its own tree"))
  Page {
    path: at.path,
    digest: contents.digest(source) + mark,
    digest_with_stamps: source.digest_with_stamps.map(digest => digest + mark),
    clues: clues.on_page(at.path, source, pictures)
      + switches.map(target => Clue.of(:switch, "{target.side.name} {target.page}", 30)),
    outline: clues.outline(source),
    wording: Wording.of(source),
    links: in_text.filter(target => target.side == at.side).map(target => target.page),
    links_across: in_text.filter(target => target.side != at.side).map(target => target.page),
    redirect: redirect_across(source, at, around),
  }
}

fn redirect_across(source: Document, from: Place, around: Addresses) -> PageId? {
  target = try around.page(from, try source.redirect)
  if target.side == from.side { none } else { target.page }
}

fn targets_of(links: [Text], from: Place, around: Addresses) -> List<Target> {
  Set.of(links.filter_map(address => around.page(from, address))).keys()
}

pub fn paths_of(site: Site, ids: Both<PageId>) -> Both<PagePath> {
  sides.both(side => copy site.on(side).pages[ids.on(side)].path)
}

pub fn has_both(site: Site, paths: Both<PagePath>) -> Bool {
  site.left.ids.has(paths.left) and site.right.ids.has(paths.right)
}

// Returns none unless both pages are there.
pub fn ids_of(site: Site, paths: Both<PagePath>) -> Both<PageId>? {
  Both { left: try site.left.ids.get(paths.left), right: try site.right.ids.get(paths.right) }
}
