// Works out which file a link or a picture's address means. The trees may be served side by side,
// as /cy/ and /en/, or each at the top of its own domain.
import unicode
import ./contents
import ./pairing { PagePath }
import ./sides { Both, Side }

// A path below one of the trees.
pub data Place { side: Side, path: Text }

// A page's position in its tree's list.
pub type PageId = Int

pub data Target { side: Side, page: PageId }

pub type Addresses {
  names: Both<Text>,
  routes: Both<Map<Text, PageId>>,
  pictures: Map<Place, Text>,
}

// `names` are the trees' paths from the folder that holds them both. `pictures` has a text for each
// picture file, which is the same for its copies.
pub fn Addresses.new(
  names: Both<Text>,
  pages: Both<List<PagePath>>,
  pictures: Map<Place, Text>,
) -> Addresses {
  var routes = sides.both(_ => Map<Text, PageId>())
  for side in Side.all {
    for id, path in pages.on(side) { routes.on(side)[route(path)] = id }

    // An exact name comes first, in case both fair.md and fair.html exist.
    for id, path in pages.on(side) { routes.on(side)[path] = id }
  }

  Addresses { names, routes, pictures }
}

pub fn Addresses.page(self, from: Place, address: Str) -> Target? {
  for place in places(@names, from, address) {
    if @page_at(place) is some(target) { return target }
  }

  none
}

pub fn Addresses.page_at(self, place: Place) -> Target? {
  routes = @routes.on(place.side)
  page = try (routes.get(place.path) else routes.get(route(place.path)))
  Target { side: place.side, page }
}

// Returns a text that's the same for every use of this picture, even under a translated name.
pub fn Addresses.picture(self, from: Place, address: Str) -> Text {
  for place in places(@names, from, address) {
    if @pictures.get(place) is some(identity) { return identity }
  }

  // It's kept somewhere else, or it's written into the address itself.
  written = path_in(address) else return address
  path_from_top(@names, from, written)
}

// Gives one spelling to news, news.md, news.html and news/index.html.
pub fn route(path: Str) -> Text {
  bare = if contents.format_of(path) is none { path } else { path.cut_last('.').0 }
  unicode.nfc(if file_name(bare) is "index" | "_index" { folder_of(bare) } else { bare })
}

// Returns the places that an address on the page `from` could mean, likeliest first.
fn places(names: Both<Text>, from: Place, address: Str) -> List<Place> {
  written = path_in(address) else return []
  is_on_web = names_host(address)
  path = path_from_top(names, from, written)
  var found = place_by_tree_name(names, path).map(place => List.filled(1, place)) else []
  if written.starts_with("/") { found.push(Place { side: from.side, path }) }
  if is_on_web {
    found.push(Place { side: from.side.other(), path })

    // Any site has a front page, and any Welsh site has a /cy/.
    found.retain(place => not place.path.is_empty())
  }

  found
}

// A relative path becomes one from the folder that holds both trees.
pub fn path_from_top(names: Both<Text>, from: Place, path: Str) -> Text {
  if path.starts_with("/") { return normalize(path) }
  normalize("{names.on(from.side)}/{folder_of(from.path)}/{path}")
}

// Finds the first tree that the path goes through, as in paper/en/news.
pub fn place_by_tree_name(names: Both<Text>, path: Str) -> Place? {
  var rest = path
  loop {
    for side in Side.all {
      if rest.strip_prefix(names.on(side)) is some(below) and below.get(0) is none | some('/') {
        return Place { side, path: below.trim_prefix("/") }
      }
    }

    rest = try rest.cut('/').1
  }
}

// Returns the decoded path of an address, or none if it has none, as "#top" and "mailto:…" don't.
pub fn path_in(address: Str) -> Text? {
  var path = address.trim().cut('#').0.cut('?').0
  if host_and_path(path) is some(rest) {
    path = rest[rest.find_or_end('/')..]
  } else if path.cut('/').0.has(':') {
    return none
  }

  if path.is_empty() { none } else { path.percent_decode() else copy path }
}

pub fn names_host(address: Str) -> Bool { host_and_path(address) is not none }

fn host_and_path(address: Str) -> Str? {
  trimmed = address.trim()
  trimmed.strip_prefix("https://")
    else trimmed.strip_prefix("http://")
    else trimmed.strip_prefix("//")
}

// Resolves . and .., and leaves no slash at either end.
fn normalize(path: Str) -> Text {
  var names = List<Str>()
  for name in path.split('/') {
    if name == ".." { _ = names.pop() } else if name is not "" | "." { names.push(name) }
  }

  names.join("/")
}

// Returns "" for a path at the top of its tree.
pub fn folder_of(path: Str) -> Str { path[..path.find_last('/') else 0] }

pub fn file_name(path: Str) -> Str { path.cut_last('/').1 else path }
