// Reads the two trees from the disk. If any of them can't be read the whole survey fails, since a
// page that was passed over would look untranslated.
import cores
import file_details
import io
import system
import xxh
import ./addresses { Addresses, Place }
import ./contents { Format, Source }
import ./document
import ./pairing { PagePath }
import ./preparing { Aliases, Preparation }
import ./sides { Both, Side }
import ./site { Page, Site, Tree }
import ./texts { Entry, Key }
import ./versions { Version }

// The trees are the same folder, or one is inside the other.
pub data NotSeparate {}

pub type Roots { folders: Both<io.Folder>, pub readonly names: Both<Text> }

// The tree whose name sorts first becomes the left one, so the order of the arguments doesn't
// matter.
pub fn Roots.open(one: Path, other: Path) -> Roots {
  first = io.Folder.open_to_read(one)
  second = io.Folder.open_to_read(other)
  names = names_of(io.real_path(one), io.real_path(other)) else fail NotSeparate {}
  side = if names.0 < names.1 { Side.left } else { :right }
  Roots { folders: sides.facing(side, first, second), names: sides.facing(side, names.0, names.1) }
}

// Names each tree by its path from the folder that holds both, which stays the same if the whole
// site is moved. Returns none if they aren't separate.
fn names_of(one: Str, other: Str) -> (Text, Text)? {
  first = one.split('/').filter(name => name != "")
  second = other.split('/').filter(name => name != "")
  var common = 0
  while (try first.get(common)) == (try second.get(common)) { common += 1 }
  (first[common..].join("/"), second[common..].join("/"))
}

test names_of {
  "/srv/cy", "/srv/en"            => ("cy", "en")
  "/srv/cy/www", "/srv/cymru/www" => ("cy/www", "cymru/www")
  "/srv/en", "/srv/en"            => none
  "/srv/en/cy", "/srv/en"         => none
  "/", "/srv"                     => none
}

type Origin = file(Format) | link(to: Place)
data PageFile { path: PagePath, origin: Origin }
data Listing { pages: List<PageFile> = [], pictures: List<Text> = [], links: List<Text> = [] }

// `skipped` has the symbolic links that may hide pages, but weren't followed.
pub data Reading {
  site: Site,
  skipped: List<Place>,
  entries: List<Entry>,
  aliases: Aliases,
  around: Addresses,
}

pub fn Roots.read(self, plan: Preparation, with_texts: Bool) -> Reading {
  var listings = sides.both(side => list(@folders.on(side)))
  skipped = @add_linked_pages(edit listings)
  paths = sides.both(side => listings.on(side).pages.map(file => copy file.path))
  around = Addresses.new(@names, paths, @identify_pictures(listings))
  (ignored, mark) = (plan.names.ignored, plan.names.ignored.mark())
  var entries = List<Entry>(), aliases = Aliases {}
  site = sides.both(side => {
    results = cores.map(listings.on(side).pages, file => {
      place = Place { side, path: file.path }
      source = @source_of(side, file)
      version = if with_texts { some(Version.to_keep(source, ignored)) } else { none }
      page = Page.of(place, contents.of(source.parse(ignored)), around, mark)
      entry = version.map(text => Entry.new(Key { digest: page.digest, page: place }, text))
      (page, entry, plan.aliases_of(place, page.digest, source))
    })

    var pages = List<Page>()
    for (page, entry, own) in take results {
      aliases.add(Place { side, path: page.path }, own)
      pages.push(page)
      if take entry is some(text) { entries.push(text) }
    }

    Tree.new(@names.on(side), pages)
  })

  Reading { site, skipped, entries, aliases, around }
}

fn Roots.source_of(self, side: Side, file: PageFile) -> Source {
  match file.origin {
    :file(format) => Source.of(format, @folders.on(side).read(file.path))
    :link(to) => :symbolic_link("/{@names.on(to.side)}/{to.path}".percent_encode())
  }
}

// A symbolic link to a page of the other tree is a page that redirects there. No link is opened,
// so none can lead a survey out of the trees or around in a circle. Returns those that are skipped.
fn Roots.add_linked_pages(self, edit listings: Both<Listing>) -> List<Place> {
  files = sides.both(side => Set.of(listings.on(side).pages.map(file => copy file.path)))
  var skipped = List<Place>()
  for side in Side.all {
    edit listing = listings.on(side)
    for path in listing.links {
      link = Place { side, path }
      if contents.format_of(path) is not none
          and @target_of(link) is some(to)
          and to.side != side
          and files.on(to.side).has(to.path) {
        listing.pages.push(PageFile { path, origin: :link(to) })
      } else {
        skipped.push(link)
      }
    }

    listing.pages.sort_by(file => file.path[..])
  }

  skipped
}

fn Roots.target_of(self, link: Place) -> Place? {
  target = system.decode_file_name(file_details.link_target_in(@folders.on(link.side), link.path))
  addresses.place_by_tree_name(@names, addresses.path_from_top(@names, link, target))
}

// A picture's size and its start tell it from others, without reading a whole photo archive.
const picture_sample_size = 64 * 1024

fn Roots.identify_pictures(self, listings: Both<Listing>) -> Map<Place, Text> {
  places = Side.all.flat_map(side => listings.on(side).pictures.map(path => Place { side, path }))
  Map.of_pairs(cores.map(places, place => {
    file = @folders.on(place.side).open(place.path)
    size = file.size()
    sample = file.read_exact(0, min(size, picture_sample_size)) else fail file.error(:changed)
    (copy place, "{size} {xxh.xxh64(sample)}")
  }))
}

// Passes over pipes and devices, since opening one may wait forever.
fn list(folder: io.Folder) -> Listing {
  var listing = Listing {}
  for entry in folder.walk(enter: path => not is_hidden(path)).sorted_by(entry => entry.name[..]) {
    path = entry.name
    if is_hidden(path) { continue }
    if entry.stat.kind == :link and not document.is_picture(path) { listing.links.push(path) }
    if entry.stat.kind != :file { continue }
    if document.is_picture(path) { listing.pictures.push(path) }
    if contents.format_of(path) is some(format) {
      listing.pages.push(PageFile { path, origin: :file(format) })
    }
  }

  listing
}

fn is_hidden(path: Str) -> Bool { addresses.file_name(path).starts_with(".") }
