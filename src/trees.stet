// Reads the two trees from the disk. If any of them can't be read the whole survey fails, since a
// page that was passed over would look untranslated.
import cores
import io
import xxh
import ./addresses { Addresses, Place }
import ./contents { Format }
import ./document
import ./pairing { PagePath }
import ./sides { Both, Side }
import ./site { Page, Site, Tree }

// The trees are the same folder, or one is inside the other.
pub data NotSeparate {}

pub type Roots { folders: Both<io.Folder>, pub readonly names: Both<Text> }

// The tree whose name sorts first becomes the left one, so the order of the arguments doesn't
// matter.
pub fn Roots.open(one: Path, other: Path) -> Roots {
  first = io.Folder.open_to_read(one)
  second = io.Folder.open_to_read(other)
  names = names_of(io.real_path(one), io.real_path(other)) else fail NotSeparate {}
  side = if names.0 < names.1 { Side.left } else { :right }
  Roots { folders: sides.facing(side, first, second), names: sides.facing(side, names.0, names.1) }
}

// Names each tree by its path from the folder that holds both, which stays the same if the whole
// site is moved. Returns none if they aren't separate.
fn names_of(one: Str, other: Str) -> (Text, Text)? {
  first = one.split('/').filter(name => name != "")
  second = other.split('/').filter(name => name != "")
  var common = 0
  while (try first.get(common)) == (try second.get(common)) { common += 1 }
  (first[common..].join("/"), second[common..].join("/"))
}

test names_of {
  "/srv/cy", "/srv/en"            => ("cy", "en")
  "/srv/cy/www", "/srv/cymru/www" => ("cy/www", "cymru/www")
  "/srv/en", "/srv/en"            => none
  "/srv/en/cy", "/srv/en"         => none
  "/", "/srv"                     => none
}

data PageFile { path: PagePath, format: Format }
data Listing { pages: List<PageFile> = [], pictures: List<Text> = [] }

pub fn Roots.read(self) -> Site {
  listings = sides.both(side => list(@folders.on(side)))
  paths = sides.both(side => listings.on(side).pages.map(file => copy file.path))
  around = Addresses.new(@names, paths, @identify_pictures(listings))
  sides.both(side => {
    folder = @folders.on(side)
    pages = cores.map(listings.on(side).pages, file => {
      source = contents.read(file.format, folder.read(file.path))
      Page.of(Place { side, path: file.path }, source, around)
    })

    Tree.new(@names.on(side), pages)
  })
}

// A picture's size and its start tell it from others, without reading a whole photo archive.
const picture_sample_size = 64 * 1024

fn Roots.identify_pictures(self, listings: Both<Listing>) -> Map<Place, Text> {
  places = Side.all.flat_map(side => listings.on(side).pictures.map(path => Place { side, path }))
  Map.of_pairs(cores.map(places, place => {
    file = @folders.on(place.side).open(place.path)
    size = file.size()
    sample = file.read_exact(0, min(size, picture_sample_size)) else fail file.error(:changed)
    (copy place, "{size} {xxh.xxh64(sample)}")
  }))
}

// Passes over pipes and devices, since opening one may wait forever.
fn list(folder: io.Folder) -> Listing {
  var listing = Listing {}
  for entry in folder.walk(enter: path => not is_hidden(path)).sorted_by(entry => entry.name[..]) {
    if is_hidden(entry.name) or entry.stat.kind != :file { continue }
    if contents.format_of(entry.name) is some(format) {
      listing.pages.push(PageFile { path: entry.name, format })
    } else if document.is_picture(entry.name) {
      listing.pictures.push(entry.name)
    }
  }

  listing
}

fn is_hidden(path: Str) -> Bool { addresses.file_name(path).starts_with(".") }
