// Keeps the text of pages' versions beside the records, which know them by their digests. The texts
// are spread over 256 files, or shelves, so that a few edits rewrite little. Callers have to hold
// the records' lock.
import bytes { Bytes }
import cores
import file_changes
import io
import ./addresses { Place }
import ./digests { Digest }
import ./needs { Needs }
import ./versions { Version }

pub data Key { digest: Digest, page: Place }

// A version that's encoded, which takes far less memory.
pub data Entry { key: Key, version: List<u8> }

pub fn Entry.new(take key: Key, version: Version) -> Entry {
  Entry { key, version: bytes.encode(version) }
}

// Pages with one digest have the same words, but each may split them into its own paragraphs.
data Shelf { by_digest: Map<Digest, Map<Place, List<u8>>> = Map() }
Shelf is Bytes { is_saved = true }

pub data Damaged { shelf: Text }

pub fn Damaged.message(self) -> Text {
  "page-texts/{@shelf} in the records is damaged: restore it, or remove it to do without its text"
}

pub fn folder_in(records: Path) -> Path { "{records}/page-texts" }

pub fn shelf_for(digest: Digest) -> Text { copy digest.first_bytes(2) }

fn is_shelf(name: Str) -> Bool {
  name.size == 2 and name.skip(0, ascii_set("0123456789abcdef")) == 2
}

fn load(records: Path, name: Str) -> Shelf {
  saved = io.read("{folder_in(records)}/{name}") catch io.Error { reason: :missing, .. } {
    return Shelf {}
  }

  bytes.try_decode<Shelf>(saved) else fail Damaged { shelf: name }
}

fn save(records: Path, name: Str, shelf: Shelf) {
  file: Path = "{folder_in(records)}/{name}"
  if shelf.by_digest.is_empty() { io.remove(file) } else { io.save(file, bytes.encode(shelf)) }
}

spec fn Shelf.copy_for(self, key: Key) -> List<u8>? {
  (try @by_digest.get(key.digest)).get(key.page)
}

// Returns whether that changed the shelf.
fn Shelf.add(edit self, entry: Entry) -> Bool {
  claim every key: Key {
    @copy_for(key) == if key == entry.key { some(entry.version) } else { (old self).copy_for(key) }
  }

  claim result == ((old self).copy_for(entry.key) != entry.version)

  edit by_page = @by_digest.get_or_insert(entry.key.digest, Map())
  if by_page.get(entry.key.page) == entry.version { return false }
  by_page[entry.key.page] = entry.version
  true
}

// This has to come before the records that need the entries are saved. It drops no version.
pub fn keep(records: Path, take entries: List<Entry>) {
  var by_shelf = Map<Text, List<Entry>>()
  for entry in take entries {
    by_shelf.get_or_insert(shelf_for(entry.key.digest), []).push(entry)
  }

  io.make_folders(folder_in(records))
  _ = cores.map(by_shelf.keys(), name => {
    var shelf = load(records, name), has_changed = false
    for entry in by_shelf[name] {
      if shelf.add(entry) { has_changed = true }
    }

    if has_changed { save(records, name, shelf) }
  })

  // A run that was killed may have saved a shelf without making that durable.
  io.sync(folder_in(records))
}

fn Shelf.size(self) -> Int { @by_digest.map((_, by_page) => by_page.size).sum() }

fn Shelf.keep_only(edit self, needed: Needs) {
  // A page's own copy stays if it's needed, and a page that has none is left one with its digest.
  claim every key: Key {
    if needed.has(key.digest, key.page) { @copy_for(key) == (old self).copy_for(key) }
  }

  claim every digest, by_page in old @by_digest {
    if needed.by_digest.has(digest) and not by_page.is_empty() {
      @by_digest.get(digest) is some(kept) and not kept.is_empty()
    }
  }

  claim every digest, _ in @by_digest { needed.by_digest.has(digest) }

  @by_digest.retain((digest, _) => needed.by_digest.has(digest))
  for digest, edit by_page in @by_digest {
    pages = needed.by_digest[digest]
    if by_page.any((page, _) => pages.has(page)) { by_page.retain((page, _) => pages.has(page)) }
  }
}

// This has to come after the records with these needs are saved. It also drops whatever a run that
// was cut short left behind.
pub fn drop_unneeded(records: Path, needed: Needs) {
  if not io.exists(folder_in(records)) { return }
  _ = file_changes.remove_temps(folder_in(records))
  _ = cores.map(io.list_names(folder_in(records)).filter(name => is_shelf(name)), name => {
    var shelf = load(records, name)
    size = shelf.size()
    shelf.keep_only(needed)
    if shelf.size() < size { save(records, name, shelf) }
  })
}

// A page that has moved, or taken over another's history, has no copy under its own path.
fn Shelf.find(self, key: Key) -> read List<u8>? {
  by_page = try @by_digest.get(key.digest)
  if by_page.get(key.page) is some(own) { return own }
  for _, version in by_page { return version }
  none
}

// Returns those of the versions that were kept.
pub fn find(records: Path, keys: [Key]) -> Map<Key, Version> {
  var found = Map<Key, Version>()
  for name, wanted in keys.group_by(key => shelf_for(key.digest)) {
    shelf = load(records, name)
    for key in wanted {
      encoded = shelf.find(key) else continue
      found[key] = bytes.try_decode<Version>(encoded) else fail Damaged { shelf: name }
    }
  }

  found
}
