// Learns which folders correspond, from the pairs that have been made.
import ./addresses { folder_of }
import ./pairing { Pairing }
import ./sides { Both, Side }

// Each side's Map goes from its own spelling to the other side's.
type Translations = Both<Map<Text, Text>>

pub type Folders {
  paths: Translations,  // of whole folders, which may be at different depths
  // of single names, which also apply to folders with no pairs yet
  pub readonly names: Translations,
}

// Uncertain pairs teach nothing, or one wrong guess would lead to more.
pub fn Folders.learn(known: Pairing) -> Folders {
  var paths = Map<Both<Text>, Int>(), names = Map<Both<Text>, Int>()
  for _, pair in known.by_left {
    if pair.standing == :uncertain { continue }
    paths.increment(sides.both(side => copy folder_of(pair.pages.on(side))))
  }

  for folders, votes in paths {
    for name in aligned_names(folders) { names.get_or_insert(name, 0) += votes }
  }

  Folders { paths: majorities(paths), names: majorities(names) }
}

// Folders at different depths only show how their own names correspond.
fn aligned_names(folders: Both<Text>) -> List<Both<Text>> {
  if folders.left.is_empty() or folders.right.is_empty() { return [] }
  left = folders.left.split('/').list()
  right = folders.right.split('/').list()
  count = if left.size == right.size { left.size } else { 1 }
  List.filled_by(count, up => Both<Text> {
    left: left[left.size - 1 - up],
    right: right[right.size - 1 - up],
  })
}

// Two spellings correspond if each has more than half of the other's votes.
fn majorities(votes: Map<Both<Text>, Int>) -> Translations {
  var totals = sides.both(_ => Map<Text, Int>()), found = sides.both(_ => Map<Text, Text>())
  for spellings, count in votes {
    for side in Side.all {
      totals.on(side).get_or_insert(spellings.on(side), 0) += count
    }
  }

  for spellings, count in votes {
    if Side.all.all(side => 2 * count > totals.on(side)[spellings.on(side)]) {
      for side in Side.all {
        found.on(side)[spellings.on(side)] = spellings.on(side.other())
      }
    }
  }

  found
}

// Returns the folder in the other tree where this folder's translations should be. A name that
// hasn't been learned, such as 2027, is taken to be the same there.
pub fn Folders.counterpart(self, side: Side, folder: Str) -> Text {
  if @paths.on(side).get(folder) is some(known) { return known }
  folder.split('/').map(name => @names.on(side).get(name) else copy name).join("/")
}
