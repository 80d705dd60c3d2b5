// The things on a page that survive translation.
import unicode
import xxh
import ./addresses
import ./contents { Contents }

// Clues of one kind add up to `most` points if two pages share them, and take away up to `doubt` if
// the pages have different ones. A pair needs 60 to be sure.
pub table Kind | most: Int | doubt: Int {
  picture      | 55        | 10
  picture_name | 35        | 0
  number       | 55        | 25
  name         | 20        | 10
  outline      | 15        | 10  // the levels of the headings
  layout       | 15        | 0   // those, and the paragraphs between them
  switch       | 60        | 15  // a link from one tree to the other
  link         | 15        | 0   // a link to or from a page that has a partner
  folder       | 10        | 0
  file_name    | 35        | 0  // in corresponding folders
}

// `points` is what the clue is worth if just one page in each tree has it.
pub data Clue { kind: Kind, key: u64, points: Int }

pub fn Clue.of(kind: Kind, text: Str, points: Int) -> Clue {
  Clue { kind, key: xxh.xxh64(text), points }
}

// `pictures` has a text for each picture, which is the same wherever that picture is used.
pub fn on_page(path: Str, page: Contents, pictures: [Text]) -> List<Clue> {
  var found = Set<Clue>()
  for picture in pictures { found.add(Clue.of(:picture, picture, 50)) }
  for path_of_picture in page.pictures.filter_map(address => addresses.path_in(address)) {
    found.add(Clue.of(:picture_name, addresses.file_name(path_of_picture).lower_ascii(), 35))
  }

  texts = page.blocks.map(block => block.text) + page.details
  numbers = Set.of((texts + [path, page.date else ""]).flat_map(text => numbers_in(text))).keys()
  for number in numbers { found.add(Clue.of(:number, number, points_for(number))) }

  // On a large site, each part of a date is common and only the whole set is rare.
  if numbers.size > 1 { found.add(Clue.of(:number, numbers.sorted().join(" "), 5)) }
  for text in texts {
    for name in names_in(text) { found.add(Clue.of(:name, name, 5)) }
  }

  headings = page.blocks.count(block => block.heading_level is not none)
  if headings > 1 {
    found.add(Clue.of(:outline, outline(page), 4 * (headings - 1)))
  }

  layout = page.blocks.map(block => "{block.heading_level else 0}").join("")
  found.add(Clue.of(:layout, layout, min(page.blocks.size, Kind.layout.most)))
  found.keys()
}

// Returns the levels of the page's headings, such as "1223".
pub fn outline(page: Contents) -> Text {
  page.blocks.filter_map(block => block.heading_level).map(level => "{level}").join("")
}

const digits = ascii_set("0123456789")

// Gives one spelling to 1,500 and 1500, to 7:30 and 7.30, and to 05 and 5.
fn numbers_in(text: Str) -> List<Text> {
  var numbers = List<Text>(), rest = text
  while rest.find_in(digits) is some(start) {
    var end = rest.skip(start, digits)
    var number = copy rest[min(rest.skip(start, "0"), end - 1)..end]
    while rest.get(end) is some(separator) and separator is ',' | '.' | ':' {
      group = rest[end + 1..rest.skip(end + 1, digits)]
      if group.is_empty() or (separator == ',' and group.size != 3) { break }
      number.add(if separator == ',' { copy group } else { ".{group}" })
      end += 1 + group.size
    }

    numbers.push(number)
    rest = rest[end..]
  }

  numbers
}

// Short numbers and years often turn up by chance.
fn points_for(number: Str) -> Int {
  if number.to_int() is some(1900..=2100) { return 6 }
  match number.size {
    1 => 4
    2 => 8
    3 => 14
    else => 20
  }
}

// Returns the words that begin with a capital. Those that both trees use are mostly names.
fn names_in(text: Str) -> List<Str> {
  words_in(text).filter(word => {
    word.size > 2 and word.chars.first() is some(first) and unicode.is_upper(first)
  })
}

pub fn words_in(text: Str) -> List<Str> {
  unicode.split_where(text, c => not unicode.is_letter(c)).filter(word => not word.is_empty())
}

test numbers_in {
  "£1,500 am 7:30, 3ydd."     => ["1500", "7.30", "3"]
  "£1500 at 7.30 on the 03rd" => ["1500", "7.30", "3"]
  "1,2 00 2026-05"            => ["1", "2", "0", "2026", "5"]
}

expect names_in("Daeth Siân o'r Ŵyl i Y Bala") == ["Daeth", "Siân", "Ŵyl", "Bala"]
