// Each letter is a word, and bars part the pieces. One in capitals is a heading.
fn pieces(text: Str) -> List<Piece> {
  text.split('|').filter(part => part != "").map(part => {
    is_heading = part != part.lower_ascii()
    Piece { text: part.chars.map(c => "{c}").join(" "), may_join: not is_heading, is_heading }
  })
}

fn words_of(some_pieces: [Piece]) -> Text { some_pieces.map(piece => piece.text[..]).join(" ") }

// Shows each place as what went, > and what came.
fn compared(one: Str, other: Str) -> List<Text> {
  (before, after) = (pieces(one), pieces(other))
  places(before, after).map(place => {
    went = words_of(before[place.start.before..place.end.before])
    "{went}>{words_of(after[place.start.after..place.end.after])}".replace(" ", "")
  })
}

test compared {
  "", ""                  => []
  "a|b|c", "a|x|c|d"      => ["b>x", ">d"]
  "ab|c|d", "a|bc|d"      => []
  "x|ab|c|y", "z|a|b|c|w" => ["x>z", "y>w"]
  "ab|a", "a|b|a"         => []
  "A|B", "AB"             => ["AB>AB"]
  "a|H", "H|a"            => ["a>", ">a"]
  "H|a", "a|H"            => [">a", "a>"]
  "H|a|a|J", "H|b|a|J"    => ["a>b"]
  "H|a|K", "H|a|J|a|K"    => [">Ja"]
  "H|a|J|a|K", "H|a|K"    => ["Ja>"]
}

type Sketch = List<u8> where it.size <= 8

fn drawn(sketch: Sketch) -> List<Piece> {
  choices = ["a", "b", "ab", "ba", "aa", "aba", "c", "H", "J", "HJ"]
  pieces(sketch.map(at => choices[Int(at) % choices.size]).join("|"))
}

fn is_only_split_or_joined(before: [Piece], after: [Piece]) -> Bool {
  words_of(before) == words_of(after)
    and (before == after
      or (before.all(piece => piece.may_join) and after.all(piece => piece.may_join)))
}

// Tries every way to leave pieces out.
fn fewest_shown(before: [Piece], after: [Piece]) -> Int {
  var fewest = List.filled_by(before.size + 1, i => List.filled_by(after.size + 1, j => i + j))
  for i in 1..=before.size {
    for j in 1..=after.size {
      fewest[i][j] = 1 + min(fewest[i - 1][j], fewest[i][j - 1])
      for from in 0..i {
        for other_from in 0..j {
          if is_only_split_or_joined(before[from..i], after[other_from..j]) {
            fewest[i][j] = min(fewest[i][j], fewest[from][other_from])
          }
        }
      }
    }
  }

  fewest[before.size][after.size]
}

// Checks that no word differs outside the places, and returns how many pieces are in them.
fn count_shown(before: [Piece], after: [Piece], found: [Stretch]) -> Int {
  var count = 0, from = Point { before: 0, after: 0 }
  for at, place in found {
    (start, end) = (place.start, place.end)
    expect start != end and (at == 0 or start != from)
    expect words_of(before[from.before..start.before]) == words_of(after[from.after..start.after])
    count += before[start.before..end.before].size + after[start.after..end.after].size
    from = end
  }

  expect words_of(before[from.before..]) == words_of(after[from.after..])
  count
}

test "every word that differs is shown, in as few pieces as will do" (one: Sketch, other: Sketch) {
  (before, after) = (drawn(one), drawn(other))
  expect count_shown(before, after, places(before, after)) == fewest_shown(before, after)
}

test "no word that differs is hidden if there's no time to try every match" (
  one: Sketch,
  other: Sketch,
) {
  (before, after) = (drawn(one), drawn(other))
  expect count_shown(before, after, places(before, after, most_tries: 1))
    >= fewest_shown(before, after)
}

test "a long page with many edits and repeats is still shown in as few as will do" {
  before = pieces(List.filled_by(600, at => "x{at}|r|ab{at}").join("|"))
  after = pieces(List.filled_by(600, at => "y{at}|r|a|b{at}").join("|"))
  expect count_shown(before, after, places(before, after)) == 1200
}
