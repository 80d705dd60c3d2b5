// Scores the first page of each tree. A page is written as a letter for each of its pictures, and
// a digit for each of its numbers.
fn points(left: Str, right: Str) -> Int {
  pages = Both { left: left.words().list(), right: right.words().list() }
  evidence = Evidence.gather(sides.both(side => Int(pages.on(side).size)), (side, page) => {
    pages.on(side)[page].char_list().map(c => {
      if c.is_digit() { Clue.of(:number, "{c}", 20) } else { Clue.of(:picture, "{c}", 50) }
    })
  })

  evidence.score(Both { left: 0, right: 0 }) / point
}

test "what two pages share counts for them, and what they don't counts against" {
  expect points("a", "a") == 50
  expect points("a12", "a12") == 90
  expect points("a12", "a") == 50
  expect points("a12", "a34") == 25
  expect points("a", "b") == -10
}

test "a picture on every page says next to nothing" {
  expect points("a a a a a a", "a a a a a a") == 0
}

test "a page of many pictures is no match for a page with one of them" {
  expect points("abcdef", "a") < 10
}
