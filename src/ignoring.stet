// The names that editors give for the parts of their template that aren't contents.
import json { Json }
import xxh

// Ids and classes, in the order given.
pub data Ignored { names: List<Text> = [] }
pub Ignored is Json

pub data BadNames {}

// Reads the value of --ignore.
pub fn parse(list: Str) -> Ignored {
  if list.is_empty() { return Ignored {} }
  names = list.split(',').map(name => copy name)
  if names.any(name => name.is_empty() or name.chars.any(c => c.is_space())) { fail BadNames {} }
  Ignored { names: Set.of(names).keys() }
}

expect parse("sidebar,promo,sidebar").names == ["sidebar", "promo"] and parse("").names.is_empty()

test "a name can't be empty, or have any kind of space" {
  expect parse(
    each(",", "a,", ",a", "a,,b", " ", "a, b", "a b", "a\tb", "a\u{a0}b")
  ) fails BadNames {}
}

pub fn Ignored.plus(self, other: Ignored) -> Ignored {
  Ignored { names: Set.of(@names + other.names).keys() }
}

// Stands for the names in a digest. No names make no mark, as before v7.
pub fn Ignored.mark(self) -> Text {
  if @names.is_empty() { "" } else { xxh.xxh64(@names.sorted().join(",")).hex(16) }
}

test "the names' order doesn't affect their mark" {
  mark = parse("a,b").mark()
  expect mark == parse("b,a").mark() and mark != parse("ab").mark()
}
