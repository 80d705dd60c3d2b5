// Finds the parts of an HTML page that editors could name, and which of them they have.
import html
import html/appearance
import ./ignoring { Ignored }

// An element with its id and classes. Its tokens are `start..end`. A block separates words.
pub data Part { names: List<Text>, start: Int, end: Int, is_block: Bool }

// The parts are in the order in which they start.
pub data Markup { tokens: List<html.Token>, parts: List<Part> = [] }

pub fn Markup.of(source: Str) -> Markup {
  tokens = html.tokens(source)
  var open = OpenElements {}, parts = List<Part>()
  for at, token in tokens {
    if token is :start(tag) and not tag.is_self_closing and not html.is_void(tag.name) {
      open.add(tag.name, at)
    }

    if token is :end(name) and open.close(name) is some(start) and tokens[start] is :start(tag) {
      names = names_of(tag)
      if names.is_empty() { continue }
      parts.push(Part { names, start, end: at + 1, is_block: appearance.separates_words(name) })
    }
  }

  parts.sort_by_int(part => part.start)
  Markup { tokens, parts }
}

fn names_of(tag: html.Tag) -> List<Text> {
  if tag.name is "html" | "body" | "main" { return [] }
  classes = (tag.get("class") else "").split_in(ascii_set(" \t\n\r\u{c}")).map(name => copy name)
  (classes + [copy (tag.get("id") else "")]).filter(name => not name.is_empty())
}

// The positions of the start tags that have no end tag yet.
type OpenElements { by_name: Map<Text, List<Int>> = Map(), in_order: List<(Text, Int)> = [] }

fn OpenElements.add(edit self, name: Str, at: Int) {
  @by_name.get_or_insert(name, []).push(at)
  @in_order.push((copy name, at))
}

// Returns the position of the start tag that this end tag matches. As in a browser, what's left
// open in a container ends with it, and so can't take a later element's end tag for its own.
fn OpenElements.close(edit self, name: Str) -> Int? {
  edit starts = @by_name.get(name) else return none
  start = try starts.pop()
  if appearance.separates_words(name) and name is not "p" | "form" | "body" | "html" {
    while @in_order.last() is some((inner, at)) and at >= start {
      if @by_name[inner].last() == at { _ = @by_name[inner].pop() }
      _ = @in_order.pop()
    }
  }

  start
}

// The last token of an ignored block `ends_block`, unless another ignored part is around it.
pub type Visibility = shown | hidden | ends_block

// Returns one for each token.
pub fn Markup.visibility(self, ignored: Ignored) -> List<Visibility> {
  var found = List.filled(@tokens.size, Visibility.shown), done = 0
  for part in @parts {
    if part.end <= done or not part.names.any(name => ignored.names.has(name)) { continue }
    for at in max(part.start, done)..part.end { found[at] = :hidden }
    if part.is_block { found[part.end - 1] = :ends_block }
    done = part.end
  }

  found
}
