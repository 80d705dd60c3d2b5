// An HTML page cut down to what it takes to read its contents again, whichever parts are ignored
// by then. It has no comments, and none of the words or links of its scripts and menus.
import html
import ./document
import ./ignoring { Ignored }
import ./markup { Markup, Part }

pub type Step = start(name: Text, attributes: List<(Text, Text)>) | end(Text) | text(Text)

pub data Abridged { steps: List<Step>, parts: List<Part> }

pub fn Abridged.of(page: Markup, ignored: Ignored) -> Abridged {
  matters = document.tokens_that_matter(page, ignored)
  var steps = List<Step>(), steps_before: List<Int> = [0]
  for at, token in page.tokens {
    if matters[at] and step_of(token) is some(step) { steps.push(step) }
    steps_before.push(steps.size)
  }

  parts = page.parts.filter_map(part => {
    (start, end) = (steps_before[part.start], steps_before[part.end])
    if start < end { Part { ..part, start, end } } else { none }
  })

  Abridged { steps, parts }
}

fn step_of(token: html.Token) -> Step? {
  match token {
    :start(tag) =>
      :start(tag.name, tag.attributes.filter(((name, _)) => document.attributes_read.has(name)))
    :end(name) => :end(name)
    :text(text) => :text(text)
    :comment(_) => none
  }
}

pub fn Abridged.markup(self) -> Markup {
  tokens = @steps.map(step => match step {
    :start(name, attributes) => html.Token.start(html.Tag { name, attributes })
    :end(name) => :end(name)
    :text(text) => :text(text)
  })

  Markup { tokens, parts: @parts }
}
