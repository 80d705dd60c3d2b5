// All that translators may be shown of one version of a page.
import bytes { Bytes }
import unicode
import ./abridged { Abridged }
import ./contents { Format, Source }
import ./document { Document }
import ./ignoring { Ignored }
import ./passages { Passage }

// Each list is in the page's order.
pub data Version {
  passages: List<Passage> = [],
  links: List<Text> = [],
  pictures: List<Text> = [],
  details: List<Text> = [],

  // An HTML page is kept as this alone, since the names may have changed by the time it's shown.
  // One from before v7 has the lists instead.
  html: Abridged? = none,
}

pub Version is Bytes { is_saved = true }

pub fn Version.to_keep(source: Source, ignored: Ignored) -> Version {
  match source {
    :html(page) => Version { html: Abridged.of(page, ignored) }
    :markdown(page, _) => Version.of(:markdown, page)
    :symbolic_link(_) => Version.of(:markdown, source.parse(ignored))
  }
}

// Fills in the lists of one that was kept.
pub fn Version.to_show(self, ignored: Ignored) -> Version {
  page = @html else return self
  Version.of(:html, document.from_markup(page.markup(), ignored))
}

// `page` has to have its stamps and line breaks still.
pub fn Version.of(format: Format, page: Document) -> Version {
  pictures = from_the_top(page.first_setting_picture, page.pictures.size).map(at => {
    address = evened(contents.without_query(page.pictures[at]))
    if page.struck_pictures.has(at) { "~~{address}~~" } else { address }
  })

  details = from_the_top(page.first_setting, page.details.size)
    .filter(at => not page.idle_details.has(at) and not page.strike_notes.has(at))
    .map(at => copy (page.undated_details.get(at) else page.details[at]))

  var links = page.links.map(address => evened(address))
  if page.redirect is some(address) { links.insert(0, evened(address)) }
  Version { passages: passages.of(format, page), links, pictures, details }
}

// Returns the positions in a list of `size` items, beginning with front matter's.
fn from_the_top(first_setting: Int, size: Int) -> List<Int> {
  List.filled_by(size, at => (first_setting + at) % size)
}

fn evened(address: Str) -> Text { unicode.words(address).join(" ") }
