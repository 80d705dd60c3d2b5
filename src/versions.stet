// All that translators may be shown of one version of a page.
import bytes { Bytes }
import unicode
import ./contents { Format }
import ./document { Document }
import ./passages { Passage }

// Each list is in the page's order.
pub data Version {
  passages: List<Passage> = [],
  links: List<Text> = [],
  pictures: List<Text> = [],
  details: List<Text> = [],
}

pub Version is Bytes { is_saved = true }

// `page` has to have its stamps and line breaks still.
pub fn Version.of(format: Format, page: Document) -> Version {
  pictures = from_the_top(page.first_setting_picture, page.pictures.size).map(at => {
    address = evened(contents.without_query(page.pictures[at]))
    if page.struck_pictures.has(at) { "~~{address}~~" } else { address }
  })

  details = from_the_top(page.first_setting, page.details.size)
    .filter(at => not page.idle_details.has(at) and not page.strike_notes.has(at))
    .map(at => copy page.details[at])

  var links = page.links.map(address => evened(address))
  if page.redirect is some(address) { links.insert(0, evened(address)) }
  Version { passages: passages.of(format, page), links, pictures, details }
}

// Returns the positions in a list of `size` items, beginning with front matter's.
fn from_the_top(first_setting: Int, size: Int) -> List<Int> {
  List.filled_by(size, at => (first_setting + at) % size)
}

fn evened(address: Str) -> Text { unicode.words(address).join(" ") }
