// All that translators may be shown of one version of a page.
import bytes { Bytes }
import unicode
import ./abridged { Abridged }
import ./contents { Format, Source }
import ./document { Document }
import ./ignoring { Ignored }
import ./passages { Passage }

// Each list is in the page's order.
pub data Version {
  passages: List<Passage> = [],
  links: List<Text> = [],
  pictures: List<Text> = [],
  details: List<Text> = [],

  // An HTML page is kept as this alone, since the names may have changed by the time it's shown.
  // One from before v7 has the lists instead.
  html: Abridged? = none,
}

pub Version is Bytes { is_saved = true }

pub fn Version.to_keep(source: Source, ignored: Ignored) -> Version {
  match source {
    :html(page) => Version { html: Abridged.of(page, ignored) }
    :markdown(page, _) => Version.of(:markdown, page)
    :symbolic_link(_) => Version.of(:markdown, source.parse(ignored))
  }
}

// Fills in the lists of one that was kept.
pub fn Version.to_show(self, ignored: Ignored) -> Version {
  page = @html else return self
  Version.of(:html, document.from_markup(page.markup(), ignored))
}

pub fn Version.of(format: Format, page: Document) -> Version {
  var details = List<Text>(), pictures = List<Text>()
  for extra in page.settings + page.extras {
    match extra {
      :detail(text) | :dated_detail(_, text) => details.push(text)
      :picture(some(address), is_struck) => {
        shown = evened(contents.without_query(address))
        pictures.push(if is_struck { "~~{shown}~~" } else { shown })
      }
      :idle_detail(_) | :picture(none, _) => {}
    }
  }

  var links = page.links.map(address => evened(address))
  if page.redirect is some(address) { links.insert(0, evened(address)) }
  Version { passages: passages.of(format, page), links, pictures, details }
}

fn evened(address: Str) -> Text { unicode.words(address).join(" ") }
