// Builds pages and sites in memory, for other modules' tests.
import ./addresses { Addresses, Place }
import ./contents { Contents, Format, Source }
import ./document { Document }
import ./ignoring { Ignored }
import ./sides { Both }
import ./site { Page, Site, Tree }

// Returns a page with its stamps and line breaks, and with nothing ignored.
pub fn parse(format: Format, bytes: [u8]) -> Document { Source.of(format, bytes).parse(Ignored {}) }

// Returns just its contents.
pub fn read(format: Format, bytes: [u8]) -> Contents { contents.of(parse(format, bytes)) }

// Each line is a page's path, ": " and its source, in which | is a break between paragraphs. The
// paths begin with the trees' names.
pub fn site_of(lines: Str, left: Str = "cy", right: Str = "en") -> Site {
  names = Both<Text> { left, right }
  files = sides.both(side => {
    lines.lines().sorted().filter_map(line => {
      (path, source) = (try line.strip_prefix("{names.on(side)}/")).cut_text(": ")
      (copy path, (try source).replace("|", "\n\n"))
    })
  })

  paths = sides.both(side => files.on(side).map(file => copy file.0))
  around = Addresses.new(names, paths, Map())
  sides.both(side => {
    pages = files.on(side).map(((path, source)) => {
      format = contents.format_of(path) else panic("{path} isn't a page")
      Page.of(Place { side, path }, read(format, source), around)
    })

    Tree.new(names.on(side), pages)
  })
}
