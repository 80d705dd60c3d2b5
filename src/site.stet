// What a survey knows about the two trees once it has read them.
import ./contents
import ./document { Document }
import ./history { Digest }
import ./pairing { PagePath }
import ./sides { Both }

pub data Page { path: PagePath, digest: Digest }

// The pages are sorted by path, and a PageId is a position among them.
pub data Tree { name: Text, pages: List<Page> }

pub type Site = Both<Tree>

pub fn Page.of(path: PagePath, source: Document) -> Page {
  Page { path, digest: contents.digest(source) }
}
