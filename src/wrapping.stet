// Keeps fresh wrapping from counting as a change. A stamp may begin a line, so wrapping alone can
// turn words into a stamp or back, and give the page another digest.
import ./records { Records }
import ./sides { Side }
import ./site { Site }

// If a page has all the same words as at the last survey, stamps included, the records are made to
// know it by its present digest.
pub fn follow(edit records: Records, site: Site) {
  claim records.pairing.keeps_decisions(old records.pairing)

  for side in Side.all {
    for page in site.on(side).pages {
      edit snapshot = records.last_survey.on(side)
      last_digest = snapshot.digests.get(page.path) else continue
      if last_digest == page.digest { continue }
      last_words = snapshot.digests_with_stamps.get(page.path) else last_digest
      if last_words != (page.digest_with_stamps else page.digest) { continue }
      snapshot.digests[page.path] = page.digest
      records.pairing.replace_digest(side, page.path, page.digest)
    }
  }
}
