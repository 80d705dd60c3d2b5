// What's remembered from one survey to the next, and the one place where it's saved.
import io
import json { Json }
import ./history { History }
import ./pairing { PagePath, Pair, Pairing, Snapshot }
import ./sides { Both }

pub data Records { trees: Both<Text>, last_survey: Both<Snapshot>, pairing: Pairing }

pub fn Records.new(take trees: Both<Text>) -> Records {
  Records { trees, last_survey: sides.both(_ => Snapshot {}), pairing: Pairing.new() }
}

// Pages that weren't a pair count as in step at the last survey, if it saw them both.
pub fn Records.history_of(self, pages: Both<PagePath>) -> History? {
  if @pairing.get(pages) is some(pair) { return pair.history }
  left = try @last_survey.left.digests.get(pages.left)
  right = try @last_survey.right.digests.get(pages.right)
  History.in_step(Both { left, right })
}

data Saved {
  trees: Both<Text>,
  pairs: List<Pair>,
  rejected: List<Both<PagePath>>,
  last_survey: Both<Snapshot>,

  // This isn't a `version`, since a type with an earlier one can't be proved to read back.
  knows_translations: Bool = false,
}

Saved is Json { is_saved = true }

pub data Damaged { reason: Text }

// Returns none if there has been no survey.
pub fn load(folder: Path) -> Records? {
  bytes = io.read("{folder}/records.json") catch io.Error { reason: :missing, .. } { return none }
  var saved = json.decode_saved<Saved>(bytes) catch e { fail Damaged { reason: "{e}" } }
  if not saved.knows_translations {
    for edit pair in saved.pairs { pair.recall_translation(saved.last_survey) }
  }

  var pairing = Pairing.new()
  for pages in saved.rejected { pairing.reject(pages) }
  for pair in saved.pairs {
    if not pairing.add(pair) {
      fail Damaged { reason: "the pair for {pair.pages.left} conflicts with another entry" }
    }
  }

  Records { trees: saved.trees, last_survey: saved.last_survey, pairing }
}

// The entries are sorted, so that the file changes little if it's kept under version control.
fn save(folder: Path, records: Records) {
  saved = Saved {
    trees: records.trees,
    pairs: records.pairing.sorted_pairs(),
    rejected: records.pairing.rejected.keys().sorted_by(pages => (pages.left[..], pages.right[..])),
    last_survey: records.last_survey,
    knows_translations: true,
  }

  io.save("{folder}/records.json", json.pretty(json.encode(saved)) + "\n")
}

// Saves what `change` makes of the records, while other runs wait. A survey reads the trees inside
// `change`, or a slow one could save an older view of them over a newer one.
pub fn update<E>(folder: Path, change: fn(Records?) -> Records fails E) {
  _lock = io.lock("{folder}/")
  save(folder, change(load(folder)))
}
