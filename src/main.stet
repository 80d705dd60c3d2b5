// The command line of twinpages.
import cli
import io
import system
import ./changes
import ./editing { Decision, Refusal }
import ./ignoring { Ignored }
import ./preparing { Preparation }
import ./records { Records }
import ./report
import ./sides { Both }
import ./survey
import ./texts
import ./trees { Roots }

// Pairs the pages of a site's two language trees, and finds those that are missing or behind.
data Options {
  // the folder for what surveys remember, which includes the pages' words, even withdrawn ones
  // (default: .twinpages)
  records: cli.File?,
  command: Command,
}

type Command =
  | survey(tree: cli.File, other_tree: cli.File, SurveyOptions)  // report what needs attention
  | changes(page: Text?)  // show how each page that's ahead has changed, or just this page's pair
  | pairs  // list the last survey's pairs, and the folder names that correspond
  | confirm(page: Text, partner: Text)  // keep these two pages as a pair
  | reject(page: Text, other_page: Text)  // never pair these two pages, even if they were confirmed
  | settle(page: Text, partner: Text)  // this pair needs no translating, as last surveyed

data SurveyOptions {
  dry_run: Bool,  // remember nothing of this survey
  // the ids or classes, between commas, of the HTML elements that aren't contents. They're
  // remembered until others are given, or "" for none
  ignore: Text?,
}

Options is cli.Cli { records as "--records FOLDER", command as "COMMAND" }
SurveyOptions is cli.Cli { ignore as "--ignore NAMES" }

// Nothing but the records is ever written.
claim never uses files except [
  files.read,
  records.save,
  texts.keep,
  texts.drop_unneeded,
  io.lock,
  io.make_folders,
]

// And they're only saved by the two commands whose claims say what they keep.
claim never uses records.save except [run_survey, run_decision]

// No other command drops any text.
claim never uses texts.drop_unneeded except [records.update]

type Mistake = records_in_tree | other_trees(Both<Text>)

fn run(options: Options) -> Text {
  folder: Path = if options.records is some(named) { named.path() } else { ".twinpages" }
  match options.command {
    :survey(tree, other_tree, how) => {
      given = how.ignore.map(list => ignoring.parse(list))
      run_survey(tree.path(), other_tree.path(), folder, given, how.dry_run)
    }
    :changes(page) => run_changes(page, folder)
    :pairs => report.of_pairs(records.load(folder) else fail Refusal.no_survey)
    :confirm(page, partner) => run_decision(:confirm, page, partner, folder)
    :reject(page, other_page) => run_decision(:reject, page, other_page, folder)
    :settle(page, partner) => run_decision(:settle, page, partner, folder)
  }
}

fn run_changes(page: Str?, folder: Path) -> Text {
  // It saves nothing.
  claim never uses files except [files.read, io.lock]

  if not io.exists(folder) { fail Refusal.no_survey }

  // Another run could otherwise drop a text between the reading of the records and of that text.
  _lock = io.lock("{folder}/", shared: true)
  changes.show(folder, records.load(folder) else fail Refusal.no_survey, page)
}

fn run_decision(decision: Decision, one: Str, other: Str, folder: Path) -> Text {
  claim if succeeds { records.save returned _ }
  claim before records.save(to, next) {
    last records.load(from) returned some(was)
      and from == folder
      and to == folder
      and editing.is_decided(decision, one, other, was, next)
  }

  if not io.exists(folder) { fail Refusal.no_survey }
  records.update(folder, saved => {
    var next = saved else fail Refusal.no_survey
    editing.decide(edit next, decision, one, other)
    next
  })

  "{decision.done}.\n"
}

fn run_survey(
  tree: Path,
  other_tree: Path,
  folder: Path,
  given: Ignored?,
  is_dry_run: Bool,
) -> Text {
  claim if is_dry_run {
    records.save never called
      and texts.keep never called
      and texts.drop_unneeded never called
      and io.make_folders never called
  }

  claim if succeeds and not is_dry_run { records.save returned _ }

  // The survey starts from what was loaded, once that has been read again with any new names.
  // What's saved and reported is just what it found.
  claim before survey.run(_, earlier) {
    last records.load(from) returned saved
      and from == folder
      and last Preparation.follow(plan, _, _, _) returned reread
      and identical(earlier, reread)
      and if saved is some(was) {
        identical(plan.records, was)
          and if given is none and preparing.is_up_to_date(was) { earlier.is_same(was) }
      }
  }

  claim before records.save(to, next) {
    last survey.run returned outcome and to == folder and identical(next, outcome.records)
  }

  // It remembers the names that it's given, or else those that were remembered before.
  claim before records.save(_, next) {
    last records.load(_) returned saved
      and next.ignored == (given else saved?.ignored else Ignored {})
  }

  // The text of the pages that it read is safe before the records that need it are saved.
  claim before records.save(to, _) { last texts.keep(kept_in, _) returned _ and kept_in == to }

  claim before report.of_survey(_, found, _, _) {
    last survey.run returned outcome and identical(found, outcome.findings)
  }

  claim if succeeds { last report.of_survey returned text and result == text }

  roots = Roots.open(tree, other_tree)
  for written in [folder, texts.folder_in(folder)] {
    if io.is_within(written, tree) or io.is_within(written, other_tree) {
      fail Mistake.records_in_tree
    }
  }

  if is_dry_run {
    // New names and an upgrade need the text that goes with the records, which another run could
    // drop.
    _lock = if io.exists(folder) { some(io.lock("{folder}/", shared: true)) } else { none }

    return survey_from(records.load(folder), roots, given, folder, keeps_text: false).1
  }

  var output = ""
  io.make_folders(folder)
  records.update(folder, saved => {
    (next, text) = survey_from(saved, roots, given, folder, keeps_text: true)
    output = text
    next
  })

  output
}

// Returns the new records, and the report.
fn survey_from(
  saved: Records?,
  roots: Roots,
  given: Ignored?,
  folder: Path,
  keeps_text: Bool,
) -> (Records, Text) {
  earlier = saved else Records.new(roots.names)
  if earlier.trees != roots.names { fail Mistake.other_trees(earlier.trees) }
  earlier.check_counts()

  // Unless the names are new, or the records are an earlier release's, `plan` finds nothing and
  // leaves the records as they are.
  plan = Preparation.new(earlier, given)
  trees.Reading { site, skipped, entries, aliases, around } =
    roots.read(plan, with_texts: keeps_text)
  found = plan.find(aliases, folder)
  mistaken = plan.names.find_mistakes(aliases.for_names, site, around, folder)

  // A page's present text goes last, and so replaces any earlier one with the same digest.
  if keeps_text { texts.keep(folder, found.entries + entries) }
  outcome = survey.run(site, plan.follow(found, mistaken, site))
  (outcome.records, report.of_survey(site, outcome.findings, skipped, plan.names.ignored))
}

fn complain(exit_code: u8, message: Str) -> u8 {
  io.report(exit_code, "twinpages: {system.unquoted_line(message)}")
}

fn main() -> u8 {
  options = cli.read<Options>("twinpages") catch e { return cli.report(e) }
  output = run(options) catch failure {
    return match failure {
      Refusal(refusal) => complain(1, refusal.message())
      Mistake(:records_in_tree) =>
        complain(2, "the records can't be inside a tree: choose another folder with --records")
      Mistake(:other_trees(names)) => complain(
        2,
        "these records are for {names.left} and {names.right}: choose another folder with --records",
      )
      ignoring.BadNames(_) =>
        complain(2, "--ignore takes names without spaces, and with one comma between each two")
      records.Damaged(e) =>
        complain(2, "records.json is damaged, and was left as it is: {e.reason}")
      texts.Damaged(e) => complain(2, e.message())
      io.Error(e) => complain(2, "{e}")
      trees.NotSeparate(_) =>
        complain(2, "the trees have to be separate, with neither inside the other")
    }
  }

  io.with_stdout(add => add(output)) catch e { return complain(3, "the output is incomplete: {e}") }
  0
}
