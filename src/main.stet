// The command line of twinpages.
import cli
import io
import system
import ./findings
import ./pairing { Pairing }
import ./report
import ./survey
import ./trees { Roots }

// Pairs the pages of a site's two language trees, and finds those that are missing or behind.
data Options { command: Command }

type Command =
  | survey(tree: cli.File, other_tree: cli.File)  // report what needs an editor's attention

Options is cli.Cli { command as "COMMAND" }

fn run(options: Options) -> Text {
  match options.command {
    :survey(tree, other_tree) => {
      site = Roots.open(tree.path(), other_tree.path()).read()
      report.of_survey(site, findings.of(site, survey.run(site, Pairing.new())))
    }
  }
}

fn complain(exit_code: u8, message: Str) -> u8 {
  io.report(exit_code, "twinpages: {system.unquoted_line(message)}")
}

fn main() -> u8 {
  options = cli.read<Options>("twinpages") catch e { return cli.report(e) }
  output = run(options) catch failure {
    return match failure {
      io.Error(e) => complain(2, "{e}")
      trees.NotSeparate(_) =>
        complain(2, "the trees have to be separate, with neither inside the other")
    }
  }

  io.with_stdout(add => add(output)) catch e { return complain(3, "the output is incomplete: {e}") }
  0
}
