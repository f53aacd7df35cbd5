// mesh STRATEGIES SCORES [--out FILE] [--strong SCORE] [--ideas] [--best COLUMN] [--lead NAME]...
import cli
import io
import system
import ./idea_table
import ./ideas
import ./input/csv_rows { BadInput }
import ./input/ratings { Heading, read_ratings }
import ./input/roster { read_roster }
import ./input/score_file { read_scores }
import ./named_leads { BadLead }
import ./picture
import ./report { Report }
import ./scores { Score }

// Draws the strongest similarities among trading strategies as a mesh of triangles, in SVG.
data Options {
  strategies: cli.File,      // a CSV file with the columns strategy and style
  scores: cli.File,          // a CSV matrix of similarities, or the columns a, b and similarity
  out: cli.File?,            // save the picture or the table here, in place of printing it
  strong: Score = 0.7,       // the least score that counts as strong
  ideas: Bool,               // give the ideas as a CSV table, in place of the picture
  best: Heading?,            // name each idea's best, by this column of STRATEGIES
  leads: List<cli.AnyText>,  // make this strategy a lead, before the rest are chosen
}

Options is cli.Cli {
  strategies as "STRATEGIES",
  scores as "SCORES",
  out as "-o --out FILE",
  best as "--best COLUMN",
  leads as "--lead NAME"
}

fn Options.lead_names(self) -> List<Text> { @leads.map(name => name.text()) }

data Failure { exit_code: u8, message: Text }

fn refuse(file: cli.File, problem: BadInput) -> Failure {
  Failure { exit_code: 1, message: "{file.text()}: {problem.message}" }
}

fn run(options: Options) {
  // The picture is of the scores that were accepted, with --strong and the leads as asked for.
  claim before Report.of(roster, shown, strong, _, named) {
    read_scores returned shown
      and strong == options.strong
      and named_leads.find(options.lead_names(), roster, shown, strong) returns found
      and named == found
  }

  // So is the table, and its ideas are those that a Report would have.
  claim before idea_table.csv(roster, shown, strong, listed, _) {
    read_scores returned shown
      and strong == options.strong
      and named_leads.find(options.lead_names(), roster, shown, options.strong) returns named
      and listed == ideas.group(shown, options.strong, named)
  }

  out = options.out?.path()
  if out is some(path)
      and [options.strategies, options.scores].any(file => io.is_same_file(path, file.path())) {
    fail Failure { exit_code: 2, message: "--out names one of the input files" }
  }

  listing = io.read_text(options.strategies.path())
  (roster, ratings) = (
    read_roster(listing),
    options.best.map(heading => read_ratings(listing, heading)),
  ) catch BadInput(problem) {
    fail refuse(options.strategies, problem)
  }

  scores = read_scores(io.read_text(options.scores.path()), roster) catch BadInput(problem) {
    fail refuse(options.scores, problem)
  }

  names = options.lead_names()
  named = named_leads.find(names, roster, scores, options.strong) catch BadLead(problem) {
    fail Failure { exit_code: 2, message: "--lead: {problem.message}" }
  }

  text = if options.ideas {
    grouped = ideas.group(scores, options.strong, named)
    idea_table.csv(roster, scores, options.strong, grouped, ratings)
  } else {
    picture.svg(Report.of(roster, scores, options.strong, ratings, named))
  }

  io.save_or_print(out, add => add(text))
}

fn main() -> u8 {
  options = cli.read<Options>("mesh") catch e { return cli.report(e) }
  run(options) catch e {
    return match e {
      Failure(failure) =>
        io.report(failure.exit_code, "mesh: {system.unquoted_line(failure.message)}")
      io.Error(reason) => io.report(2, "mesh: {reason}")
    }
  }

  0
}
