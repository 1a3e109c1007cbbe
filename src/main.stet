// impact FILE --penalties LIST [--folds N] [--seed N] [--split] [--min-possessions N]
import cli
import io
import system
import ./collinearity
import ./copies
import ./folds
import ./reader
import ./report
import ./ridge { Penalty }
import ./validation

const default_fold_count = 5

// Estimates each player's effect on scoring by ridge regression. FILE is a CSV file of possessions,
// with the columns game, offense, defense and margin, or - for standard input.
data Options {
  file: cli.FileOrDash,
  penalties: Candidates,  // the penalties to choose from, such as 100,1000,10000
  // how many groups of games to hold out in turn (default: 5, or one for each game)
  folds: FoldCount?,
  seed: Int = 0,  // the seed for shuffling the games
  split: Bool,    // rate offense and defense separately
  // leave out of the ranking anyone with fewer possessions, at both ends together
  min_possessions: PossessionCount = 0,
}

Options is cli.Cli { file as "FILE", penalties as "--penalties LIST" }

type FoldCount = Int where it >= 2, "must be at least 2"
type PossessionCount = Int where it >= 0, "must be 0 or more"

data Candidates { penalties: List<Penalty> }

Candidates is Shown {
  fn text(self) -> Text { @penalties.map(penalty => "{penalty}").join(",") }
}

Candidates is FromText {
  misfit = "must be positive numbers, separated by commas"

  fn read(text: Str) -> Candidates? {
    var penalties = List<Penalty>()
    for part in text.split(',') { penalties.push(try Penalty.of(try part.trim().to_float())) }
    Candidates { penalties }
  }
}

data NotUtf8 {}
data TooFewGames { found: Size, needed: Int }

// This uses no port, so the report can't depend on a clock or on outside randomness.
fn analyze(text: Str, options: Options) -> Text uses nothing {
  season = reader.parse(text, if options.split { :split } else { :single })
  game_count = season.games.size
  fold_count: Int = options.folds else game_count.clamp(2, default_fold_count)
  if game_count < fold_count { fail TooFewGames { found: game_count, needed: fold_count } }

  dealt = folds.deal(game_count, fold_count, options.seed)
  estimate = validation.estimate(season, dealt, options.penalties.penalties)
  findings = collinearity.find(season)
  sections = [
    report.summary(season),
    report.penalties(season.rating, estimate, dealt, options.seed),
    report.groups(season, findings.groups),
    report.pools(season, findings.pools),
    report.effects(season, estimate.model, findings, options.min_possessions),
  ]

  sections.filter(section => not section.is_empty()).join("\n")
}

fn run(options: Options) {
  // Only a finished report is printed, so a file that's refused gets no part of one.
  claim before io.write_stdout(printed) { last analyze returned whole and printed == whole }

  input = io.reader_or_stdin(options.file.path())
  text = input.read_all().into_text() else fail NotUtf8 {}
  io.write_stdout(analyze(text, options))
}

fn main() -> u8 {
  // A run that doesn't finish gives a reason.
  claim run returned _ or io.report called or cli.report called

  options = cli.read<Options>("impact", reject_repeats: true) catch e { return cli.report(e) }
  run(options) catch failure {
    message: Text = match failure {
      io.Error(e) => "{e}"
      NotUtf8(_) => "the input isn't UTF-8 text"
      reader.InvalidLine(e) => "line {e.line}: {e.problem.message()}"
      reader.TooManyPlayers(e) =>
        "the input has {e.found} players, but at most {e.rating.max_players} can be fitted"
          + " (spaces separate players)"
      copies.CopiedGame(e) =>
        "games {e.id} and {e.copy_id} have the same {e.possession_count} possessions"
          + " (is one a copy?)"
      TooFewGames(e) =>
        "{e.needed} folds need at least {e.needed} games, but the input has {e.found}"
      ridge.PenaltyTooSmall(e) => "the penalty {e.penalty} is too small to fit this data accurately"
    }

    return io.report(1, "impact: {system.unquoted_line(message)}")
  }

  0
}
