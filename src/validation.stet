// Chooses a penalty by how well it predicts games that were held out of the fit.
import parallel
import ./design
import ./folds { Folds, Split }
import ./ridge { Model, Penalty }
import ./seasons { Game, Season }

// The error is the mean squared error over every possession, each predicted while its game was
// held out.
pub data Score { penalty: Penalty, error: F64 }

// The scores are in order of penalty. The model is fitted to every game, at the chosen penalty.
pub data Estimate { scores: List<Score>, penalty: Penalty, model: Model }

spec fn wins(chosen: Score, scores: [Score]) -> Bool {
  every score in scores {
    chosen.error < score.error or (chosen.error == score.error and chosen.penalty >= score.penalty)
  }
}

pub fn estimate(season: Season, dealt: Folds, candidates: [Penalty]) -> Estimate {
  require candidates.size > 0, dealt.of_game.size == season.games.size

  // Every candidate is scored once, in order, and nothing else is.
  claim if succeeds {
    every penalty in candidates {
      any score in result.scores { score.penalty == penalty }
    }
  }

  claim if succeeds {
    every score in result.scores { candidates.has(score.penalty) }
  }

  claim if succeeds {
    every at in 1..result.scores.size { result.scores[at - 1].penalty < result.scores[at].penalty }
  }

  // The chosen penalty is a candidate. None has a lower error, and no larger one has the same.
  claim if succeeds { candidates.has(result.penalty) }
  claim if succeeds {
    any chosen in result.scores {
      chosen.penalty == result.penalty and wins(chosen, result.scores)
    }
  }

  // The model is the fit to every game, at that penalty.
  claim if succeeds {
    identical(result.model, ridge.fit(design.products(season, season.every_game()), result.penalty))
  }

  var penalties = candidates.sorted()
  penalties.dedup()

  // The folds run in parallel, but are added up in order, so the rounding is always the same.
  by_fold =
    parallel.filled_by(dealt.count, fold => held_out_errors(season, dealt.split(fold), penalties))
  scores = List.filled_by(penalties.size, at => Score {
    penalty: penalties[at],
    error: without_noise(by_fold.sum(errors => errors[at]) / F64(season.possession_count())),
  })

  // A fold has fewer possessions than the season, so it may have accepted a penalty that's too
  // small.
  products = design.products(season, season.every_game())
  ridge.check_penalty(products, penalties[0])

  penalty = best(scores).penalty
  Estimate { scores, penalty, model: ridge.fit(products, penalty) }
}

// Returns the total squared error of the held-out games, for each penalty.
fn held_out_errors(season: Season, split: Split, penalties: [Penalty]) -> List<F64> {
  proved require every game in split.held_out { not split.fitting.has(game) }

  products = design.products(season, split.fitting)
  penalties.map(penalty => {
    model = ridge.fit(products, penalty)
    split.held_out.sum(game => squared_error(model, season.games[game]))
  })
}

fn squared_error(model: Model, game: Game) -> F64 {
  game.possessions.sum(possession => (F64(possession.margin) - model.predict(possession)).powi(2))
}

// Keeps 40 bits, or about 12 digits, so that rounding doesn't choose between errors that are equal.
fn without_noise(error: F64) -> F64 {
  (fraction, exponent) = error.frexp()
  fraction.ldexp(40).round().ldexp(exponent - 40)
}

expect without_noise(0.1 + 0.2) == without_noise(0.3)
expect without_noise(0.3) < without_noise(0.300_000_000_001)

// A tie goes to the larger penalty, which claims less about the players.
fn best(scores: [Score]) -> Score {
  require scores.size > 0, every score in scores { score.error >= 0.0 }
  claim any score in scores { identical(score, result) }
  claim wins(result, scores)

  scores.min_by(score => (score.error, -score.penalty)) else panic("there's at least one score")
}
