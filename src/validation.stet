// Chooses a penalty by how well it predicts games that were held out of the fit.
import parallel
import ./design
import ./folds { Folds, Split }
import ./ridge { Model, Penalty }
import ./seasons { Game, Season }

// `by_fold` has each fold's total squared error. `error` is the mean over every possession, each
// predicted while its game was held out.
pub data Score { penalty: Penalty, by_fold: List<F64>, error: F64 }

// The scores are in order of penalty. The model is fitted to every game, at the chosen penalty.
pub data Estimate { scores: List<Score>, penalty: Penalty, model: Model }

// No other error is lower by more than a part in 10^12.
spec fn is_unbeaten(score: Score, scores: [Score]) -> Bool {
  every other in scores { score.error <= other.error * 1.000_000_000_001 }
}

spec fn wins(chosen: Score, scores: [Score]) -> Bool {
  is_unbeaten(chosen, scores) and every score in scores {
    score.penalty <= chosen.penalty or not is_unbeaten(score, scores)
  }
}

// The score comes from every fold, at its own penalty.
spec fn is_held_out_score(score: Score, season: Season, dealt: Folds) -> Bool {
  possessions = season.games.sum(game => game.possessions.size)
  score.by_fold.size == dealt.count
    and identical(score.error, score.by_fold.sum() / F64(possessions))
    and every fold in 0..dealt.count {
      is_held_out_error(score.by_fold[fold], season, dealt.split(fold), score.penalty)
    }
}

spec fn is_held_out_error(error: F64, season: Season, split: Split, penalty: Penalty) -> Bool {
  opaque
  plain_error(season, split, penalty) returns expected and identical(error, expected)
}

// Only claims use this. It fits the fitting games alone, and then predicts the held-out ones.
fn plain_error(season: Season, split: Split, penalty: Penalty) -> F64 {
  total_error(ridge.fit(design.products(season, split.fitting), penalty), season, split.held_out)
}

pub fn estimate(season: Season, dealt: Folds, candidates: [Penalty]) -> Estimate {
  require candidates.size > 0, dealt.of_game.size == season.games.size

  // Every candidate is scored once, in order, and nothing else is.
  claim if succeeds {
    every penalty in candidates {
      any score in result.scores { score.penalty == penalty }
    }
  }

  claim if succeeds {
    every score in result.scores { candidates.has(score.penalty) }
  }

  claim if succeeds {
    every at in 1..result.scores.size { result.scores[at - 1].penalty < result.scores[at].penalty }
  }

  // Each fold's games are predicted by a fit to the other folds.
  claim if succeeds {
    every score in result.scores { is_held_out_score(score, season, dealt) }
  }

  // The chosen penalty is a candidate. None beats it, and every larger one is beaten.
  claim if succeeds { candidates.has(result.penalty) }
  claim if succeeds {
    any chosen in result.scores {
      chosen.penalty == result.penalty and wins(chosen, result.scores)
    }
  }

  // The model is the fit to every game, at that penalty.
  claim if succeeds {
    identical(result.model, ridge.fit(design.products(season, season.every_game()), result.penalty))
  }

  penalties = in_order(candidates)
  scores = score_each(season, dealt, penalties)

  // A fold has fewer possessions than the season, so it may have accepted a penalty that's too
  // small.
  products = design.products(season, season.every_game())
  ridge.check_penalty(products, penalties[0])

  penalty = best(scores).penalty
  Estimate { scores, penalty, model: ridge.fit(products, penalty) }
}

fn in_order(candidates: [Penalty]) -> List<Penalty> {
  claim every penalty in candidates { result.has(penalty) }
  claim every penalty in result { candidates.has(penalty) }
  claim every at in 1..result.size { result[at - 1] < result[at] }

  var penalties = candidates.sorted()
  penalties.dedup()
  penalties
}

fn score_each(season: Season, dealt: Folds, penalties: [Penalty]) -> List<Score> {
  require dealt.of_game.size == season.games.size
  claim if succeeds { result.size == penalties.size }
  claim if succeeds {
    every at, penalty in penalties { result[at].penalty == penalty }
  }

  claim if succeeds {
    every score in result { is_held_out_score(score, season, dealt) }
  }

  // The folds run in parallel, but are added up in order, so the rounding is always the same.
  by_fold =
    parallel.filled_by(dealt.count, fold => held_out_errors(season, dealt.split(fold), penalties))
  prove every fold, errors in by_fold {
    errors.size == penalties.size and every at, penalty in penalties {
      is_held_out_error(errors[at], season, dealt.split(fold), penalty)
    }
  }

  var scores = List<Score>()
  for at, penalty in penalties {
    invariant scores.size == at and every i in 0..at { scores[i].penalty == penalties[i] }
    invariant every score in scores { is_held_out_score(score, season, dealt) }

    errors = by_fold.map(each => each[at])
    prove every fold in 0..dealt.count { identical(errors[fold], by_fold[fold][at]) }
    prove every fold in 0..dealt.count {
      is_held_out_error(errors[fold], season, dealt.split(fold), penalty)
    }

    error = errors.sum() / F64(season.possession_count())
    scores.push(Score { penalty, by_fold: errors, error })
  }

  scores
}

// Returns the total squared error of the held-out games, for each penalty.
fn held_out_errors(season: Season, split: Split, penalties: [Penalty]) -> List<F64> {
  // No game that's predicted has the ID of one that's fitted.
  proved require every game in split.held_out + split.fitting { 0 <= game < season.games.size }
  proved require every held_out in split.held_out {
    every fitted in split.fitting { season.games[held_out].id != season.games[fitted].id }
  }

  claim if succeeds {
    result.size == penalties.size
      and every at, penalty in penalties { is_held_out_error(result[at], season, split, penalty) }
  }

  products = design.products(season, split.fitting)
  penalties.map(penalty => total_error(ridge.fit(products, penalty), season, split.held_out))
}

fn total_error(model: Model, season: Season, games: [Int]) -> F64 {
  games.sum(game => squared_error(model, season.games[game]))
}

fn squared_error(model: Model, game: Game) -> F64 {
  game.possessions.sum(possession => (F64(possession.margin) - model.predict(possession)).powi(2))
}

// Errors that are equal on paper can differ in a float's last bits, so this much is still a tie.
const tie_ratio = 1.000_000_000_001

// Whether the score has the least error, or ties with it.
pub fn Score.is_best(self, scores: [Score]) -> Bool {
  claim result == is_unbeaten(self, scores)

  scores.all(other => @error <= other.error * tie_ratio)
}

// A tie goes to the larger penalty, which claims less about the players.
fn best(scores: [Score]) -> Score {
  claim any score in scores { identical(score, result) }
  claim wins(result, scores)

  tied = scores.filter(score => score.is_best(scores))
  tied.max_by(score => score.penalty) else panic("the least error ties with itself")
}
