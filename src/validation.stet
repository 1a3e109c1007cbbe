// Chooses the penalties by how well they predict games that were held out of the fit.
import parallel
import ./design
import ./folds { Folds, Round }
import ./ridge { Model, Penalty }
import ./seasons { End, Game, Rating, Season }

// A penalty for each end. With single effects, the two are the same.
pub data Pair { offense: Penalty, defense: Penalty }

// By offense, and then by defense.
Pair is Ordered

pub fn Pair.at(self, end: End) -> Penalty {
  match end {
    :both | :offense => @offense
    :defense => @defense
  }
}

fn Pair.by_effect(self, season: Season) -> List<Penalty> {
  // Every effect gets its own end's penalty.
  claim result.size == season.roles.size
  claim every effect, role in season.roles {
    result[effect] == if role.end is :defense { @defense } else { @offense }
  }

  season.roles.map(role => @at(role.end))
}

// `by_fold` has each fold's total squared error. `error` is the mean over every possession, each
// predicted while its game was held out.
pub data Score { pair: Pair, by_fold: List<F64>, error: F64 }

// The scores are in order of pair. The model is fitted to every game, at the chosen pair.
pub data Estimate { scores: List<Score>, pair: Pair, model: Model }

// No other error is lower by more than a part in 10^12.
spec fn is_unbeaten(score: Score, scores: [Score]) -> Bool {
  every other in scores { score.error <= other.error * 1.000_000_000_001 }
}

spec fn precedes(a: Pair, b: Pair) -> Bool {
  a.offense < b.offense or (a.offense == b.offense and a.defense < b.defense)
}

spec fn wins(chosen: Score, scores: [Score]) -> Bool {
  is_unbeaten(chosen, scores) and every score in scores {
    if precedes(chosen.pair, score.pair) { not is_unbeaten(score, scores) }
  }
}

// Each penalty is a candidate, and they can differ only if the ends are split.
spec fn is_offered(pair: Pair, candidates: [Penalty], rating: Rating) -> Bool {
  candidates.has(pair.offense)
    and candidates.has(pair.defense)
    and (rating is :split or pair.offense == pair.defense)
}

// The score comes from every fold, at its own penalties.
spec fn is_held_out_score(score: Score, season: Season, dealt: Folds) -> Bool {
  possessions = season.games.sum(game => game.possessions.size)
  score.by_fold.size == dealt.count
    and identical(score.error, score.by_fold.sum() / F64(possessions))
    and every fold in 0..dealt.count {
      is_held_out_error(score.by_fold[fold], season, dealt.round(fold), score.pair)
    }
}

spec fn is_held_out_error(error: F64, season: Season, round: Round, pair: Pair) -> Bool {
  opaque
  plain_error(season, round, pair) returns expected and identical(error, expected)
}

// Only claims use this. It fits the fitting games alone, and then predicts the held-out ones.
fn plain_error(season: Season, round: Round, pair: Pair) -> F64 {
  model = ridge.fit(design.products(season, round.fitting), pair.by_effect(season))
  total_error(model, season, round.held_out)
}

pub fn estimate(season: Season, dealt: Folds, candidates: [Penalty]) -> Estimate {
  require candidates.size > 0, dealt.of_game.size == season.games.size

  // Every pair is scored once, in order, and nothing else is.
  claim if succeeds {
    every pair: Pair {
      if is_offered(pair, candidates, season.rating) {
        any score in result.scores { score.pair == pair }
      }
    }
  }

  claim if succeeds {
    every score in result.scores { is_offered(score.pair, candidates, season.rating) }
  }

  claim if succeeds {
    every at in 1..result.scores.size {
      precedes(result.scores[at - 1].pair, result.scores[at].pair)
    }
  }

  // Each fold's games are predicted by a fit to the other folds.
  claim if succeeds {
    every score in result.scores { is_held_out_score(score, season, dealt) }
  }

  // The chosen pair is one of those. None beats it, and every larger one is beaten.
  claim if succeeds { is_offered(result.pair, candidates, season.rating) }
  claim if succeeds {
    any chosen in result.scores { chosen.pair == result.pair and wins(chosen, result.scores) }
  }

  // The model is the fit to every game, at those penalties.
  claim if succeeds {
    identical(
      result.model,
      ridge.fit(design.products(season, season.every_game()), result.pair.by_effect(season)),
    )
  }

  pairs = in_order(pair_up(candidates, season.rating))
  scores = score_each(season, dealt, pairs)

  // A fold has fewer possessions than the season, so it may have accepted a penalty that's too
  // small.
  products = design.products(season, season.every_game())
  ridge.check_penalties(products, pairs[0].by_effect(season))

  pair = best(scores).pair
  Estimate { scores, pair, model: ridge.fit(products, pair.by_effect(season)) }
}

fn in_order(offered: [Pair]) -> List<Pair> {
  claim every pair in offered { result.has(pair) }
  claim every pair in result { offered.has(pair) }
  claim every at in 1..result.size { precedes(result[at - 1], result[at]) }

  var pairs = offered.sorted()
  pairs.dedup()
  pairs
}

fn pair_up(penalties: [Penalty], rating: Rating) -> List<Pair> {
  claim every pair in result { is_offered(pair, penalties, rating) }
  claim every pair: Pair {
    if is_offered(pair, penalties, rating) { result.has(pair) }
  }

  match rating {
    :single => penalties.map(penalty => Pair { offense: penalty, defense: penalty })
    :split => penalties.flat_map(offense => penalties.map(defense => Pair { offense, defense }))
  }
}

fn score_each(season: Season, dealt: Folds, pairs: [Pair]) -> List<Score> {
  require dealt.of_game.size == season.games.size
  claim if succeeds { result.size == pairs.size }
  claim if succeeds {
    every at, pair in pairs { result[at].pair == pair }
  }

  claim if succeeds {
    every score in result { is_held_out_score(score, season, dealt) }
  }

  // The folds run in parallel, but are added up in order, so the rounding is always the same.
  by_fold =
    parallel.filled_by(dealt.count, fold => held_out_errors(season, dealt.round(fold), pairs))
  prove every fold, errors in by_fold {
    errors.size == pairs.size and every at, pair in pairs {
      is_held_out_error(errors[at], season, dealt.round(fold), pair)
    }
  }

  var scores = List<Score>()
  for at, pair in pairs {
    invariant scores.size == at and every i in 0..at { scores[i].pair == pairs[i] }
    invariant every score in scores { is_held_out_score(score, season, dealt) }

    errors = by_fold.map(each => each[at])
    prove every fold in 0..dealt.count { identical(errors[fold], by_fold[fold][at]) }
    prove every fold in 0..dealt.count {
      is_held_out_error(errors[fold], season, dealt.round(fold), pair)
    }

    error = errors.sum() / F64(season.possession_count())
    scores.push(Score { pair, by_fold: errors, error })
  }

  scores
}

// Returns the total squared error of the held-out games, for each pair.
fn held_out_errors(season: Season, round: Round, pairs: [Pair]) -> List<F64> {
  // No game that's predicted has the ID of one that's fitted.
  proved require every game in round.held_out + round.fitting { 0 <= game < season.games.size }
  proved require every held_out in round.held_out {
    every fitted in round.fitting { season.games[held_out].id != season.games[fitted].id }
  }

  claim if succeeds {
    result.size == pairs.size
      and every at, pair in pairs { is_held_out_error(result[at], season, round, pair) }
  }

  products = design.products(season, round.fitting)
  pairs.map(
    pair => total_error(ridge.fit(products, pair.by_effect(season)), season, round.held_out)
  )
}

fn total_error(model: Model, season: Season, games: [Int]) -> F64 {
  games.sum(game => squared_error(model, season.games[game]))
}

fn squared_error(model: Model, game: Game) -> F64 {
  game.possessions.sum(possession => (F64(possession.margin) - model.predict(possession)).powi(2))
}

// Errors that are equal on paper can differ in a float's last bits, so this much is still a tie.
const tie_ratio = 1.000_000_000_001

// Whether the score has the least error, or ties with it.
pub fn Score.is_best(self, scores: [Score]) -> Bool {
  claim result == is_unbeaten(self, scores)

  scores.all(other => @error <= other.error * tie_ratio)
}

// A tie goes to the larger pair, which claims less about the players.
fn best(scores: [Score]) -> Score {
  claim any score in scores { identical(score, result) }
  claim wins(result, scores)

  tied = scores.filter(score => score.is_best(scores))
  tied.max_by(score => score.pair) else panic("the least error ties with itself")
}
