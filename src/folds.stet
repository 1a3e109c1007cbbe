// Deals games into folds. This module knows a game only by its position, and never sees a
// possession, so it has no way to divide one game.
import random

// The games to fit, and the games to predict, in one round of validation.
pub data Round { fitting: List<Int>, held_out: List<Int> }

// `of_game` has the fold in which each game is held out.
pub type Folds { pub readonly count: Int, pub readonly of_game: List<Int> }
  claim @count >= 2
  // Every game is in one of the folds, and every fold has a game.
  claim every fold in @of_game { 0 <= fold < @count }
  claim every fold in 0..@count { @of_game.has(fold) }

pub fn deal(game_count: Size, count: Int, seed: Int) -> Folds {
  require 2 <= count <= game_count
  claim result.count == count and result.of_game.size == game_count

  var of_game = List.filled_by(game_count, game => game % count), rng = random.new(seed)
  rng.shuffle(edit of_game)
  Folds { count, of_game }
}

pub fn Folds.round(self, fold: Int) -> Round {
  require 0 <= fold < @count

  // A game is held out in its own fold, and is fitted in all the others.
  claim result.held_out == range_list(0, @of_game.size).filter(game => @of_game[game] == fold)
  claim result.fitting == range_list(0, @of_game.size).filter(game => @of_game[game] != fold)

  // No game is predicted by a fit that has seen it, and neither side is empty.
  claim every game in result.held_out { not result.fitting.has(game) }
  claim result.held_out.size > 0 and result.fitting.size > 0

  var fitting = List<Int>(), held_out = List<Int>()
  for game, its_fold in @of_game {
    if its_fold == fold { held_out.push(game) } else { fitting.push(game) }
  }

  Round { fitting, held_out }
}
