import random
import ./plain
import ./samples { League, season_of }
import ./seasons { Rating }

test "the columns and the rows both give the count of a plain model" (seed: Int) {
  var rng = random.new(seed)
  season = season_of(each(League.all).rows(seed), each(Rating.all))
  possessions = season.games.flat_map(game => game.possessions)

  // Some effects are left out, and some are added together.
  effects = List.filled_by(season.roles.size, effect => effect)
  chosen = rng.sample(effects, effects.size - rng.below(2) * rng.below(effects.size))
  labels = effects.map(effect => if rng.chance(0.2) { rng.below(3) } else { effect })
  sums = chosen.group_by(effect => labels[effect]).values()
  columns = sums.map(own => possessions.map(each => {
    own.count(effect => each.offense.has(effect)) - own.count(effect => each.defense.has(effect))
  }))

  expected = sums.size - plain.rank(columns)
  expect count(Columns(season), sums) == expected
  if count_by_rows(season, sums) is some(found) { expect found == expected }
}

fn one_each(season: Season) -> List<List<Effect>> {
  List.filled_by(season.roles.size, effect => [effect])
}

// Each game is played both ways, so its two rows add one to the rank, or two if the ends are split.
test "a pickup league is counted by its rows" {
  (rating, rank): (Rating, Int) = each((:single, 41), (:split, 80))
  season = season_of(samples.pickup_rows("p", 60, 40, 0), rating)
  expect relations.find_if_small(Columns(season).gram) is none
  expect count_by_rows(season, one_each(season)) == season.roles.size + 1 - rank
}

// The second league's only equation is that its sides are equal.
test "the count is still exact if neither the columns nor the rows are quick" {
  games = each(45, 300)
  season = season_of(samples.pickup_rows("p", 60, 40, 0) + samples.pickup_rows("q", 40, games, 0))
  expect relations.find_if_small(Columns(season).gram) is none
  expect count_by_rows(season, one_each(season)) is none
  expect count(Columns(season), one_each(season)) == season.roles.size - 40 - 39
}
