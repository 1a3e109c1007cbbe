import ./plain
import ./samples { League, is_close, season_of }

fn fit_all(season: seasons.Season, penalty: Penalty) -> Model {
  fit(design.products(season, season.every_game()), List.filled(season.roles.size, penalty))
}

// By symmetry the effects are e and -e, and 2 (2 - 2e)^2 + 4 (2 e^2) is least at e = 1/2.
test "a fit that was worked out by hand" {
  model = fit_all(season_of(["g,a,b,3", "g,b,a,-1"]), 4.0)
  expect is_close(model.baseline, 1.0)
  expect is_close(model.effects[0], 0.5) and is_close(model.effects[1], -0.5)
}

// Only a - b matters to the errors, and its cheapest split has a = -3b. That costs 3 (a - b)^2, and
// 2 (2 - (a - b))^2 + 3 (a - b)^2 is least at a - b = 0.8.
test "each effect has its own penalty" {
  model = fit(design.products(season_of(["g,a,b,3", "g,b,a,-1"]), [0]), [4.0, 12.0])
  expect is_close(model.effects[0], 0.6) and is_close(model.effects[1], -0.2)
}

// The objective is strictly convex, so it's least exactly where every slope is zero.
test "no change to the baseline or to an effect would improve the fit" (seed: Int) {
  season = season_of(each(League.all).rows(seed))
  for penalty in [0.001, 1.0, 2000.0] {
    model = fit_all(season, penalty)
    var baseline_slope = 0.0, slopes = model.effects.map(effect => penalty * effect)
    for possession in season.games.flat_map(game => game.possessions) {
      var error = model.baseline - F64(possession.margin)
      for player in possession.offense { error += model.effects[player] }
      for player in possession.defense { error -= model.effects[player] }
      expect is_close(model.predict(possession), F64(possession.margin) + error)

      baseline_slope += error
      for player in possession.offense { slopes[player] += error }
      for player in possession.defense { slopes[player] -= error }
    }

    expect is_close(baseline_slope, 0.0) and slopes.all(slope => is_close(slope, 0.0))
  }
}

test "a player who isn't in the fitted games has no effect" {
  season = season_of(["g1,a,b,3", "g1,b,a,0", "g2,c,a,3"])
  expect fit(design.products(season, [0]), [1.0, 1.0, 1.0]).effects[2] == 0.0
}

test "the largest penalty leaves only the mean margin" {
  model = fit_all(season_of(["g,a,b,3", "g,b,a,0"]), F64.max_value())
  expect is_close(model.baseline, 1.5) and model.effects.all(effect => is_close(effect, 0.0))
}

test "a penalty that rounding would swallow is refused" {
  expect fit_all(season_of(["g,a,b,3", "g,b,a,0"]), 1e-14) fails PenaltyTooSmall { .. }
}

test "the largest margins don't overflow" {
  row = "g,a,b,{Int.max_value()}"
  expect is_close(fit_all(season_of([row, row, row]), 1.0).baseline / F64(Int.max_value()), 1.0)
}

// Compares a fit with the exact one, to 13 digits of its largest number.
fn expect_exact_fit(lines: [Text], penalty: Penalty) {
  exact = plain.fit(plain.rows_of(lines), [penalty])
  expected = exact.effects.values() + [exact.baseline]
  largest = expected.map(weight => weight.abs()).max() else 0.0
  model = fit_all(season_of(lines), penalty)
  for at, weight in model.effects + [model.baseline] {
    expect (weight - expected[at]).abs() <= 1e-13 * largest
  }
}

test "the largest penalty is accepted, even if it leaves nothing but tiny numbers" {
  model = fit_all(season_of(["g,a,b,1", "g,a,c,0", "g,b,a,-1"]), F64.max_value())
  expect (model.effects + [model.baseline]).all(weight => weight.abs() < 1e-300)
}

test "the smallest accepted penalty gives the exact fit" (seed: Int) {
  lines = each(League.all).rows(seed)
  expect_exact_fit(lines, plain.smallest_penalty(plain.rows_of(lines)))
}

// Rounding these margins' totals would look like evidence about what only the penalty decides.
test "the fit is exact for margins that a float can't hold" {
  lines: List<Text> = [
    "g,a,b,{Int.max_value()}",
    "g,a,b,{Int.max_value() - 700}",
    "g,b,c,{Int.min_value() / 3}",
    "g,c,a,1",
  ]

  expect_exact_fit(lines, each(3e-11, 1.0))
}
