import ./plain
import ./samples { League, is_close, season_of }
import ./seasons { Possession }

fn both(penalty: Penalty) -> Pair { Pair { offense: penalty, defense: penalty } }

// The model keeps the baseline as its last weight.
fn plain_row(possession: Possession, player_count: Size) -> List<F64> {
  List.filled_by(player_count, player => {
    if possession.offense.has(player) {
      1.0
    } else if possession.defense.has(player) {
      -1.0
    } else {
      0.0
    }
  }) + [1.0]
}

// Solves the normal equations by Gauss-Jordan elimination, with the targets in the last column.
fn plain_fit(possessions: [Possession], player_count: Size, penalty: F64) -> List<F64> {
  size = player_count + 1
  var equations = List.filled(size, List.filled(size + 1, 0.0))
  for player in 0..player_count { equations[player][player] = penalty }
  for possession in possessions {
    row = plain_row(possession, player_count) + [F64(possession.margin)]
    for i in 0..size {
      for j in 0..=size { equations[i][j] += row[i] * row[j] }
    }
  }

  for i in 0..size {
    pivot = equations[i].map(value => value / equations[i][i])
    for edit equation in equations {
      scale = equation[i]
      for j in 0..=size { equation[j] -= scale * pivot[j] }
    }

    equations[i] = pivot
  }

  equations.map(equation => equation[size])
}

test "the scores and the final fit match a model that refits for each game" (seed: Int, extra: u8) {
  season = season_of(each(League.all).rows(seed))
  players = season.players.size
  everything = season.games.flat_map(game => game.possessions)
  dealt = folds.deal(season.games.size, 2 + Int(extra) % (season.games.size - 1), seed)
  found = estimate(season, dealt, [30.0, 0.5, 4.0, 0.5])
  expect found.scores.map(score => score.pair) == [both(0.5), both(4.0), both(30.0)]

  for score in found.scores {
    var total = 0.0
    for held_out, game in season.games {
      var fitting = List<Possession>()
      for other, fold in dealt.of_game {
        if fold != dealt.of_game[held_out] { fitting.extend(season.games[other].possessions) }
      }

      weights = plain_fit(fitting, players, score.pair.offense)
      for possession in game.possessions {
        var error = F64(possession.margin)
        for i, value in plain_row(possession, players) { error -= value * weights[i] }
        total += error * error
      }
    }

    expect is_close(score.error, total / F64(everything.size))
  }

  chosen = found.scores.first_where(score => score.pair == found.pair) else panic("not a candidate")
  expect found.scores.all(score => chosen.error <= score.error * (1.0 + 1e-12))
  expected = plain_fit(everything, players, found.pair.offense)
  for i, weight in found.model.effects + [found.model.baseline] {
    expect is_close(weight, expected[i])
  }
}

// Each game has players of its own, who predict its margins perfectly and say nothing about any
// other game. If one held-out possession reached the fit, the error would fall below 9.
test "nothing that's learned from a game helps to predict it" (seed: Int) {
  var rows = List<Text>()
  for _ in 0..3 {
    for game in 0..6 {
      rows.extend(["g{game},a{game},b{game},3", "g{game},b{game},a{game},-3"])
    }
  }

  for count in 2..=6 {
    found = estimate(season_of(rows), folds.deal(6, count, seed), [0.01, 100.0])
    expect found.scores.all(score => score.error == 9.0)
  }
}

test "a small penalty wins when every game tells the same story" {
  season = season_of(["g1,a,b,3", "g1,b,a,0", "g2,a,b,3", "g2,b,a,0"])
  expect estimate(season, folds.deal(2, 2, 0), [100.0, 0.01, 1.0]).pair == both(0.01)
}

test "a tie goes to the larger penalty" {
  season = season_of(["g1,a,b,0", "g2,b,a,0"])
  expect estimate(season, folds.deal(2, 2, 0), [1.0, 100.0, 10.0]).pair == both(100.0)
}

// In each season, fractions give all three penalties the same error.
test "rounding doesn't break a tie" {
  lines: Str = each(
    "g1,b,a,0;g1,c,a,0;g2,c,b,3;g2,a,c,3",
    "g1,e a,b c,3;g1,c,b,3;g2,b,e,2;g2,b,e,0",
    "g1,d c,b a,0;g2,a d,c b,2;g2,a d,c b,3;g2,a,d,2",
    "g1,c b,d a,2;g1,c,b,1;g1,c b,d a,2;g2,b,c,3",
  )

  season = season_of(lines.split(';').map(line => "{line}"))
  found = estimate(season, folds.deal(2, 2, 0), [1.0, 3.0, 10.0])
  expect found.scores.all(score => score.is_best(found.scores))
  expect found.pair == both(10.0)
}

test "a penalty just below the limit is refused, and one at the limit isn't" (seed: Int) {
  lines = each(League.all).rows(seed)
  season = season_of(lines)
  dealt = folds.deal(season.games.size, 2, seed)
  limit = plain.smallest_penalty(plain.rows_of(lines))
  expect estimate(season, dealt, [1.0, limit]).scores[0].pair == both(limit)

  below = limit.nextafter(0.0)
  expect estimate(season, dealt, [1.0, below]) fails ridge.PenaltyTooSmall(e) and e.penalty == below
}

// Each fold has half the possessions, so no fit that's made would notice.
test "a penalty below the limit is refused even if it would lose" {
  season = season_of(["g1,a,b,3", "g1,b,a,0", "g2,a,b,0", "g2,b,a,3"])
  expect estimate(season, folds.deal(2, 2, 0), [4e-11, 1.0]).pair == both(1.0)
  expect estimate(season, folds.deal(2, 2, 0), [3e-11, 1.0]) fails ridge.PenaltyTooSmall { .. }
}

test "a split season scores every ordered pair once, and a tie of them all goes to the last" {
  season = season_of(["g1,a,b,0", "g2,b,a,0"], :split)
  found = estimate(season, folds.deal(2, 2, 0), [9.0, 1.0, 9.0])
  expect found.scores.map(score => "{score.pair.offense} {score.pair.defense}")
    == ["1 1", "1 9", "9 1", "9 9"]
  expect found.pair == both(9.0)
}

// In both games a scores two more than b, but the games disagree about who defends better.
test "the end whose story repeats gets the smaller penalty" {
  first: List<Text> = ["g1,a,x,3", "g1,a,y,2", "g1,b,x,1", "g1,b,y,0"]
  second: List<Text> = ["g2,a,x,2", "g2,a,y,3", "g2,b,x,0", "g2,b,y,1"]
  found = estimate(season_of(first + second, :split), folds.deal(2, 2, 0), [0.01, 100.0])
  expect found.pair == Pair { offense: 0.01, defense: 100.0 }
  expect is_close(found.model.effects[0], 4.0 / 4.01)
}
