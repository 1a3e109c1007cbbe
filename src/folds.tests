test "folds differ in size by at most one game" (seed: Int, extra_folds: u8, extra_games: u8) {
  count = 2 + Int(extra_folds) % 12
  games = count + extra_games
  folds = deal(games, count, seed)
  for fold in 0..count {
    expect games / count <= folds.round(fold).held_out.size <= games.ceil_div(count)
  }
}

test "the seed decides the shuffle" {
  expect deal(20, 4, 1).of_game == deal(20, 4, 1).of_game
  expect deal(20, 4, 1).of_game != deal(20, 4, 2).of_game
}

test "with as many folds as games, each is held out alone" {
  folds = deal(3, 3, 7)
  expect folds.round(folds.of_game[1]) == Round { fitting: [0, 2], held_out: [1] }
}
