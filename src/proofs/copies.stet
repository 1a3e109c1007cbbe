// For the proof of `first_copy`.
part of copies

// Possessions have just one sorted order, so `==` finds every copy of a sorted game.
proof fn sorted_copies_are_equal(games: [Game]) {
  require every game in games { is_in_order(game.possessions) }
  claim every a in games {
    every b in games {
      if are_copies(a, b) { a.possessions == b.possessions }
    }
  }

  prove every a in games {
    every b in games {
      if are_copies(a, b) { a.possessions == b.possessions }
    }
  } by {
    one_order(a.possessions, b.possessions)
  }
}

proof fn one_order(a: [Possession], b: [Possession]) {
  require a.sorted((x, y) => x < y), b.sorted((x, y) => x < y)
  claim if is_permutation(a, b) { a == b }

  prove every i in 1..b.size { b[i - 1] < b[i] or identical(b[i - 1], b[i]) }
}
