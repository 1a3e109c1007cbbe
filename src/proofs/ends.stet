// For the proof of `split_by_end`.
part of seasons

spec fn players_of(effects: [Effect], roles: [Role]) -> List<Player> {
  effects.map(effect => if roles.get(effect) is some(role) { role.player } else { -1 })
}

spec fn unsplit(possession: Possession, roles: [Role]) -> (List<Player>, List<Player>, Int) {
  (players_of(possession.offense, roles), players_of(possession.defense, roles), possession.margin)
}

spec fn parts_of(possession: Possession) -> (List<Player>, List<Player>, Int) {
  (possession.offense, possession.defense, possession.margin)
}

spec fn is_split_of(split: Game, single: Game, roles: [Role]) -> Bool {
  split.possessions.map(each => unsplit(each, roles))
    == single.possessions.map(each => parts_of(each))
}

// Splitting can be undone, so games that differed before it still do.
proof fn no_new_copies(singles: [Game], splits: [Game], roles: [Role]) {
  require has_no_copies(singles), splits.size == singles.size
  require every at, single in singles { is_split_of(splits[at], single, roles) }
  claim has_no_copies(splits)

  prove every later in 0..splits.size {
    every earlier in 0..later { not are_copies(splits[earlier], splits[later]) }
  } by {
    were_copies(singles[earlier], singles[later], splits[earlier], splits[later], roles)
  }
}

proof fn were_copies(a: Game, b: Game, split_a: Game, split_b: Game, roles: [Role]) {
  require is_split_of(split_a, a, roles), is_split_of(split_b, b, roles)
  claim if are_copies(split_a, split_b) { are_copies(a, b) }

  permutation_map(split_a.possessions, split_b.possessions, each => unsplit(each, roles))
  prove every x: Possession {
    a.possessions.count_of(x) == a.possessions.map(each => parts_of(each)).count_of(parts_of(x))
  }

  prove every x: Possession {
    b.possessions.count_of(x) == b.possessions.map(each => parts_of(each)).count_of(parts_of(x))
  }
}
