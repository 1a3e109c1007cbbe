// Sorts the players, games, possessions and lineups, so that the order of the file can't affect a
// shuffle, or the rounding of a sum.
import ./seasons { Game, Player, Possession, margins }

pub spec fn is_in_order(possessions: [Possession]) -> Bool {
  possessions.sorted((a, b) => a < b)
    and every each in possessions { each.offense.is_sorted() and each.defense.is_sorted() }
}

pub data Sorted { players: List<Text>, games: List<Game> }

// The possessions come in with players numbered by their position in `ids`, and leave with them
// numbered by their position in `players`.
pub fn sort(ids: [Text], take by_game: Map<Text, List<Possession>>) -> Sorted {
  claim result.players.size == ids.size
  claim every later in 0..result.games.size {
    every earlier in 0..later { result.games[earlier].id < result.games[later].id }
  }

  claim every game in result.games { is_in_order(game.possessions) }

  // No game or possession is lost.
  claim every id, _ in old by_game {
    any game in result.games { game.id == id }
  }

  claim every game in result.games {
    (old by_game).get(game.id) is some(given)
      and is_permutation(margins(game.possessions), margins(given))
  }

  players = ids.sorted()
  renumbered = ids.map(id => players.partition_point(other => other < id))
  game_ids = sorted_keys(by_game)
  var games = List<Game>()
  for at, id in game_ids {
    invariant games.size == at and every i in 0..at { games[i].id == game_ids[i] }
    invariant every i in at..game_ids.size {
      by_game.get(game_ids[i]) == (old by_game).get(game_ids[i])
    }

    possessions = by_game.swap_remove(id) else panic("the ID is one of the map's keys")
    games.push(Game { id, possessions: sorted_possessions(possessions, renumbered) })
  }

  Sorted { players, games }
}

fn sorted_keys(by_game: Map<Text, List<Possession>>) -> List<Text> {
  claim every id, _ in by_game { result.has(id) }
  claim every later in 0..result.size {
    every earlier in 0..later { result[earlier] < result[later] }
  }

  by_game.keys().sorted()
}

fn sorted_possessions(
  take possessions: List<Possession>,
  renumbered: [Player],
) -> List<Possession> {
  claim is_permutation(margins(result), margins(old possessions))
  claim is_in_order(result)

  for edit possession in possessions {
    possession.offense = possession.offense.map(player => renumbered[player]).sorted()
    possession.defense = possession.defense.map(player => renumbered[player]).sorted()
  }

  proof can_be_sorted(possessions)
  possessions.sort()
  possessions
}

proof fn can_be_sorted(possessions: [Possession]) {
  claim is_strict_weak_order(possessions, (a, b) => a < b)
}
