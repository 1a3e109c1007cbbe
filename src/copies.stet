// Finds a game that's in the file under two IDs.
import ./seasons { Game, Possession, are_copies, has_no_copies }
import ./sorting { is_in_order }

part proofs/copies

pub data CopiedGame { id: Text, copy_id: Text, possession_count: Size }

// Shorter games could be the same by chance.
const min_possessions_in_copy = 10

// Finds the first game that has a copy, and its first copy. Since rows and lineups are sorted,
// their order in the file can't hide one.
pub fn first_copy(games: [Game]) -> CopiedGame? {
  proved require every game in games { is_in_order(game.possessions) }
  claim if result is none { has_no_copies(games) }

  proof sorted_copies_are_equal(games)
  var next_with = Map<[Possession], Int>(), found: CopiedGame? = none
  for at, game in reverse games {
    invariant every later in at..games.size {
      games[later].possessions.size < 10 or next_with.has(games[later].possessions)
    }

    // Until one is found, the games from here on have no copies among them.
    invariant if found is none {
      every later in at..games.size {
        every earlier in at..later { not are_copies(games[earlier], games[later]) }
      }
    }

    possession_count = game.possessions.size
    if possession_count < min_possessions_in_copy { continue }
    if next_with.get(game.possessions) is some(next) {
      found = CopiedGame { id: game.id, copy_id: games[next].id, possession_count }
    }

    next_with[game.possessions] = at
  }

  found
}
