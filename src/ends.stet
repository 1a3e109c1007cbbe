// Makes the season that `--split` fits, in which a player has an effect for each end.
part of seasons

spec fn are_effects_of(effects: [Effect], lineup: [Player], end: End, roles: [Role]) -> Bool {
  effects.size == lineup.size
    and every at, player in lineup { roles.get(effects[at]) == Role { player, end } }
}

// Gives each player an effect for each end at which they played, in place of their single one. All
// the offense effects come first, and each end's are in the order of the players.
pub fn split_by_end(season: Season) -> Season {
  proved require season.rating is :single and season.players.size <= Rating.split.max_players
  claim result.rating is :split and result.players == season.players
  claim result.games.size == season.games.size
  claim every at, game in season.games {
    result.games[at].id == game.id
      and margins(result.games[at].possessions) == margins(game.possessions)
  }

  // Each side has just its own players' effects, for the end that they're playing.
  claim every at, game in season.games {
    every row, single in game.possessions {
      split = result.games[at].possessions[row]
      are_effects_of(split.offense, single.offense, :offense, result.roles)
        and are_effects_of(split.defense, single.defense, :defense, result.roles)
    }
  }

  offense = season.players_at(possession => possession.offense)
  defense = season.players_at(possession => possession.defense)
  roles = offense.map(player => Role { player, end: :offense })
    + defense.map(player => Role { player, end: :defense })

  var effects = Map<Role, Effect>()
  for effect, role in roles {
    invariant every known: Role {
      if effects.get(known) is some(at) { roles.get(at) == known }
    }

    effects[role] = effect
  }

  games = season.games.map(game => Game {
    id: game.id,
    possessions: game.possessions.map(possession => Possession {
      offense: effects_of(possession.offense, :offense, effects),
      defense: effects_of(possession.defense, :defense, effects),
      margin: possession.margin,
    }),
  })

  proof no_new_copies(season.games, games, roles)
  Season { rating: :split, players: season.players, roles, games }
}

fn Season.players_at(self, lineup: fn(Possession) -> List<Player>) -> List<Player> {
  var has_played = List.filled(@players.size, false)
  for game in @games {
    for possession in game.possessions {
      for player in lineup(possession) { has_played[player] = true }
    }
  }

  @every_player().filter(player => has_played[player])
}

fn effects_of(lineup: [Player], end: End, effects: Map<Role, Effect>) -> List<Effect> {
  claim result.size == lineup.size
  claim every at, player in lineup { effects.get(Role { player, end }) == result[at] }

  lineup.map(player => effects.get(Role { player, end }) else panic("they played at that end"))
}
