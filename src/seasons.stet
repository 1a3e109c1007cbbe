// A season's players, the effects that are estimated for them, and its games.
part proofs/seasons

// A position in `Season.players`.
pub type Player = Int

// A number that the fit estimates, as a position in `Season.roles`.
pub type Effect = Int

// Whether a player has one effect, or one for each end. A fit's memory grows with the square of the
// number of effects.
pub table Rating | max_players: Int {
  single         | 10_000
  split          | 5000
}

pub fn Rating.ends(self) -> List<End> {
  match self {
    :single => [:both]
    :split => [:offense, :defense]
  }
}

pub table End | suffix: Str {
  both        | ""
  offense     | "(off)"
  defense     | "(def)"
}

// What an effect measures.
pub data Role { player: Player, end: End }

// The margin is the offense's points minus the defense's.
pub data Possession { offense: List<Effect>, defense: List<Effect>, margin: Int }

Possession is Ordered

pub spec fn margins(possessions: [Possession]) -> List<Int> { possessions.map(each => each.margin) }

pub data Game { id: Text, possessions: List<Possession> }

pub type Season {
  pub readonly rating: Rating,
  pub readonly players: List<Text>,
  pub readonly roles: List<Role>,
  pub readonly games: List<Game>,
}
  // The games are in order of ID, and no two have the same one.
  claim every later in 0..@games.size {
    every earlier in 0..later { @games[earlier].id < @games[later].id }
  }

  // Nor is one a copy of another, which would let a fit see the game that it predicts.
  claim has_no_copies(@games)

  claim @players.size <= if @rating is :split { 5000 } else { 10_000 }
  // Every matrix is sized by a season's effects, so this bounds them all.
  claim @roles.size <= 10_000

// The games have the same 10 or more possessions, equally often.
pub spec fn are_copies(a: Game, b: Game) -> Bool {
  a.possessions.size >= 10 and is_permutation(a.possessions, b.possessions)
}

pub spec fn has_no_copies(games: [Game]) -> Bool {
  every later in 0..games.size {
    every earlier in 0..later { not are_copies(games[earlier], games[later]) }
  }
}

// Each player gets one effect, which has the same number as they do.
pub fn with_single_effects(take players: List<Text>, take games: List<Game>) -> Season {
  proved require players.size <= Rating.single.max_players and has_no_copies(games)
  proved require every later in 0..games.size {
    every earlier in 0..later { games[earlier].id < games[later].id }
  }

  claim result.rating is :single and result.players == old players and result.games == old games

  roles = List.filled_by(players.size, player => Role { player, end: :both })
  Season { rating: :single, players, roles, games }
}

pub fn Season.every_game(self) -> List<Int> {
  claim result == range_list(0, @games.size)

  List.filled_by(@games.size, game => game)
}

pub fn Season.every_player(self) -> List<Player> { List.filled_by(@players.size, player => player) }

pub fn Season.effect_name(self, effect: Effect) -> Text {
  role = @roles[effect]
  @players[role.player] + role.end.suffix
}

pub fn Season.possession_count(self) -> Int { @games.sum(game => game.possessions.size) }

// How often the player's effects are on court, over both sides of every possession.
pub spec fn Season.times_on_court(self, player: Player) -> Int {
  @games.sum(game => game.possessions.sum(possession => {
    @count_in(possession.offense, player) + @count_in(possession.defense, player)
  }))
}

spec fn Season.count_in(self, side: [Effect], player: Player) -> Int {
  side.count(effect => @roles.get(effect) is some(role) and role.player == player)
}

// The number of possessions that a player was on court for, at each end.
pub data Workload { offense: Int, defense: Int }

pub fn Workload.total(self) -> Int { @offense + @defense }

// Returns one for each player.
pub fn Season.workloads(self) -> List<Workload> {
  claim result.size == @players.size
  claim every player, workload in result { workload.total() == @times_on_court(player) }

  var workloads = List.filled(@players.size, Workload { offense: 0, defense: 0 })
  for game in @games {
    for possession in game.possessions {
      for effect in possession.offense { workloads[@roles[effect].player].offense += 1 }
      for effect in possession.defense { workloads[@roles[effect].player].defense += 1 }
    }
  }

  workloads
}

spec fn are_effects_of(effects: [Effect], lineup: [Player], end: End, roles: [Role]) -> Bool {
  effects.size == lineup.size
    and every at, player in lineup { roles.get(effects[at]) == Role { player, end } }
}

// Gives each player an effect for each end at which they played, in place of their single one. All
// the offense effects come first, and each end's are in the order of the players.
pub fn split_by_end(season: Season) -> Season {
  proved require season.rating is :single and season.players.size <= Rating.split.max_players
  claim result.rating is :split and result.players == season.players
  claim result.games.size == season.games.size
  claim every at, game in season.games {
    result.games[at].id == game.id
      and margins(result.games[at].possessions) == margins(game.possessions)
  }

  // Each side has just its own players' effects, for the end that they're playing.
  claim every at, game in season.games {
    every row, single in game.possessions {
      split = result.games[at].possessions[row]
      are_effects_of(split.offense, single.offense, :offense, result.roles)
        and are_effects_of(split.defense, single.defense, :defense, result.roles)
    }
  }

  offense = season.players_at(possession => possession.offense)
  defense = season.players_at(possession => possession.defense)
  roles = offense.map(player => Role { player, end: :offense })
    + defense.map(player => Role { player, end: :defense })

  var effects = Map<Role, Effect>()
  for effect, role in roles {
    invariant every known: Role {
      if effects.get(known) is some(at) { roles.get(at) == known }
    }

    effects[role] = effect
  }

  games = season.games.map(game => Game {
    id: game.id,
    possessions: game.possessions.map(possession => Possession {
      offense: effects_of(possession.offense, :offense, effects),
      defense: effects_of(possession.defense, :defense, effects),
      margin: possession.margin,
    }),
  })

  proof no_new_copies(season.games, games, roles)
  Season { rating: :split, players: season.players, roles, games }
}

fn Season.players_at(self, lineup: fn(Possession) -> List<Player>) -> List<Player> {
  var has_played = List.filled(@players.size, false)
  for game in @games {
    for possession in game.possessions {
      for player in lineup(possession) { has_played[player] = true }
    }
  }

  @every_player().filter(player => has_played[player])
}

fn effects_of(lineup: [Player], end: End, effects: Map<Role, Effect>) -> List<Effect> {
  claim result.size == lineup.size
  claim every at, player in lineup { effects.get(Role { player, end }) == result[at] }

  lineup.map(player => effects.get(Role { player, end }) else panic("they played at that end"))
}
