// A season's players, the effects that are estimated for them, and its games.
part ends, proofs/ends

// A position in `Season.players`.
pub type Player = Int

// A number that the fit estimates, as a position in `Season.roles`.
pub type Effect = Int

// Whether a player has one effect, or one for each end. A fit's memory grows with the square of the
// number of effects.
pub table Rating | max_players: Int {
  single         | 10_000
  split          | 5000
}

pub fn Rating.ends(self) -> List<End> {
  match self {
    :single => [:both]
    :split => [:offense, :defense]
  }
}

pub table End | suffix: Str {
  both        | ""
  offense     | "(off)"
  defense     | "(def)"
}

// What an effect measures.
pub data Role { player: Player, end: End }

// The margin is the offense's points minus the defense's.
pub data Possession { offense: List<Effect>, defense: List<Effect>, margin: Int }

Possession is Ordered

pub spec fn margins(possessions: [Possession]) -> List<Int> { possessions.map(each => each.margin) }

pub data Game { id: Text, possessions: List<Possession> }

pub type Season {
  pub readonly rating: Rating,
  pub readonly players: List<Text>,
  pub readonly roles: List<Role>,
  pub readonly games: List<Game>,
}
  // The games are in order of ID, and no two have the same one.
  claim every later in 0..@games.size {
    every earlier in 0..later { @games[earlier].id < @games[later].id }
  }

  // Nor is one a copy of another, which would let a fit see the game that it predicts.
  claim has_no_copies(@games)

  claim @players.size <= if @rating is :split { 5000 } else { 10_000 }
  // Every matrix is sized by a season's effects, so this bounds them all.
  claim @roles.size <= 10_000

// The games have the same 10 or more possessions, equally often.
pub spec fn are_copies(a: Game, b: Game) -> Bool {
  a.possessions.size >= 10 and is_permutation(a.possessions, b.possessions)
}

pub spec fn has_no_copies(games: [Game]) -> Bool {
  every later in 0..games.size {
    every earlier in 0..later { not are_copies(games[earlier], games[later]) }
  }
}

// Each player gets one effect, which has the same number as they do.
pub fn with_single_effects(take players: List<Text>, take games: List<Game>) -> Season {
  proved require players.size <= Rating.single.max_players and has_no_copies(games)
  proved require every later in 0..games.size {
    every earlier in 0..later { games[earlier].id < games[later].id }
  }

  claim result.rating is :single and result.players == old players and result.games == old games

  roles = List.filled_by(players.size, player => Role { player, end: :both })
  Season { rating: :single, players, roles, games }
}

pub fn Season.every_game(self) -> List<Int> {
  claim result == range_list(0, @games.size)

  List.filled_by(@games.size, game => game)
}

pub fn Season.every_player(self) -> List<Player> { List.filled_by(@players.size, player => player) }

pub fn Season.effect_name(self, effect: Effect) -> Text {
  role = @roles[effect]
  @players[role.player] + role.end.suffix
}

pub fn Season.possession_count(self) -> Int { @games.sum(game => game.possessions.size) }

// How often the player's effects are on court, over both sides of every possession.
pub spec fn Season.times_on_court(self, player: Player) -> Int {
  @games.sum(game => game.possessions.sum(possession => {
    @count_in(possession.offense, player) + @count_in(possession.defense, player)
  }))
}

spec fn Season.count_in(self, side: [Effect], player: Player) -> Int {
  side.count(effect => @roles.get(effect) is some(role) and role.player == player)
}

// The number of possessions that a player was on court for, at each end.
pub data Workload { offense: Int, defense: Int }

pub fn Workload.total(self) -> Int { @offense + @defense }

// Returns one for each player.
pub fn Season.workloads(self) -> List<Workload> {
  claim result.size == @players.size
  claim every player, workload in result { workload.total() == @times_on_court(player) }

  var workloads = List.filled(@players.size, Workload { offense: 0, defense: 0 })
  for game in @games {
    for possession in game.possessions {
      for effect in possession.offense { workloads[@roles[effect].player].offense += 1 }
      for effect in possession.defense { workloads[@roles[effect].player].defense += 1 }
    }
  }

  workloads
}
