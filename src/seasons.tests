import ./samples { season_of }

test "rows are gathered into games, and everything is sorted" {
  expect season_of(["g2,d c,b a,3", "g1,c,a,-1", "g2,b a,c d,0"]) == Season {
    rating: :single,
    players: ["a", "b", "c", "d"],
    roles: [0, 1, 2, 3].map(player => Role { player, end: :both }),
    games: [
      Game { id: "g1", possessions: [Possession { offense: [2], defense: [0], margin: -1 }] },
      Game {
        id: "g2",
        possessions: [
          Possession { offense: [0, 1], defense: [2, 3], margin: 0 },
          Possession { offense: [2, 3], defense: [0, 1], margin: 3 },
        ],
      },
    ],
  }
}

test "a split season has an effect for each end that was played, with all offense first" {
  season = season_of(["g1,c a!,a,3", "g2,a,b c,-1"], :split)
  expect List.filled_by(season.roles.size, effect => season.effect_name(effect))
    == ["a(off)", "a!(off)", "c(off)", "a(def)", "b(def)", "c(def)"]
  expect season.games == [
    Game { id: "g1", possessions: [Possession { offense: [1, 2], defense: [3], margin: 3 }] },
    Game { id: "g2", possessions: [Possession { offense: [0], defense: [4, 5], margin: -1 }] },
  ]
}
