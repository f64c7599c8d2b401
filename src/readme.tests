// The example in README.md.
import ./ratings/adjustments { Rules }
import ./ratings/elo { Elo }
import ./ratings/matches { Match, Seat }
import ./ratings/policy { Policy }
import ./ratings/repairs { Ban }
import ./ratings/season { Season }
import ./ratings/tiers { Tier }

test "a victim is refunded once" {
  gold = Tier { name: "Gold", from: 1500, reward: "banner" }
  var season = Season.new(Rules { tiers: [gold], policy: Policy { max_hops: 2 } })
  vex = Seat { player: "vex", team: "red", place: 1, before: 1500, after: 1516 }
  ann = Seat { player: "ann", team: "blue", place: 2, before: 1500, after: 1484 }
  season.record(Match { id: "m1", seats: [vex, ann] })

  ban = Ban { cheaters: ["vex"], matches: ["m1"] }
  repair = season.annul(ban, seats => elo.points(seats, Elo { k: 32 }))
  expect repair.adjustments[0].points == 16
  expect repair.adjustments[0].promotions == ["Gold"]
  expect season.annul(ban, seats => elo.points(seats, Elo { k: 32 })).is_empty()
}
