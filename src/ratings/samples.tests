// Short ways for tests to write matches, rules and seasons, and to read repairs.
import ./adjustments { Rules }
import ./matches { Match, Points, Seat }
import ./policy { Policy }
import ./repairs { Repair }
import ./season { Season }
import ./tiers { Tier }

pub fn won(player: Str, before: Int, after: Int, party: Text? = none) -> Seat {
  Seat { player, team: "winners", party, place: 1, before, after }
}

pub fn lost(player: Str, before: Int, after: Int, party: Text? = none) -> Seat {
  Seat { player, team: "losers", party, place: 2, before, after }
}

pub fn played(id: Str, seats: [Seat]) -> Match { Match { id, seats: copy seats } }

// A match between two players at 1,000, for 16 points.
pub fn duel(id: Str, winner: Str, loser: Str) -> Match {
  played(id, [won(winner, 1000, 1016), lost(loser, 1000, 984)])
}

// A formula whose corrections carry far, and are easy to work out by hand. Each player gets 16
// for a win or -16 for a loss, plus half of the other side's lead in total rating.
pub fn steep(seats: [Seat]) -> List<Points> {
  seats.map(seat => {
    lead = seats.sum(other => if other.team == seat.team { -other.before } else { other.before })
    Points((if seat.place == 1 { 16 } else { -16 }) + lead / 2)
  })
}

pub fn ladder() -> List<Tier> {
  [
    Tier { name: "Silver", from: 990 },
    Tier { name: "Gold", from: 1010, reward: "banner" },
    Tier { name: "Master", from: 1030, reward: "crown" },
  ]
}

pub fn season_of(history: [Match], policy: Policy = Policy { max_hops: 2 }) -> Season {
  var season = Season.new(Rules { tiers: ladder(), policy })
  for game in history { season.record(game) }
  season
}

// Each listed player and their points, as in "ann 8, bo -4".
pub fn points_of(repair: Repair) -> Text {
  repair.adjustments.map(each => "{each.player} {each.points}").join(", ")
}
