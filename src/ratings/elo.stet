// Elo's rating formula, for any number of teams.
import json { Json }
import ./matches { Points, Seat }

// `k` is the most that one match can move a rating. A lead of `scale` points means odds of ten to
// one.
pub data Elo { k: Positive, scale: Positive = 400 }

pub type Positive = Int where 0 < it < 1 << 31

pub Elo is Json

type Team { place: Int, total: F64 = 0.0, size: Int = 0 }

fn Team.rating(self) -> F64 { @total / F64(@size) }

// Returns the points that each seat wins, going by its `before`. A team is rated at its players'
// mean, and its result is the mean of its results against each other team.
pub fn points(seats: [Seat], elo: Elo) -> List<Points> {
  require seats.any(seat => seat.team != seats[0].team)

  var teams = Map<Text, Team>()
  for seat in seats {
    edit team = teams.get_or_insert(seat.team, Team { place: seat.place })
    team.total += F64(seat.before)
    team.size += 1
  }

  by_team = teams.map((name, team) => {
    var surprise = 0.0
    for other_name, other in teams {
      if other_name != name {
        surprise += score(team, other) - expected_score(team, other, elo)
      }
    }

    exact = F64(elo.k) * surprise / F64(teams.size - 1)
    Points(exact.round().to_int() else panic("a team wins or loses at most k points"))
  })

  seats.map(seat => by_team[teams.position(seat.team) else panic("every team was added")])
}

fn score(team: Team, other: Team) -> F64 {
  if team.place < other.place { 1.0 } else if team.place == other.place { 0.5 } else { 0.0 }
}

fn expected_score(team: Team, other: Team, elo: Elo) -> F64 {
  1.0 / (1.0 + F64(10).pow((other.rating() - team.rating()) / F64(elo.scale)))
}
