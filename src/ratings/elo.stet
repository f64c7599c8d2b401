// Elo's rating formula, for any number of teams.
import json { Json }
import ./matches { Points, Seat }

// `k` is the most that one match can move a rating. A lead of `scale` points means odds of ten to
// one.
pub data Elo { k: Positive, scale: Positive = 400 }

pub type Positive = Int where 0 < it < 1 << 31

pub Elo is Json

type Team { place: Int, total: i128 = 0, size: Int = 0 }

fn Team.rating(self) -> F64 { F64(@total) / F64(@size) }

// Returns the points that each seat wins, going by its `before`. A team is rated at its players'
// mean, and its result is the mean of its results against each other team.
pub fn points(seats: [Seat], elo: Elo) -> List<Points> {
  require seats.any(seat => seat.team != seats[0].team)

  var teams = Map<Text, Team>()
  for seat in seats {
    edit team = teams.get_or_insert(seat.team, Team { place: seat.place })
    team.total += seat.before
    team.size += 1
  }

  by_team = teams.map((name, team) => {
    var surprise = 0.0
    for other_name, other in teams {
      if other_name == name { continue }
      if teams.size == 2 and exact_points(team, other, elo) is some(exact) { return exact }
      surprise += F64(half_wins(team, other)) / 2.0 - expected_score(team, other, elo)
    }

    unrounded = F64(elo.k) * surprise / F64(teams.size - 1)
    Points(unrounded.round().to_int() else panic("a team wins or loses at most k points"))
  })

  seats.map(seat => by_team[teams.position(seat.team) else panic("every team was added")])
}

// Floating point can put an exact half on the wrong side, so this uses whole numbers. It returns
// none where there can't be a half. That takes a lead of a whole number of scales, and beyond 9 of
// them, a `k` of more than 32 bits.
fn exact_points(team: Team, other: Team, elo: Elo) -> Points? {
  lead = team.total * other.size - other.total * team.size
  one_scale = i128(elo.scale) * team.size * other.size
  if lead % one_scale != 0 or lead.abs() > 9 * one_scale { return none }

  // The team is expected to win `wins` of every `games`.
  odds = Int(10).pow(Int(lead.abs() / one_scale))
  (wins, games) = (if lead > 0 { odds } else { 1 }, odds + 1)
  rounded = elo.k.mul_div(half_wins(team, other) * games - 2 * wins, 2 * games, :half_up)
  Points(rounded else panic("a team wins or loses at most k points"))
}

fn half_wins(team: Team, other: Team) -> Int {
  if team.place < other.place { 2 } else if team.place == other.place { 1 } else { 0 }
}

fn expected_score(team: Team, other: Team, elo: Elo) -> F64 {
  1.0 / (1.0 + F64(10).pow((other.rating() - team.rating()) / F64(elo.scale)))
}
