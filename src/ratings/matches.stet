// A match as the game recorded it.
import json { Json }

// A rating, or a change to one, as it comes from outside. Sums of these are kept in Ints.
pub type Points = Int where -(1 << 31) <= it < 1 << 31

// One player's part in a match.
pub data Seat {
  player: Text,
  team: Text,
  party: Text? = none,  // Teammates who queued together share one. A solo player has none, or "".
  place: Int,           // The team's place. Lower is better, and equal places are a draw.
  before: Int,
  after: Int,
}

pub fn Seat.is_solo(self) -> Bool { @party is none or @party == "" }

pub data Match { id: Text, seats: List<Seat> }

pub Match is Json

// Why a match can't have been played as it's recorded.
pub type Flaw =
  | too_few_teams
  | seated_twice(player: Text)
  | two_places(team: Text)
  | rating_out_of_range(player: Text)

pub Flaw is Shown {
  fn text(self) -> Text {
    match self {
      :too_few_teams => "a match needs at least two teams"
      :seated_twice(player) => "player {player} has two seats"
      :two_places(team) => "team {team} has two different places"
      :rating_out_of_range(player) => "the rating of player {player} doesn't fit in 32 bits"
    }
  }
}

pub spec fn Match.seats_nobody_twice(self) -> Bool {
  every j in 0..@seats.size {
    every i in 0..j { @seats[i].player != @seats[j].player }
  }
}

pub fn Match.flaw(self) -> Flaw? {
  claim if result is none { @seats_nobody_twice() }

  var players = Set<Text>(), places = Map<Text, Int>()
  for seat in @seats {
    if not players.add(seat.player) { return :seated_twice(seat.player) }
    if places.get_or_insert(seat.team, seat.place) != seat.place { return :two_places(seat.team) }
    if Points.of(seat.before) is none or Points.of(seat.after) is none {
      return :rating_out_of_range(seat.player)
    }
  }

  if places.size < 2 { :too_few_teams } else { none }
}
