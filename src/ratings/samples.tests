// Short ways for tests to write matches.
import ./matches { Match, Seat }

pub fn won(player: Str, before: Int, after: Int, party: Text? = none) -> Seat {
  Seat { player, team: "winners", party, place: 1, before, after }
}

pub fn lost(player: Str, before: Int, after: Int, party: Text? = none) -> Seat {
  Seat { player, team: "losers", party, place: 2, before, after }
}

pub fn played(id: Str, seats: [Seat]) -> Match { Match { id, seats: copy seats } }
