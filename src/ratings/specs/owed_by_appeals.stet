// What an appeal owes a player from an annulled match. Only claims use this. It shares no code with
// replay/returns.stet, so that one slip can't change both.
import ../gains { TakenGains }
import ../matches { Match, Seat }
import ../policy { Policy }
import ../replay { Clearing, Entry }
import ./owed_by_bans { owed, true_role }

// Whether the seat is one of the players', or in their party. Here "" is a party.
spec fn is_in_party_of(players: Set<Text>, seat: Seat, game: Match) -> Bool {
  players.has(seat.player)
    or (seat.party is not none and any other in game.seats {
      players.has(other.player) and other.team == seat.team and other.party == seat.party
    })
}

pub spec fn is_gain_due(seat: Seat, game: Match, clearing: Clearing, taken: TakenGains) -> Bool {
  taken.points(seat.player, game.id) > 0
    and is_in_party_of(clearing.cleared, seat, game)
    and not is_in_party_of(clearing.still_removed, seat, game)
}

// Whether the seat has a loss that some policy would return.
pub spec fn may_refund(seat: Seat, game: Match, clearing: Clearing) -> Bool {
  seat.after < seat.before
    and not clearing.still_removed.has(seat.player)
    and (clearing.cleared.has(seat.player) or true_role(seat, game, clearing.cleared) == :partner)
    and any other in game.seats { clearing.still_removed.has(other.player) }
}

// Whether this policy returns something to the seat.
pub spec fn is_due(
  seat: Seat,
  game: Match,
  clearing: Clearing,
  taken: TakenGains,
  policy: Policy,
) -> Bool {
  is_gain_due(seat, game, clearing, taken)
    or (may_refund(seat, game, clearing)
      and owed(seat, true_role(seat, game, clearing.still_removed), policy) > 0)
}

// Whether the entry gives the seat exactly its gain or its loss, and blames the match itself.
pub spec fn returns_to(
  entry: Entry,
  seat: Seat,
  game: Match,
  clearing: Clearing,
  taken: TakenGains,
) -> Bool {
  entry.match_id == game.id
    and entry.source == game.id
    and if is_gain_due(seat, game, clearing, taken) {
      entry.role == :partner and entry.points == taken.points(seat.player, game.id)
    } else {
      may_refund(seat, game, clearing)
        and entry.role == true_role(seat, game, clearing.still_removed)
        and entry.points == seat.before - seat.after
    }
}

// Whether the entry does that for one of the player's seats.
pub spec fn is_return(
  entry: Entry,
  player: Text,
  history: [Match],
  clearing: Clearing,
  taken: TakenGains,
) -> Bool {
  any game in history {
    any seat in game.seats {
      seat.player == player and returns_to(entry, seat, game, clearing, taken)
    }
  }
}

// The same, for a seat that this policy returns something to.
pub spec fn is_due_return(
  entry: Entry,
  player: Text,
  history: [Match],
  clearing: Clearing,
  taken: TakenGains,
  policy: Policy,
) -> Bool {
  any game in history {
    any seat in game.seats {
      seat.player == player
        and returns_to(entry, seat, game, clearing, taken)
        and is_due(seat, game, clearing, taken, policy)
    }
  }
}

// Whether a player's entries have one or more such returns, and otherwise only replays.
pub spec fn are_due(
  entries: [Entry],
  player: Text,
  history: [Match],
  annulled: Set<Text>,
  clearing: Clearing,
  taken: TakenGains,
  policy: Policy,
) -> Bool {
  any entry in entries { annulled.has(entry.match_id) } and every entry in entries {
    if annulled.has(entry.match_id) {
      is_due_return(entry, player, history, clearing, taken, policy)
    } else {
      entry.role is none and annulled.has(entry.source) and policy.max_hops > 0
    }
  }
}
