// What annulling a match owes each of its players, and what an entry may say. Only claims use this.
// It shares no code with the policy's own methods, so that one slip can't change both.
import ../gains { TakenGains }
import ../matches { Match, Seat }
import ../policy { Policy, Role, Treatment }
import ../replay { Entry, Scope }
import ./chains { plays_in }

// A player who queued alone has no party, or an empty one.
pub spec fn has_party(seat: Seat) -> Bool { seat.party is some(name) and name.size > 0 }

// How a player who isn't one of the cheaters stood to them.
pub spec fn true_role(seat: Seat, game: Match, cheaters: Set<Text>) -> Role {
  if has_party(seat) and any other in game.seats {
    cheaters.has(other.player) and other.team == seat.team and other.party == seat.party
  } {
    return :partner
  }

  if any other in game.seats { cheaters.has(other.player) and other.team == seat.team } {
    return :teammate
  }

  :opponent
}

// It's negative if the player has to give points back.
pub spec fn owed(seat: Seat, role: Role, policy: Policy) -> Int {
  treatment = if role == :partner {
    policy.partners
  } else if role == :teammate {
    policy.teammates
  } else {
    policy.opponents
  }

  is_undone = treatment == :undo_both
    or treatment
      == if seat.after < seat.before { Treatment.refund_loss } else { Treatment.take_back_gain }
  if is_undone { seat.before - seat.after } else { 0 }
}

// Whether the entries have what annulling the match owes to this seat.
pub spec fn pays(
  entries: [Entry],
  seat: Seat,
  game: Match,
  cheaters: Set<Text>,
  policy: Policy,
) -> Bool {
  role = true_role(seat, game, cheaters)
  any entry in entries {
    entry.match_id == game.id and entry.role == role and entry.points == owed(seat, role, policy)
  }
}

pub spec fn is_owed(seat: Seat, game: Match, scope: Scope, policy: Policy) -> Bool {
  scope.newly_annulled.has(game.id)
    and not scope.cheaters.has(seat.player)
    and not scope.removed_earlier.has(seat.player)
    and owed(seat, true_role(seat, game, scope.cheaters), policy) != 0
}

// Whether the player has a gain from the match that the policy takes from the cheaters' partners.
pub spec fn has_forfeit_gain(seat: Seat, game: Match, cheaters: Set<Text>, policy: Policy) -> Bool {
  not cheaters.has(seat.player)
    and true_role(seat, game, cheaters) == :partner
    and seat.after > seat.before
    and policy.partners is :take_back_gain | :undo_both
}

// Whether the player has to give back a gain from a match that's already annulled.
pub spec fn owes_back(seat: Seat, game: Match, scope: Scope, policy: Policy) -> Bool {
  scope.already_annulled.has(game.id)
    and not scope.removed_earlier.has(seat.player)
    and has_forfeit_gain(seat, game, scope.cheaters, policy)
}

// Whether the entry takes a partner's whole gain from that seat, and blames the match itself.
pub spec fn undoes_gain(entry: Entry, seat: Seat, game: Match) -> Bool {
  entry.match_id == game.id
    and entry.source == game.id
    and entry.role == :partner
    and entry.points < 0
    and entry.points == seat.before - seat.after
}

// Whether the entry is a gain that the player has to give back. A match that's already annulled may
// have no other.
pub spec fn is_given_back(
  entry: Entry,
  player: Text,
  history: [Match],
  scope: Scope,
  policy: Policy,
) -> Bool {
  any game in history {
    any seat in game.seats {
      seat.player == player
        and owes_back(seat, game, scope, policy)
        and undoes_gain(entry, seat, game)
    }
  }
}

// Whether the player has to give back a gain whose retaking is replayed.
pub spec fn has_retaken_gain(
  player: Text,
  history: [Match],
  scope: Scope,
  taken: TakenGains,
  policy: Policy,
) -> Bool {
  any game in history {
    any seat in game.seats {
      seat.player == player
        and owes_back(seat, game, scope, policy)
        and taken.replayable(player, game.id) > 0
    }
  }
}

// Whether the entry replays a match of the player's that still counts, and blames one of the ban's
// that's already annulled.
pub spec fn is_retake_replay(
  entry: Entry,
  player: Text,
  history: [Match],
  scope: Scope,
  policy: Policy,
) -> Bool {
  entry.role is none
    and policy.max_hops > 0
    and not scope.newly_annulled.has(entry.match_id)
    and not scope.already_annulled.has(entry.match_id)
    and not scope.annulled_earlier.has(entry.match_id)
    and is_own_entry(entry, player, history, scope.already_annulled)
}

// The gains that the player has to give back from matches that are already annulled. It's negative.
pub spec fn total_owed_back(player: Text, history: [Match], scope: Scope, policy: Policy) -> Int {
  history.sum(game => if scope.already_annulled.has(game.id) {
    owed_back(player, game.seats, game, scope.cheaters, policy)
  } else {
    0
  })
}

// All that the policy owes the player from the ban's matches, before any later one is replayed.
pub spec fn total_owed(player: Text, history: [Match], scope: Scope, policy: Policy) -> Int {
  history.sum(game => if scope.newly_annulled.has(game.id) {
    owed_from(player, game.seats, game, scope.cheaters, policy)
  } else if scope.already_annulled.has(game.id) {
    owed_back(player, game.seats, game, scope.cheaters, policy)
  } else {
    0
  })
}

pub spec fn owed_from(
  player: Text,
  seats: [Seat],
  game: Match,
  cheaters: Set<Text>,
  policy: Policy,
) -> Int {
  seats.sum(seat => if seat.player == player {
    owed(seat, true_role(seat, game, cheaters), policy)
  } else {
    0
  })
}

pub spec fn owed_back(
  player: Text,
  seats: [Seat],
  game: Match,
  cheaters: Set<Text>,
  policy: Policy,
) -> Int {
  seats.sum(seat => if seat.player == player and has_forfeit_gain(seat, game, cheaters, policy) {
    seat.before - seat.after
  } else {
    0
  })
}

// The points of the entries that undo a match, and don't replay one.
pub spec fn total_undone(entries: [Entry]) -> Int {
  entries.sum(entry => if entry.role is none { 0 } else { entry.points })
}

// The gains that the entries take back from a player, for matches that they played as a partner.
pub spec fn total_taken_back(entries: [Entry]) -> Int {
  entries.sum(entry => if entry.role == :partner and entry.points < 0 { -entry.points } else { 0 })
}

// Whether the entry is for a match that the player was in, and blames one that's being annulled.
pub spec fn is_own_entry(
  entry: Entry,
  player: Text,
  history: [Match],
  annulled: Set<Text>,
) -> Bool {
  annulled.has(entry.source)
    and any game in history { game.id == entry.match_id and plays_in(player, game) }
}

// An entry undoes one of the ban's matches, or else replays one that still counts.
pub spec fn is_in_scope(entry: Entry, scope: Scope, policy: Policy) -> Bool {
  if scope.newly_annulled.has(entry.match_id) { return entry.role is not none }
  if scope.already_annulled.has(entry.match_id) { return entry.role == :partner }
  entry.role is none and policy.max_hops > 0 and not scope.annulled_earlier.has(entry.match_id)
}
