// What annulling a match owes each of its players. Only claims use this, and it shares no code with
// the policy's own methods, so that one slip can't change both.
import ./matches { Match, Seat }
import ./policy { Policy, Role, Treatment }
import ./replay { Entry, Scope }

// How a player who isn't one of the cheaters stood to them.
pub spec fn true_role(seat: Seat, game: Match, cheaters: Set<Text>) -> Role {
  if seat.party is not none and any other in game.seats {
    cheaters.has(other.player) and other.team == seat.team and other.party == seat.party
  } {
    return :partner
  }

  if any other in game.seats { cheaters.has(other.player) and other.team == seat.team } {
    return :teammate
  }

  :opponent
}

// It's negative if the player has to give points back.
pub spec fn owed(seat: Seat, role: Role, policy: Policy) -> Int {
  treatment = if role == :partner {
    policy.partners
  } else if role == :teammate {
    policy.teammates
  } else {
    policy.opponents
  }

  is_undone = treatment == :undo_both
    or treatment
      == if seat.after < seat.before { Treatment.refund_loss } else { Treatment.take_back_gain }
  if is_undone { seat.before - seat.after } else { 0 }
}

// Whether the entries have what annulling the match owes to this seat.
pub spec fn pays(
  entries: [Entry],
  seat: Seat,
  game: Match,
  cheaters: Set<Text>,
  policy: Policy,
) -> Bool {
  role = true_role(seat, game, cheaters)
  any entry in entries {
    entry.match_id == game.id and entry.role == role and entry.points == owed(seat, role, policy)
  }
}

pub spec fn is_owed(seat: Seat, game: Match, scope: Scope, policy: Policy) -> Bool {
  scope.annulled.has(game.id)
    and not scope.cheaters.has(seat.player)
    and not scope.removed_earlier.has(seat.player)
    and owed(seat, true_role(seat, game, scope.cheaters), policy) != 0
}
