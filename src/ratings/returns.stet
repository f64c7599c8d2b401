// What an appeal returns to a player from a match that stays annulled.
import ./gains { TakenGains }
import ./matches { Match, Seat }
import ./policy { Policy, Role, role_of, shares_party_name }
import ./specs/owed_by_appeals { is_due, is_gain_due }
import ./specs/owed_by_bans { true_role }

// How an appeal divides the players who were removed.
pub data Clearing { cleared: Set<Text>, still_removed: Set<Text> }

// `replayed` is the part of the points that's carried into later matches.
pub data Return { points: Int, replayed: Int, role: Role }

pub fn Clearing.return_for(
  self,
  seat: Seat,
  game: Match,
  taken: TakenGains,
  policy: Policy,
) -> Return? {
  claim (result is not none) == is_due(seat, game, self, taken, policy)
  claim if result is some(due) {
    if is_gain_due(seat, game, self, taken) {
      due.role == :partner and due.points == taken.points(seat.player, game.id)
    } else {
      due.role == true_role(seat, game, @still_removed) and due.points == seat.before - seat.after
    }
  }

  if @still_removed.has(seat.player) { return none }

  if taken.get(seat.player, game.id) is some(gain)
      and party_has_any(seat, game, @cleared)
      and not party_has_any(seat, game, @still_removed) {
    return Return { points: gain.points, replayed: gain.replayed, role: :partner }
  }

  loss = seat.before - seat.after
  if loss <= 0 or role_of(seat, game, @cleared) is :teammate | :opponent { return none }
  if not game.seats.any(other => @still_removed.has(other.player)) { return none }
  role = role_of(seat, game, @still_removed)
  if policy.correction(role, -loss) == 0 { return none }
  Return { points: loss, replayed: loss, role }
}

// Whether the seat, or another in its party, belongs to one of the players.
fn party_has_any(seat: Seat, game: Match, players: Set<Text>) -> Bool {
  players.has(seat.player) or shares_party_name(seat, game, players)
}
