// What an appeal returns to a player from a match that stays annulled, and the replay of that.
part of replay

// How an appeal divides the players who were removed.
pub data Clearing { cleared: Set<Text>, still_removed: Set<Text> }

// `replayed` is the part of the points that's carried into later matches.
pub data Return { points: Int, replayed: Int, role: Role }

pub fn Clearing.return_for(
  self,
  seat: Seat,
  game: Match,
  taken: TakenGains,
  policy: Policy,
) -> Return? {
  claim (result is not none) == is_due(seat, game, self, taken, policy)
  claim if result is some(due) {
    if is_gain_due(seat, game, self, taken) {
      due.role == :partner and due.points == taken.points(seat.player, game.id)
    } else {
      due.role == true_role(seat, game, @still_removed) and due.points == seat.before - seat.after
    }
  }

  if @still_removed.has(seat.player) { return none }

  if taken.get(seat.player, game.id) is some(gain)
      and party_has_any(seat, game, @cleared)
      and not party_has_any(seat, game, @still_removed) {
    return Return { points: gain.points, replayed: gain.replayed, role: :partner }
  }

  loss = seat.before - seat.after
  if loss <= 0 or role_of(seat, game, @cleared) is :teammate | :opponent { return none }
  if not game.seats.any(other => @still_removed.has(other.player)) { return none }
  role = role_of(seat, game, @still_removed)
  if policy.correction(role, -loss) == 0 { return none }
  Return { points: loss, replayed: loss, role }
}

// Whether the seat, or another in its party, belongs to one of the players.
fn party_has_any(seat: Seat, game: Match, players: Set<Text>) -> Bool {
  players.has(seat.player) or shares_party_name(seat, game, players)
}

// Returns an account for each player who gets points back on appeal. Nobody else has one, since a
// replayed match only changes the points of those who bring a correction to it.
pub fn replay_returns(
  history: [Match],
  annulled: Set<Text>,
  clearing: Clearing,
  taken: TakenGains,
  policy: Policy,
  formula: pure fn([Seat]) -> List<Points>,
) -> Accounts {
  claim if succeeds {
    hold_only_dues(result, history, annulled, clearing, taken, policy)
  }

  claim if succeeds {
    have_returned(result, history, annulled, clearing, taken, policy)
  }

  var accounts = Accounts()
  for position, game in history {
    invariant hold_only_dues(accounts, history, annulled, clearing, taken, policy)
    invariant have_returned(accounts, history[..position], annulled, clearing, taken, policy)

    if annulled.has(game.id) {
      chain = Chain { source: game.id, hops: 0 }
      for index, seat in game.seats {
        invariant hold_only_dues(accounts, history, annulled, clearing, taken, policy)
        invariant have_returned(accounts, history[..position], annulled, clearing, taken, policy)
        invariant every done in game.seats[..index] {
          has_returned(accounts, done, game, clearing, taken, policy)
        }

        due = clearing.return_for(seat, game, taken, policy) else continue
        correction = Correction { points: due.points, role: due.role }
        book(edit accounts, seat.player, game.id, correction, chain, due.replayed)
      }
    } else {
      changes = rerating(game, accounts, policy.max_hops, formula) else continue
      post_to_carriers(edit accounts, game, changes, stops_at_zero: false)
    }
  }

  accounts
}
