// What a ban undoes in its matches, and the replay of that.
part of replay

// A ban, and what the repairs before it did. Each of its matches is newly or already annulled.
pub data Scope {
  cheaters: Set<Text>,                  // Roles in the ban's matches go by these players.
  newly_annulled: Set<Text>,            // These are undone for everyone, as the policy says.
  already_annulled: Set<Text> = Set(),  // Only partners' gains are taken back from these.
  annulled_earlier: Set<Text> = Set(),  // No match that an earlier repair annulled is replayed.
  removed_earlier: Set<Text> = Set(),
}

// Whether this ban or an earlier one removes the player, who then gets no correction.
fn Scope.is_removed(self, player: Str) -> Bool {
  @cheaters.has(player) or @removed_earlier.has(player)
}

// Returns an account for each player whose points from some match change.
pub fn replay_annulments(
  history: [Match],
  scope: Scope,
  policy: Policy,
  formula: pure fn([Seat]) -> List<Points>,
) -> Accounts {
  proved require every id in scope.already_annulled { not scope.newly_annulled.has(id) }
  claim if succeeds {
    every player, account in result {
      is_unreached(account, scope)
        or is_linked(player, history, history.size, scope.newly_annulled, policy.max_hops)
    }
  }

  claim if succeeds { are_well_kept(result, scope) }
  claim if succeeds { are_justified(result, history, scope, policy) }
  claim if succeeds { have_paid(result, history, scope, policy) }
  claim if succeeds { have_taken_back(result, history, scope, policy) }
  claim if succeeds {
    every player, account in result {
      total_undone(account.entries) == total_owed(player, history, scope, policy)
    }
  }

  claim if succeeds and scope.newly_annulled.is_empty() {
    every _, account in result { is_unreached(account, scope) }
  }

  var accounts = Accounts()
  for position, game in history {
    invariant every player, account in accounts {
      is_unreached(account, scope)
        or (is_linked(player, history, position, scope.newly_annulled, account.chain.hops)
          and 0 <= account.chain.hops <= policy.max_hops
          and scope.newly_annulled.has(account.chain.source))
    }

    invariant are_well_kept(accounts, scope)
    invariant are_justified(accounts, history, scope, policy)
    invariant have_paid(accounts, history[..position], scope, policy)
    invariant have_taken_back(accounts, history[..position], scope, policy)
    invariant every player: Text {
      scope.is_removed(player)
        or undone_in(accounts, player) == total_owed(player, history[..position], scope, policy)
    }

    if scope.newly_annulled.has(game.id) {
      changes = undoing(game, scope, policy)
      prove every player: Text {
        scope.is_removed(player)
          or undone_by(changes, game, game.seats.size, player)
            == owed_from(player, game.seats, game, scope.cheaters, policy)
      }

      post_to_everyone(edit accounts, game, changes, scope)
    } else if scope.already_annulled.has(game.id) {
      changes = taking_back(game, scope, policy)
      prove every player: Text {
        scope.is_removed(player)
          or undone_by(changes, game, game.seats.size, player)
            == owed_back(player, game.seats, game, scope.cheaters, policy)
      }

      post_to_everyone(edit accounts, game, changes, scope)
    } else if not scope.annulled_earlier.has(game.id) {
      changes = rerating(game, accounts, policy.max_hops, formula) else continue
      post_to_everyone(edit accounts, game, changes, scope)
    }
  }

  prove every player, account in accounts {
    is_unreached(account, scope)
      or is_linked(player, history, history.size, scope.newly_annulled, policy.max_hops)
  } by {
    if not is_unreached(account, scope) {
      more_hops_reach_further(
        player, history, history.size, scope.newly_annulled, account.chain.hops, policy.max_hops,
      )
    }
  }

  accounts
}

fn undoing(game: Match, scope: Scope, policy: Policy) -> Changes {
  claim result.corrections.size == game.seats.size
  claim every correction in result.corrections { correction.role is not none }
  claim every index, seat in game.seats {
    role = true_role(seat, game, scope.cheaters)
    scope.cheaters.has(seat.player)
      or (result.corrections[index].role == role
        and result.corrections[index].points == owed(seat, role, policy))
  }

  corrections = game.seats.map(seat => {
    role = role_of(seat, game, scope.cheaters)
    Correction { points: policy.correction(role, seat.after - seat.before), role }
  })

  Changes { chain: Chain { source: game.id, hops: 0 }, corrections }
}

fn taking_back(game: Match, scope: Scope, policy: Policy) -> Changes {
  claim result.corrections.size == game.seats.size
  claim every index, seat in game.seats {
    correction = result.corrections[index]
    if has_forfeit_gain(seat, game, scope.cheaters, policy) {
      correction.role == :partner and correction.points == seat.before - seat.after
    } else {
      correction.points == 0
    }
  }

  corrections = game.seats.map(seat => {
    role = role_of(seat, game, scope.cheaters)
    Correction { points: policy.already_annulled_correction(role, seat.after - seat.before), role }
  })

  Changes { chain: Chain { source: game.id, hops: 0 }, corrections }
}

// Books the changes for everyone in the match who isn't removed.
fn post_to_everyone(edit accounts: Accounts, game: Match, changes: Changes, scope: Scope) {
  claim if are_well_kept(old accounts, scope) { are_well_kept(accounts, scope) }
  claim every player, account in accounts {
    ((old accounts).get(player) is some(was)
        and account.chain == was.chain
        and is_unreached(account, scope) == is_unreached(was, scope))
      or if scope.already_annulled.has(game.id) {
        is_unreached(account, scope)
      } else {
        plays_in(player, game) and account.chain == changes.chain
      }
  }

  claim every player, account in accounts {
    every entry in account.entries {
      ((old accounts).get(player) is some(was) and was.entries.has(entry))
        or (entry.match_id == game.id
          and entry.source == changes.chain.source
          and entry.points != 0
          and not scope.is_removed(player)
          and any index, seat in game.seats {
            seat.player == player
              and changes.corrections.get(index) is some(correction)
              and correction.role == entry.role
              and correction.points == entry.points
          })
    }
  }

  claim every player, was in old accounts {
    accounts.get(player) is some(account)
      and every entry in was.entries { account.entries.has(entry) }
  }

  claim if succeeds {
    every index in 0..game.seats.size { is_posted(accounts, game, changes, index, scope) }
  }

  claim if succeeds {
    every player: Text {
      scope.is_removed(player)
        or undone_in(accounts, player)
          == undone_in(old accounts, player) + undone_by(changes, game, game.seats.size, player)
    }
  }

  for index, seat in game.seats {
    invariant every player: Text {
      scope.is_removed(player)
        or undone_in(accounts, player)
          == undone_in(old accounts, player) + undone_by(changes, game, index, player)
    }

    invariant every at in 0..index { is_posted(accounts, game, changes, at, scope) }

    correction = changes.corrections[index]
    if correction.points == 0 or scope.is_removed(seat.player) { continue }

    // What's taken back from a match that's already annulled has no part in this replay.
    carried = if scope.already_annulled.has(game.id) { 0 } else { correction.points }
    book(edit accounts, seat.player, game.id, correction, changes.chain, carried)
  }
}
