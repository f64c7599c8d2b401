// Terms for the proofs of the replays.
part of replay

// No cheater has an account, and each one has one or more entries. It carries all of their points
// but those from matches that were already annulled.
pub spec fn are_well_kept(accounts: Accounts, scope: Scope) -> Bool {
  every player, account in accounts {
    not scope.cheaters.has(player)
      and not scope.removed_earlier.has(player)
      and not account.entries.is_empty()
      and account.points
        == account.entries.sum(entry => if scope.already_annulled.has(entry.match_id) {
          0
        } else {
          entry.points
        })
  }
}

// Each entry is for a match of the player's that may be corrected.
pub spec fn are_justified(
  accounts: Accounts,
  history: [Match],
  scope: Scope,
  policy: Policy,
) -> Bool {
  every player, account in accounts {
    every entry in account.entries {
      is_in_scope(entry, scope, policy)
        and if scope.already_annulled.has(entry.match_id) {
          is_given_back(entry, player, history, scope, policy)
        } else {
          is_own_entry(entry, player, history, scope.newly_annulled)
        }
    }
  }
}

// Whatever is owed from these matches is in an account.
pub spec fn have_paid(accounts: Accounts, games: [Match], scope: Scope, policy: Policy) -> Bool {
  every game in games {
    every seat in game.seats {
      if is_owed(seat, game, scope, policy) {
        accounts.get(seat.player) is some(account)
          and pays(account.entries, seat, game, scope.cheaters, policy)
      }
    }
  }
}

// Each gain that has to be given back from these matches is in an account.
pub spec fn have_taken_back(
  accounts: Accounts,
  games: [Match],
  scope: Scope,
  policy: Policy,
) -> Bool {
  every game in games {
    every seat in game.seats {
      if owes_back(seat, game, scope, policy) {
        accounts.get(seat.player) is some(account) and any entry in account.entries {
          entry.match_id == game.id and seat.after + entry.points == seat.before
        }
      }
    }
  }
}

// No correction has reached the player, who only has gains to give back.
pub spec fn is_unreached(account: Account, scope: Scope) -> Bool {
  account.points == 0
    and every entry in account.entries { scope.already_annulled.has(entry.match_id) }
}

spec fn undone_in(accounts: Accounts, player: Text) -> Int {
  if accounts.get(player) is some(account) { total_undone(account.entries) } else { 0 }
}

// What the corrections for the match's first `count` seats undo for the player.
spec fn undone_by(changes: Changes, game: Match, count: Int, player: Text) -> Int {
  range_list(0, count).sum(index => {
    if game.seats.get(index) is some(seat)
        and seat.player == player
        and changes.corrections.get(index) is some(correction)
        and correction.role is not none {
      correction.points
    } else {
      0
    }
  })
}

// Whether the correction for that seat is in its player's account, if it has to be.
spec fn is_posted(
  accounts: Accounts,
  game: Match,
  changes: Changes,
  index: Int,
  scope: Scope,
) -> Bool {
  seat = game.seats.get(index) else return false
  correction = changes.corrections.get(index) else return false
  if correction.points == 0 or scope.is_removed(seat.player) { return true }
  accounts.get(seat.player) is some(account) and any entry in account.entries {
    entry.match_id == game.id
      and entry.role == correction.role
      and entry.points == correction.points
  }
}

// Whether the accounts are the `earlier` ones, with nothing added but replays of this match.
spec fn only_replays_for_carriers(
  accounts: Accounts,
  earlier: Accounts,
  game: Match,
  chain: Chain,
  stops_at_zero: Bool,
) -> Bool {
  every player: Text {
    accounts.has(player) == earlier.has(player)
      and retaken_from(accounts, player) == retaken_from(earlier, player)
  }
    and every player, account in accounts {
      earlier.get(player) is some(was)
        and (account.chain == was.chain or account.chain == chain)
        and (not stops_at_zero or was.points > 0 or account.points <= 0)
        and every entry in was.entries { account.entries.has(entry) }
        and every entry in account.entries {
          was.entries.has(entry)
            or (entry.match_id == game.id
              and entry.source == chain.source
              and entry.role is none
              and plays_in(player, game))
        }
    }
}

// Each account has only what an appeal returns, and what follows from that.
pub spec fn hold_only_dues(
  accounts: Accounts,
  history: [Match],
  annulled: Set<Text>,
  clearing: Clearing,
  taken: TakenGains,
  policy: Policy,
) -> Bool {
  every player, account in accounts {
    annulled.has(account.chain.source)
      and account.chain.hops >= 0
      and are_due(account.entries, player, history, annulled, clearing, taken, policy)
  }
}

// Whatever an appeal returns from these matches is in an account.
pub spec fn have_returned(
  accounts: Accounts,
  games: [Match],
  annulled: Set<Text>,
  clearing: Clearing,
  taken: TakenGains,
  policy: Policy,
) -> Bool {
  every game in games {
    every seat in game.seats {
      not annulled.has(game.id) or has_returned(accounts, seat, game, clearing, taken, policy)
    }
  }
}

spec fn has_returned(
  accounts: Accounts,
  seat: Seat,
  game: Match,
  clearing: Clearing,
  taken: TakenGains,
  policy: Policy,
) -> Bool {
  not is_due(seat, game, clearing, taken, policy)
    or (accounts.get(seat.player) is some(account)
      and any entry in account.entries { returns_to(entry, seat, game, clearing, taken) })
}

// Each account is for a partner whose gain is retaken, and has only replays.
pub spec fn hold_only_retakes(
  accounts: Accounts,
  history: [Match],
  scope: Scope,
  taken: TakenGains,
  policy: Policy,
) -> Bool {
  every player, account in accounts {
    scope.already_annulled.has(account.chain.source)
      and account.chain.hops >= 0
      and account.points <= 0
      and has_retaken_gain(player, history, scope, taken, policy)
      and every entry in account.entries { is_retake_replay(entry, player, history, scope, policy) }
  }
}

// How much of the player's gains has been retaken: what they're still behind by, and what the
// replay has made up.
pub spec fn retaken_from(accounts: Accounts, player: Text) -> Int {
  account = accounts.get(player) else return 0
  account.entries.sum(entry => entry.points) - account.points
}

// Whether the entries are those of `rest` and `replays` together, and only replays are added up.
pub spec fn is_combination(entries: [Entry], rest: [Entry], replays: [Entry]) -> Bool {
  entries.sum(entry => entry.points)
      == rest.sum(entry => entry.points) + replays.sum(entry => entry.points)
    and total_undone(entries) == total_undone(rest)
    and every entry in rest { entry.role is none or entries.has(entry) }
    and every entry in entries {
      rest.has(entry) or replays.has(entry) or any part in rest {
        part.role is none
          and entry.role is none
          and part.match_id == entry.match_id
          and part.source == entry.source
      }
    }
}

// Whether `replays` has only replays, and none for a match that `rest` undoes.
pub spec fn only_meet_in_replays(rest: [Entry], replays: [Entry]) -> Bool {
  every replayed in replays {
    replayed.role is none
      and every entry in rest { entry.role is none or entry.match_id != replayed.match_id }
  }
}
