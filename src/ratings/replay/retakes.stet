// Replays the gains that a ban takes again, after an appeal returned them.
//
// The appeal replayed their return, so taking them with no replay would cost a partner more than
// the first ban did. This is worked out apart from the rest of the ban, and then added to it.
part of replay

// Returns an account for each partner whose gain is retaken. It has only the entries of the replay,
// since the rest of the ban has those for the gains themselves.
pub fn replay_retakes(
  history: [Match],
  scope: Scope,
  taken: TakenGains,
  policy: Policy,
  formula: pure fn([Seat]) -> List<Points>,
) -> Accounts {
  claim if succeeds { hold_only_retakes(result, history, scope, taken, policy) }

  // The replay never makes up for more than the gains that the player gives back.
  claim if succeeds {
    every player, _ in result {
      retaken_from(result, player) <= -total_owed_back(player, history, scope, policy)
    }
  }

  var accounts = Accounts()
  if scope.already_annulled.is_empty() { return accounts }
  for position, game in history {
    invariant hold_only_retakes(accounts, history, scope, taken, policy)
    invariant every player: Text {
      retaken_from(accounts, player) <= -total_owed_back(player, history[..position], scope, policy)
    }

    if scope.already_annulled.has(game.id) {
      changes = taking_back(game, scope, policy)
      for index, seat in game.seats {
        invariant hold_only_retakes(accounts, history, scope, taken, policy)
        invariant every player: Text {
          retaken_from(accounts, player)
            <= -total_owed_back(player, history[..position], scope, policy)
              - owed_back(player, game.seats[..index], game, scope.cheaters, policy)
        }

        retaken = min(-changes.corrections[index].points, taken.replayable(seat.player, game.id))
        if retaken <= 0 or scope.is_removed(seat.player) { continue }
        edit account = accounts.get_or_insert(seat.player, Account { chain: changes.chain })
        account.chain = changes.chain
        account.points -= retaken
      }
    } else if not scope.newly_annulled.has(game.id) and not scope.annulled_earlier.has(game.id) {
      changes = rerating(game, accounts, policy.max_hops, formula) else continue

      // The correction stops at 0, or annulling a match again could raise a rating.
      post_to_carriers(edit accounts, game, changes, stops_at_zero: true)
    }
  }

  accounts
}

// Adds a player's entries from `replay_retakes` to those from the rest of the ban. Where both have
// one for a match, the sum keeps the rest's source, or has no entry if it's 0.
pub fn combined(
  player: Str,
  rest: [Entry],
  replays: [Entry],
  positions: Map<Text, Int>,
) -> List<Entry> {
  proved require only_meet_in_replays(rest, replays)
  claim if succeeds { is_combination(result, rest, replays) }

  var entries = List<Entry>(), used = 0
  for done, entry in rest {
    invariant 0 <= used <= replays.size and is_combination(entries, rest[..done], replays[..used])

    while replays.get(used) is some(next) and positions[next.match_id] < positions[entry.match_id] {
      invariant 0 <= used <= replays.size and is_combination(entries, rest[..done], replays[..used])

      entries.push(next)
      used += 1
    }

    if replays.get(used) is some(next) and next.match_id == entry.match_id {
      points = Points.of(entry.points + next.points) else fail ReplayError.too_large(player)
      if points != 0 { entries.push(Entry { ..entry, points }) }
      used += 1
    } else {
      entries.push(entry)
    }
  }

  entries.extend(replays[used..])
  entries
}
