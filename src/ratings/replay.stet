// Carries corrections forward through a history of matches.
//
// Only differences are worked out: a later match is rated twice, at the corrected ratings and at
// the recorded ones. So whatever the formula doesn't know of, such as a bonus or decay, is kept.
part retakes, proofs/replay

import json { Json }
import ./gains { TakenGains }
import ./matches { Match, Points, Seat }
import ./policy { Policy, Role, role_of }
import ./returns { Clearing }
import ./specs/chains { is_linked, more_hops_reach_further, plays_in }
import ./specs/owed_by_appeals { are_due, is_due, returns_to }
import ./specs/owed_by_bans {
  has_forfeit_gain, has_retaken_gain, is_given_back, is_in_scope, is_owed, is_own_entry,
  is_retake_replay, owed, owed_back, owed_from, owes_back, pays, total_owed, total_owed_back,
  total_undone, true_role,
}

// A ban, and what the repairs before it did. Each of its matches is newly or already annulled.
pub data Scope {
  cheaters: Set<Text>,                  // Roles in the ban's matches go by these players.
  newly_annulled: Set<Text>,            // These are undone for everyone, as the policy says.
  already_annulled: Set<Text> = Set(),  // Only partners' gains are taken back from these.
  annulled_earlier: Set<Text> = Set(),  // No match that an earlier repair annulled is replayed.
  removed_earlier: Set<Text> = Set(),
}

// A change to the points that a player had from one match.
pub data Entry {
  match_id: Text,
  points: Points,
  role: Role? = none,  // It's none if the match was replayed, and not annulled.
  source: Text,        // The annulled match at the start of the shortest chain that leads here.
}

pub Entry is Json { match_id as "match" }

// A chain of `hops` matches after the annulled match `source`. Only the shortest to each player is
// kept. After a wave of bans, the list of all sources would be nearly every match, for every
// player.
pub data Chain { source: Text, hops: Int }

// All of one player's corrections.
pub data Account {
  chain: Chain,
  points: Int = 0,            // The correction that the player carries into later matches.
  entries: List<Entry> = [],  // These are in the order of play.
}

pub type Accounts = Map<Text, Account>

pub type ReplayError = wrong_formula(match_id: Text) | too_large(player: Text)

pub ReplayError is Shown {
  fn text(self) -> Text {
    match self {
      :wrong_formula(id) => "the formula didn't give one number for each seat of match {id}"
      :too_large(player) => "the correction for player {player} doesn't fit in 32 bits"
    }
  }
}

// Returns an account for each player whose points from some match change.
pub fn replay(
  history: [Match],
  scope: Scope,
  policy: Policy,
  formula: pure fn([Seat]) -> List<Points>,
) -> Accounts {
  proved require every id in scope.already_annulled { not scope.newly_annulled.has(id) }
  claim if succeeds {
    every player, account in result {
      is_unreached(account, scope)
        or is_linked(player, history, history.size, scope.newly_annulled, policy.max_hops)
    }
  }

  claim if succeeds { are_well_kept(result, scope) }
  claim if succeeds { are_justified(result, history, scope, policy) }
  claim if succeeds { have_paid(result, history, scope, policy) }
  claim if succeeds { have_taken_back(result, history, scope, policy) }
  claim if succeeds {
    every player, account in result {
      total_undone(account.entries) == total_owed(player, history, scope, policy)
    }
  }

  claim if succeeds and scope.newly_annulled.is_empty() {
    every _, account in result { is_unreached(account, scope) }
  }

  var accounts = Accounts()
  for position, game in history {
    invariant every player, account in accounts {
      is_unreached(account, scope)
        or (is_linked(player, history, position, scope.newly_annulled, account.chain.hops)
          and 0 <= account.chain.hops <= policy.max_hops
          and scope.newly_annulled.has(account.chain.source))
    }

    invariant are_well_kept(accounts, scope)
    invariant are_justified(accounts, history, scope, policy)
    invariant have_paid(accounts, history[..position], scope, policy)
    invariant have_taken_back(accounts, history[..position], scope, policy)
    invariant every player: Text {
      scope.is_removed(player)
        or undone_in(accounts, player) == total_owed(player, history[..position], scope, policy)
    }

    if scope.newly_annulled.has(game.id) {
      changes = undoing(game, scope, policy)
      prove every player: Text {
        scope.is_removed(player)
          or undone_by(changes, game, game.seats.size, player)
            == owed_from(player, game.seats, game, scope.cheaters, policy)
      }

      post(edit accounts, game, changes, scope)
    } else if scope.already_annulled.has(game.id) {
      changes = taking_back(game, scope, policy)
      prove every player: Text {
        scope.is_removed(player)
          or undone_by(changes, game, game.seats.size, player)
            == owed_back(player, game.seats, game, scope.cheaters, policy)
      }

      post(edit accounts, game, changes, scope)
    } else if not scope.annulled_earlier.has(game.id) {
      if nearest_carrier(game, accounts) is some(chain) and chain.hops < policy.max_hops {
        changes = rerating(game, Chain { ..chain, hops: chain.hops + 1 }, accounts, formula)
        post(edit accounts, game, changes, scope)
      }
    }
  }

  prove every player, account in accounts {
    is_unreached(account, scope)
      or is_linked(player, history, history.size, scope.newly_annulled, policy.max_hops)
  } by {
    if not is_unreached(account, scope) {
      more_hops_reach_further(
        player, history, history.size, scope.newly_annulled, account.chain.hops, policy.max_hops,
      )
    }
  }

  accounts
}

// Returns an account for each player who gets points back on appeal. Nobody else has one, since a
// replayed match only changes the points of those who bring a correction to it.
pub fn replay_returns(
  history: [Match],
  annulled: Set<Text>,
  clearing: Clearing,
  taken: TakenGains,
  policy: Policy,
  formula: pure fn([Seat]) -> List<Points>,
) -> Accounts {
  claim if succeeds {
    hold_only_dues(result, history, annulled, clearing, taken, policy)
  }

  claim if succeeds {
    have_returned(result, history, annulled, clearing, taken, policy)
  }

  var accounts = Accounts()
  for position, game in history {
    invariant hold_only_dues(accounts, history, annulled, clearing, taken, policy)
    invariant have_returned(accounts, history[..position], annulled, clearing, taken, policy)

    if annulled.has(game.id) {
      chain = Chain { source: game.id, hops: 0 }
      for index, seat in game.seats {
        invariant hold_only_dues(accounts, history, annulled, clearing, taken, policy)
        invariant have_returned(accounts, history[..position], annulled, clearing, taken, policy)
        invariant every done in game.seats[..index] {
          has_returned(accounts, done, game, clearing, taken, policy)
        }

        due = clearing.return_for(seat, game, taken, policy) else continue
        correction = Correction { points: due.points, role: due.role }
        book(edit accounts, seat.player, game.id, correction, chain, due.replayed)
      }
    } else if nearest_carrier(game, accounts) is some(chain) and chain.hops < policy.max_hops {
      changes = rerating(game, Chain { ..chain, hops: chain.hops + 1 }, accounts, formula)
      for index, seat in game.seats {
        invariant hold_only_dues(accounts, history, annulled, clearing, taken, policy)
        invariant have_returned(accounts, history[..position], annulled, clearing, taken, policy)

        correction = changes.corrections[index]
        is_carrier = accounts.get(seat.player) is some(account) and account.points != 0
        if correction.points == 0 or not is_carrier { continue }
        book(edit accounts, seat.player, game.id, correction, changes.chain, correction.points)
      }
    }
  }

  accounts
}

// What one match does to the accounts. There's a correction for each seat.
data Changes { chain: Chain, corrections: List<Correction> }
data Correction { points: Int, role: Role? }

fn undoing(game: Match, scope: Scope, policy: Policy) -> Changes {
  claim result.corrections.size == game.seats.size
  claim every correction in result.corrections { correction.role is not none }
  claim every index, seat in game.seats {
    role = true_role(seat, game, scope.cheaters)
    scope.cheaters.has(seat.player)
      or (result.corrections[index].role == role
        and result.corrections[index].points == owed(seat, role, policy))
  }

  corrections = game.seats.map(seat => {
    role = role_of(seat, game, scope.cheaters)
    Correction { points: policy.correction(role, seat.after - seat.before), role }
  })

  Changes { chain: Chain { source: game.id, hops: 0 }, corrections }
}

fn taking_back(game: Match, scope: Scope, policy: Policy) -> Changes {
  claim result.corrections.size == game.seats.size
  claim every index, seat in game.seats {
    correction = result.corrections[index]
    if has_forfeit_gain(seat, game, scope.cheaters, policy) {
      correction.role == :partner and correction.points == seat.before - seat.after
    } else {
      correction.points == 0
    }
  }

  corrections = game.seats.map(seat => {
    role = role_of(seat, game, scope.cheaters)
    Correction { points: policy.already_annulled_correction(role, seat.after - seat.before), role }
  })

  Changes { chain: Chain { source: game.id, hops: 0 }, corrections }
}

// Returns the shortest chain of any player who brings a corrected rating to the match. In a tie,
// it's that of the larger correction.
fn nearest_carrier(game: Match, accounts: Accounts) -> Chain? {
  claim if result is some(chain) {
    any seat in game.seats {
      accounts.get(seat.player) is some(account) and account.points != 0 and account.chain == chain
    }
  }

  var nearest: Chain? = none, nearest_size = 0
  for seat in game.seats {
    account = accounts.get(seat.player) else continue
    size = account.points.abs()
    if size == 0 { continue }
    if nearest is some(chain) and (chain.hops, -nearest_size) <= (account.chain.hops, -size) {
      continue
    }

    nearest = account.chain
    nearest_size = size
  }

  nearest
}

fn rerating(
  game: Match,
  take chain: Chain,
  accounts: Accounts,
  formula: pure fn([Seat]) -> List<Points>,
) -> Changes {
  claim if succeeds {
    result.chain == chain and every correction in result.corrections { correction.role is none }
  }

  var seats = copy game.seats
  for edit seat in seats {
    account = accounts.get(seat.player) else continue
    seat.before += account.points
    seat.after += account.points
  }

  recorded = formula(game.seats)
  corrected = formula(seats)
  if recorded.size != seats.size or corrected.size != seats.size {
    fail ReplayError.wrong_formula(game.id)
  }

  corrections = List.filled_by(seats.size, index => Correction {
    points: corrected[index] - recorded[index],
    role: none,
  })

  Changes { chain, corrections }
}

fn post(edit accounts: Accounts, game: Match, changes: Changes, scope: Scope) {
  claim if are_well_kept(old accounts, scope) { are_well_kept(accounts, scope) }
  claim every player, account in accounts {
    ((old accounts).get(player) is some(was)
        and account.chain == was.chain
        and is_unreached(account, scope) == is_unreached(was, scope))
      or if scope.already_annulled.has(game.id) {
        is_unreached(account, scope)
      } else {
        plays_in(player, game) and account.chain == changes.chain
      }
  }

  claim every player, account in accounts {
    every entry in account.entries {
      ((old accounts).get(player) is some(was) and was.entries.has(entry))
        or (entry.match_id == game.id
          and entry.source == changes.chain.source
          and entry.points != 0
          and not scope.is_removed(player)
          and any index, seat in game.seats {
            seat.player == player
              and changes.corrections.get(index) is some(correction)
              and correction.role == entry.role
              and correction.points == entry.points
          })
    }
  }

  claim every player, was in old accounts {
    accounts.get(player) is some(account)
      and every entry in was.entries { account.entries.has(entry) }
  }

  claim if succeeds {
    every index in 0..game.seats.size { is_posted(accounts, game, changes, index, scope) }
  }

  claim if succeeds {
    every player: Text {
      scope.is_removed(player)
        or undone_in(accounts, player)
          == undone_in(old accounts, player) + undone_by(changes, game, game.seats.size, player)
    }
  }

  for index, seat in game.seats {
    invariant every player: Text {
      scope.is_removed(player)
        or undone_in(accounts, player)
          == undone_in(old accounts, player) + undone_by(changes, game, index, player)
    }

    invariant every at in 0..index { is_posted(accounts, game, changes, at, scope) }

    correction = changes.corrections[index]
    if correction.points == 0 or scope.is_removed(seat.player) { continue }

    // What's taken back from a match that's already annulled has no part in this replay.
    carried = if scope.already_annulled.has(game.id) { 0 } else { correction.points }
    book(edit accounts, seat.player, game.id, correction, changes.chain, carried)
  }
}

// Adds an entry to the player's account. They bring `carried` of its points to later matches.
fn book(
  edit accounts: Accounts,
  player: Str,
  match_id: Str,
  correction: Correction,
  chain: Chain,
  carried: Int,
) {
  points = Points.of(correction.points) else fail ReplayError.too_large(player)
  edit account = accounts.get_or_insert(player, Account { chain })
  if carried != 0 {
    // A correction that has run out carries nothing on, however short its chain was.
    if account.points == 0 or chain.hops <= account.chain.hops { account.chain = chain }
    account.points += carried
  }

  account.entries.push(Entry { match_id, points, role: correction.role, source: chain.source })
}

// Whether this ban or an earlier one removes the player, who then gets no correction.
fn Scope.is_removed(self, player: Str) -> Bool {
  @cheaters.has(player) or @removed_earlier.has(player)
}
