// Carries corrections forward through a history of matches.
//
// Only differences are worked out: a later match is rated twice, at the corrected ratings and at
// the recorded ones. So whatever the formula doesn't know of, such as a bonus or decay, is kept.
//
// There are three replays. Each starts its corrections in annulled matches, and asks `rerating`
// about every match that still counts. They differ in where they start, and in whom they change:
//
//   annulments  What a ban undoes.            Everyone in a replayed match who isn't removed.
//   returns     What an appeal gives back.    Only those who bring a correction to it.
//   retakes     Returned gains, taken again.  The same, and their correction stops at 0.
part replay/annulments, replay/returns, replay/retakes, proofs/replay

import json { Json }
import ./gains { TakenGains }
import ./matches { Match, Points, Seat }
import ./policy { Policy, Role, role_of, shares_party_name }
import ./specs/chains { is_linked, more_hops_reach_further, plays_in }
import ./specs/owed_by_appeals { are_due, is_due, is_gain_due, returns_to }
import ./specs/owed_by_bans {
  has_forfeit_gain, has_retaken_gain, is_given_back, is_in_scope, is_owed, is_own_entry,
  is_retake_replay, owed, owed_back, owed_from, owes_back, pays, total_owed, total_owed_back,
  total_undone, true_role,
}

// A change to the points that a player had from one match.
pub data Entry {
  match_id: Text,
  points: Points,
  role: Role? = none,  // It's none if the match was replayed, and not annulled.
  source: Text,        // The annulled match at the start of the shortest chain that leads here.
}

pub Entry is Json { match_id as "match" }

// A chain of `hops` matches after the annulled match `source`. Only the shortest to each player is
// kept. After a wave of bans, the list of all sources would be nearly every match, for every
// player.
pub data Chain { source: Text, hops: Int }

// All of one player's corrections.
pub data Account {
  chain: Chain,
  points: Int = 0,            // The correction that the player carries into later matches.
  entries: List<Entry> = [],  // These are in the order of play.
}

pub type Accounts = Map<Text, Account>

pub type ReplayError = wrong_formula(match_id: Text) | too_large(player: Text)

pub ReplayError is Shown {
  fn text(self) -> Text {
    match self {
      :wrong_formula(id) => "the formula didn't give one number for each seat of match {id}"
      :too_large(player) => "the correction for player {player} doesn't fit in 32 bits"
    }
  }
}

// What one match does to the accounts. There's a correction for each seat.
data Changes { chain: Chain, corrections: List<Correction> }
data Correction { points: Int, role: Role? }

// Returns the shortest chain of any player who brings a corrected rating to the match. In a tie,
// it's that of the larger correction.
fn nearest_carrier(game: Match, accounts: Accounts) -> Chain? {
  claim if result is some(chain) {
    any seat in game.seats {
      accounts.get(seat.player) is some(account) and account.points != 0 and account.chain == chain
    }
  }

  var nearest: Chain? = none, nearest_size = 0
  for seat in game.seats {
    account = accounts.get(seat.player) else continue
    size = account.points.abs()
    if size == 0 { continue }
    if nearest is some(chain) and (chain.hops, -nearest_size) <= (account.chain.hops, -size) {
      continue
    }

    nearest = account.chain
    nearest_size = size
  }

  nearest
}

// Rates the match again at the corrected ratings. Returns none unless someone brings a correction
// to it from fewer than `max_hops` away.
fn rerating(
  game: Match,
  accounts: Accounts,
  max_hops: Int,
  formula: pure fn([Seat]) -> List<Points>,
) -> Changes? {
  claim if succeeds and result is some(changes) {
    changes.chain.hops <= max_hops
      and every correction in changes.corrections { correction.role is none }
      and any seat in game.seats {
        accounts.get(seat.player) is some(account)
          and account.points != 0
          and account.chain.source == changes.chain.source
          and account.chain.hops + 1 == changes.chain.hops
      }
  }

  nearest = try nearest_carrier(game, accounts)
  if nearest.hops >= max_hops { return none }
  var seats = copy game.seats
  for edit seat in seats {
    account = accounts.get(seat.player) else continue
    seat.before += account.points
    seat.after += account.points
  }

  recorded = formula(game.seats)
  corrected = formula(seats)
  if recorded.size != seats.size or corrected.size != seats.size {
    fail ReplayError.wrong_formula(game.id)
  }

  corrections = List.filled_by(seats.size, index => Correction {
    points: corrected[index] - recorded[index],
    role: none,
  })

  Changes { chain: Chain { ..nearest, hops: nearest.hops + 1 }, corrections }
}

// Books a replayed match for only the players who bring a correction to it. With `stops_at_zero`,
// it takes nobody's correction above 0.
fn post_to_carriers(edit accounts: Accounts, game: Match, changes: Changes, stops_at_zero: Bool) {
  claim only_replays_for_carriers(accounts, old accounts, game, changes.chain, stops_at_zero)

  for index, seat in game.seats {
    invariant only_replays_for_carriers(accounts, old accounts, game, changes.chain, stops_at_zero)

    carried = accounts.get(seat.player)?.points else continue
    change = changes.corrections[index].points
    points = if stops_at_zero { min(change, -carried) } else { change }
    if carried == 0 or points == 0 { continue }
    correction = Correction { points, role: none }
    book(edit accounts, seat.player, game.id, correction, changes.chain, points)
  }
}

// Adds an entry to the player's account. They bring `carried` of its points to later matches.
fn book(
  edit accounts: Accounts,
  player: Str,
  match_id: Str,
  correction: Correction,
  chain: Chain,
  carried: Int,
) {
  points = Points.of(correction.points) else fail ReplayError.too_large(player)
  edit account = accounts.get_or_insert(player, Account { chain })
  if carried != 0 {
    // A correction that has run out carries nothing on, however short its chain was.
    if account.points == 0 or chain.hops <= account.chain.hops { account.chain = chain }
    account.points += carried
  }

  account.entries.push(Entry { match_id, points, role: correction.role, source: chain.source })
}
