// Carries corrections forward through a history of matches.
//
// Only differences are worked out: a later match is rated twice, at the corrected ratings and at
// the recorded ones. So whatever the formula doesn't know of, such as a bonus or decay, is kept.
import json { Json }
import ./chains { is_linked, more_hops_reach_further, plays_in }
import ./matches { Match, Points, Seat }
import ./policy { Policy, Role, role_of }

// What to annul, and whom to leave out.
pub data Scope {
  annulled: Set<Text>,
  cheaters: Set<Text>,                  // Roles in the annulled matches go by these players.
  annulled_earlier: Set<Text> = Set(),  // These no longer count, so they aren't replayed.
  removed_earlier: Set<Text> = Set(),
}

// A change to the points that a player had from one match.
pub data Entry {
  match_id: Text,
  points: Points,
  role: Role? = none,  // It's none if the match was replayed, and not annulled.
}

pub Entry is Json { match_id as "match" }

// All of one player's corrections.
pub data Account {
  hops: Int,                  // How far the nearest correction came from an annulled match.
  points: Int = 0,            // The corrected rating, less the recorded one.
  entries: List<Entry> = [],  // These are in the order of play.
  sources: Set<Int> = Set(),  // Where the annulled matches behind them are in the history.
}

pub type Accounts = Map<Text, Account>

pub type ReplayError = wrong_formula(match_id: Text) | too_large(player: Text)

pub ReplayError is Shown {
  fn text(self) -> Text {
    match self {
      :wrong_formula(id) => "the formula didn't give one number for each seat of match {id}"
      :too_large(player) => "the correction for player {player} doesn't fit in 32 bits"
    }
  }
}

// Returns an account for each player whose points from some match change.
pub fn replay(
  history: [Match],
  scope: Scope,
  policy: Policy,
  formula: pure fn([Seat]) -> List<Points>,
) -> Accounts {
  claim if succeeds {
    every player, _ in result {
      is_linked(player, history, history.size, scope.annulled, policy.max_hops)
    }
  }

  claim if succeeds {
    every player, _ in result { not scope.leaves_out(player) }
  }

  claim if succeeds {
    every _, account in result { account.points == account.entries.sum(entry => entry.points) }
  }

  claim if succeeds and scope.annulled.is_empty() { result.is_empty() }

  var accounts = Accounts()
  for position, game in history {
    invariant every player, account in accounts {
      is_linked(player, history, position, scope.annulled, account.hops)
        and 0 <= account.hops <= policy.max_hops
    }

    invariant every player, _ in accounts { not scope.leaves_out(player) }
    invariant every _, account in accounts {
      account.points == account.entries.sum(entry => entry.points)
    }

    if scope.annulled.has(game.id) {
      changes = undoing(game, position, scope, policy)
      post(edit accounts, game, changes, scope)
    } else if not scope.annulled_earlier.has(game.id) {
      if nearest_carrier(game, accounts) is some(hops) and hops < policy.max_hops {
        changes = rerating(game, hops + 1, accounts, formula)
        post(edit accounts, game, changes, scope)
      }
    }
  }

  prove every player, account in accounts {
    is_linked(player, history, history.size, scope.annulled, policy.max_hops)
  } by {
    more_hops_reach_further(
      player, history, history.size, scope.annulled, account.hops, policy.max_hops,
    )
  }

  accounts
}

// What one match does to the accounts. There's a correction for each seat.
data Changes { hops: Int, sources: Set<Int>, corrections: List<Correction> }
data Correction { points: Int, role: Role? }

fn undoing(game: Match, position: Int, scope: Scope, policy: Policy) -> Changes {
  corrections = game.seats.map(seat => {
    role = role_of(seat, game, scope.cheaters)
    Correction { points: policy.correction(role, seat.after - seat.before), role }
  })

  Changes { hops: 0, sources: Set.of([position]), corrections }
}

// Returns the fewest hops of any player who brings a corrected rating to the match.
fn nearest_carrier(game: Match, accounts: Accounts) -> Int? {
  claim if result is some(hops) {
    any seat in game.seats {
      accounts.get(seat.player) is some(account) and account.hops == hops
    }
  }

  var nearest: Int? = none
  for seat in game.seats {
    account = accounts.get(seat.player) else continue
    if account.points != 0 { nearest = min(nearest else account.hops, account.hops) }
  }

  nearest
}

fn rerating(
  game: Match,
  hops: Int,
  accounts: Accounts,
  formula: pure fn([Seat]) -> List<Points>,
) -> Changes {
  var seats = copy game.seats, sources = Set<Int>()
  for edit seat in seats {
    account = accounts.get(seat.player) else continue
    seat.before += account.points
    seat.after += account.points
    if account.points != 0 { sources.add_all(account.sources) }
  }

  recorded = formula(game.seats)
  corrected = formula(seats)
  if recorded.size != seats.size or corrected.size != seats.size {
    fail ReplayError.wrong_formula(game.id)
  }

  corrections = List.filled_by(seats.size, index => Correction {
    points: corrected[index] - recorded[index],
    role: none,
  })

  Changes { hops, sources, corrections }
}

fn post(edit accounts: Accounts, game: Match, changes: Changes, scope: Scope) {
  claim every player, account in accounts {
    ((old accounts).get(player) is some(was) and account.hops == was.hops)
      or (plays_in(player, game) and account.hops == changes.hops)
  }

  for index, seat in game.seats {
    correction = changes.corrections[index]
    if correction.points == 0 or scope.leaves_out(seat.player) { continue }
    points = Points.of(correction.points) else fail ReplayError.too_large(seat.player)
    edit account = accounts.get_or_insert(seat.player, Account { hops: changes.hops })
    account.hops = min(account.hops, changes.hops)
    account.points += points
    account.entries.push(Entry { match_id: game.id, points, role: correction.role })
    account.sources.add_all(changes.sources)
  }
}

fn Scope.leaves_out(self, player: Str) -> Bool {
  @cheaters.has(player) or @removed_earlier.has(player)
}
