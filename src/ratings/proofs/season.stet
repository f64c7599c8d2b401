// Terms and lemmas for the proofs of a season's methods.
part of season

spec fn Season.is_settlement(
  self,
  adjustment: Adjustment,
  accounts: Accounts,
  partners: Set<Text>,
) -> Bool {
  accounts.get(adjustment.player) is some(account)
    and adjustment.entries == account.entries
    and adjustment.is_partner == partners.has(adjustment.player)
    and @standings.get(adjustment.player) == adjustment.before
    and @corrected_career(adjustment.player, adjustment.entries) is not none
    and adjustment.keeps(@rules)
    and @earns_only_from_new_matches(adjustment)
}

spec fn is_partner_in(player: Text, history: [Match], scope: Scope, policy: Policy) -> Bool {
  any game in history {
    any seat in game.seats {
      seat.player == player and makes_partner(seat, game, scope, policy)
    }
  }
}

spec fn makes_partner(seat: Seat, game: Match, scope: Scope, policy: Policy) -> Bool {
  if scope.annulled.has(game.id) {
    return not scope.cheaters.has(seat.player) and true_role(seat, game, scope.cheaters) == :partner
  }

  scope.annulled_again.has(game.id) and has_forfeit_gain(seat, game, scope.cheaters, policy)
}

spec fn may_be_partner_in(player: Text, game: Match, cheaters: Set<Text>) -> Bool {
  any seat in game.seats {
    seat.player == player and seat.party is not none and any other in game.seats {
      cheaters.has(other.player) and other.team == seat.team and other.party == seat.party
    }
  }
}

// The lemmas take the scope as a value, since a proof knows little of a Set that a spec builds.
spec fn Season.is_scope_of(self, scope: Scope, ban: Ban) -> Bool {
  identical(scope, @scope_of(ban))
    and identical(scope.annulled, @newly_annulled(ban))
    and identical(scope.removed_earlier, @removed)
    and every id: Text {
      scope.annulled.has(id) == (ban.matches.has(id) and not @annulled.has(id))
    }
    and every id: Text {
      scope.annulled_again.has(id) == (ban.matches.has(id) and @annulled.has(id))
    }
    and every name: Text { scope.cheaters.has(name) == ban.cheaters.has(name) }
}

proof fn Season.partners_agree(self, player: Text, ban: Ban, scope: Scope) {
  require @is_scope_of(scope, ban)
  claim ban.cheaters.has(player)
    or @removed.has(player)
    or is_partner_in(player, @history, scope, @rules.policy) == @is_partner(player, ban)
}

proof fn Season.settling_pays(
  self,
  repair: Repair,
  ban: Ban,
  scope: Scope,
  accounts: Accounts,
  partners: Set<Text>,
) {
  require @is_scope_of(scope, ban)
  require have_paid(accounts, @history, scope, @rules.policy)
  require have_taken_back(accounts, @history, scope, @rules.policy)
  require every adjustment in repair.adjustments { @is_settlement(adjustment, accounts, partners) }
  require every adjustment in repair.adjustments {
    adjustment.is_partner == @is_partner(adjustment.player, ban)
  }

  require every player, _ in accounts {
    any adjustment in repair.adjustments { adjustment.player == player }
  }

  claim @is_paid_in_full(repair, ban)
  claim @takes_every_gain(repair, ban)
}

proof fn Season.a_planned_part_fits(
  self,
  adjustment: Adjustment,
  repair: Repair,
  ban: Ban,
  scope: Scope,
  accounts: Accounts,
  partners: Set<Text>,
) {
  require @is_scope_of(scope, ban), @is_recorded_in(repair, ban)
  require every id in scope.annulled_again { repair.already_annulled.has(id) }
  require have_taken_back(accounts, @history, scope, @rules.policy)
  require @is_settlement(adjustment, accounts, partners), @is_explained(adjustment, ban)
  require not ban.cheaters.has(adjustment.player), not @removed.has(adjustment.player)
  claim @can_take_part(adjustment, repair)

  prove if @gives_back(adjustment.player, ban) {
    any entry in adjustment.entries { @annulled.has(entry.match_id) }
  }

  prove every entry in adjustment.entries {
    if @annulled.has(entry.match_id) { @may_take_back(entry, adjustment.player, repair) }
  }
}

proof fn Season.old_matches_only_take(self, adjustment: Adjustment, ban: Ban, scope: Scope) {
  require @is_scope_of(scope, ban), @is_explained(adjustment, ban)
  claim if ban.matches.all(id => @annulled.has(id))
      or every entry in adjustment.entries { scope.annulled_again.has(entry.match_id) } {
    @is_only_given_back(adjustment, ban)
  }
}

proof fn Season.without_new_matches_nobody_gains(self, repair: Repair) {
  require @can_take(repair)
  claim every adjustment in repair.adjustments {
    if repair.annulled.is_empty() and not repair.is_appeal() {
      adjustment.points <= 0 and adjustment.earns_nothing()
    }
  } by {
    if repair.annulled.is_empty() and not repair.is_appeal() {
      prove every entry in adjustment.entries { @annulled.has(entry.match_id) and entry.points < 0 }
    }
  }
}

proof fn without_hops_all_is_undone(entries: [Entry], scope: Scope, policy: Policy) {
  require every entry in entries { is_in_scope(entry, scope, policy) }
  claim policy.max_hops > 0 or entries.sum(entry => entry.points) == total_undone(entries)
}

spec fn is_seat_of(player: Text, appearance: Appearance, history: [Match]) -> Bool {
  history.get(appearance.position) is some(game)
    and game.seats.get(appearance.seat) is some(seat)
    and seat.player == player
}

spec fn are_own_seats(careers: Map<Text, List<Appearance>>, history: [Match]) -> Bool {
  every player, career in careers {
    every appearance in career { is_seat_of(player, appearance, history) }
  }
}

spec fn is_in_order(career: [Appearance]) -> Bool {
  every j in 0..career.size {
    every i in 0..j { career[i].position < career[j].position }
  }
}

spec fn follows_career(steps: [Step], career: [Appearance]) -> Bool {
  steps.size == career.size
    and every index in 0..steps.size { steps[index].appearance.position == career[index].position }
}

// How much the step adds to the player's points from its match.
spec fn change_in(step: Step, history: [Match]) -> Int {
  step.corrected.after
    - step.corrected.before
    - gain_at(history, step.appearance.position, step.appearance.seat)
}

spec fn keeps_gain(step: Step, history: [Match]) -> Bool { change_in(step, history) == 0 }

spec fn books(step: Step, entry: Entry, history: [Match]) -> Bool {
  history.get(step.appearance.position) is some(game)
    and game.id == entry.match_id
    and change_in(step, history) == entry.points
}

// Whether the player's points from each match have changed by just their entry for it, if any.
spec fn has_booked(history: [Match], earlier: [Match], player: Text, entries: [Entry]) -> Bool {
  every position, game in earlier {
    every index, seat in game.seats {
      change = gain_at(history, position, index) - gain_at(earlier, position, index)
      seat.player != player
        or (every entry in entries { entry.match_id != game.id or change == entry.points }
          and (change == 0 or any entry in entries { entry.match_id == game.id }))
    }
  }
}

// The same for every player, though the size of a change is left open if they had a loss waived.
spec fn shows_entries(history: [Match], earlier: [Match], adjustments: [Adjustment]) -> Bool {
  every position, game in earlier {
    every index, seat in game.seats {
      change = gain_at(history, position, index) - gain_at(earlier, position, index)
      (change == 0 or any each in adjustments {
        each.player == seat.player and any entry in each.entries { entry.match_id == game.id }
      })
        and every each in adjustments {
          if each.player == seat.player and each.waived == 0 {
            every entry in each.entries { entry.match_id != game.id or change == entry.points }
          }
        }
    }
  }
}

proof fn Season.annulled_gains_only_clear(self, earlier: Season, repair: Repair) {
  require earlier.can_take(repair), shows_entries(@history, earlier.history, repair.adjustments)
  claim repair.is_appeal() or @only_clears_gains(earlier)
}

proof fn Season.taken_gains_are_gone(self, earlier: Season, repair: Repair, ban: Ban) {
  require earlier.takes_every_gain(repair, ban)
  require shows_entries(@history, earlier.history, repair.adjustments)
  claim @shows_gains_gone(earlier, ban)
}

spec fn Season.is_lenient_settlement(self, adjustment: Adjustment, accounts: Accounts) -> Bool {
  accounts.get(adjustment.player) is some(account)
    and adjustment.entries == account.entries
    and @is_harmless(adjustment)
    and adjustment.follows(@rules.tiers)
}

proof fn Season.settling_returns(self, repair: Repair, clearing: Clearing, accounts: Accounts) {
  require identical(clearing, @clearing_of(repair))
  require hold_only_dues(accounts, @history, @annulled, clearing, @taken, @rules.policy)
  require have_returned(accounts, @history, @annulled, clearing, @taken, @rules.policy)
  require every adjustment in repair.adjustments { @is_lenient_settlement(adjustment, accounts) }
  require every player, _ in accounts {
    any adjustment in repair.adjustments { adjustment.player == player }
  }

  claim @returns_what_is_due(repair)
  claim every adjustment in repair.adjustments { @only_gives(adjustment, clearing) }
}

spec fn Season.is_clearing_of(self, clearing: Clearing, cleared: [Text]) -> Bool {
  every name: Text { clearing.cleared.has(name) == cleared.has(name) } and every name: Text {
    clearing.still_removed.has(name) == (@removed.has(name) and not cleared.has(name))
  }
}

proof fn Season.only_the_concerned_get_anything(self, repair: Repair, clearing: Clearing) {
  require @is_clearing_of(clearing, repair.cleared)
  claim every adjustment in repair.adjustments {
    every entry in adjustment.entries {
      if @annulled.has(entry.match_id)
          and is_return(entry, adjustment.player, @history, clearing, @taken) {
        @is_concerned(adjustment.player, repair.cleared) and not repair.cleared.is_empty()
      }
    }
  }
}

proof fn Season.counting_prevents_overpaying(self, earlier: Season, repair: Repair) {
  require earlier.can_take(repair), shows_entries(@history, earlier.history, repair.adjustments)
  require @keeps_count(earlier, repair.adjustments, repair.is_appeal())
  claim @pays_only_losses(earlier)
}

// The same season, with `min_points` at 0.
fn Season.at_zero(self) -> Season {
  Season { ..self, rules: Rules { ..@rules, policy: Policy { ..@rules.policy, min_points: 0 } } }
}

// A lemma can't line up two runs of a loop, so this shows that `plan_in_full` ignores the setting.
fn Season.plan_in_full_at_zero(self, ban: Ban, formula: pure fn([Seat]) -> List<Points>) -> Repair {
  claim same as Season.plan_in_full

  @at_zero().plan_in_full(ban, formula)
}

// Returns the ban's repair, and the one that it would have with `min_points` at 0.
internal fn Season.compare_with_zero(
  self,
  ban: Ban,
  formula: pure fn([Seat]) -> List<Points>,
) -> (Repair, Repair) {
  claim if succeeds { only_drops_noise(result.0, result.1) }

  _ = @plan_in_full_at_zero(ban, formula)  // This call's claim is what links the two.
  (@plan(ban, formula), @at_zero().plan(ban, formula))
}

proof fn debts_ignore_min_points(
  accounts: Accounts,
  history: [Match],
  scope: Scope,
  policy: Policy,
) {
  spec zero = Policy { ..policy, min_points: 0 }

  require are_justified(accounts, history, scope, zero)
  require have_paid(accounts, history, scope, zero), have_taken_back(accounts, history, scope, zero)

  claim are_justified(accounts, history, scope, policy)
  claim have_paid(accounts, history, scope, policy)
  claim have_taken_back(accounts, history, scope, policy)
  claim every player: Text {
    total_owed(player, history, scope, policy) == total_owed(player, history, scope, zero)
  }
}

proof fn Season.a_settlement_is_explained(
  self,
  adjustment: Adjustment,
  ban: Ban,
  scope: Scope,
  accounts: Accounts,
) {
  require @is_scope_of(scope, ban), are_justified(accounts, @history, scope, @rules.policy)
  require accounts.get(adjustment.player) is some(account) and adjustment.entries == account.entries
  require adjustment.is_partner == @is_partner(adjustment.player, ban)
  require not adjustment.entries.is_empty()
  claim @is_explained(adjustment, ban)
}
