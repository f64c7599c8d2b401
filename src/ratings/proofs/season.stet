// Terms and lemmas for the proofs of a season's methods.
part of season

spec fn entries_in(accounts: Accounts, player: Text) -> [Entry] {
  account = accounts.get(player) else return []
  account.entries
}

spec fn Season.is_settlement(
  self,
  adjustment: Adjustment,
  accounts: Accounts,
  retakes: Accounts,
  partners: Set<Text>,
) -> Bool {
  accounts.get(adjustment.player) is some(account)
    and is_combination(adjustment.entries, account.entries, entries_in(retakes, adjustment.player))
    and (retakes.has(adjustment.player) or adjustment.entries == account.entries)
    and adjustment.is_partner == partners.has(adjustment.player)
    and @standings.get(adjustment.player) == adjustment.before
    and @corrected_career(adjustment.player, adjustment.entries) is not none
    and adjustment.keeps(@rules)
    and (adjustment.earns_nothing()
      or (any entry in account.entries { not @annulled.has(entry.match_id) }
        and any entry in adjustment.entries { not @annulled.has(entry.match_id) }))
}

spec fn is_partner_in(player: Text, history: [Match], scope: Scope, policy: Policy) -> Bool {
  any game in history {
    any seat in game.seats {
      seat.player == player and makes_partner(seat, game, scope, policy)
    }
  }
}

spec fn makes_partner(seat: Seat, game: Match, scope: Scope, policy: Policy) -> Bool {
  if scope.newly_annulled.has(game.id) {
    return not scope.cheaters.has(seat.player) and true_role(seat, game, scope.cheaters) == :partner
  }

  scope.already_annulled.has(game.id) and has_forfeit_gain(seat, game, scope.cheaters, policy)
}

spec fn may_be_partner_in(player: Text, game: Match, cheaters: Set<Text>) -> Bool {
  any seat in game.seats {
    seat.player == player and seat.party is not none and any other in game.seats {
      cheaters.has(other.player) and other.team == seat.team and other.party == seat.party
    }
  }
}

spec fn undoes_partners_gain(
  entry: Entry,
  player: Text,
  history: [Match],
  cheaters: Set<Text>,
) -> Bool {
  any game in history {
    any seat in game.seats {
      seat.player == player
        and not cheaters.has(player)
        and true_role(seat, game, cheaters) == :partner
        and undoes_gain(entry, seat, game)
    }
  }
}

spec fn Season.has_sets_of(self, sets: SavedBan, repair: Repair) -> Bool {
  every id: Text { sets.newly_annulled.has(id) == repair.annulled.has(id) }
    and every id: Text {
      sets.already_annulled.has(id) == repair.already_annulled.has(id)
    }
    and every name: Text {
      sets.cheaters.has(name) == (@removed.has(name) or repair.removed.has(name))
    }
    and every name: Text { sets.partners.has(name) == @may_be_partner(name, repair) }
}

// The lemmas take the scope as a value, since a proof knows little of a Set that a spec builds.
spec fn Season.is_scope_of(self, scope: Scope, ban: Ban) -> Bool {
  identical(scope, @scope_of(ban))
    and identical(scope.newly_annulled, @newly_annulled(ban))
    and identical(scope.removed_earlier, @removed)
    and every id: Text {
      scope.newly_annulled.has(id) == (ban.matches.has(id) and not @annulled.has(id))
    }
    and every id: Text {
      scope.already_annulled.has(id) == (ban.matches.has(id) and @annulled.has(id))
    }
    and every name: Text { scope.cheaters.has(name) == ban.cheaters.has(name) }
}

proof fn Season.partners_agree(self, player: Text, ban: Ban, scope: Scope) {
  require @is_scope_of(scope, ban)
  claim ban.cheaters.has(player)
    or @removed.has(player)
    or is_partner_in(player, @history, scope, @rules.policy) == @is_partner(player, ban)
}

proof fn Season.settling_pays(
  self,
  repair: Repair,
  ban: Ban,
  scope: Scope,
  accounts: Accounts,
  retakes: Accounts,
  partners: Set<Text>,
) {
  require @is_scope_of(scope, ban)
  require are_justified(accounts, @history, scope, @rules.policy)
  require have_paid(accounts, @history, scope, @rules.policy)
  require have_taken_back(accounts, @history, scope, @rules.policy)
  require every adjustment in repair.adjustments {
    @is_settlement(adjustment, accounts, retakes, partners)
  }

  require every adjustment in repair.adjustments {
    adjustment.is_partner == @is_partner(adjustment.player, ban)
  }

  require every player, _ in accounts {
    any adjustment in repair.adjustments { adjustment.player == player }
  }

  claim @is_paid_in_full(repair, ban)
  claim @takes_every_gain(repair, ban)

  prove every adjustment in repair.adjustments {
    every entry in entries_in(accounts, adjustment.player) {
      (entry.role is none and not ban.matches.has(entry.match_id)) or adjustment.entries.has(entry)
    }
  }
}

proof fn Season.a_part_fits_without_the_others(
  self,
  part: Adjustment,
  full: Repair,
  repair: Repair,
) {
  require @can_take_in_ban(part, full), repair == Repair { ..full, adjustments: repair.adjustments }
  claim @can_take_in_ban(part, repair)
}

proof fn Season.a_planned_part_fits(
  self,
  adjustment: Adjustment,
  repair: Repair,
  ban: Ban,
  scope: Scope,
  accounts: Accounts,
  retakes: Accounts,
  partners: Set<Text>,
) {
  require @is_scope_of(scope, ban), @is_recorded_in(repair, ban)
  require every id in scope.already_annulled { repair.already_annulled.has(id) }
  require have_taken_back(accounts, @history, scope, @rules.policy)
  require @is_settlement(adjustment, accounts, retakes, partners), @is_explained(adjustment, ban)
  require not ban.cheaters.has(adjustment.player), not @removed.has(adjustment.player)
  require not repair.annulled.is_empty() or @only_takes_back(adjustment, ban)
  require are_justified(accounts, @history, scope, @rules.policy)
  require repair.replays_retakes == true or not retakes.has(adjustment.player)
  claim @can_take_in_ban(adjustment, repair)

  prove if @gives_back(adjustment.player, ban) {
    any entry in adjustment.entries { @annulled.has(entry.match_id) }
  }

  prove every entry in adjustment.entries {
    if @annulled.has(entry.match_id) { @may_take_back(entry, adjustment.player, repair) }
  }
}

proof fn Season.old_matches_only_take(
  self,
  adjustment: Adjustment,
  ban: Ban,
  scope: Scope,
  accounts: Accounts,
  retakes: Accounts,
  partners: Set<Text>,
) {
  spec player = adjustment.player
  spec rest = entries_in(accounts, player)
  spec is_only_old = every entry in rest { scope.already_annulled.has(entry.match_id) }

  require @is_scope_of(scope, ban), @is_settlement(adjustment, accounts, retakes, partners)
  require are_justified(accounts, @history, scope, @rules.policy)
  require have_paid(accounts, @history, scope, @rules.policy)
  require hold_only_retakes(retakes, @history, scope, @taken, @rules.policy)
  require not ban.cheaters.has(player), not @removed.has(player), not rest.is_empty()
  require total_undone(rest) == total_owed(player, @history, scope, @rules.policy)
  require not retakes.has(player)
    or retaken_from(retakes, player) <= -total_owed_back(player, @history, scope, @rules.policy)

  claim if is_only_old or ban.matches.all(id => @annulled.has(id)) {
    @only_takes_back(adjustment, ban)
  }

  prove if ban.matches.all(id => @annulled.has(id)) { is_only_old }
  if is_only_old {
    prove every entry in rest { entry.role == :partner and entry.points < 0 }
    prove rest.sum(entry => entry.points) == total_undone(rest)
    prove every game in @history {
      every seat in game.seats {
        seat.player != player or not is_owed(seat, game, scope, @rules.policy)
      }
    }

    nothing_new_is_owed(player, @history, scope, @rules.policy)
    prove adjustment.entries.sum(entry => entry.points) <= 0
  }
}

proof fn nothing_new_is_owed(player: Text, history: [Match], scope: Scope, policy: Policy) {
  require not scope.cheaters.has(player), not scope.removed_earlier.has(player)
  require every id in scope.already_annulled { not scope.newly_annulled.has(id) }
  require every game in history {
    every seat in game.seats {
      seat.player != player or not is_owed(seat, game, scope, policy)
    }
  }

  claim total_owed(player, history, scope, policy)
    == total_owed_back(player, history, scope, policy)
}

proof fn without_hops_all_is_undone(entries: [Entry], scope: Scope, policy: Policy) {
  require every entry in entries { is_in_scope(entry, scope, policy) }
  claim policy.max_hops > 0 or entries.sum(entry => entry.points) == total_undone(entries)
}

spec fn is_seat_of(player: Text, appearance: Appearance, history: [Match]) -> Bool {
  history.get(appearance.position) is some(game)
    and game.seats.get(appearance.seat) is some(seat)
    and seat.player == player
}

spec fn are_own_seats(careers: Map<Text, List<Appearance>>, history: [Match]) -> Bool {
  every player, career in careers {
    every appearance in career { is_seat_of(player, appearance, history) }
  }
}

spec fn is_in_order(career: [Appearance]) -> Bool {
  every j in 0..career.size {
    every i in 0..j { career[i].position < career[j].position }
  }
}

spec fn follows_career(steps: [Step], career: [Appearance]) -> Bool {
  steps.size == career.size
    and every index in 0..steps.size { steps[index].appearance.position == career[index].position }
}

// How much the step adds to the player's points from its match.
spec fn change_in(step: Step, history: [Match]) -> Int {
  step.corrected.after
    - step.corrected.before
    - gain_at(history, step.appearance.position, step.appearance.seat)
}

spec fn keeps_gain(step: Step, history: [Match]) -> Bool { change_in(step, history) == 0 }

spec fn books(step: Step, entry: Entry, history: [Match]) -> Bool {
  history.get(step.appearance.position) is some(game)
    and game.id == entry.match_id
    and change_in(step, history) == entry.points
}

// Whether the player's points from each match have changed by just their entry for it, if any.
spec fn has_booked(history: [Match], earlier: [Match], player: Text, entries: [Entry]) -> Bool {
  every position, game in earlier {
    every index, seat in game.seats {
      change = gain_at(history, position, index) - gain_at(earlier, position, index)
      seat.player != player
        or (every entry in entries { entry.match_id != game.id or change == entry.points }
          and (change == 0 or any entry in entries { entry.match_id == game.id }))
    }
  }
}

// The same for every player, though the size of a change is left open if they had a loss waived.
spec fn shows_entries(history: [Match], earlier: [Match], adjustments: [Adjustment]) -> Bool {
  every position, game in earlier {
    every index, seat in game.seats {
      change = gain_at(history, position, index) - gain_at(earlier, position, index)
      (change == 0 or any each in adjustments {
        each.player == seat.player and any entry in each.entries { entry.match_id == game.id }
      })
        and every each in adjustments {
          if each.player == seat.player and each.waived == 0 {
            every entry in each.entries { entry.match_id != game.id or change == entry.points }
          }
        }
    }
  }
}

proof fn Season.annulled_gains_only_clear(self, earlier: Season, repair: Repair) {
  require earlier.can_take(repair), shows_entries(@history, earlier.history, repair.adjustments)
  claim repair.is_appeal() or @only_clears_gains(earlier)
}

proof fn Season.taken_gains_are_gone(self, earlier: Season, repair: Repair, ban: Ban) {
  require earlier.takes_every_gain(repair, ban)
  require shows_entries(@history, earlier.history, repair.adjustments)
  claim @shows_gains_gone(earlier, ban)
}

spec fn Season.is_lenient_settlement(self, adjustment: Adjustment, accounts: Accounts) -> Bool {
  accounts.get(adjustment.player) is some(account)
    and adjustment.entries == account.entries
    and @is_harmless(adjustment)
    and adjustment.follows(@rules.tiers)
}

proof fn Season.settling_returns(self, repair: Repair, clearing: Clearing, accounts: Accounts) {
  require identical(clearing, @clearing_of(repair))
  require hold_only_dues(accounts, @history, @annulled, clearing, @taken, @rules.policy)
  require have_returned(accounts, @history, @annulled, clearing, @taken, @rules.policy)
  require every adjustment in repair.adjustments { @is_lenient_settlement(adjustment, accounts) }
  require every player, _ in accounts {
    any adjustment in repair.adjustments { adjustment.player == player }
  }

  claim @returns_what_is_due(repair)
  claim every adjustment in repair.adjustments { @can_take_in_appeal(adjustment, clearing) }
}

spec fn Season.is_clearing_of(self, clearing: Clearing, cleared: [Text]) -> Bool {
  every name: Text { clearing.cleared.has(name) == cleared.has(name) } and every name: Text {
    clearing.still_removed.has(name) == (@removed.has(name) and not cleared.has(name))
  }
}

proof fn Season.only_the_concerned_get_anything(self, repair: Repair, clearing: Clearing) {
  require @is_clearing_of(clearing, repair.cleared)
  claim every adjustment in repair.adjustments {
    every entry in adjustment.entries {
      if @annulled.has(entry.match_id)
          and is_return(entry, adjustment.player, @history, clearing, @taken) {
        @is_concerned(adjustment.player, repair.cleared) and not repair.cleared.is_empty()
      }
    }
  }
}

proof fn Season.counting_prevents_overpaying(self, earlier: Season, repair: Repair) {
  require earlier.can_take(repair), shows_entries(@history, earlier.history, repair.adjustments)
  require @keeps_count(earlier, repair.adjustments, repair.is_appeal())
  claim @pays_only_losses(earlier)
}

// The same season, with `min_points` at 0.
fn Season.at_zero(self) -> Season {
  Season { ..self, rules: Rules { ..@rules, policy: Policy { ..@rules.policy, min_points: 0 } } }
}

// A lemma can't line up two runs of a loop, so this shows that `plan_in_full` ignores the setting.
fn Season.plan_in_full_at_zero(self, ban: Ban, formula: pure fn([Seat]) -> List<Points>) -> Repair {
  claim same as Season.plan_in_full

  @at_zero().plan_in_full(ban, formula)
}

// Returns the ban's repair, and the one that it would have with `min_points` at 0.
internal fn Season.compare_with_zero(
  self,
  ban: Ban,
  formula: pure fn([Seat]) -> List<Points>,
) -> (Repair, Repair) {
  claim if succeeds { only_drops_noise(result.0, result.1) }

  full = @plan_in_full_at_zero(ban, formula)  // This call's claim is what links the two.
  (repair, at_zero) = (@plan(ban, formula), @at_zero().plan(ban, formula))
  proof @shortening_drops_noise(repair, at_zero, full)
  (repair, at_zero)
}

proof fn Season.shortening_drops_noise(self, repair: Repair, at_zero: Repair, full: Repair) {
  require @is_shortened(repair, full)
  require at_zero == Repair { ..full, adjustments: at_zero.adjustments }
  require every each in at_zero.adjustments { full.adjustments.has(each) }
  require every each in full.adjustments {
    at_zero.adjustments.has(each) and every entry in each.entries {
      not full.annulled.has(entry.match_id) or entry.role is not none
    }
  }

  claim only_drops_noise(repair, at_zero)
}

proof fn debts_ignore_min_points(
  accounts: Accounts,
  retakes: Accounts,
  history: [Match],
  scope: Scope,
  taken: TakenGains,
  policy: Policy,
) {
  spec zero = Policy { ..policy, min_points: 0 }

  require are_justified(accounts, history, scope, zero)
  require have_paid(accounts, history, scope, zero), have_taken_back(accounts, history, scope, zero)
  require hold_only_retakes(retakes, history, scope, taken, zero)

  claim are_justified(accounts, history, scope, policy)
  claim have_paid(accounts, history, scope, policy)
  claim have_taken_back(accounts, history, scope, policy)
  claim every player: Text {
    total_owed(player, history, scope, policy) == total_owed(player, history, scope, zero)
  }

  claim hold_only_retakes(retakes, history, scope, taken, policy)
  claim every player: Text {
    total_owed_back(player, history, scope, policy) == total_owed_back(player, history, scope, zero)
  }
}

proof fn Season.a_settlement_is_explained(
  self,
  adjustment: Adjustment,
  ban: Ban,
  scope: Scope,
  accounts: Accounts,
  retakes: Accounts,
  partners: Set<Text>,
) {
  require @is_scope_of(scope, ban), are_justified(accounts, @history, scope, @rules.policy)
  require have_taken_back(accounts, @history, scope, @rules.policy)
  require hold_only_retakes(retakes, @history, scope, @taken, @rules.policy)
  require @is_settlement(adjustment, accounts, retakes, partners)
  require adjustment.is_partner == @is_partner(adjustment.player, ban)
  require not entries_in(accounts, adjustment.player).is_empty()
  claim @is_explained(adjustment, ban)
  claim every entry in adjustment.entries { is_in_scope(entry, scope, @rules.policy) }
}
