// Terms and lemmas for the proofs of a season's methods.
part of season

spec fn Season.is_settlement(
  self,
  adjustment: Adjustment,
  accounts: Accounts,
  partners: Set<Text>,
) -> Bool {
  accounts.get(adjustment.player) is some(account)
    and adjustment.entries == account.entries
    and adjustment.is_partner == partners.has(adjustment.player)
    and @standings.get(adjustment.player) == adjustment.before
    and @corrected_career(adjustment.player, adjustment.entries) is not none
    and adjustment.keeps(@rules)
    and @earns_only_from_new_matches(adjustment)
}

spec fn is_partner_in(player: Text, history: [Match], scope: Scope, policy: Policy) -> Bool {
  any game in history {
    any seat in game.seats {
      seat.player == player and makes_partner(seat, game, scope, policy)
    }
  }
}

spec fn makes_partner(seat: Seat, game: Match, scope: Scope, policy: Policy) -> Bool {
  if scope.annulled.has(game.id) {
    return not scope.cheaters.has(seat.player) and true_role(seat, game, scope.cheaters) == :partner
  }

  scope.annulled_again.has(game.id) and has_forfeit_gain(seat, game, scope.cheaters, policy)
}

spec fn may_be_partner_in(player: Text, game: Match, cheaters: Set<Text>) -> Bool {
  any seat in game.seats {
    seat.player == player and seat.party is not none and any other in game.seats {
      cheaters.has(other.player) and other.team == seat.team and other.party == seat.party
    }
  }
}

// The lemmas take the scope as a value, since a proof knows little of a Set that a spec builds.
spec fn Season.is_scope_of(self, scope: Scope, ban: Ban) -> Bool {
  identical(scope, @scope_of(ban))
    and identical(scope.annulled, @newly_annulled(ban))
    and identical(scope.removed_earlier, @removed)
    and every id: Text {
      scope.annulled.has(id) == (ban.matches.has(id) and not @annulled.has(id))
    }
    and every id: Text {
      scope.annulled_again.has(id) == (ban.matches.has(id) and @annulled.has(id))
    }
    and every name: Text { scope.cheaters.has(name) == ban.cheaters.has(name) }
}

proof fn Season.partners_agree(self, player: Text, ban: Ban, scope: Scope) {
  require @is_scope_of(scope, ban)
  claim ban.cheaters.has(player)
    or @removed.has(player)
    or is_partner_in(player, @history, scope, @rules.policy) == @is_partner(player, ban)
}

proof fn Season.settling_pays(
  self,
  repair: Repair,
  ban: Ban,
  scope: Scope,
  accounts: Accounts,
  partners: Set<Text>,
) {
  require @is_scope_of(scope, ban)
  require have_paid(accounts, @history, scope, @rules.policy)
  require have_taken_back(accounts, @history, scope, @rules.policy)
  require every adjustment in repair.adjustments { @is_settlement(adjustment, accounts, partners) }
  require every player, _ in accounts {
    any adjustment in repair.adjustments { adjustment.player == player }
  }

  claim @is_paid_in_full(repair, ban)
  claim @takes_every_gain(repair, ban)
}

proof fn Season.a_planned_part_fits(
  self,
  adjustment: Adjustment,
  repair: Repair,
  ban: Ban,
  scope: Scope,
  accounts: Accounts,
  partners: Set<Text>,
) {
  require @is_scope_of(scope, ban), @is_recorded_in(repair, ban)
  require every id in scope.annulled_again { repair.already_annulled.has(id) }
  require have_taken_back(accounts, @history, scope, @rules.policy)
  require @is_settlement(adjustment, accounts, partners), @is_explained(adjustment, ban)
  require not ban.cheaters.has(adjustment.player), not @removed.has(adjustment.player)
  claim @can_take_part(adjustment, repair)

  prove if @gives_back(adjustment.player, ban) {
    any entry in adjustment.entries { @annulled.has(entry.match_id) }
  }

  prove if adjustment.is_partner and not @gives_back(adjustment.player, ban) {
    @may_be_partner(adjustment.player, repair)
  }

  prove every entry in adjustment.entries {
    if @annulled.has(entry.match_id) { @may_take_back(entry, adjustment.player, repair) }
  }

  prove every entry in adjustment.entries {
    if @annulled.has(entry.match_id) { @gives_back(adjustment.player, ban) }
  }
}

proof fn Season.old_matches_only_take(self, adjustment: Adjustment, ban: Ban, scope: Scope) {
  require @is_scope_of(scope, ban), @is_explained(adjustment, ban)
  claim if ban.matches.all(id => @annulled.has(id))
      or every entry in adjustment.entries { scope.annulled_again.has(entry.match_id) } {
    @is_only_given_back(adjustment, ban)
  }
}

proof fn Season.without_new_matches_nobody_gains(self, repair: Repair) {
  require @can_take(repair)
  claim every adjustment in repair.adjustments {
    if repair.annulled.is_empty() { adjustment.points <= 0 and adjustment.earns_nothing() }
  } by {
    if repair.annulled.is_empty() {
      prove every entry in adjustment.entries { @annulled.has(entry.match_id) and entry.points < 0 }
      prove adjustment.waived == 0
    }
  }
}

proof fn without_hops_all_is_undone(entries: [Entry], scope: Scope, policy: Policy) {
  require every entry in entries { is_in_scope(entry, scope, policy) }
  claim policy.max_hops > 0 or entries.sum(entry => entry.points) == total_undone(entries)
}

spec fn is_seat_of(player: Text, appearance: Appearance, history: [Match]) -> Bool {
  history.get(appearance.position) is some(game)
    and game.seats.get(appearance.seat) is some(seat)
    and seat.player == player
}

spec fn are_own_seats(careers: Map<Text, List<Appearance>>, history: [Match]) -> Bool {
  every player, career in careers {
    every appearance in career { is_seat_of(player, appearance, history) }
  }
}
