// Terms and lemmas for the proofs of a season's methods.
part of season

spec fn Season.is_settlement(
  self,
  adjustment: Adjustment,
  accounts: Accounts,
  partners: Set<Text>,
) -> Bool {
  accounts.get(adjustment.player) is some(account)
    and adjustment.entries == account.entries
    and adjustment.is_partner == partners.has(adjustment.player)
    and @standings.get(adjustment.player) == adjustment.before
    and @corrected_career(adjustment.player, adjustment.entries) is not none
    and adjustment.keeps(@rules)
}

spec fn is_partner_in(player: Text, history: [Match], scope: Scope) -> Bool {
  any game in history {
    scope.annulled.has(game.id) and any seat in game.seats {
      seat.player == player
        and not scope.cheaters.has(player)
        and true_role(seat, game, scope.cheaters) == :partner
    }
  }
}

spec fn may_be_partner_in(player: Text, game: Match, cheaters: Set<Text>) -> Bool {
  any seat in game.seats {
    seat.player == player and seat.party is not none and any other in game.seats {
      cheaters.has(other.player) and other.team == seat.team and other.party == seat.party
    }
  }
}

proof fn Season.partners_agree(self, player: Text, ban: Ban, scope: Scope) {
  require every id: Text {
    scope.annulled.has(id) == (ban.matches.has(id) and not @annulled.has(id))
  }

  require every name: Text { scope.cheaters.has(name) == ban.cheaters.has(name) }
  claim ban.cheaters.has(player)
    or is_partner_in(player, @history, scope) == @is_partner(player, ban)
}

proof fn Season.settling_pays(
  self,
  repair: Repair,
  ban: Ban,
  accounts: Accounts,
  partners: Set<Text>,
) {
  require have_paid(accounts, @history, @scope_of(ban), @rules.policy)
  require every adjustment in repair.adjustments { @is_settlement(adjustment, accounts, partners) }
  require every player, _ in accounts {
    any adjustment in repair.adjustments { adjustment.player == player }
  }

  claim @is_paid_in_full(repair, ban)
}

proof fn without_hops_all_is_undone(entries: [Entry], scope: Scope, policy: Policy) {
  require every entry in entries { is_in_scope(entry, scope, policy) }
  claim policy.max_hops > 0 or entries.sum(entry => entry.points) == total_undone(entries)
}

spec fn is_seat_of(player: Text, appearance: Appearance, history: [Match]) -> Bool {
  history.get(appearance.position) is some(game)
    and game.seats.get(appearance.seat) is some(seat)
    and seat.player == player
}

spec fn are_own_seats(careers: Map<Text, List<Appearance>>, history: [Match]) -> Bool {
  every player, career in careers {
    every appearance in career { is_seat_of(player, appearance, history) }
  }
}
