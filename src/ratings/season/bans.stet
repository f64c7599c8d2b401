// Banning cheaters: which matches a ban annuls, and the repair that follows.
part of season

// Returns a ban on every match that the cheaters played.
pub fn Season.ban_all_matches(self, cheaters: [Text]) -> Ban {
  banned = Set.of(cheaters)
  var matches = List<Text>()
  for game in @history {
    if game.seats.any(seat => banned.has(seat.player)) { matches.push(game.id) }
  }

  Ban { cheaters: copy cheaters, matches }
}

// Works out what the ban would do, and changes nothing. `formula` returns the points that each seat
// of a match wins, going by the seats' `before` ratings.
pub fn Season.plan(self, ban: Ban, formula: pure fn([Seat]) -> List<Points>) -> Repair {
  claim (fails BanError) == not @is_valid(ban)
  claim if succeeds { @is_repair_for(result, ban) and @is_numbered(result) }

  // No partner keeps a gain from any of the ban's matches, whichever ban annulled it first.
  claim if succeeds { @takes_every_gain(result, ban) }

  // `min_points` only leaves adjustments out, and exactly those that needn't be listed.
  claim if succeeds {
    @plan_in_full(ban, formula) returns full and @is_shortened(result, full)
  }

  // The harm that no ban may do.
  claim if succeeds {
    @refunds_the_innocent(result, ban) and @spares_solo_players(result, ban)
  }

  var repair = @plan_in_full(ban, formula)
  spec full = repair
  repair.adjustments.retain(each => each.is_worth_listing(@rules.policy.min_points))
  prove every each in repair.adjustments { @can_take_in_ban(each, repair) } by {
    @a_part_fits_without_the_others(each, full, repair)
  }

  repair
}

// Plans the repair, and makes it part of the season. A ban that's refused changes nothing.
pub fn Season.annul(edit self, ban: Ban, formula: pure fn([Seat]) -> List<Points>) -> Repair {
  claim (fails BanError) == not (old self).is_valid(ban)
  claim if fails { identical(self, old self) }
  claim if succeeds {
    (old self).is_repair_for(result, ban) and @has_committed(result, old self)
  }

  claim if succeeds { @has_given_new_number(result, old self) }

  // The harm that no ban may do.
  claim @changes_only_the_affected(old self, ban) and @keeps_innocents_rewards(old self, ban)
  claim if (old self).annuls_nothing_new(ban) { @raises_nobody(old self) }

  // Nobody gives back a gain twice: the history then shows none, and it never comes back.
  claim if succeeds { @shows_gains_gone(old self, ban) }
  claim @only_clears_gains(old self)

  repair = @plan(ban, formula)
  spec earlier = self
  @commit(repair)
  proof @annulled_gains_only_clear(earlier, repair)
  proof @counting_prevents_overpaying(earlier, repair)
  proof @taken_gains_are_gone(earlier, repair, ban)
  repair
}

// The repair with `min_points` at 0, which leaves nobody out.
fn Season.plan_in_full(self, ban: Ban, formula: pure fn([Seat]) -> List<Points>) -> Repair {
  claim (fails BanError) == not @is_valid(ban)
  claim if succeeds { @is_repair_for(result, ban) and @is_numbered(result) }
  claim if succeeds {
    @is_paid_in_full(result, ban) and @takes_every_gain(result, ban)
  }

  @check(ban)
  named = Set.of(ban.matches)
  scope = Scope {
    newly_annulled: named.difference(@annulled),
    cheaters: Set.of(ban.cheaters),
    annulled_earlier: @annulled,
    already_annulled: named.intersection(@annulled),
    removed_earlier: @removed,
  }

  prove @is_scope_of(scope, ban)
  policy = Policy { ..@rules.policy, min_points: 0 }
  partners = partners_in(@history, scope, policy)
  accounts = replay_annulments(@history, scope, policy, formula)
  retakes = replay_retakes(@history, scope, @taken, policy, formula)
  proof debts_ignore_min_points(accounts, retakes, @history, scope, @taken, @rules.policy)
  adjustments = @settle_all(accounts, retakes, partners)
  prove every adjustment in adjustments {
    adjustment.is_partner == @is_partner(adjustment.player, ban)
  } by {
    @partners_agree(adjustment.player, ban, scope)
  }

  prove every adjustment in adjustments { @is_explained(adjustment, ban) } by {
    @a_settlement_is_explained(adjustment, ban, scope, accounts, retakes, partners)
  }

  prove every adjustment in adjustments {
    @only_takes_back(adjustment, ban)
      or (@is_reached(adjustment.player, ban) and not ban.matches.all(id => @annulled.has(id)))
  } by {
    @old_matches_only_take(adjustment, ban, scope, accounts, retakes, partners)
  }

  prove every adjustment in adjustments { @undoes_what_is_owed(adjustment, ban) } by {
    @a_settlement_is_explained(adjustment, ban, scope, accounts, retakes, partners)
    without_hops_all_is_undone(adjustment.entries, scope, @rules.policy)
  }

  var repair = Repair {
    number: 0,
    matches_played: @history.size,
    removed: scope.cheaters.difference(@removed).keys(),
    annulled: scope.newly_annulled.keys(),
    already_annulled: scope.already_annulled.keys(),
    adjustments,
    replays_retakes: if retakes.is_empty() { none } else { true },
  }

  if not repair.is_empty() { repair.number = @repair_count + 1 }
  prove every id: Text { repair.annulled.has(id) == scope.newly_annulled.has(id) }
  prove every id in scope.already_annulled { repair.already_annulled.has(id) }
  prove @is_recorded_in(repair, ban)
  prove every adjustment in repair.adjustments { @can_take_in_ban(adjustment, repair) } by {
    @a_planned_part_fits(adjustment, repair, ban, scope, accounts, retakes, partners)
  }

  prove @can_take(repair)
  proof @settling_pays(repair, ban, scope, accounts, retakes, partners)
  repair
}

fn Season.check(self, ban: Ban) {
  claim succeeds == @is_valid(ban)

  for cheater in ban.cheaters {
    if not @standings.has(cheater) { fail BanError.unknown_player(cheater) }
  }

  cheaters = Set.of(ban.cheaters)
  for id in ban.matches {
    position = @positions.get(id) else fail BanError.unknown_match(id)
    if not @history[position].seats.any(seat => cheaters.has(seat.player)) {
      fail BanError.no_cheater_in(id)
    }
  }
}

// A match that's already annulled only makes a partner of someone who has a gain to give back.
fn partners_in(history: [Match], scope: Scope, policy: Policy) -> Set<Text> {
  claim every player: Text {
    result.has(player) == is_partner_in(player, history, scope, policy)
  }

  var partners = Set<Text>()
  for position, game in history {
    invariant every player: Text {
      partners.has(player) == is_partner_in(player, history[..position], scope, policy)
    }

    is_new = scope.newly_annulled.has(game.id)
    if not is_new and not scope.already_annulled.has(game.id) { continue }
    for index, seat in game.seats {
      invariant every player: Text {
        partners.has(player)
          == (is_partner_in(player, history[..position], scope, policy)
            or any done in game.seats[..index] {
              done.player == player and makes_partner(done, game, scope, policy)
            })
      }

      if role_of(seat, game, scope.cheaters) != :partner { continue }
      if is_new or policy.already_annulled_correction(:partner, seat.after - seat.before) != 0 {
        partners.add(seat.player)
      }
    }
  }

  partners
}

// Returns one adjustment for each account, with the replay of the player's retaken gains added.
fn Season.settle_all(
  self,
  accounts: Accounts,
  retakes: Accounts,
  partners: Set<Text>,
) -> List<Adjustment> {
  proved require every player, account in accounts {
    only_meet_in_replays(account.entries, entries_in(retakes, player))
  }

  claim if succeeds { has_no_player_twice(result) }
  claim if succeeds {
    every adjustment in result { @is_settlement(adjustment, accounts, retakes, partners) }
  }

  claim if succeeds {
    every player, _ in accounts {
      any adjustment in result { adjustment.player == player }
    }
  }

  var adjustments = List<Adjustment>()
  for player, account in accounts {
    invariant every adjustment in adjustments {
      @is_settlement(adjustment, accounts, retakes, partners) and not _rest.has(adjustment.player)
    }

    entries = if retakes.get(player) is some(retake) {
      combined(player, account.entries, retake.entries, @positions)
    } else {
      copy account.entries
    }

    // The second test is for a player whose replays all cancel out.
    may_earn = not @are_all_annulled(account.entries) and not @are_all_annulled(entries)
    (standing, is_partner) = (@standings[player], partners.has(player))
    peak = peak_after_ban(standing.peak, @recount(player, entries), is_partner, may_earn)
    adjustments.push(settle(Finding { player, is_partner, standing, peak, entries }, @rules))
  }

  adjustments
}
