// Banning cheaters: which matches a ban annuls, and the repair that follows.
part of season

// Returns a ban on every match that the cheaters played.
pub fn Season.ban_all_matches(self, cheaters: [Text]) -> Ban {
  banned = Set.of(cheaters)
  var matches = List<Text>()
  for game in @history {
    if game.seats.any(seat => banned.has(seat.player)) { matches.push(game.id) }
  }

  Ban { cheaters: copy cheaters, matches }
}

// Works out what the ban would do, and changes nothing. `formula` returns the points that each seat
// of a match wins, going by the seats' `before` ratings.
pub fn Season.plan(self, ban: Ban, formula: pure fn([Seat]) -> List<Points>) -> Repair {
  claim (fails BanError) == not @is_valid(ban)
  claim if succeeds {
    every adjustment in result.adjustments { @allows(adjustment, ban) }
  }

  claim if succeeds {
    has_no_player_twice(result.adjustments) and @pays_all_it_must(result, ban)
  }

  // `min_points` only leaves adjustments out, and exactly those that needn't be listed.
  claim if succeeds {
    @plan_in_full(ban, formula) returns full and @is_shortened(result, full)
  }

  // Under the default policy, an innocent player gets back all that they lost in an annulled match,
  // whatever `min_points` is.
  claim if succeeds
      and @rules.policy.opponents == :refund_loss
      and @rules.policy.teammates == :refund_loss {
    every game in @history {
      every seat in game.seats {
        if result.annulled.has(game.id)
            and seat.after < seat.before
            and not ban.cheaters.has(seat.player)
            and not @removed.has(seat.player)
            and not @is_partner(seat.player, ban) {
          any adjustment in result.adjustments {
            adjustment.player == seat.player and any entry in adjustment.entries {
              entry.match_id == game.id and seat.after + entry.points == seat.before
            }
          }
        }
      }
    }
  }

  // No partner keeps a gain from any of the ban's matches, whichever ban annulled it first.
  claim if succeeds { @takes_every_gain(result, ban) }

  // A player who queued alone in the ban's matches isn't taken for a partner, and keeps every
  // reward.
  claim if succeeds {
    every adjustment in result.adjustments {
      if every game in @history {
        every seat in game.seats {
          not (ban.matches.has(game.id) and seat.player == adjustment.player and has_party(seat))
        }
      } {
        not adjustment.is_partner and adjustment.rewards_revoked.is_empty()
      }
    }
  }

  claim if succeeds and ban.matches.all(id => @annulled.has(id)) {
    result.annulled.is_empty()
      and every adjustment in result.adjustments { @only_takes_back(adjustment, ban) }
  }

  claim if succeeds { @is_recorded_in(result, ban) }
  claim if succeeds { @can_take(result) }
  claim if succeeds {
    result.number == if result.is_empty() { 0 } else { @repair_count + 1 }
  }

  var repair = @plan_in_full(ban, formula)
  spec full = repair
  repair.adjustments.retain(each => each.is_worth_listing(@rules.policy.min_points))
  prove every each in repair.adjustments { @can_take_in_ban(each, repair) } by {
    @a_part_fits_without_the_others(each, full, repair)
  }

  repair
}

// Plans the repair, and makes it part of the season. A ban that's refused changes nothing.
pub fn Season.annul(edit self, ban: Ban, formula: pure fn([Seat]) -> List<Points>) -> Repair {
  claim if fails { identical(self, old self) }
  claim if succeeds {
    every adjustment in result.adjustments { (old self).allows(adjustment, ban) }
  }

  claim if succeeds {
    has_no_player_twice(result.adjustments) and (old self).pays_all_it_must(result, ban)
  }

  claim (fails BanError) == not (old self).is_valid(ban)
  claim if succeeds { (old self).is_recorded_in(result, ban) }

  claim if succeeds { @has_applied(result, old self) }
  claim if succeeds {
    only_rerates(@history, old @history, result.adjustments.map(each => each.player))
  }

  claim if succeeds {
    (old self).can_take(result) and identical(self, (old self).with_repair(result))
  }

  // A player who isn't reached and has no gain to give back doesn't change, and nor does a cheater.
  claim every player: Text {
    if not ((old self).is_reached(player, ban) or (old self).gives_back(player, ban))
        or ban.cheaters.has(player)
        or (old @removed).has(player) {
      @standings.get(player) == (old @standings).get(player)
    }
  }

  // An innocent player keeps every reward.
  claim every player, was in old @standings {
    (old self).is_partner(player, ban)
      or (@standings.get(player) is some(now) and now.peak >= was.peak)
  }

  // The ban is remembered, and annulling its matches again can only take back partners' gains.
  claim if succeeds {
    ban.matches.all(id => @annulled.has(id)) and ban.cheaters.all(id => @removed.has(id))
  }

  claim if succeeds and ban.matches.all(id => (old @annulled).has(id)) {
    every adjustment in result.adjustments { (old self).only_takes_back(adjustment, ban) }
  }

  claim if succeeds and result.adjustments.is_empty() { identical(@standings, old @standings) }
  claim if ban.matches.all(id => (old @annulled).has(id)) { @raises_nobody(old self) }

  // Nobody gives back a gain twice: the history then shows none, and it never comes back.
  claim if succeeds { @shows_gains_gone(old self, ban) }
  claim @only_clears_gains(old self)
  claim if succeeds { @keeps_count(old self, result.adjustments, is_appeal: false) }

  // A repair that adjusts someone has a number that no earlier call returned.
  claim if succeeds {
    result.number <= @repair_count
      and (result.adjustments.is_empty() or result.number > old @repair_count)
  }

  repair = @plan(ban, formula)
  spec earlier = self
  @commit(repair)
  proof @annulled_gains_only_clear(earlier, repair)
  proof @counting_prevents_overpaying(earlier, repair)
  proof @taken_gains_are_gone(earlier, repair, ban)
  repair
}

// The repair with `min_points` at 0, which leaves nobody out.
fn Season.plan_in_full(self, ban: Ban, formula: pure fn([Seat]) -> List<Points>) -> Repair {
  claim (fails BanError) == not @is_valid(ban)
  claim if succeeds {
    every adjustment in result.adjustments { @allows(adjustment, ban) }
  }

  claim if succeeds {
    @is_paid_in_full(result, ban) and @takes_every_gain(result, ban)
  }

  claim if succeeds and ban.matches.all(id => @annulled.has(id)) {
    result.annulled.is_empty()
      and every adjustment in result.adjustments { @only_takes_back(adjustment, ban) }
  }

  claim if succeeds { @is_recorded_in(result, ban) and @can_take(result) }
  claim if succeeds {
    result.number == if result.is_empty() { 0 } else { @repair_count + 1 }
  }

  @check(ban)
  named = Set.of(ban.matches)
  scope = Scope {
    newly_annulled: named.difference(@annulled),
    cheaters: Set.of(ban.cheaters),
    annulled_earlier: @annulled,
    already_annulled: named.intersection(@annulled),
    removed_earlier: @removed,
  }

  prove @is_scope_of(scope, ban)
  policy = Policy { ..@rules.policy, min_points: 0 }
  partners = partners_in(@history, scope, policy)
  accounts = replay_annulments(@history, scope, policy, formula)
  retakes = replay_retakes(@history, scope, @taken, policy, formula)
  proof debts_ignore_min_points(accounts, retakes, @history, scope, @taken, @rules.policy)
  adjustments = @settle_all(accounts, retakes, partners)
  prove every adjustment in adjustments {
    adjustment.is_partner == @is_partner(adjustment.player, ban)
  } by {
    @partners_agree(adjustment.player, ban, scope)
  }

  prove every adjustment in adjustments { @is_explained(adjustment, ban) } by {
    @a_settlement_is_explained(adjustment, ban, scope, accounts, retakes, partners)
  }

  prove every adjustment in adjustments {
    @only_takes_back(adjustment, ban)
      or (@is_reached(adjustment.player, ban) and not ban.matches.all(id => @annulled.has(id)))
  } by {
    @old_matches_only_take(adjustment, ban, scope, accounts, retakes, partners)
  }

  prove every adjustment in adjustments { @undoes_what_is_owed(adjustment, ban) } by {
    @a_settlement_is_explained(adjustment, ban, scope, accounts, retakes, partners)
    without_hops_all_is_undone(adjustment.entries, scope, @rules.policy)
  }

  var repair = Repair {
    number: 0,
    matches_played: @history.size,
    removed: scope.cheaters.difference(@removed).keys(),
    annulled: scope.newly_annulled.keys(),
    already_annulled: scope.already_annulled.keys(),
    adjustments,
    replays_retakes: if retakes.is_empty() { none } else { true },
  }

  if not repair.is_empty() { repair.number = @repair_count + 1 }
  prove every id: Text { repair.annulled.has(id) == scope.newly_annulled.has(id) }
  prove every id in scope.already_annulled { repair.already_annulled.has(id) }
  prove @is_recorded_in(repair, ban)
  prove every adjustment in repair.adjustments { @can_take_in_ban(adjustment, repair) } by {
    @a_planned_part_fits(adjustment, repair, ban, scope, accounts, retakes, partners)
  }

  prove @can_take(repair)
  proof @settling_pays(repair, ban, scope, accounts, retakes, partners)
  repair
}

fn Season.check(self, ban: Ban) {
  claim succeeds == @is_valid(ban)

  for cheater in ban.cheaters {
    if not @standings.has(cheater) { fail BanError.unknown_player(cheater) }
  }

  cheaters = Set.of(ban.cheaters)
  for id in ban.matches {
    position = @positions.get(id) else fail BanError.unknown_match(id)
    if not @history[position].seats.any(seat => cheaters.has(seat.player)) {
      fail BanError.no_cheater_in(id)
    }
  }
}

// A match that's already annulled only makes a partner of someone who has a gain to give back.
fn partners_in(history: [Match], scope: Scope, policy: Policy) -> Set<Text> {
  claim every player: Text {
    result.has(player) == is_partner_in(player, history, scope, policy)
  }

  var partners = Set<Text>()
  for position, game in history {
    invariant every player: Text {
      partners.has(player) == is_partner_in(player, history[..position], scope, policy)
    }

    is_new = scope.newly_annulled.has(game.id)
    if not is_new and not scope.already_annulled.has(game.id) { continue }
    for index, seat in game.seats {
      invariant every player: Text {
        partners.has(player)
          == (is_partner_in(player, history[..position], scope, policy)
            or any done in game.seats[..index] {
              done.player == player and makes_partner(done, game, scope, policy)
            })
      }

      if role_of(seat, game, scope.cheaters) != :partner { continue }
      if is_new or policy.already_annulled_correction(:partner, seat.after - seat.before) != 0 {
        partners.add(seat.player)
      }
    }
  }

  partners
}

// Returns one adjustment for each account, with the replay of the player's retaken gains added.
fn Season.settle_all(
  self,
  accounts: Accounts,
  retakes: Accounts,
  partners: Set<Text>,
) -> List<Adjustment> {
  proved require every player, account in accounts {
    only_meet_in_replays(account.entries, entries_in(retakes, player))
  }

  claim if succeeds { has_no_player_twice(result) }
  claim if succeeds {
    every adjustment in result { @is_settlement(adjustment, accounts, retakes, partners) }
  }

  claim if succeeds {
    every player, _ in accounts {
      any adjustment in result { adjustment.player == player }
    }
  }

  var adjustments = List<Adjustment>()
  for player, account in accounts {
    invariant every adjustment in adjustments {
      @is_settlement(adjustment, accounts, retakes, partners) and not _rest.has(adjustment.player)
    }

    entries = if retakes.get(player) is some(retake) {
      combined(player, account.entries, retake.entries, @positions)
    } else {
      copy account.entries
    }

    // The second test is for a player whose replays all cancel out.
    may_earn = not @are_all_annulled(account.entries) and not @are_all_annulled(entries)
    (standing, is_partner) = (@standings[player], partners.has(player))
    peak = peak_after_ban(standing.peak, @recount(player, entries), is_partner, may_earn)
    adjustments.push(settle(Finding { player, is_partner, standing, peak, entries }, @rules))
  }

  adjustments
}
