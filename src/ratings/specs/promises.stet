// What a season promises of a repair. Only claims use this.
part of season

// The rules for a ban's repair, which `plan` and `annul` both claim.
pub spec fn Season.is_repair_for(self, repair: Repair, ban: Ban) -> Bool {
  @is_recorded_in(repair, ban)
    and every adjustment in repair.adjustments { @allows(adjustment, ban) }
    and @pays_all_it_must(repair, ban)
    and (not @annuls_nothing_new(ban)
      or every adjustment in repair.adjustments { @only_takes_back(adjustment, ban) })
    and @can_take(repair)
}

// Whether this is the season `earlier` once it has taken the repair, and nothing else. `annul`,
// `appeal` and `restore` all claim it.
pub spec fn Season.has_committed(self, repair: Repair, earlier: Season) -> Bool {
  earlier.can_take(repair)
    and identical(self, earlier.with_repair(repair))
    and @has_applied(repair, earlier)
    and only_rerates(@history, earlier.history, repair.adjustments.map(each => each.player))
    and @keeps_count(earlier, repair.adjustments, repair.is_appeal())
}

// Whether the ban names only players and matches that are known, and a cheater was in each match.
pub spec fn Season.is_valid(self, ban: Ban) -> Bool {
  every cheater in ban.cheaters { @standings.has(cheater) } and every id in ban.matches {
    any game in @history {
      game.id == id and any seat in game.seats { ban.cheaters.has(seat.player) }
    }
  }
}

// Whether the repair annuls and removes all that's new in the ban, and nothing else.
pub spec fn Season.is_recorded_in(self, repair: Repair, ban: Ban) -> Bool {
  repair.cleared.is_empty()
    and every id: Text {
      repair.annulled.has(id) == (ban.matches.has(id) and not @annulled.has(id))
    }
    and every name: Text {
      repair.removed.has(name) == (ban.cheaters.has(name) and not @removed.has(name))
    }
}

pub spec fn Season.is_numbered(self, repair: Repair) -> Bool {
  repair.number == if repair.is_empty() { 0 } else { @repair_count + 1 }
}

// Whether a repair that adjusts someone has a number that the season `earlier` hadn't given out.
pub spec fn Season.has_given_new_number(self, repair: Repair, earlier: Season) -> Bool {
  repair.number <= @repair_count
    and (repair.adjustments.is_empty() or repair.number > earlier.repair_count)
}

pub spec fn Season.annuls_nothing_new(self, ban: Ban) -> Bool {
  ban.matches.all(id => @annulled.has(id))
}

// The ban's matches that no earlier repair annulled.
pub spec fn Season.newly_annulled(self, ban: Ban) -> Set<Text> {
  Set.of(ban.matches).difference(@annulled)
}

pub spec fn Season.scope_of(self, ban: Ban) -> Scope {
  Scope {
    newly_annulled: @newly_annulled(ban),
    cheaters: Set.of(ban.cheaters),
    annulled_earlier: @annulled,
    already_annulled: Set.of(ban.matches).intersection(@annulled),
    removed_earlier: @removed,
  }
}

// Whether a chain within the policy's limit leads to the player from a match that's newly annulled.
pub spec fn Season.is_reached(self, player: Text, ban: Ban) -> Bool {
  is_linked(player, @history, @history.size, @newly_annulled(ban), @rules.policy.max_hops)
}

// Whether the player has to give back a gain from one of the ban's matches that's already annulled.
pub spec fn Season.gives_back(self, player: Text, ban: Ban) -> Bool {
  any game in @history {
    any seat in game.seats {
      seat.player == player and owes_back(seat, game, @scope_of(ban), @rules.policy)
    }
  }
}

// Whether the player has a gain retaken, and the entry is from the replay of such gains.
pub spec fn Season.replays_retake(self, entry: Entry, player: Text, ban: Ban) -> Bool {
  has_retaken_gain(player, @history, @scope_of(ban), @taken, @rules.policy)
    and is_retake_replay(entry, player, @history, @scope_of(ban), @rules.policy)
}

// Whether the adjustment is for someone who gives gains back, has nothing but those and the replay
// of the retaken ones, and raises neither their rating nor their peak.
pub spec fn Season.only_takes_back(self, adjustment: Adjustment, ban: Ban) -> Bool {
  @gives_back(adjustment.player, ban)
    and adjustment.points <= 0
    and adjustment.earns_nothing()
    and every entry in adjustment.entries {
      is_given_back(entry, adjustment.player, @history, @scope_of(ban), @rules.policy)
        or @replays_retake(entry, adjustment.player, ban)
    }
}

// Whether the player gives a gain back, or queued with one of the ban's cheaters in a match that's
// newly annulled.
pub spec fn Season.is_partner(self, player: Text, ban: Ban) -> Bool {
  @gives_back(player, ban) or any game in @history {
    ban.matches.has(game.id) and not @annulled.has(game.id) and any seat in game.seats {
      seat.player == player and has_party(seat) and any other in game.seats {
        ban.cheaters.has(other.player) and other.team == seat.team and other.party == seat.party
      }
    }
  }
}

// All that's promised of an adjustment that the ban leads to.
pub spec fn Season.allows(self, adjustment: Adjustment, ban: Ban) -> Bool {
  player = adjustment.player
  (@is_reached(player, ban) or @only_takes_back(adjustment, ban))
    and @is_explained(adjustment, ban)
    and @undoes_what_is_owed(adjustment, ban)
    and not ban.cheaters.has(player)
    and not @removed.has(player)
    and @standings.get(player) == adjustment.before
    and adjustment.keeps(@rules)
}

// Whether the adjustment says truly who its player is, and which matches are responsible.
pub spec fn Season.is_explained(self, adjustment: Adjustment, ban: Ban) -> Bool {
  adjustment.is_partner == @is_partner(adjustment.player, ban)
    and not adjustment.entries.is_empty()
    and every entry in adjustment.entries {
      if @annulled.has(entry.match_id) {
        is_given_back(entry, adjustment.player, @history, @scope_of(ban), @rules.policy)
      } else {
        is_own_entry(entry, adjustment.player, @history, @newly_annulled(ban))
          or @replays_retake(entry, adjustment.player, ban)
      }
    }
}

// Whether the adjustment undoes exactly what the policy owes from the ban's matches, and takes
// nothing from any other that was annulled earlier. With no hops, that's all that it does.
pub spec fn Season.undoes_what_is_owed(self, adjustment: Adjustment, ban: Ban) -> Bool {
  debt = total_owed(adjustment.player, @history, @scope_of(ban), @rules.policy)
  total_undone(adjustment.entries) == debt
    and (@rules.policy.max_hops > 0 or adjustment.points == debt + adjustment.waived)
    and every entry in adjustment.entries { is_in_scope(entry, @scope_of(ban), @rules.policy) }
}

// Whether everyone in a newly annulled match has an entry for what the policy owes them from it.
pub spec fn Season.is_paid_in_full(self, repair: Repair, ban: Ban) -> Bool {
  every game in @history {
    every seat in game.seats {
      if is_owed(seat, game, @scope_of(ban), @rules.policy) {
        any adjustment in repair.adjustments {
          adjustment.player == seat.player
            and pays(adjustment.entries, seat, game, @scope_of(ban).cheaters, @rules.policy)
        }
      }
    }
  }
}

// The same as `is_paid_in_full`, except that a `min_points` above 0 may leave someone out
// altogether. It never does a partner, or anyone who is owed points that they lost.
pub spec fn Season.pays_all_it_must(self, repair: Repair, ban: Ban) -> Bool {
  every game in @history {
    every seat in game.seats {
      if is_owed(seat, game, @scope_of(ban), @rules.policy)
          and (@rules.policy.min_points == 0
            or @is_partner(seat.player, ban)
            or seat.after < seat.before
            or any listed in repair.adjustments { listed.player == seat.player }) {
        any adjustment in repair.adjustments {
          adjustment.player == seat.player
            and pays(adjustment.entries, seat, game, @scope_of(ban).cheaters, @rules.policy)
        }
      }
    }
  }
}

pub spec fn Season.must_list(self, adjustment: Adjustment) -> Bool {
  least = @rules.policy.min_points
  not (-least < adjustment.points < least)
    or adjustment.is_partner
    or adjustment.promotions.size + adjustment.demotions.size + adjustment.rewards_earned.size > 0
    or any entry in adjustment.entries { entry.role is not none and entry.points > 0 }
}

// Whether the repair is `full` with just the adjustments that must be listed.
pub spec fn Season.is_shortened(self, repair: Repair, full: Repair) -> Bool {
  repair == Repair { ..full, adjustments: repair.adjustments }
    and every each in repair.adjustments { full.adjustments.has(each) and @must_list(each) }
    and every each in full.adjustments { repair.adjustments.has(each) or not @must_list(each) }
}

// Whether each gain that the policy takes from a partner in one of the ban's matches has an entry,
// in an adjustment that calls them a partner and waives nothing.
pub spec fn Season.takes_every_gain(self, repair: Repair, ban: Ban) -> Bool {
  every game in @history {
    every seat in game.seats {
      if ban.matches.has(game.id)
          and not @removed.has(seat.player)
          and has_forfeit_gain(seat, game, @scope_of(ban).cheaters, @rules.policy) {
        any adjustment in repair.adjustments {
          adjustment.player == seat.player
            and adjustment.is_partner
            and adjustment.waived == 0
            and any entry in adjustment.entries {
              entry.match_id == game.id and seat.after + entry.points == seat.before
            }
        }
      }
    }
  }
}

// Under the default policy, an innocent player gets back all that they lost in a newly annulled
// match, whatever `min_points` is.
pub spec fn Season.refunds_the_innocent(self, repair: Repair, ban: Ban) -> Bool {
  if @rules.policy.opponents != :refund_loss or @rules.policy.teammates != :refund_loss {
    return true
  }

  every game in @history {
    every seat in game.seats {
      if repair.annulled.has(game.id)
          and seat.after < seat.before
          and not ban.cheaters.has(seat.player)
          and not @removed.has(seat.player)
          and not @is_partner(seat.player, ban) {
        any adjustment in repair.adjustments {
          adjustment.player == seat.player and any entry in adjustment.entries {
            entry.match_id == game.id and seat.after + entry.points == seat.before
          }
        }
      }
    }
  }
}

// A player who queued alone in the ban's matches isn't taken for a partner, and keeps every reward.
pub spec fn Season.spares_solo_players(self, repair: Repair, ban: Ban) -> Bool {
  every adjustment in repair.adjustments {
    if every game in @history {
      every seat in game.seats {
        not (ban.matches.has(game.id) and seat.player == adjustment.player and has_party(seat))
      }
    } {
      not adjustment.is_partner and adjustment.rewards_revoked.is_empty()
    }
  }
}

// A player who isn't reached and has no gain to give back doesn't change, and nor does a cheater.
pub spec fn Season.changes_only_the_affected(self, earlier: Season, ban: Ban) -> Bool {
  every player: Text {
    if not (earlier.is_reached(player, ban) or earlier.gives_back(player, ban))
        or ban.cheaters.has(player)
        or earlier.removed.has(player) {
      @standings.get(player) == earlier.standings.get(player)
    }
  }
}

pub spec fn Season.keeps_innocents_rewards(self, earlier: Season, ban: Ban) -> Bool {
  every player, was in earlier.standings {
    earlier.is_partner(player, ban)
      or (@standings.get(player) is some(now) and now.peak >= was.peak)
  }
}

// Whether two histories have the same matches and results, and differ only in these players'
// ratings.
pub spec fn only_rerates(history: [Match], earlier: [Match], players: [Text]) -> Bool {
  history.size == earlier.size and every position in 0..earlier.size {
    (game, was) = (history[position], earlier[position])
    game.id == was.id and game.seats.size == was.seats.size and every index in 0..was.seats.size {
      is_rerated(game.seats[index], was.seats[index], players)
    }
  }
}

spec fn is_rerated(seat: Seat, was: Seat, players: [Text]) -> Bool {
  (seat.player, seat.team, seat.party, seat.place) == (was.player, was.team, was.party, was.place)
    and (players.has(seat.player) or (seat.before == was.before and seat.after == was.after))
}

// Whether this is the season `earlier` with just that repair made. Each listed player's rating has
// moved by their points, and nobody else's standing has changed.
pub spec fn Season.has_applied(self, repair: Repair, earlier: Season) -> Bool {
  every adjustment in repair.adjustments {
    earlier.standings.get(adjustment.player) == adjustment.before
      and @standings.get(adjustment.player) == adjustment.after
      and adjustment.after.rating == adjustment.before.rating + adjustment.points
      and adjustment.points == adjustment.entries.sum(entry => entry.points) + adjustment.waived
  }
    and every player: Text {
      @standings.get(player) == earlier.standings.get(player)
        or any adjustment in repair.adjustments { adjustment.player == player }
    }
    and every id: Text {
      @annulled.has(id) == (earlier.annulled.has(id) or repair.annulled.has(id))
    }
    and every name: Text {
      @removed.has(name)
        == ((earlier.removed.has(name) or repair.removed.has(name))
          and not repair.cleared.has(name))
    }
}

spec fn gain_at(history: [Match], position: Int, index: Int) -> Int {
  game = history.get(position) else return 0
  seat = game.seats.get(index) else return 0
  seat.after - seat.before
}

// Whether each gain that the ban had to take from a partner in the season `earlier` is now gone.
pub spec fn Season.shows_gains_gone(self, earlier: Season, ban: Ban) -> Bool {
  every position, game in earlier.history {
    every index, seat in game.seats {
      if ban.matches.has(game.id)
          and not earlier.removed.has(seat.player)
          and has_forfeit_gain(seat, game, earlier.scope_of(ban).cheaters, earlier.rules.policy) {
        gain_at(@history, position, index) == 0
      }
    }
  }
}

// Whether the points from each match that was annulled in the season `earlier` are the same, but
// for gains that are now 0.
pub spec fn Season.only_clears_gains(self, earlier: Season) -> Bool {
  every position, game in earlier.history {
    every index, seat in game.seats {
      (was, now) = (seat.after - seat.before, gain_at(@history, position, index))
      not earlier.annulled.has(game.id) or now == was or (was > 0 and now == 0)
    }
  }
}

// Whether the season keeps count of what the repair paid and took. The history shows every refund
// and returned gain. What's held for an appeal rises just by the partners' gains that the history
// loses, and falls only to 0, as the history gets it all back.
pub spec fn Season.keeps_count(
  self,
  earlier: Season,
  adjustments: [Adjustment],
  is_appeal: Bool,
) -> Bool {
  every position, game in earlier.history {
    every index, seat in game.seats {
      change = gain_at(@history, position, index) - gain_at(earlier.history, position, index)
      was_held = earlier.taken.points(seat.player, game.id)
      held = @taken.points(seat.player, game.id)
      (held == was_held
          or (held == was_held - change
            and if is_appeal { held == 0 } else { held > was_held }
            and any each in adjustments { each.player == seat.player }))
        and every each in adjustments {
          every entry in each.entries {
            if each.player == seat.player and entry.match_id == game.id and each.waived >= 0 {
              (entry.points < 0 or change == entry.points)
                and (entry.role != :partner
                  or if is_appeal {
                    entry.points != was_held or held == 0
                  } else {
                    entry.points >= 0 or each.waived > 0 or held == was_held - entry.points
                  })
            }
          }
        }
    }
  }
}

// Whether each player's points from a match that was annulled in the season `earlier` are the same,
// counting the gain that's held for an appeal, unless they were a loss that's now 0.
pub spec fn Season.pays_only_losses(self, earlier: Season) -> Bool {
  every position, game in earlier.history {
    every index, seat in game.seats {
      (was, now) = (seat.after - seat.before, gain_at(@history, position, index))
      was_held = earlier.taken.points(seat.player, game.id)
      held = @taken.points(seat.player, game.id)
      not earlier.annulled.has(game.id)
        or now + held == was + was_held
        or (was < 0 and now == 0 and held == was_held)
    }
  }
}

// Whether nobody has more points, or a higher peak, than in the season `earlier`.
pub spec fn Season.raises_nobody(self, earlier: Season) -> Bool {
  every player, was in earlier.standings {
    @standings.get(player) is some(now) and now.rating <= was.rating and now.peak <= was.peak
  }
}

// Whether the player queued with a cheater in one of the repair's matches. A repair doesn't say
// which of the cheaters who were removed earlier its ban named again, so they all count. So does a
// party of "", as it did when older repairs were saved.
pub spec fn Season.may_be_partner(self, player: Text, repair: Repair) -> Bool {
  any game in @history {
    repair.annulled.has(game.id) and any seat in game.seats {
      seat.player == player and @shares_party_with_cheater(seat, game, repair)
    }
  }
}

spec fn Season.shares_party_with_cheater(self, seat: Seat, game: Match, repair: Repair) -> Bool {
  seat.party is not none and any other in game.seats {
    (repair.removed.has(other.player) or @removed.has(other.player))
      and other.team == seat.team
      and other.party == seat.party
  }
}

// Whether the repair names the match as already annulled, and the seat was a partner's.
spec fn Season.is_partner_in_already_annulled(
  self,
  seat: Seat,
  game: Match,
  repair: Repair,
) -> Bool {
  @annulled.has(game.id)
    and repair.already_annulled.has(game.id)
    and has_party(seat)
    and @shares_party_with_cheater(seat, game, repair)
}

// Whether the player still has a gain from such a seat.
pub spec fn Season.may_give_back(self, player: Text, repair: Repair) -> Bool {
  any game in @history {
    any seat in game.seats {
      seat.player == player
        and seat.after > seat.before
        and @is_partner_in_already_annulled(seat, game, repair)
    }
  }
}

// Whether the entry takes back just that gain.
pub spec fn Season.may_take_back(self, entry: Entry, player: Text, repair: Repair) -> Bool {
  any game in @history {
    any seat in game.seats {
      seat.player == player
        and undoes_gain(entry, seat, game)
        and @is_partner_in_already_annulled(seat, game, repair)
    }
  }
}

// Whether the entry is a replay for someone who gives a gain back, and blames a match that the
// repair names as already annulled.
spec fn Season.may_replay_retake(
  self,
  entry: Entry,
  adjustment: Adjustment,
  repair: Repair,
) -> Bool {
  repair.replays_retakes == true
    and entry.role is none
    and @annulled.has(entry.source)
    and repair.already_annulled.has(entry.source)
    and any other in adjustment.entries { @annulled.has(other.match_id) }
}

pub spec fn Season.gives_cheaters_nothing(self, earlier: Season) -> Bool {
  every player in @removed { @standings.get(player) == earlier.standings.get(player) }
}

// Only someone who queued with a removed cheater, in one of the repair's matches, loses a reward.
pub spec fn Season.revokes_only_from_partners(self, earlier: Season, repair: Repair) -> Bool {
  every player, was in earlier.standings {
    earlier.may_be_partner(player, repair)
      or earlier.may_give_back(player, repair)
      or (@standings.get(player) is some(now) and now.peak >= was.peak)
  }
}

// Unless a ban newly annuls a match, it raises nobody, and changes only partners who have a gain to
// give back.
pub spec fn Season.needs_a_new_match_to_give(self, earlier: Season, repair: Repair) -> Bool {
  not repair.annulled.is_empty()
    or (@raises_nobody(earlier) and every player: Text {
      earlier.may_give_back(player, repair)
        or @standings.get(player) == earlier.standings.get(player)
    })
}

// Once a match is annulled, no ban changes anyone's points from it, but for a partner's gain.
pub spec fn Season.pays_no_match_again(self, repair: Repair) -> Bool {
  every adjustment in repair.adjustments {
    every entry in adjustment.entries {
      not @annulled.has(entry.match_id) or @may_take_back(entry, adjustment.player, repair)
    }
  }
}

// Whether a saved repair fits the season.
pub spec fn Season.can_take(self, repair: Repair) -> Bool {
  (repair.is_empty() or repair.number == @repair_count + 1)
    and repair.matches_played == @history.size
    and every id in repair.annulled { @positions.has(id) and not @annulled.has(id) }
    and has_no_player_twice(repair.adjustments)
    and if repair.cleared.is_empty() {
      every adjustment in repair.adjustments { @can_take_in_ban(adjustment, repair) }
    } else {
      @can_take_appeal(repair)
    }
}

pub spec fn Season.clearing_of(self, repair: Repair) -> Clearing {
  Clearing {
    cleared: Set.of(repair.cleared),
    still_removed: @removed.difference(Set.of(repair.cleared)),
  }
}

// Whether the appeal gives everyone exactly what today's policy returns to them, with the tiers and
// the rewards that follow.
pub spec fn Season.returns_what_is_due(self, repair: Repair) -> Bool {
  clearing = @clearing_of(repair)
  every each in repair.adjustments {
    each.follows(@rules.tiers)
      and are_due(each.entries, each.player, @history, @annulled, clearing, @taken, @rules.policy)
  }
    and every game in @history {
      every seat in game.seats {
        if @annulled.has(game.id) and is_due(seat, game, clearing, @taken, @rules.policy) {
          any adjustment in repair.adjustments {
            adjustment.player == seat.player and any entry in adjustment.entries {
              returns_to(entry, seat, game, clearing, @taken)
            }
          }
        }
      }
    }
}

// Whether the player is one of `cleared` or queued with one in an annulled match, and isn't still
// removed. A party of "" only counts where a gain was taken from them.
pub spec fn Season.is_concerned(self, player: Text, cleared: [Text]) -> Bool {
  cleared.has(player)
    or (not @removed.has(player) and any game in @history {
      @annulled.has(game.id) and any seat in game.seats {
        seat.player == player
          and (has_party(seat) or (seat.party == "" and @taken.points(player, game.id) > 0))
          and any other in game.seats {
            cleared.has(other.player) and other.team == seat.team and other.party == seat.party
          }
      }
    })
}

pub spec fn Season.stays_in_parties(self, repair: Repair) -> Bool {
  every adjustment in repair.adjustments { @is_concerned(adjustment.player, repair.cleared) }
}

pub spec fn Season.changes_only_the_concerned(self, earlier: Season, repair: Repair) -> Bool {
  every player: Text {
    earlier.is_concerned(player, repair.cleared)
      or @standings.get(player) == earlier.standings.get(player)
  }
}

// Whether nobody has fewer points, or a lower peak, than in the season `earlier`.
pub spec fn Season.lowers_nobody(self, earlier: Season) -> Bool {
  every player, was in earlier.standings {
    @standings.get(player) is some(now) and now.rating >= was.rating and now.peak >= was.peak
  }
}

spec fn Season.can_take_appeal(self, repair: Repair) -> Bool {
  every name in repair.cleared { @removed.has(name) }
    and repair.removed.is_empty()
    and repair.annulled.is_empty()
    and repair.already_annulled.is_empty()
    and every adjustment in repair.adjustments {
      @can_take_in_appeal(adjustment, @clearing_of(repair))
    }
}

// Whether the adjustment has one or more exact returns, and only replays besides.
spec fn Season.can_take_in_appeal(self, adjustment: Adjustment, clearing: Clearing) -> Bool {
  @is_harmless(adjustment)
    and any entry in adjustment.entries { @annulled.has(entry.match_id) }
    and every entry in adjustment.entries {
      if @annulled.has(entry.match_id) {
        is_return(entry, adjustment.player, @history, clearing, @taken)
      } else {
        entry.role is none and @annulled.has(entry.source)
      }
    }
}

// Whether the adjustment fits its player and adds up, and costs them nothing.
spec fn Season.is_harmless(self, adjustment: Adjustment) -> Bool {
  @standings.get(adjustment.player) == adjustment.before
    and @corrected_career(adjustment.player, adjustment.entries) is not none
    and adjustment.after.rating == adjustment.before.rating + adjustment.points
    and adjustment.points == adjustment.entries.sum(entry => entry.points) + adjustment.waived
    and (adjustment.waived == 0 or (adjustment.waived > 0 and adjustment.points == 0))
    and not adjustment.is_partner
    and adjustment.points >= 0
    and adjustment.after.peak >= adjustment.before.peak
    and adjustment.rewards_revoked.is_empty()
}

spec fn Season.can_take_in_ban(self, adjustment: Adjustment, repair: Repair) -> Bool {
  player = adjustment.player
  not @removed.has(player)
    and not repair.removed.has(player)
    and (not adjustment.is_partner
      or @may_be_partner(player, repair)
      or any entry in adjustment.entries { @annulled.has(entry.match_id) })
    and @standings.get(player) == adjustment.before
    and every entry in adjustment.entries {
      if @annulled.has(entry.match_id) {
        @may_take_back(entry, player, repair) and adjustment.is_partner and adjustment.waived == 0
      } else {
        repair.annulled.has(entry.source) or @may_replay_retake(entry, adjustment, repair)
      }
    }
    and ((adjustment.points <= 0 and adjustment.earns_nothing())
      or (not repair.annulled.is_empty()
        and any entry in adjustment.entries { not @annulled.has(entry.match_id) }))
    and @corrected_career(player, adjustment.entries) is not none
    and not adjustment.entries.is_empty()
    and adjustment.after.rating == adjustment.before.rating + adjustment.points
    and adjustment.points == adjustment.entries.sum(entry => entry.points) + adjustment.waived
    and (adjustment.waived == 0 or (adjustment.waived > 0 and adjustment.points == 0))
    and (adjustment.is_partner
      or (adjustment.after.peak >= adjustment.before.peak
        and adjustment.rewards_revoked.is_empty()))
}

// The season once the repair is part of it, however it got there.
pub spec fn Season.with_repair(self, repair: Repair) -> Season {
  var season = self
  season.commit(repair)
  season
}

// Compared with the same ban at 0, `min_points` changes no listed player's adjustment, and costs
// nobody a promotion, a reward or a refund. Nor does it change the repair's number, or what it
// annuls.
spec fn only_drops_noise(repair: Repair, at_zero: Repair) -> Bool {
  repair == Repair { ..at_zero, adjustments: repair.adjustments }
    and every each in repair.adjustments { at_zero.adjustments.has(each) }
    and every each in at_zero.adjustments {
      repair.adjustments.has(each)
        or (each.promotions.is_empty()
          and each.rewards_earned.is_empty()
          and every entry in each.entries {
            not repair.annulled.has(entry.match_id) or entry.points <= 0
          })
    }
}
