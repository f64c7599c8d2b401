// Lifting a ban. An appeal is a repair too, but its matches stay annulled and it only gives.
part of season

// Works out what clearing the players would do, and changes nothing. Those who aren't removed are
// passed over.
pub fn Season.plan_appeal(
  self,
  players: [Text],
  formula: pure fn([Seat]) -> List<Points>,
) -> Repair {
  claim (fails BanError) == any player in players { not @standings.has(player) }
  claim if succeeds {
    every name: Text {
      result.cleared.has(name) == (players.has(name) and @removed.has(name))
    }
  }

  claim if succeeds { result.removed.is_empty() and result.annulled.is_empty() }
  claim if succeeds { @returns_what_is_due(result) and @stays_in_parties(result) }
  claim if succeeds { @can_take(result) }
  claim if succeeds {
    if result.cleared.is_empty() {
      result.is_empty() and result.number == 0
    } else {
      result.number == @repair_count + 1
    }
  }

  for player in players {
    if not @standings.has(player) { fail BanError.unknown_player(player) }
  }

  cleared = Set.of(players.filter(player => @removed.has(player))).keys()
  clearing = @clearing(cleared)
  accounts = replay_returns(@history, @annulled, clearing, @taken, @rules.policy, formula)
  repair = Repair {
    number: if cleared.is_empty() { 0 } else { @repair_count + 1 },
    matches_played: @history.size,
    removed: [],
    cleared,
    annulled: [],
    already_annulled: [],
    adjustments: @settle_returns(accounts),
  }

  proof @settling_returns(repair, clearing, accounts)
  proof @only_the_concerned_get_anything(repair, clearing)
  repair
}

// Plans the appeal, and makes it part of the season. One that's refused changes nothing.
pub fn Season.appeal(
  edit self,
  players: [Text],
  formula: pure fn([Seat]) -> List<Points>,
) -> Repair {
  claim if fails { identical(self, old self) }
  claim (fails BanError) == any player in players { not (old @standings).has(player) }
  claim if succeeds {
    every name: Text {
      @removed.has(name) == ((old @removed).has(name) and not players.has(name))
    }
  }

  claim if succeeds {
    (old self).returns_what_is_due(result) and @has_committed(result, old self)
  }

  // An appeal costs nobody a point or a reward.
  claim @lowers_nobody(old self)

  // It changes only the cleared players and their parties, and never someone still removed.
  claim if succeeds {
    every player: Text {
      ((old self).is_concerned(player, result.cleared) and not @removed.has(player))
        or @standings.get(player) == (old @standings).get(player)
    }
  }

  repair = @plan_appeal(players, formula)
  spec earlier = self
  @commit(repair)
  proof @counting_prevents_overpaying(earlier, repair)
  repair
}

fn Season.clearing(self, players: [Text]) -> Clearing {
  cleared = Set.of(players)
  Clearing { still_removed: @removed.difference(cleared), cleared }
}

// Returns one adjustment for each account. Everyone is innocent, and is let off a net loss.
fn Season.settle_returns(self, accounts: Accounts) -> List<Adjustment> {
  claim has_no_player_twice(result)
  claim every adjustment in result { @is_lenient_settlement(adjustment, accounts) }
  claim every player, _ in accounts {
    any adjustment in result { adjustment.player == player }
  }

  lenient = Rules { ..@rules, policy: Policy { ..@rules.policy, deduct_from_innocents: false } }
  var adjustments = List<Adjustment>()
  for player, account in accounts {
    finding = Finding {
      player,
      is_partner: false,
      standing: @standings[player],
      peak: @peak_after_appeal(player, account.entries),
      entries: account.entries,
    }

    adjustments.push(settle(finding, lenient))
  }

  adjustments
}
