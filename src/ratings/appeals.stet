// Lifting a ban. An appeal is a repair too, but its matches stay annulled and it only gives.
part of season

// Works out what clearing the players would do, and changes nothing. Those who aren't removed are
// passed over.
pub fn Season.plan_appeal(
  self,
  players: [Text],
  formula: pure fn([Seat]) -> List<Points>,
) -> Repair {
  for player in players {
    if not @standings.has(player) { fail BanError.unknown_player(player) }
  }

  clearing = @clearing(players.filter(player => @removed.has(player)))
  accounts = replay_returns(@history, @annulled, clearing, @taken, @rules.policy, formula)
  Repair {
    number: if clearing.cleared.is_empty() { 0 } else { @repair_count + 1 },
    matches_played: @history.size,
    removed: [],
    cleared: clearing.cleared.keys(),
    annulled: [],
    already_annulled: [],
    adjustments: @settle_returns(accounts),
  }
}

// Plans the appeal, and makes it part of the season. One that's refused changes nothing.
pub fn Season.appeal(
  edit self,
  players: [Text],
  formula: pure fn([Seat]) -> List<Points>,
) -> Repair {
  claim every name in old @removed { @removed.has(name) or players.has(name) }

  repair = @plan_appeal(players, formula)
  @commit(repair)
  repair
}

fn Season.clearing(self, players: [Text]) -> Clearing {
  cleared = Set.of(players)
  Clearing { still_removed: @removed.difference(cleared), cleared }
}

// Returns one adjustment for each account. Everyone is innocent, and is let off a net loss.
fn Season.settle_returns(self, accounts: Accounts) -> List<Adjustment> {
  lenient = Rules { ..@rules, policy: Policy { ..@rules.policy, deduct_from_innocents: false } }
  var adjustments = List<Adjustment>()
  for player, account in accounts {
    finding = Finding { ..@finding(player, account, is_partner: false), only_gives_back: false }
    adjustments.push(settle(finding, lenient))
  }

  adjustments
}
