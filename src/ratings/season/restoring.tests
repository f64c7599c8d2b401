import ../policy { Role }
import ../samples { duel, lost, played, points_of, season_of, steep, won }

test "a saved repair can be restored once" {
  var season = season_of([duel("m1", "cheat", "ann")])
  saved = season.plan(ban_on(["m1"]), steep)
  season.restore(saved)
  expect season.annul(ban_on(["m1"]), steep).is_empty()
  expect season.restore(saved) fails Misfit { number: 1 }
  expect season.standings["ann"].rating == 1000
}

test "a repair that was damaged, or made for another history, is refused" {
  before = season_of([duel("m1", "cheat", "ann"), duel("m2", "bo", "ann")])
  var repair = before.plan(ban_on(["m1"]), steep)
  match each(0..9) {
    0 => repair.number = 2
    1 => repair.matches_played = 1
    2 => repair.annulled = ["gone"]
    3 => repair.adjustments += repair.adjustments
    4 => repair.adjustments[0].before.peak += 1
    5 => repair.adjustments[0].entries.reverse()
    6 => repair.adjustments[0].points = Int.min_value()
    7 => repair.adjustments[0].after.rating += 1
    else => repair.adjustments[0].after.peak = 0
  }

  var season = copy before
  expect season.restore(repair) fails Misfit { .. }
  expect season == before
}

test "a saved repair that would break a rule is refused, even if it adds up" {
  before = season_of([
    played("m1", [
      won("cheat", 1000, 1016, "p"),
      won("solo", 1000, 1016),
      lost("ann", 1020, 1004, "p"),
    ]),
    duel("m2", "bo", "cy"),
  ])

  var repair = before.plan(ban_on(["m1"]), steep)
  ann = copy repair.adjustments[0]
  match each(0..6) {
    0 => repair.removed.push("ann")
    1 => repair.annulled = []
    2 => repair.annulled = ["m2"]
    3 => repair.adjustments[0] = Adjustment {
      ..ann,
      is_partner: true,
      after: Standing { ..ann.after, peak: 0 },
    }
    4 => repair.adjustments[0].rewards_revoked = ["banner"]
    else => repair.adjustments[0] = Adjustment {
      ..ann,
      points: 0,
      after: Standing { ..ann.before, peak: 2000 },
      entries: [],
    }
  }

  var season = copy before
  expect season.restore(repair) fails Misfit { .. }
  expect season == before
}

test "a saved repair can't pay a cheater who was removed earlier, or pay for a match again" {
  var season = season_of([duel("m1", "cheat", "ann"), duel("m2", "other", "cheat")])
  second = Repair { ..season.plan(Ban { cheaters: ["other"], matches: ["m2"] }, steep), number: 2 }
  first = season.annul(ban_on(["m1"]), steep)
  expect season.restore(second) fails Misfit { number: 2 }

  ann = first.adjustments[0]
  again = Adjustment { ..ann, before: ann.after, after: Standing { rating: 1016, peak: 1016 } }
  expect season.restore(Repair { ..second, adjustments: [again] }) fails Misfit { number: 2 }
}

test "a saved repair can't pay for a match again under the name of a new one" {
  var season = season_of([duel("m1", "cheat", "ann"), duel("m2", "other", "bo")])
  ann = season.annul(ban_on(["m1"]), steep).adjustments[0]
  again = Adjustment {
    ..ann,
    before: ann.after,
    after: Standing { rating: 1016, peak: 1016 },
    entries: [Entry { ..ann.entries[0], source: "m2" }],
  }

  second = season.plan(season.ban_all_matches(["other"]), steep)
  expect season.restore(Repair { ..second, adjustments: [again] }) fails Misfit { number: 2 }
}

// Replaces the adjustment's entries, and makes its points agree with them.
fn with_entries(adjustment: Adjustment, entries: [Entry]) -> Adjustment {
  points = entries.sum(entry => entry.points)
  after = Standing { ..adjustment.before, rating: adjustment.before.rating + points }
  Adjustment { ..adjustment, points, after, rewards_revoked: [], entries: copy entries }
}

test "a saved repair can take a partner's gain from an annulled match, and nothing else" {
  var season =
    after_other_is_banned([shared_win(), duel("m2", "cheat", "bo"), duel("m3", "cy", "pal")])
  planned = season.plan(ban_on(["m1", "m2"]), steep)
  pal = adjustment_for("pal", planned)
  taken = Entry { match_id: "m1", points: -16, role: :partner, source: "m1" }
  expect pal.entries == [taken]
  var repair = copy planned
  edit forged = repair.adjustments[0]
  match each(0..12) {
    0 => forged = with_entries(pal, [Entry { ..taken, points: each(-17, -15, 0, 16) }])
    1 => forged = with_entries(pal, [Entry { ..taken, role: each(none, some(Role.teammate)) }])
    2 => forged = with_entries(pal, [Entry { ..taken, source: "m2" }])
    3 => forged = with_entries(pal, [taken, taken])
    4 => forged = with_entries(pal, [taken, Entry { match_id: "m3", points: 8, source: "m1" }])
    5 => forged = Adjustment { ..with_entries(pal, [taken]), is_partner: false }
    6 => forged = Adjustment { ..pal, points: 0, waived: 16, after: pal.before }
    7 => forged =
      with_entries(Adjustment { ..pal, player: "solo", before: season.standings["solo"] }, [taken])
    8 => repair.already_annulled = []
    9 => repair = Repair { ..planned, removed: [] }
    10 => repair.removed.push("pal")
    else => {
      season.restore(planned)
      again = with_entries(Adjustment { ..pal, before: pal.after }, [taken])
      repair = Repair { ..planned, number: 3, removed: [], annulled: [], adjustments: [again] }
    }
  }

  expect season.restore(repair) fails Misfit { .. }
}

test "a saved repair can't take a gain from an annulled match for an empty party" {
  repair = after_other_is_banned([shared_win()]).plan(ban_on(["m1"]), steep)
  var game = shared_win()
  for edit seat in game.seats { seat.party = "" }
  var season = after_other_is_banned([game])
  expect season.restore(repair) fails Misfit { number: 2 }
}

test "a saved repair can't raise the peak of someone who only gives a gain back" {
  var season = after_other_is_banned([shared_win()])
  var repair = season.plan(ban_on(["m1"]), steep)
  repair.adjustments[0].after.peak = 1030
  expect season.restore(repair) fails Misfit { number: 2 }
}

// Clearing Vex returns Pal's gain from m1, and the loss that both of them had to Zed in m2.
fn two_returns() -> List<Match> {
  [
    win_with("m1", "vex"),
    played("m2", [
      won("zed", 1000, 1016),
      lost("vex", 1016, 1000, "p"),
      lost("pal", 1016, 1000, "p"),
      lost("sam", 1000, 984),
    ]),
    duel("m3", "pal", "bo"),
  ]
}

test "a saved appeal can be restored once, whatever the policy is now" {
  planned_under = Policy { max_hops: 1, opponents: :undo_both, partners: :take_back_gain }
  var season = season_of(two_returns(), planned_under)
  ledger = [
    season.annul(season.ban_all_matches(["vex", "zed"]), steep),
    season.appeal(["vex"], steep),
  ]

  var restored = season_of(two_returns(), Policy { max_hops: 0, opponents: :undo_neither })
  for repair in ledger { restored.restore(repair) }
  expect points_of(ledger[1]) == "pal 16, vex 16"
  expect restored.standings == season.standings and restored.history == season.history
  expect restored.removed == Set.of(["zed"])
  expect restored.restore(ledger[1]) fails Misfit { number: 2 }
}

// An adjustment that adds up, and leaves the player's peak as it is.
fn forged(season: Season, player: Str, entries: [Entry]) -> Adjustment {
  (before, points) = (season.standings[player], entries.sum(entry => entry.points))
  Adjustment {
    player,
    is_partner: false,
    points,
    waived: 0,
    before,
    after: Standing { ..before, rating: before.rating + points },
    promotions: [],
    demotions: [],
    rewards_earned: [],
    rewards_revoked: [],
    because: Set.of(entries.map(entry => entry.source)).keys(),
    entries: copy entries,
  }
}

const gain = Entry { match_id: "m1", points: 16, role: :partner, source: "m1" }
const loss = Entry { match_id: "m2", points: 16, role: :opponent, source: "m2" }
const replayed = Entry { match_id: "m3", points: -8, source: "m1" }

test "a saved appeal is refused if it does more than clear removed players and give" {
  before = after_ban(two_returns(), ["vex", "zed"])
  var season = copy before, repair = before.plan_appeal(["vex"], steep)
  match each(0..13) {
    0 => repair.cleared.push(each("ann", "ghost"))
    1 => repair.cleared = []
    2 => repair.removed = [each("vex", "bo")]
    3 => repair.annulled = ["m3"]
    4 => repair.already_annulled = ["m1"]
    5 => repair.number = each(0, 1, 3)
    6 => repair.matches_played = 2
    7 => repair.adjustments += repair.adjustments
    8 => repair.adjustments[0].is_partner = true
    9 => repair.adjustments[0].after.peak = repair.adjustments[0].before.peak - 1
    10 => repair.adjustments[0].rewards_revoked = ["banner"]
    11 => repair.adjustments[0].before.peak -= 1
    else => repair.adjustments = [forged(before, "pal", [gain, Entry { ..replayed, points: -17 }])]
  }

  expect season.restore(repair) fails Misfit { .. }
  expect season == before
}

test "a saved appeal is refused unless each player gets back exactly a gain or a loss" {
  var season =
    after_ban(two_returns(), ["vex", "zed"], Policy { max_hops: 0, opponents: :undo_neither })
  planned = season.plan_appeal(["vex"], steep)
  adjustment = match each(0..11) {
    0 => forged(season, "pal", [Entry { ..each(gain, loss), points: each(0, 15, 17) }])
    1 => forged(season, "pal", [Entry { ..each(gain, loss), role: each(none, some(:teammate)) }])
    2 => forged(season, "pal", [Entry { ..gain, source: "m2" }])
    3 => forged(season, "pal", [gain, gain])
    4 => forged(season, "pal", [gain, Entry { ..replayed, role: :partner }])
    5 => forged(season, "pal", [gain, Entry { ..replayed, source: "m3" }])
    6 => forged(season, each("pal", "bo"), [Entry { ..replayed, points: 8 }])
    7 => forged(season, each("sam", "zed"), [loss])
    8 => forged(season, "vex", [gain])
    9 => forged(season, "ann", [Entry { ..gain, role: :opponent }])
    else => {
      // This is accepted, and then none of it is due again.
      season.restore(Repair {
        ..planned,
        adjustments: [forged(season, "pal", [gain, loss, replayed])],
      })

      var again = season.plan(season.ban_all_matches(["vex"]), steep)
      again.adjustments = []
      season.restore(again)
      forged(season, "pal", [each(gain, loss)])
    }
  }

  repair = Repair { ..season.plan_appeal(["vex"], steep), adjustments: [adjustment] }
  expect season.restore(repair) fails Misfit { .. }
}

test "a saved ban can replay a retaken gain, but only for its partner and never to a gain" {
  var season = cleared_before([duel("m2", "cy", "di"), duel("m3", "pal", "bo")])
  var repair = ban_vex_again(season)
  (retaken, replay) = (Entry { ..gain, points: -16 }, Entry { ..replayed, points: 8 })
  expect repair.adjustments[0].entries == [retaken, replay]
  edit pal = repair.adjustments[0]
  match each(0..7) {
    0 => pal.entries[1].role = :partner
    1 => pal.entries[1].source = "m2"
    2 => pal.after.peak = pal.before.peak + 1
    3 => pal = Adjustment {
      ..forged(season, "pal", [retaken, Entry { ..replay, points: 17 }]),
      is_partner: true,
    }
    4 => pal = forged(season, each("pal", "bo"), [Entry { ..replay, points: -8 }])
    5 => repair.already_annulled = []
    else => repair.replays_retakes = none
  }

  expect season.restore(repair) fails Misfit { .. }
}
