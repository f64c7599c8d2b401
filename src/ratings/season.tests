import ./gains { TakenGain }
import ./policy { Policy, Role, Treatment }
import ./samples { duel, lost, played, points_of, season_of, steep, won }

fn ban_on(matches: [Text]) -> Ban { Ban { cheaters: ["cheat"], matches: copy matches } }

test "a victim gets the points, the promotion and the reward that the loss cost" {
  season = season_of([
    duel("m1", "cheat", "ann"),
    played("m2", [won("ann", 984, 1008), lost("bo", 1000, 976)]),
  ])

  repair = season.plan(ban_on(["m1"]), steep)
  expect repair.annulled == ["m1"]
  expect repair.adjustments.map(each => (each.player, each.points)) == [("ann", 8), ("bo", 8)]
  expect repair.adjustments[0] == Adjustment {
    player: "ann",
    is_partner: false,
    points: 8,
    waived: 0,
    before: Standing { rating: 1008, peak: 1008 },
    after: Standing { rating: 1016, peak: 1016 },
    promotions: ["Gold"],
    demotions: [],
    rewards_earned: ["banner"],
    rewards_revoked: [],
    because: ["m1"],
    entries: [
      Entry { match_id: "m1", points: 16, role: :opponent, source: "m1" },
      Entry { match_id: "m2", points: -8, source: "m1" },
    ],
  }
}

test "a refund doesn't raise a peak from before the loss" {
  season = season_of([played("m", [won("cheat", 1000, 1016), lost("ann", 1009, 993)])])
  expect season.plan(ban_on(["m"]), steep).adjustments[0].after
    == Standing { rating: 1009, peak: 1009 }
}

test "a partner loses the win's reward, and an assigned teammate keeps it" {
  season = season_of([
    played("m", [
      won("cheat", 1000, 1016, "p"),
      won("pal", 1000, 1016, "p"),
      won("solo", 1000, 1016),
      lost("ann", 1000, 1000),
    ]),
  ])

  [pal] = season.plan(ban_on(["m"]), steep).adjustments else panic("only the partner changes")
  expect (pal.player, pal.is_partner, pal.points) == ("pal", true, -16)
  expect pal.demotions == ["Gold"]
  expect pal.rewards_revoked == ["banner"]
}

test "a match that a ban names twice is annulled once" {
  season = season_of([duel("m", "cheat", "ann")])
  expect season.plan(ban_on(["m", "m"]), steep) == season.plan(ban_on(["m"]), steep)
}

test "a ban can cover all of a cheater's matches" {
  season = season_of([duel("a", "cheat", "ann"), duel("b", "bo", "ann"), duel("c", "bo", "cheat")])
  expect season.ban_all_matches(["cheat"]) == ban_on(["a", "c"])
}

test "a ban that doesn't fit the history is refused" {
  season = season_of([duel("a", "cheat", "ann"), duel("b", "bo", "ann")])
  expect season.plan(ban_on(["a", "z"]), steep) fails BanError.unknown_match("z")
  expect season.plan(ban_on(["a", "b"]), steep) fails BanError.no_cheater_in("b")
  expect season.plan(season.ban_all_matches(["zed"]), steep) fails BanError.unknown_player("zed")
}

test "a match that's refused changes nothing" {
  before = season_of([duel("a", "bo", "ann")])
  var season = copy before
  expect season.record(duel("a", "cy", "di")) fails RecordError.recorded_twice("a")
  expect season.record(duel("b", "cy", "cy")) fails RecordError.flawed(:seated_twice("cy"))
  expect season == before
}

test "annulling a match again gives nothing, even after more play" {
  var season = season_of([duel("m1", "cheat", "ann")])
  expect points_of(season.annul(ban_on(["m1"]), steep)) == "ann 16"
  expect season.standings["ann"].rating == 1000
  season.record(duel("m2", "bo", "ann"))
  before = copy season
  again = season.annul(ban_on(["m1"]), steep)
  expect again.is_empty() and again.number == 0 and again.already_annulled == ["m1"]
  expect season == before
}

test "a ban that overlaps an earlier one pays only for what's new" {
  var season = season_of([duel("m1", "cheat", "ann"), duel("m2", "cheat", "bo")])
  _ = season.annul(ban_on(["m1"]), steep)
  repair = season.annul(ban_on(["m1", "m2"]), steep)
  expect (repair.number, points_of(repair)) == (2, "bo 16")
  expect repair.annulled == ["m2"] and repair.removed.is_empty()
}

test "a partner in a match that's already annulled is innocent when a ban names it again" {
  var season = season_of([
    played("m1", [won("cheat", 1000, 1000, "p"), won("pal", 1000, 1000, "p"), lost("cy", 0, 0)]),
    duel("m2", "cheat", "ann"),
    played("m3", [won("pal", 1016, 1032), won("ann", 984, 1000), lost("cy", 1000, 984)]),
  ])

  _ = season.annul(ban_on(["m1"]), steep)
  repair = season.annul(ban_on(["m1", "m2"]), steep)
  pal = repair.adjustments.first_where(each => each.player == "pal") else panic("pal is reached")
  expect (pal.is_partner, pal.points, pal.waived) == (false, 0, 8)
  expect pal.rewards_revoked.is_empty()
  expect season.standings["pal"] == Standing { rating: 1032, peak: 1032 }
}

test "a refund goes by the match as an earlier repair corrected it" {
  var season =
    season_of([duel("m1", "cheat", "ann"), duel("m2", "ann", "bo"), duel("m3", "other", "bo")])
  expect points_of(season.annul(ban_on(["m1"]), steep)) == "ann 8, bo 4, other 4"
  expect points_of(season.annul(Ban { cheaters: ["other"], matches: ["m3"] }, steep)) == "bo 20"
  expect season.history[2].seats[1].before == season.history[2].seats[1].after
}

test "a loss that was waived isn't refunded" {
  var season = season_of([
    duel("m1", "cheat", "ann"),
    played("m2", [won("other", 2000, 2016), lost("ann", 984, 968), lost("bo", 1000, 984)]),
  ])

  first = season.annul(ban_on(["m1"]), steep)
  expect points_of(first) == "ann 8, other 8, bo 0" and first.adjustments[2].waived == 8
  second = season.annul(Ban { cheaters: ["other"], matches: ["m2"] }, steep)
  expect points_of(second) == "ann 24, bo 16"
  expect season.standings["ann"].rating == 1000 and season.standings["bo"].rating == 1000
}

// Ann and Sam both lose to the cheater. Sam's refund is so large that Ann comes out behind in a
// replay of any match in which they're on one team.
fn two_victims() -> List<Match> {
  [duel("m1", "cheat", "ann"), played("m2", [won("cheat", 1016, 1056), lost("sam", 1000, 960)])]
}

test "a victim of two cheaters gets both losses back, though part of a replay was waived" {
  together = played("m3", [won("other", 2000, 2016), lost("ann", 984, 968), lost("sam", 960, 944)])
  var season = season_of(two_victims() + [together])
  first = adjustment_for("ann", season.annul(season.ban_all_matches(["cheat"]), steep))
  expect (first.points, first.waived) == (0, 12)
  _ = season.annul(season.ban_all_matches(["other"]), steep)
  expect season.standings["ann"].rating == 1000
}

test "a victim earns the reward that two refunds add up to, though a later loss was waived" {
  before = season_of(
    two_victims() + [
      played("m3", [won("other", 1000, 1016), lost("ann", 984, 968)]),
      played("m4", [won("ann", 968, 1000), lost("bo", 1000, 968)]),
      played("m5", [won("cy", 2000, 2016), lost("ann", 1000, 984), lost("sam", 960, 944)]),
    ]
  )

  at_once = before.plan(before.ban_all_matches(["cheat", "other"]), steep)
  expect adjustment_for("ann", at_once).rewards_earned == ["banner"]
  var season = copy before
  first = adjustment_for("ann", season.annul(season.ban_all_matches(["cheat"]), steep))
  expect first.waived > 0 and first.rewards_earned.is_empty()
  second = adjustment_for("ann", season.annul(season.ban_all_matches(["other"]), steep))
  expect second.rewards_earned == ["banner"] and second.after.peak == 1016
}

test "a removed cheater gets nothing for losing to another" {
  var season = season_of([duel("m1", "cheat", "ann"), duel("m2", "other", "cheat")])
  _ = season.annul(ban_on(["m1"]), steep)
  expect points_of(season.annul(season.ban_all_matches(["other"]), steep)) == ""
}

test "a reward that a repair granted isn't granted again" {
  var season = season_of(
    [
      duel("m1", "cheat", "ann"),
      played("m2", [won("other", 1000, 1016), lost("ann", 984, 980)]),
      played("m3", [won("ann", 980, 1000), lost("bo", 1000, 980)]),
    ],
    Policy { max_hops: 0 },
  )

  expect season.annul(ban_on(["m1"]), steep).adjustments[0].rewards_earned == ["banner"]
  [ann] =
    season.annul(season.ban_all_matches(["other"]), steep).adjustments else panic("one victim")
  expect ann.points == 4 and ann.rewards_earned.is_empty()
}

test "a partner loses a peak that came between matches, if their gain led to it" {
  season = season_of(
    [
      played("m1", [
        won("cheat", 1000, 1005, "p"),
        won("pal", 1000, 1005, "p"),
        lost("ann", 1000, 995),
      ]),
      played("m2", [won("bo", 1000, 1016), lost("pal", 1012, 996)]),
    ],
    Policy { max_hops: 0 },
  )

  pal = season.plan(ban_on(["m1"]), steep).adjustments[0]
  expect pal.after == Standing { rating: 991, peak: 1007 }
  expect pal.rewards_revoked == ["banner"]
}

test "a partner keeps a reward that owes nothing to the cheater that they queued with" {
  var season = season_of(
    [
      duel("m1", "cheat", "ann"),
      played("m2", [won("pal", 1000, 1012), lost("bo", 1000, 988)]),
      played("m3", [won("pal", 1012, 1032), won("ann", 984, 1004), lost("cy", 1000, 980)]),
      duel("m4", "cheat", "di"),
      played("m5", [won("di", 984, 1000), lost("pal", 1032, 900)]),
      played("m6", [won("other", 900, 905, "p"), won("pal", 900, 905, "p"), lost("ed", 900, 895)]),
    ],
    Policy { max_hops: 1, deduct_from_innocents: each(false, true) },
  )

  // Without the first cheater, Pal would have peaked at 1,024. But Pal was innocent then.
  _ = season.annul(season.ban_all_matches(["cheat"]), steep)
  pal = season.annul(season.ban_all_matches(["other"]), steep).adjustments[0]
  expect (pal.player, pal.is_partner, pal.points) == ("pal", true, -5)
  expect pal.rewards_revoked.is_empty() and pal.after.peak == 1032
}

// Pal earns the crown at 1,032 beside Ann. With Ann's refund, that win would have been 8 smaller.
fn crowned_beside_a_victim() -> List<Match> {
  [
    duel("m1", "cheat", "ann"),
    played("m2", [won("pal", 1012, 1032), won("ann", 984, 1004), lost("cy", 1000, 980)]),
  ]
}

fn adjustment_for(player: Str, repair: Repair) -> Adjustment {
  repair.adjustments.first_where(each => each.player == player) else panic("they're adjusted")
}

test "a partner keeps a reward from before they queued with the cheater" {
  after = each(1016, 1048)
  queued = played("m3", [won("cheat", 0, 0, "p"), won("pal", 1032, after, "p"), lost("ed", 0, 0)])
  season = season_of(crowned_beside_a_victim() + [queued], Policy { max_hops: 1 })
  pal = adjustment_for("pal", season.plan(ban_on(["m1", "m3"]), steep))
  expect pal.is_partner and pal.rewards_revoked.is_empty() and pal.after.peak == 1032
}

test "a partner keeps a reward that an earlier repair spared, when a later peak is taken back" {
  var season =
    season_of(crowned_beside_a_victim(), Policy { max_hops: 1, deduct_from_innocents: true })
  _ = season.annul(ban_on(["m1"]), steep)
  season.record(played("m3", [
    won("other", 0, 0, "p"),
    won("pal", 1024, 1040, "p"),
    lost("ed", 0, 0),
  ]))
  pal = adjustment_for("pal", season.annul(season.ban_all_matches(["other"]), steep))
  expect pal.points == -16 and pal.rewards_revoked.is_empty() and pal.after.peak == 1032
}

test "a saved repair can be restored once" {
  var season = season_of([duel("m1", "cheat", "ann")])
  saved = season.plan(ban_on(["m1"]), steep)
  season.restore(saved)
  expect season.annul(ban_on(["m1"]), steep).is_empty()
  expect season.restore(saved) fails Misfit { number: 1 }
  expect season.standings["ann"].rating == 1000
}

test "a repair that was damaged, or made for another history, is refused" {
  before = season_of([duel("m1", "cheat", "ann"), duel("m2", "bo", "ann")])
  var repair = before.plan(ban_on(["m1"]), steep)
  match each(0..9) {
    0 => repair.number = 2
    1 => repair.matches_played = 1
    2 => repair.annulled = ["gone"]
    3 => repair.adjustments += repair.adjustments
    4 => repair.adjustments[0].before.peak += 1
    5 => repair.adjustments[0].entries.reverse()
    6 => repair.adjustments[0].points = Int.min_value()
    7 => repair.adjustments[0].after.rating += 1
    else => repair.adjustments[0].after.peak = 0
  }

  var season = copy before
  expect season.restore(repair) fails Misfit { .. }
  expect season == before
}

test "a saved repair that would break a rule is refused, even if it adds up" {
  before = season_of([
    played("m1", [
      won("cheat", 1000, 1016, "p"),
      won("solo", 1000, 1016),
      lost("ann", 1020, 1004, "p"),
    ]),
    duel("m2", "bo", "cy"),
  ])

  var repair = before.plan(ban_on(["m1"]), steep)
  ann = copy repair.adjustments[0]
  match each(0..6) {
    0 => repair.removed.push("ann")
    1 => repair.annulled = []
    2 => repair.annulled = ["m2"]
    3 => repair.adjustments[0] = Adjustment {
      ..ann,
      is_partner: true,
      after: Standing { ..ann.after, peak: 0 },
    }
    4 => repair.adjustments[0].rewards_revoked = ["banner"]
    else => repair.adjustments[0] = Adjustment {
      ..ann,
      points: 0,
      after: Standing { ..ann.before, peak: 2000 },
      entries: [],
    }
  }

  var season = copy before
  expect season.restore(repair) fails Misfit { .. }
  expect season == before
}

test "a saved repair can't pay a cheater who was removed earlier, or pay for a match again" {
  var season = season_of([duel("m1", "cheat", "ann"), duel("m2", "other", "cheat")])
  second = Repair { ..season.plan(Ban { cheaters: ["other"], matches: ["m2"] }, steep), number: 2 }
  first = season.annul(ban_on(["m1"]), steep)
  expect season.restore(second) fails Misfit { number: 2 }

  ann = first.adjustments[0]
  again = Adjustment { ..ann, before: ann.after, after: Standing { rating: 1016, peak: 1016 } }
  expect season.restore(Repair { ..second, adjustments: [again] }) fails Misfit { number: 2 }
}

test "a saved repair can't pay for a match again under the name of a new one" {
  var season = season_of([duel("m1", "cheat", "ann"), duel("m2", "other", "bo")])
  ann = season.annul(ban_on(["m1"]), steep).adjustments[0]
  again = Adjustment {
    ..ann,
    before: ann.after,
    after: Standing { rating: 1016, peak: 1016 },
    entries: [Entry { ..ann.entries[0], source: "m2" }],
  }

  second = season.plan(season.ban_all_matches(["other"]), steep)
  expect season.restore(Repair { ..second, adjustments: [again] }) fails Misfit { number: 2 }
}

// Pal queued with the cheater, and won beside another one, who is banned first.
fn shared_win() -> Match {
  played("m1", [
    won("other", 1000, 1016),
    won("cheat", 1000, 1016, "p"),
    won("pal", 1000, 1016, "p"),
    won("solo", 1000, 1016),
    lost("ann", 1000, 984),
  ])
}

fn after_other_is_banned(history: [Match], policy: Policy = Policy { max_hops: 2 }) -> Season {
  var season = season_of(history, policy)
  _ = season.annul(season.ban_all_matches(["other"]), steep)
  season
}

test "a partner gives back a gain that a waiver let them keep" {
  season = after_other_is_banned([shared_win()], Policy { max_hops: 2, teammates: :undo_both })
  expect season.standings["pal"].rating == 1016
  repair = season.plan(ban_on(["m1"]), steep)
  expect points_of(repair) == "pal -16"
  expect repair.adjustments[0].demotions == ["Gold"]
  expect repair.adjustments[0].rewards_revoked == ["banner"]
}

test "a partner whose gain is already gone isn't a partner again, and keeps the reward" {
  var season = after_other_is_banned([shared_win(), duel("m2", "cheat", "pal")], Policy {
    max_hops: 0,
    teammates: :undo_both,
    deduct_from_innocents: true,
  })

  pal = adjustment_for("pal", season.annul(ban_on(["m1", "m2"]), steep))
  expect (pal.is_partner, pal.points, pal.after.peak) == (false, 16, 1016)
}

test "today's policy says whether a partner gives a gain back" {
  first = season_of([shared_win()], Policy { max_hops: 2, partners: :undo_neither })
  treatment = each(Treatment.all)
  var season = season_of([shared_win()], Policy { max_hops: 2, partners: treatment })
  season.restore(first.plan(ban_on(["m1"]), steep))
  expect points_of(season.annul(ban_on(["m1"]), steep))
    == if treatment is :take_back_gain | :undo_both { "pal -16" } else { "" }
}

test "a season remembers a partner's gain, and whether taking it was replayed" {
  var at_once = season_of([shared_win()]), in_turn = after_other_is_banned([shared_win()])
  _ = at_once.annul(ban_on(["m1"]), steep)
  in_turn.restore(in_turn.plan(ban_on(["m1"]), steep))
  expect at_once.taken.get("pal", "m1") == TakenGain { points: 16, replayed: 16 }
  expect in_turn.taken.get("pal", "m1") == TakenGain { points: 16, replayed: 0 }
}

test "a partner who is removed gives nothing back" {
  var season = after_other_is_banned([shared_win(), duel("m2", "pal", "bo")])
  expect points_of(season.plan(Ban { cheaters: ["cheat", "pal"], matches: ["m1"] }, steep)) == ""
  _ = season.annul(Ban { cheaters: ["pal"], matches: ["m2"] }, steep)
  expect points_of(season.plan(ban_on(["m1"]), steep)) == ""
}

// Replaces the adjustment's entries, and makes its points agree with them.
fn with_entries(adjustment: Adjustment, entries: [Entry]) -> Adjustment {
  points = entries.sum(entry => entry.points)
  after = Standing { ..adjustment.before, rating: adjustment.before.rating + points }
  Adjustment { ..adjustment, points, after, rewards_revoked: [], entries: copy entries }
}

test "a saved repair can take a partner's gain from an annulled match, and nothing else" {
  var season =
    after_other_is_banned([shared_win(), duel("m2", "cheat", "bo"), duel("m3", "cy", "pal")])
  planned = season.plan(ban_on(["m1", "m2"]), steep)
  pal = adjustment_for("pal", planned)
  taken = Entry { match_id: "m1", points: -16, role: :partner, source: "m1" }
  expect pal.entries == [taken]
  var repair = copy planned
  edit forged = repair.adjustments[0]
  match each(0..12) {
    0 => forged = with_entries(pal, [Entry { ..taken, points: each(-17, -15, 0, 16) }])
    1 => forged = with_entries(pal, [Entry { ..taken, role: each(none, some(Role.teammate)) }])
    2 => forged = with_entries(pal, [Entry { ..taken, source: "m2" }])
    3 => forged = with_entries(pal, [taken, taken])
    4 => forged = with_entries(pal, [taken, Entry { match_id: "m3", points: 8, source: "m1" }])
    5 => forged = Adjustment { ..with_entries(pal, [taken]), is_partner: false }
    6 => forged = Adjustment { ..pal, points: 0, waived: 16, after: pal.before }
    7 => forged =
      with_entries(Adjustment { ..pal, player: "solo", before: season.standings["solo"] }, [taken])
    8 => repair.already_annulled = []
    9 => repair = Repair { ..planned, removed: [] }
    10 => repair.removed.push("pal")
    else => {
      season.restore(planned)
      again = with_entries(Adjustment { ..pal, before: pal.after }, [taken])
      repair = Repair { ..planned, number: 3, removed: [], annulled: [], adjustments: [again] }
    }
  }

  expect season.restore(repair) fails Misfit { .. }
}

test "a saved repair can't take a gain from an annulled match for an empty party" {
  repair = after_other_is_banned([shared_win()]).plan(ban_on(["m1"]), steep)
  var game = shared_win()
  for edit seat in game.seats { seat.party = "" }
  var season = after_other_is_banned([game])
  expect season.restore(repair) fails Misfit { number: 2 }
}

test "giving a gain back earns no reward, even if an older repair left the peak too low" {
  var season = season_of(
    [
      played("m0", [won("other", 1000, 1016, "q"), won("pal", 1030, 1031, "q"), lost("bo", 0, 0)]),
      shared_win(),
    ],
    Policy { max_hops: 0 },
  )

  var older = season.plan(season.ban_all_matches(["other"]), steep)
  older.adjustments[0].after.peak = 1029
  season.restore(older)
  pal = adjustment_for("pal", season.annul(ban_on(["m1"]), steep))
  expect (pal.points, pal.after.peak) == (-16, 1029) and pal.rewards_earned.is_empty()
}

test "a saved repair can't raise the peak of someone who only gives a gain back" {
  var season = after_other_is_banned([shared_win()])
  var repair = season.plan(ban_on(["m1"]), steep)
  repair.adjustments[0].after.peak = 1030
  expect season.restore(repair) fails Misfit { number: 2 }
}

const three_points = Policy { max_hops: 0, min_points: 3 }

// Solo's points change by `gain` on the cheater's team, and Ann's don't change.
fn beside_cheat(gain: Int, start: Int = 1000) -> Match {
  played("m", [won("cheat", 1000, 1016), won("solo", start, start + gain), lost("ann", 1000, 1000)])
}

test "an adjustment of fewer than min_points is left out, up or down" {
  policy = Policy { ..three_points, max_hops: 1, deduct_from_innocents: true }
  season = season_of([duel("m1", "cheat", "ann"), duel("m2", "ann", "bo")], policy)
  listed = [3, 2, 1, -1, -2, -3].map(points => {
    // In the replay, Bo gets `points` more and Ann gets the same.
    points_of(season.plan(ban_on(["m1"]), seats => [
      0,
      if seats[0].before > 1000 { points } else { 0 },
    ]))
  })

  expect listed == ["ann 16, bo 3", "ann 16", "ann 16", "ann 16", "ann 16", "ann 16, bo -3"]
}

test "a tiny refund stays, and a tiny gain that's taken from a teammate is left out" {
  policy = Policy { ..three_points, teammates: :undo_both, deduct_from_innocents: true }
  listed = [-3, -2, -1, 1, 2, 3].map(gain => {
    points_of(season_of([beside_cheat(gain)], policy).plan(ban_on(["m"]), steep))
  })

  expect listed == ["solo 3", "solo 2", "solo 1", "", "", "solo -3"]
}

test "min_points goes by the adjustment after its waiver" {
  (min_points, expected) = each((0, "solo 0"), (1, ""))
  policy = Policy { max_hops: 0, teammates: :undo_both, min_points }
  expect points_of(season_of([beside_cheat(9)], policy).plan(ban_on(["m"]), steep)) == expected
}

test "a tiny adjustment stays if it promotes or demotes" {
  policy = Policy { ..three_points, teammates: :undo_both, deduct_from_innocents: true }
  (gain, start, expected) = each((-1, 990, "solo 1"), (1, 989, "solo -1"))
  season = season_of([beside_cheat(gain, start)], policy)
  expect points_of(season.plan(ban_on(["m"]), steep)) == expected
}

test "a ban that lists nobody is numbered, and holds nothing over" {
  policy = Policy { ..three_points, teammates: :undo_both, deduct_from_innocents: true }
  before = season_of([beside_cheat(2)], policy)
  var season = copy before
  repair = season.annul(ban_on(["m"]), steep)
  expect (repair.number, repair.annulled, points_of(repair)) == (1, ["m"], "")
  expect season.standings == before.standings and season.history == before.history

  var lowered = season_of([beside_cheat(2)], Policy { ..policy, min_points: 0 })
  lowered.restore(repair)
  expect lowered.plan(ban_on(["m"]), steep).is_empty()
}

test "whoever lost to a cheater gets the points back, whatever min_points is" {
  policy = Policy { max_hops: 0, min_points: each(3, Int.max_value()) }
  season = season_of([played("m", [won("cheat", 1000, 1001), lost("ann", 1000, 999)])], policy)
  expect points_of(season.plan(ban_on(["m"]), steep)) == "ann 1"
}

// If she were left out, the second ban would refund 4 of the 6 points that she lost.
test "a refund stays though the replay cancels it, since a later ban builds on it" {
  history = [
    played("m1", [won("cheat", 1000, 1002), lost("ann", 1000, 998)]),
    played("m2", [won("other", 1000, 1004), lost("ann", 998, 994)]),
  ]

  var season = season_of(history, Policy { max_hops: 1, min_points: 3 })
  expect points_of(season.annul(ban_on(["m1"]), doubly_steep)) == "ann 0"
  expect points_of(season.annul(season.ban_all_matches(["other"]), doubly_steep)) == "ann 6"
}

fn doubly_steep(seats: [Seat]) -> List<Points> { steep(seats).map(points => Points(2 * points)) }

test "a cheater's teammate is refunded, whether or not the winner is a known cheater" {
  history = [
    duel("m0", "other", "bo"),
    played("m", [won("other", 1016, 1018), lost("cheat", 1000, 998), lost("solo", 1000, 998)]),
  ]

  var season = season_of(history, three_points)
  expect points_of(season.plan(ban_on(["m"]), steep)) == "solo 2"
  expect points_of(season.plan(Ban { cheaters: ["cheat", "other"], matches: ["m"] }, steep))
    == "solo 2"
  _ = season.annul(Ban { cheaters: ["other"], matches: ["m0"] }, steep)
  expect points_of(season.plan(ban_on(["m"]), steep)) == "solo 2"
}

// Two bans take Ann from 968 to 984, and then to 1,000.
fn twice_refunded() -> Season {
  history = [duel("m1", "cheat", "ann"), played("m2", [won("other", 0, 0), lost("ann", 984, 968)])]
  var season = season_of(history, Policy { max_hops: 0 })
  for cheater in ["cheat", "other"] { _ = season.annul(season.ban_all_matches([cheater]), steep) }
  season
}

fn ann_plays_at(id: Str, rating: Int) -> Match {
  played(id, [won("bo", 0, 0), lost("ann", rating, rating)])
}

test "a seat is late if it starts at the rating from before any repair since the last match" {
  var season = twice_refunded()
  season.record(ann_plays_at("m3", each(968, 984)))
  season.record(ann_plays_at("m4", each(968, 984)))
  expect season.late_seats == [LateSeat { player: "ann", match_id: "m3" }]
}

test "a seat isn't late at the repaired rating or after decay, and nor is the next one" {
  var season = twice_refunded()
  season.record(ann_plays_at("m3", each(1000, 967)))
  season.record(ann_plays_at("m4", 968))
  expect season.late_seats.is_empty()
}

test "a seat isn't late if the repairs cancel out" {
  var season = season_of([shared_win()])
  _ = season.annul(ban_on(["m1"]), steep)
  _ = season.appeal(["cheat"], steep)
  season.record(played("m2", [won("pal", 1016, 1032), lost("bo", 1000, 984)]))
  expect season.late_seats.is_empty()
}
