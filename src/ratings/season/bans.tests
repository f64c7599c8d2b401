import ../gains { TakenGain }
import ../policy { Treatment }
import ../samples { duel, lost, played, points_of, season_of, steep, won }

test "a victim gets the points, the promotion and the reward that the loss cost" {
  season = season_of([
    duel("m1", "cheat", "ann"),
    played("m2", [won("ann", 984, 1008), lost("bo", 1000, 976)]),
  ])

  repair = season.plan(ban_on(["m1"]), steep)
  expect repair.annulled == ["m1"]
  expect repair.adjustments.map(each => (each.player, each.points)) == [("ann", 8), ("bo", 8)]
  expect repair.adjustments[0] == Adjustment {
    player: "ann",
    is_partner: false,
    points: 8,
    waived: 0,
    before: Standing { rating: 1008, peak: 1008 },
    after: Standing { rating: 1016, peak: 1016 },
    promotions: ["Gold"],
    demotions: [],
    rewards_earned: ["banner"],
    rewards_revoked: [],
    because: ["m1"],
    entries: [
      Entry { match_id: "m1", points: 16, role: :opponent, source: "m1" },
      Entry { match_id: "m2", points: -8, source: "m1" },
    ],
  }
}

test "a partner loses the win's reward, and an assigned teammate keeps it" {
  season = season_of([
    played("m", [
      won("cheat", 1000, 1016, "p"),
      won("pal", 1000, 1016, "p"),
      won("solo", 1000, 1016),
      lost("ann", 1000, 1000),
    ]),
  ])

  [pal] = season.plan(ban_on(["m"]), steep).adjustments else panic("only the partner changes")
  expect (pal.player, pal.is_partner, pal.points) == ("pal", true, -16)
  expect pal.demotions == ["Gold"]
  expect pal.rewards_revoked == ["banner"]
}

test "a match that a ban names twice is annulled once" {
  season = season_of([duel("m", "cheat", "ann")])
  expect season.plan(ban_on(["m", "m"]), steep) == season.plan(ban_on(["m"]), steep)
}

test "a ban can cover all of a cheater's matches" {
  season = season_of([duel("a", "cheat", "ann"), duel("b", "bo", "ann"), duel("c", "bo", "cheat")])
  expect season.ban_all_matches(["cheat"]) == ban_on(["a", "c"])
}

test "a ban that doesn't fit the history is refused" {
  season = season_of([duel("a", "cheat", "ann"), duel("b", "bo", "ann")])
  expect season.plan(ban_on(["a", "z"]), steep) fails BanError.unknown_match("z")
  expect season.plan(ban_on(["a", "b"]), steep) fails BanError.no_cheater_in("b")
  expect season.plan(season.ban_all_matches(["zed"]), steep) fails BanError.unknown_player("zed")
}

test "annulling a match again gives nothing, even after more play" {
  var season = season_of([duel("m1", "cheat", "ann")])
  expect points_of(season.annul(ban_on(["m1"]), steep)) == "ann 16"
  expect season.standings["ann"].rating == 1000
  season.record(duel("m2", "bo", "ann"))
  before = copy season
  again = season.annul(ban_on(["m1"]), steep)
  expect again.is_empty() and again.number == 0 and again.already_annulled == ["m1"]
  expect season == before
}

test "a ban that overlaps an earlier one pays only for what's new" {
  var season = season_of([duel("m1", "cheat", "ann"), duel("m2", "cheat", "bo")])
  _ = season.annul(ban_on(["m1"]), steep)
  repair = season.annul(ban_on(["m1", "m2"]), steep)
  expect (repair.number, points_of(repair)) == (2, "bo 16")
  expect repair.annulled == ["m2"] and repair.removed.is_empty()
}

test "a partner in a match that's already annulled is innocent when a ban names it again" {
  var season = season_of([
    played("m1", [won("cheat", 1000, 1000, "p"), won("pal", 1000, 1000, "p"), lost("cy", 0, 0)]),
    duel("m2", "cheat", "ann"),
    played("m3", [won("pal", 1016, 1032), won("ann", 984, 1000), lost("cy", 1000, 984)]),
  ])

  _ = season.annul(ban_on(["m1"]), steep)
  repair = season.annul(ban_on(["m1", "m2"]), steep)
  pal = repair.adjustments.first_where(each => each.player == "pal") else panic("pal is reached")
  expect (pal.is_partner, pal.points, pal.waived) == (false, 0, 8)
  expect pal.rewards_revoked.is_empty()
  expect season.standings["pal"] == Standing { rating: 1032, peak: 1032 }
}

test "a refund goes by the match as an earlier repair corrected it" {
  var season =
    season_of([duel("m1", "cheat", "ann"), duel("m2", "ann", "bo"), duel("m3", "other", "bo")])
  expect points_of(season.annul(ban_on(["m1"]), steep)) == "ann 8, bo 4, other 4"
  expect points_of(season.annul(Ban { cheaters: ["other"], matches: ["m3"] }, steep)) == "bo 20"
  expect season.history[2].seats[1].before == season.history[2].seats[1].after
}

test "a loss that was waived isn't refunded" {
  var season = season_of([
    duel("m1", "cheat", "ann"),
    played("m2", [won("other", 2000, 2016), lost("ann", 984, 968), lost("bo", 1000, 984)]),
  ])

  first = season.annul(ban_on(["m1"]), steep)
  expect points_of(first) == "ann 8, other 8, bo 0" and first.adjustments[2].waived == 8
  second = season.annul(Ban { cheaters: ["other"], matches: ["m2"] }, steep)
  expect points_of(second) == "ann 24, bo 16"
  expect season.standings["ann"].rating == 1000 and season.standings["bo"].rating == 1000
}

// Ann and Sam both lose to the cheater. Sam's refund is so large that Ann comes out behind in a
// replay of any match in which they're on one team.
fn two_victims() -> List<Match> {
  [duel("m1", "cheat", "ann"), played("m2", [won("cheat", 1016, 1056), lost("sam", 1000, 960)])]
}

test "a victim of two cheaters gets both losses back, though part of a replay was waived" {
  together = played("m3", [won("other", 2000, 2016), lost("ann", 984, 968), lost("sam", 960, 944)])
  var season = season_of(two_victims() + [together])
  first = adjustment_for("ann", season.annul(season.ban_all_matches(["cheat"]), steep))
  expect (first.points, first.waived) == (0, 12)
  _ = season.annul(season.ban_all_matches(["other"]), steep)
  expect season.standings["ann"].rating == 1000
}

test "a victim earns the reward that two refunds add up to, though a later loss was waived" {
  before = season_of(
    two_victims() + [
      played("m3", [won("other", 1000, 1016), lost("ann", 984, 968)]),
      played("m4", [won("ann", 968, 1000), lost("bo", 1000, 968)]),
      played("m5", [won("cy", 2000, 2016), lost("ann", 1000, 984), lost("sam", 960, 944)]),
    ]
  )

  at_once = before.plan(before.ban_all_matches(["cheat", "other"]), steep)
  expect adjustment_for("ann", at_once).rewards_earned == ["banner"]
  var season = copy before
  first = adjustment_for("ann", season.annul(season.ban_all_matches(["cheat"]), steep))
  expect first.waived > 0 and first.rewards_earned.is_empty()
  second = adjustment_for("ann", season.annul(season.ban_all_matches(["other"]), steep))
  expect second.rewards_earned == ["banner"] and second.after.peak == 1016
}

test "a removed cheater gets nothing for losing to another" {
  var season = season_of([duel("m1", "cheat", "ann"), duel("m2", "other", "cheat")])
  _ = season.annul(ban_on(["m1"]), steep)
  expect points_of(season.annul(season.ban_all_matches(["other"]), steep)) == ""
}

test "a partner gives back a gain that a waiver let them keep" {
  season = after_other_is_banned([shared_win()], Policy { max_hops: 2, teammates: :undo_both })
  expect season.standings["pal"].rating == 1016
  repair = season.plan(ban_on(["m1"]), steep)
  expect points_of(repair) == "pal -16"
  expect repair.adjustments[0].demotions == ["Gold"]
  expect repair.adjustments[0].rewards_revoked == ["banner"]
}

test "a partner whose gain is already gone isn't a partner again, and keeps the reward" {
  var season = after_other_is_banned([shared_win(), duel("m2", "cheat", "pal")], Policy {
    max_hops: 0,
    teammates: :undo_both,
    deduct_from_innocents: true,
  })

  pal = adjustment_for("pal", season.annul(ban_on(["m1", "m2"]), steep))
  expect (pal.is_partner, pal.points, pal.after.peak) == (false, 16, 1016)
}

test "today's policy says whether a partner gives a gain back" {
  first = season_of([shared_win()], Policy { max_hops: 2, partners: :undo_neither })
  treatment = each(Treatment.all)
  var season = season_of([shared_win()], Policy { max_hops: 2, partners: treatment })
  season.restore(first.plan(ban_on(["m1"]), steep))
  expect points_of(season.annul(ban_on(["m1"]), steep))
    == if treatment is :take_back_gain | :undo_both { "pal -16" } else { "" }
}

test "a season remembers a partner's gain, and whether taking it was replayed" {
  var at_once = season_of([shared_win()]), in_turn = after_other_is_banned([shared_win()])
  _ = at_once.annul(ban_on(["m1"]), steep)
  in_turn.restore(in_turn.plan(ban_on(["m1"]), steep))
  expect at_once.taken.get("pal", "m1") == TakenGain { points: 16, replayed: 16 }
  expect in_turn.taken.get("pal", "m1") == TakenGain { points: 16, replayed: 0 }
}

test "a partner who is removed gives nothing back" {
  var season = after_other_is_banned([shared_win(), duel("m2", "pal", "bo")])
  expect points_of(season.plan(Ban { cheaters: ["cheat", "pal"], matches: ["m1"] }, steep)) == ""
  _ = season.annul(Ban { cheaters: ["pal"], matches: ["m2"] }, steep)
  expect points_of(season.plan(ban_on(["m1"]), steep)) == ""
}

const three_points = Policy { max_hops: 0, min_points: 3 }

// Solo's points change by `gain` on the cheater's team, and Ann's don't change.
fn beside_cheat(gain: Int, start: Int = 1000) -> Match {
  played("m", [won("cheat", 1000, 1016), won("solo", start, start + gain), lost("ann", 1000, 1000)])
}

test "an adjustment of fewer than min_points is left out, up or down" {
  policy = Policy { ..three_points, max_hops: 1, deduct_from_innocents: true }
  season = season_of([duel("m1", "cheat", "ann"), duel("m2", "ann", "bo")], policy)
  listed = [3, 2, 1, -1, -2, -3].map(points => {
    // In the replay, Bo gets `points` more and Ann gets the same.
    points_of(season.plan(ban_on(["m1"]), seats => [
      0,
      if seats[0].before > 1000 { points } else { 0 },
    ]))
  })

  expect listed == ["ann 16, bo 3", "ann 16", "ann 16", "ann 16", "ann 16", "ann 16, bo -3"]
}

test "a tiny refund stays, and a tiny gain that's taken from a teammate is left out" {
  policy = Policy { ..three_points, teammates: :undo_both, deduct_from_innocents: true }
  listed = [-3, -2, -1, 1, 2, 3].map(gain => {
    points_of(season_of([beside_cheat(gain)], policy).plan(ban_on(["m"]), steep))
  })

  expect listed == ["solo 3", "solo 2", "solo 1", "", "", "solo -3"]
}

test "min_points goes by the adjustment after its waiver" {
  (min_points, expected) = each((0, "solo 0"), (1, ""))
  policy = Policy { max_hops: 0, teammates: :undo_both, min_points }
  expect points_of(season_of([beside_cheat(9)], policy).plan(ban_on(["m"]), steep)) == expected
}

test "a tiny adjustment stays if it promotes or demotes" {
  policy = Policy { ..three_points, teammates: :undo_both, deduct_from_innocents: true }
  (gain, start, expected) = each((-1, 990, "solo 1"), (1, 989, "solo -1"))
  season = season_of([beside_cheat(gain, start)], policy)
  expect points_of(season.plan(ban_on(["m"]), steep)) == expected
}

test "a ban that lists nobody is numbered, and holds nothing over" {
  policy = Policy { ..three_points, teammates: :undo_both, deduct_from_innocents: true }
  before = season_of([beside_cheat(2)], policy)
  var season = copy before
  repair = season.annul(ban_on(["m"]), steep)
  expect (repair.number, repair.annulled, points_of(repair)) == (1, ["m"], "")
  expect season.standings == before.standings and season.history == before.history

  var lowered = season_of([beside_cheat(2)], Policy { ..policy, min_points: 0 })
  lowered.restore(repair)
  expect lowered.plan(ban_on(["m"]), steep).is_empty()
}

test "whoever lost to a cheater gets the points back, whatever min_points is" {
  policy = Policy { max_hops: 0, min_points: each(3, Int.max_value()) }
  season = season_of([played("m", [won("cheat", 1000, 1001), lost("ann", 1000, 999)])], policy)
  expect points_of(season.plan(ban_on(["m"]), steep)) == "ann 1"
}

// If she were left out, the second ban would refund 4 of the 6 points that she lost.
test "a refund stays though the replay cancels it, since a later ban builds on it" {
  history = [
    played("m1", [won("cheat", 1000, 1002), lost("ann", 1000, 998)]),
    played("m2", [won("other", 1000, 1004), lost("ann", 998, 994)]),
  ]

  var season = season_of(history, Policy { max_hops: 1, min_points: 3 })
  expect points_of(season.annul(ban_on(["m1"]), doubly_steep)) == "ann 0"
  expect points_of(season.annul(season.ban_all_matches(["other"]), doubly_steep)) == "ann 6"
}

fn doubly_steep(seats: [Seat]) -> List<Points> { steep(seats).map(points => Points(2 * points)) }

test "a cheater's teammate is refunded, whether or not the winner is a known cheater" {
  history = [
    duel("m0", "other", "bo"),
    played("m", [won("other", 1016, 1018), lost("cheat", 1000, 998), lost("solo", 1000, 998)]),
  ]

  var season = season_of(history, three_points)
  expect points_of(season.plan(ban_on(["m"]), steep)) == "solo 2"
  expect points_of(season.plan(Ban { cheaters: ["cheat", "other"], matches: ["m"] }, steep))
    == "solo 2"
  _ = season.annul(Ban { cheaters: ["other"], matches: ["m0"] }, steep)
  expect points_of(season.plan(ban_on(["m"]), steep)) == "solo 2"
}
