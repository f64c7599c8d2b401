import ../samples { duel, lost, played, season_of, steep, won }

// The player's peak is 1,020, and the ban's entries leave their highest credited rating at `now`.
fn new_peak(now: Int, is_partner: Bool, may_earn: Bool = true) -> Int {
  peak_after_ban(1020, Recount { was: 1020, now }, is_partner, may_earn)
}

test "a ban can raise anyone's peak, but only lowers a partner's" {
  corrected = [1000, 1009, 1010, 1020, 1030]
  expect corrected.map(now => new_peak(now, is_partner: false)) == [1020, 1020, 1020, 1020, 1030]
  expect corrected.map(now => new_peak(now, is_partner: true)) == [1000, 1009, 1010, 1020, 1030]
}

test "someone who only gives gains back gets no higher peak" {
  expect new_peak(1030, is_partner: true, may_earn: false) == 1020
  expect new_peak(1009, is_partner: true, may_earn: false) == 1009
}

test "a refund doesn't raise a peak from before the loss" {
  season = season_of([played("m", [won("cheat", 1000, 1016), lost("ann", 1009, 993)])])
  expect season.plan(ban_on(["m"]), steep).adjustments[0].after
    == Standing { rating: 1009, peak: 1009 }
}

test "a reward that a repair granted isn't granted again" {
  var season = season_of(
    [
      duel("m1", "cheat", "ann"),
      played("m2", [won("other", 1000, 1016), lost("ann", 984, 980)]),
      played("m3", [won("ann", 980, 1000), lost("bo", 1000, 980)]),
    ],
    Policy { max_hops: 0 },
  )

  expect season.annul(ban_on(["m1"]), steep).adjustments[0].rewards_earned == ["banner"]
  [ann] =
    season.annul(season.ban_all_matches(["other"]), steep).adjustments else panic("one victim")
  expect ann.points == 4 and ann.rewards_earned.is_empty()
}

test "a partner loses a peak that came between matches, if their gain led to it" {
  season = season_of(
    [
      played("m1", [
        won("cheat", 1000, 1005, "p"),
        won("pal", 1000, 1005, "p"),
        lost("ann", 1000, 995),
      ]),
      played("m2", [won("bo", 1000, 1016), lost("pal", 1012, 996)]),
    ],
    Policy { max_hops: 0 },
  )

  pal = season.plan(ban_on(["m1"]), steep).adjustments[0]
  expect pal.after == Standing { rating: 991, peak: 1007 }
  expect pal.rewards_revoked == ["banner"]
}

test "a partner keeps a reward that owes nothing to the cheater that they queued with" {
  var season = season_of(
    [
      duel("m1", "cheat", "ann"),
      played("m2", [won("pal", 1000, 1012), lost("bo", 1000, 988)]),
      played("m3", [won("pal", 1012, 1032), won("ann", 984, 1004), lost("cy", 1000, 980)]),
      duel("m4", "cheat", "di"),
      played("m5", [won("di", 984, 1000), lost("pal", 1032, 900)]),
      played("m6", [won("other", 900, 905, "p"), won("pal", 900, 905, "p"), lost("ed", 900, 895)]),
    ],
    Policy { max_hops: 1, deduct_from_innocents: each(false, true) },
  )

  // Without the first cheater, Pal would have peaked at 1,024. But Pal was innocent then.
  _ = season.annul(season.ban_all_matches(["cheat"]), steep)
  pal = season.annul(season.ban_all_matches(["other"]), steep).adjustments[0]
  expect (pal.player, pal.is_partner, pal.points) == ("pal", true, -5)
  expect pal.rewards_revoked.is_empty() and pal.after.peak == 1032
}

// Pal earns the crown at 1,032 beside Ann. With Ann's refund, that win would have been 8 smaller.
fn crowned_beside_a_victim() -> List<Match> {
  [
    duel("m1", "cheat", "ann"),
    played("m2", [won("pal", 1012, 1032), won("ann", 984, 1004), lost("cy", 1000, 980)]),
  ]
}

test "a partner keeps a reward from before they queued with the cheater" {
  after = each(1016, 1048)
  queued = played("m3", [won("cheat", 0, 0, "p"), won("pal", 1032, after, "p"), lost("ed", 0, 0)])
  season = season_of(crowned_beside_a_victim() + [queued], Policy { max_hops: 1 })
  pal = adjustment_for("pal", season.plan(ban_on(["m1", "m3"]), steep))
  expect pal.is_partner and pal.rewards_revoked.is_empty() and pal.after.peak == 1032
}

test "a partner keeps a reward that an earlier repair spared, when a later peak is taken back" {
  var season =
    season_of(crowned_beside_a_victim(), Policy { max_hops: 1, deduct_from_innocents: true })
  _ = season.annul(ban_on(["m1"]), steep)
  season.record(played("m3", [
    won("other", 0, 0, "p"),
    won("pal", 1024, 1040, "p"),
    lost("ed", 0, 0),
  ]))
  pal = adjustment_for("pal", season.annul(season.ban_all_matches(["other"]), steep))
  expect pal.points == -16 and pal.rewards_revoked.is_empty() and pal.after.peak == 1032
}

test "giving a gain back earns no reward, even if an older repair left the peak too low" {
  var season = season_of(
    [
      played("m0", [won("other", 1000, 1016, "q"), won("pal", 1030, 1031, "q"), lost("bo", 0, 0)]),
      shared_win(),
    ],
    Policy { max_hops: 0 },
  )

  var older = season.plan(season.ban_all_matches(["other"]), steep)
  older.adjustments[0].after.peak = 1029
  season.restore(older)
  pal = adjustment_for("pal", season.annul(ban_on(["m1"]), steep))
  expect (pal.points, pal.after.peak) == (-16, 1029) and pal.rewards_earned.is_empty()
}

// Pal earns the crown at 1,032. The ban's formula leaves m2 as it is, but the appeal's takes 8
// points off it. So getting the 16 back only leads to 1,024.
fn crowned_then_banned() -> Season {
  history = [win_with("m1", "vex"), played("m2", [won("pal", 1016, 1032), lost("bo", 1000, 984)])]
  var season = season_of(history, Policy { max_hops: 1 })
  _ = season.annul(season.ban_all_matches(["vex"]), seats => seats.map(_ => 0))
  season
}

test "the last gain to come back brings the highest peak with it" {
  var season = crowned_then_banned()
  pal = season.appeal(["vex"], steep).adjustments[0]
  expect pal.after == Standing { rating: 1024, peak: 1032 } and pal.rewards_earned == ["crown"]
  expect ban_all(edit season, ["vex"]) == "pal -8" and season.standings["pal"].peak == 1024
  expect season.appeal(["vex"], steep).adjustments[0].after == pal.after
}

test "the highest peak doesn't come back while another gain is still taken" {
  var season = crowned_then_banned()
  season.record(win_with("m3", "zed", 1016, 1017))
  _ = ban_all(edit season, ["zed"])
  expect season.appeal(["vex"], steep).adjustments[0].after.peak == 1024
  expect season.appeal(["zed"], steep).adjustments[0].after.peak == 1032
}

test "a loss that comes back doesn't bring the highest peak" {
  var season = crowned_then_banned()
  season.record(played("m3", [
    won("zed", 0, 0),
    lost("kit", 0, 0, "p"),
    lost("pal", 1016, 1015, "p"),
  ]))
  _ = ban_all(edit season, ["zed", "kit"])
  expect season.appeal(["kit"], steep).adjustments[0].after == Standing { rating: 1016, peak: 1016 }
}

test "a reward that came back outlasts a ban for a later gain" {
  var season = crowned_then_banned()
  _ = season.appeal(["vex"], steep)
  season.record(win_with("m3", "zed", 1024, 1040))
  expect ban_all(edit season, ["zed"]) == "pal -16, ann 16"
  expect season.standings["pal"] == Standing { rating: 1024, peak: 1032 }
}
