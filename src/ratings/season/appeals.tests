import ../samples { duel, lost, played, points_of, steep, won }

test "an appeal clears the removed players that it names, each once and in that order" {
  var season = after_ban([duel("m1", "vex", "ann"), duel("m2", "zed", "bo")], ["vex", "zed"])
  standings = copy season.standings
  repair = season.appeal(["zed", "ann", "vex", "zed"], steep)
  expect repair.cleared == ["zed", "vex"] and repair.number == 2 and not repair.is_empty()
  expect season.removed.is_empty() and season.annulled == Set.of(["m1", "m2"])
  expect season.standings == standings
}

test "an appeal that clears nobody, or names an unknown player, changes nothing" {
  before = after_ban([win_with("m1", "vex")], ["vex"])
  var season = copy before
  repair = season.appeal(["pal", "ann"], steep)
  expect repair.is_empty() and repair.number == 0
  expect season.appeal([], steep).is_empty()
  expect season.appeal(["vex", "ghost"], steep) fails BanError.unknown_player("ghost")
  expect season == before
}

test "a partner gets back the points, the promotion and the reward" {
  var season = after_ban([win_with("m1", "vex")], ["vex"])
  [pal] = season.appeal(["vex"], steep).adjustments else panic("only the partner changes")
  expect (pal.player, pal.is_partner, pal.points) == ("pal", false, 16)
  expect pal.promotions == ["Gold"] and pal.rewards_earned == ["banner"]
  expect season.standings["pal"] == Standing { rating: 1016, peak: 1016 }
}

test "a gain comes back when the last of its party is cleared, who may be the partner" {
  var season = after_ban([win_with("m1", "vex")], ["vex"])
  _ = ban_all(edit season, ["pal"])
  (first, last) = each(("vex", "pal"), ("pal", "vex"))
  expect points_of(season.appeal([first], steep)) == ""
  expect points_of(season.appeal([last], steep)) == "pal 16"
}

test "a gain that was taken from an assigned teammate isn't returned" {
  game = played("m1", [won("vex", 1000, 1016), won("sam", 1000, 1016), lost("ann", 1000, 984)])
  season = after_ban([game], ["vex"], Policy {
    max_hops: 0,
    teammates: :undo_both,
    deduct_from_innocents: true,
  })

  expect season.standings["sam"].rating == 1000
  expect points_of(season.plan_appeal(["vex"], steep)) == ""
}

test "a net loss is waived, even if the policy deducts from innocents" {
  history = [win_with("m1", "vex"), duel("m2", "pal", "bo")]
  season = after_ban(history, ["vex"], Policy { max_hops: 1, deduct_from_innocents: true })
  repair = season.plan_appeal(["vex"], seats => seats.map(seat => 2 * (1000 - seat.before)))
  expect points_of(repair) == "pal 0" and repair.adjustments[0].waived == 16
}

test "banning again takes back the returned gain, and refunds nobody" {
  var season = after_ban([win_with("m1", "vex"), duel("m2", "zed", "vex")], ["vex", "zed"])
  expect points_of(season.appeal(["vex"], steep)) == "pal 16, vex 16"
  for _ in 0..2 {
    expect ban_all(edit season, ["vex"]) == "pal -16"
    expect ban_all(edit season, ["vex"]) == ""
    expect points_of(season.appeal(["vex"], steep)) == "pal 16"
  }
}

test "appeals in turn can differ from a joint one" {
  var season = after_ban([duel("m1", "zed", "vex")], ["vex", "zed"])
  expect points_of(season.plan_appeal(["vex", "zed"], steep)) == ""
  expect points_of(season.appeal(["vex"], steep)) == "vex 16"
}

test "a cleared player is refunded by a later ban like anyone else" {
  var season = after_ban([duel("m1", "vex", "ann")], ["vex"])
  _ = season.appeal(["vex"], steep)
  season.record(duel("m2", "zed", "vex"))
  expect ban_all(edit season, ["zed"]) == "vex 16"
}

fn entries_of(repair: Repair) -> Text {
  repair.adjustments
    .map(each => {
      "{each.player}: " + each.entries.map(entry => "{entry.match_id} {entry.points}").join(", ")
    })
    .join("; ")
}

test "a retaken gain is replayed unless max_hops is 0, and changes nobody else" {
  later = [duel("m2", "pal", "bo"), duel("m3", "bo", "cy"), duel("m4", "cy", "pal")]
  expect entries_of(ban_vex_again(cleared_before(later, 0))) == "pal: m1 -16"
  expect entries_of(ban_vex_again(cleared_before(later, each(1, 99)))) == "pal: m1 -16, m2 8, m4 4"
}

test "a retaken gain's correction stops at 0" {
  season = cleared_before([duel("m2", "pal", "bo"), duel("m3", "pal", "bo")])
  repair = season.plan(
    season.ban_all_matches(["vex"]),
    seats => seats.map(seat => 3 * (1000 - seat.before)),
  )
  expect entries_of(repair) == "pal: m1 -16, m2 16"
  expect repair.adjustments[0].after == season.standings["pal"]
}

test "a match has no entry where a retaken gain's replay and the rest's cancel out" {
  var season = cleared_before([duel("m2", "vex", "pal"), duel("m3", "pal", "bo")])
  repair = season.annul(season.ban_all_matches(["vex"]), steep)
  expect entries_of(repair) == "pal: m1 -16, m2 16; bo: m3 8"
}

test "a gain's return is replayed through matches that came after it was retaken" {
  var season = cleared_before([])
  season.restore(ban_vex_again(season))
  season.record(duel("m2", "pal", "bo"))
  expect entries_of(season.plan_appeal(["vex"], steep)) == "pal: m1 16, m2 -8"
}

test "a gain that was first taken from an already annulled match isn't replayed when it's retaken" {
  first = played("m1", win_with("m1", "vex").seats + [lost("zed", 900, 884)])
  var season = after_ban([first, duel("m2", "pal", "bo")], ["zed"], Policy { max_hops: 1 })
  for _ in 0..2 {
    expect entries_of(season.annul(season.ban_all_matches(["vex"]), steep)) == "pal: m1 -16"
    expect entries_of(season.appeal(["vex"], steep)) == "pal: m1 16"
  }
}
