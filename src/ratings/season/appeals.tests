import ../adjustments { Adjustment, Standing }
import ../matches { Match }
import ../policy { Policy }
import ../repairs { Repair }
import ../replay { Entry }
import ../samples { duel, lost, played, points_of, season_of, steep, won }
import ../season { BanError, Misfit, Season }

fn ban(edit season: Season, cheaters: [Text]) -> Text {
  points_of(season.annul(season.ban_all_matches(cheaters), steep))
}

// The season once the cheaters are banned together, for all of their matches.
fn after_ban(
  history: [Match],
  cheaters: [Text],
  policy: Policy = Policy { max_hops: 0 },
) -> Season {
  var season = season_of(history, policy)
  _ = ban(edit season, cheaters)
  season
}

// Pal goes from `before` to `after` in the cheater's party.
fn win_with(id: Str, cheater: Str, before: Int = 1000, after: Int = 1016) -> Match {
  played(id, [won(cheater, 1000, 1016, "p"), won("pal", before, after, "p"), lost("ann", 900, 884)])
}

test "an appeal clears the removed players that it names, each once and in that order" {
  var season = after_ban([duel("m1", "vex", "ann"), duel("m2", "zed", "bo")], ["vex", "zed"])
  standings = copy season.standings
  repair = season.appeal(["zed", "ann", "vex", "zed"], steep)
  expect repair.cleared == ["zed", "vex"] and repair.number == 2 and not repair.is_empty()
  expect season.removed.is_empty() and season.annulled == Set.of(["m1", "m2"])
  expect season.standings == standings
}

test "an appeal that clears nobody, or names an unknown player, changes nothing" {
  before = after_ban([win_with("m1", "vex")], ["vex"])
  var season = copy before
  repair = season.appeal(["pal", "ann"], steep)
  expect repair.is_empty() and repair.number == 0
  expect season.appeal([], steep).is_empty()
  expect season.appeal(["vex", "ghost"], steep) fails BanError.unknown_player("ghost")
  expect season == before
}

test "a partner gets back the points, the promotion and the reward" {
  var season = after_ban([win_with("m1", "vex")], ["vex"])
  [pal] = season.appeal(["vex"], steep).adjustments else panic("only the partner changes")
  expect (pal.player, pal.is_partner, pal.points) == ("pal", false, 16)
  expect pal.promotions == ["Gold"] and pal.rewards_earned == ["banner"]
  expect season.standings["pal"] == Standing { rating: 1016, peak: 1016 }
}

test "a gain comes back when the last of its party is cleared, who may be the partner" {
  var season = after_ban([win_with("m1", "vex")], ["vex"])
  _ = ban(edit season, ["pal"])
  (first, last) = each(("vex", "pal"), ("pal", "vex"))
  expect points_of(season.appeal([first], steep)) == ""
  expect points_of(season.appeal([last], steep)) == "pal 16"
}

test "a gain that was taken from an assigned teammate isn't returned" {
  game = played("m1", [won("vex", 1000, 1016), won("sam", 1000, 1016), lost("ann", 1000, 984)])
  season = after_ban([game], ["vex"], Policy {
    max_hops: 0,
    teammates: :undo_both,
    deduct_from_innocents: true,
  })

  expect season.standings["sam"].rating == 1000
  expect points_of(season.plan_appeal(["vex"], steep)) == ""
}

test "a net loss is waived, even if the policy deducts from innocents" {
  history = [win_with("m1", "vex"), duel("m2", "pal", "bo")]
  season = after_ban(history, ["vex"], Policy { max_hops: 1, deduct_from_innocents: true })
  repair = season.plan_appeal(["vex"], seats => seats.map(seat => 2 * (1000 - seat.before)))
  expect points_of(repair) == "pal 0" and repair.adjustments[0].waived == 16
}

test "banning again takes back the returned gain, and refunds nobody" {
  var season = after_ban([win_with("m1", "vex"), duel("m2", "zed", "vex")], ["vex", "zed"])
  expect points_of(season.appeal(["vex"], steep)) == "pal 16, vex 16"
  for _ in 0..2 {
    expect ban(edit season, ["vex"]) == "pal -16"
    expect ban(edit season, ["vex"]) == ""
    expect points_of(season.appeal(["vex"], steep)) == "pal 16"
  }
}

test "appeals in turn can differ from a joint one" {
  var season = after_ban([duel("m1", "zed", "vex")], ["vex", "zed"])
  expect points_of(season.plan_appeal(["vex", "zed"], steep)) == ""
  expect points_of(season.appeal(["vex"], steep)) == "vex 16"
}

test "a cleared player is refunded by a later ban like anyone else" {
  var season = after_ban([duel("m1", "vex", "ann")], ["vex"])
  _ = season.appeal(["vex"], steep)
  season.record(duel("m2", "zed", "vex"))
  expect ban(edit season, ["zed"]) == "vex 16"
}

// Pal earns the crown at 1,032. The ban's formula leaves m2 as it is, but the appeal's takes 8
// points off it. So getting the 16 back only leads to 1,024.
fn crowned_then_banned() -> Season {
  history = [win_with("m1", "vex"), played("m2", [won("pal", 1016, 1032), lost("bo", 1000, 984)])]
  var season = season_of(history, Policy { max_hops: 1 })
  _ = season.annul(season.ban_all_matches(["vex"]), seats => seats.map(_ => 0))
  season
}

test "the last gain to come back brings the highest peak with it" {
  var season = crowned_then_banned()
  pal = season.appeal(["vex"], steep).adjustments[0]
  expect pal.after == Standing { rating: 1024, peak: 1032 } and pal.rewards_earned == ["crown"]
  expect ban(edit season, ["vex"]) == "pal -8" and season.standings["pal"].peak == 1024
  expect season.appeal(["vex"], steep).adjustments[0].after == pal.after
}

test "the highest peak doesn't come back while another gain is still taken" {
  var season = crowned_then_banned()
  season.record(win_with("m3", "zed", 1016, 1017))
  _ = ban(edit season, ["zed"])
  expect season.appeal(["vex"], steep).adjustments[0].after.peak == 1024
  expect season.appeal(["zed"], steep).adjustments[0].after.peak == 1032
}

test "a loss that comes back doesn't bring the highest peak" {
  var season = crowned_then_banned()
  season.record(played("m3", [
    won("zed", 0, 0),
    lost("kit", 0, 0, "p"),
    lost("pal", 1016, 1015, "p"),
  ]))
  _ = ban(edit season, ["zed", "kit"])
  expect season.appeal(["kit"], steep).adjustments[0].after == Standing { rating: 1016, peak: 1016 }
}

test "a reward that came back outlasts a ban for a later gain" {
  var season = crowned_then_banned()
  _ = season.appeal(["vex"], steep)
  season.record(win_with("m3", "zed", 1024, 1040))
  expect ban(edit season, ["zed"]) == "pal -16, ann 16"
  expect season.standings["pal"] == Standing { rating: 1024, peak: 1032 }
}

// Vex was banned and cleared after m1, so the next ban retakes Pal's 16 points from it.
fn cleared_before(later: [Match], max_hops: Size = 1) -> Season {
  var season = after_ban([win_with("m1", "vex")], ["vex"], Policy { max_hops })
  _ = season.appeal(["vex"], steep)
  for game in later { season.record(game) }
  season
}

fn entries_of(repair: Repair) -> Text {
  repair.adjustments
    .map(each => {
      "{each.player}: " + each.entries.map(entry => "{entry.match_id} {entry.points}").join(", ")
    })
    .join("; ")
}

fn ban_vex_again(season: Season) -> Repair { season.plan(season.ban_all_matches(["vex"]), steep) }

test "a retaken gain is replayed unless max_hops is 0, and changes nobody else" {
  later = [duel("m2", "pal", "bo"), duel("m3", "bo", "cy"), duel("m4", "cy", "pal")]
  expect entries_of(ban_vex_again(cleared_before(later, 0))) == "pal: m1 -16"
  expect entries_of(ban_vex_again(cleared_before(later, each(1, 99)))) == "pal: m1 -16, m2 8, m4 4"
}

test "a retaken gain's correction stops at 0" {
  season = cleared_before([duel("m2", "pal", "bo"), duel("m3", "pal", "bo")])
  repair = season.plan(
    season.ban_all_matches(["vex"]),
    seats => seats.map(seat => 3 * (1000 - seat.before)),
  )
  expect entries_of(repair) == "pal: m1 -16, m2 16"
  expect repair.adjustments[0].after == season.standings["pal"]
}

test "a match has no entry where a retaken gain's replay and the rest's cancel out" {
  var season = cleared_before([duel("m2", "vex", "pal"), duel("m3", "pal", "bo")])
  repair = season.annul(season.ban_all_matches(["vex"]), steep)
  expect entries_of(repair) == "pal: m1 -16, m2 16; bo: m3 8"
}

test "a gain's return is replayed through matches that came after it was retaken" {
  var season = cleared_before([])
  season.restore(ban_vex_again(season))
  season.record(duel("m2", "pal", "bo"))
  expect entries_of(season.plan_appeal(["vex"], steep)) == "pal: m1 16, m2 -8"
}

test "a gain that was first taken from an already annulled match isn't replayed when it's retaken" {
  first = played("m1", win_with("m1", "vex").seats + [lost("zed", 900, 884)])
  var season = after_ban([first, duel("m2", "pal", "bo")], ["zed"], Policy { max_hops: 1 })
  for _ in 0..2 {
    expect entries_of(season.annul(season.ban_all_matches(["vex"]), steep)) == "pal: m1 -16"
    expect entries_of(season.appeal(["vex"], steep)) == "pal: m1 16"
  }
}

// Clearing Vex returns Pal's gain from m1, and the loss that both of them had to Zed in m2.
fn two_returns() -> List<Match> {
  [
    win_with("m1", "vex"),
    played("m2", [
      won("zed", 1000, 1016),
      lost("vex", 1016, 1000, "p"),
      lost("pal", 1016, 1000, "p"),
      lost("sam", 1000, 984),
    ]),
    duel("m3", "pal", "bo"),
  ]
}

test "a saved appeal can be restored once, whatever the policy is now" {
  planned_under = Policy { max_hops: 1, opponents: :undo_both, partners: :take_back_gain }
  var season = season_of(two_returns(), planned_under)
  ledger = [
    season.annul(season.ban_all_matches(["vex", "zed"]), steep),
    season.appeal(["vex"], steep),
  ]

  var restored = season_of(two_returns(), Policy { max_hops: 0, opponents: :undo_neither })
  for repair in ledger { restored.restore(repair) }
  expect points_of(ledger[1]) == "pal 16, vex 16"
  expect restored.standings == season.standings and restored.history == season.history
  expect restored.removed == Set.of(["zed"])
  expect restored.restore(ledger[1]) fails Misfit { number: 2 }
}

// An adjustment that adds up, and leaves the player's peak as it is.
fn forged(season: Season, player: Str, entries: [Entry]) -> Adjustment {
  (before, points) = (season.standings[player], entries.sum(entry => entry.points))
  Adjustment {
    player,
    is_partner: false,
    points,
    waived: 0,
    before,
    after: Standing { ..before, rating: before.rating + points },
    promotions: [],
    demotions: [],
    rewards_earned: [],
    rewards_revoked: [],
    because: Set.of(entries.map(entry => entry.source)).keys(),
    entries: copy entries,
  }
}

const gain = Entry { match_id: "m1", points: 16, role: :partner, source: "m1" }
const loss = Entry { match_id: "m2", points: 16, role: :opponent, source: "m2" }
const replayed = Entry { match_id: "m3", points: -8, source: "m1" }

test "a saved appeal is refused if it does more than clear removed players and give" {
  before = after_ban(two_returns(), ["vex", "zed"])
  var season = copy before, repair = before.plan_appeal(["vex"], steep)
  match each(0..13) {
    0 => repair.cleared.push(each("ann", "ghost"))
    1 => repair.cleared = []
    2 => repair.removed = [each("vex", "bo")]
    3 => repair.annulled = ["m3"]
    4 => repair.already_annulled = ["m1"]
    5 => repair.number = each(0, 1, 3)
    6 => repair.matches_played = 2
    7 => repair.adjustments += repair.adjustments
    8 => repair.adjustments[0].is_partner = true
    9 => repair.adjustments[0].after.peak = repair.adjustments[0].before.peak - 1
    10 => repair.adjustments[0].rewards_revoked = ["banner"]
    11 => repair.adjustments[0].before.peak -= 1
    else => repair.adjustments = [forged(before, "pal", [gain, Entry { ..replayed, points: -17 }])]
  }

  expect season.restore(repair) fails Misfit { .. }
  expect season == before
}

test "a saved appeal is refused unless each player gets back exactly a gain or a loss" {
  var season =
    after_ban(two_returns(), ["vex", "zed"], Policy { max_hops: 0, opponents: :undo_neither })
  planned = season.plan_appeal(["vex"], steep)
  adjustment = match each(0..11) {
    0 => forged(season, "pal", [Entry { ..each(gain, loss), points: each(0, 15, 17) }])
    1 => forged(season, "pal", [Entry { ..each(gain, loss), role: each(none, some(:teammate)) }])
    2 => forged(season, "pal", [Entry { ..gain, source: "m2" }])
    3 => forged(season, "pal", [gain, gain])
    4 => forged(season, "pal", [gain, Entry { ..replayed, role: :partner }])
    5 => forged(season, "pal", [gain, Entry { ..replayed, source: "m3" }])
    6 => forged(season, each("pal", "bo"), [Entry { ..replayed, points: 8 }])
    7 => forged(season, each("sam", "zed"), [loss])
    8 => forged(season, "vex", [gain])
    9 => forged(season, "ann", [Entry { ..gain, role: :opponent }])
    else => {
      // This is accepted, and then none of it is due again.
      season.restore(Repair {
        ..planned,
        adjustments: [forged(season, "pal", [gain, loss, replayed])],
      })

      var again = season.plan(season.ban_all_matches(["vex"]), steep)
      again.adjustments = []
      season.restore(again)
      forged(season, "pal", [each(gain, loss)])
    }
  }

  repair = Repair { ..season.plan_appeal(["vex"], steep), adjustments: [adjustment] }
  expect season.restore(repair) fails Misfit { .. }
}

test "a saved ban can replay a retaken gain, but only for its partner and never to a gain" {
  var season = cleared_before([duel("m2", "cy", "di"), duel("m3", "pal", "bo")])
  var repair = ban_vex_again(season)
  (retaken, replay) = (Entry { ..gain, points: -16 }, Entry { ..replayed, points: 8 })
  expect repair.adjustments[0].entries == [retaken, replay]
  edit pal = repair.adjustments[0]
  match each(0..7) {
    0 => pal.entries[1].role = :partner
    1 => pal.entries[1].source = "m2"
    2 => pal.after.peak = pal.before.peak + 1
    3 => pal = Adjustment {
      ..forged(season, "pal", [retaken, Entry { ..replay, points: 17 }]),
      is_partner: true,
    }
    4 => pal = forged(season, each("pal", "bo"), [Entry { ..replay, points: -8 }])
    5 => repair.already_annulled = []
    else => repair.replays_retakes = none
  }

  expect season.restore(repair) fails Misfit { .. }
}
