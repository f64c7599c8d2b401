import ./adjustments { Rules, Standing }
import ./matches { Match }
import ./policy { Policy }
import ./repairs { Repair }
import ./samples { duel, ladder, lost, played, steep, won }
import ./season { BanError, Season }

fn ban(edit season: Season, cheaters: [Text]) -> Text {
  points_of(season.annul(season.ban_all_matches(cheaters), steep))
}

// The season once the cheaters are banned together, for all of their matches.
fn after_ban(
  history: [Match],
  cheaters: [Text],
  policy: Policy = Policy { max_hops: 0 },
) -> Season {
  var season = Season.new(Rules { tiers: ladder(), policy })
  for game in history { season.record(game) }
  _ = ban(edit season, cheaters)
  season
}

fn points_of(repair: Repair) -> Text {
  repair.adjustments.map(each => "{each.player} {each.points}").join(", ")
}

// Pal goes from `before` to `after` in the cheater's party.
fn win_with(id: Str, cheater: Str, before: Int = 1000, after: Int = 1016) -> Match {
  played(id, [won(cheater, 1000, 1016, "p"), won("pal", before, after, "p"), lost("ann", 900, 884)])
}

test "an appeal clears the removed players that it names, each once and in that order" {
  var season = after_ban([duel("m1", "vex", "ann"), duel("m2", "zed", "bo")], ["vex", "zed"])
  standings = copy season.standings
  repair = season.appeal(["zed", "ann", "vex", "zed"], steep)
  expect repair.cleared == ["zed", "vex"] and repair.number == 2 and not repair.is_empty()
  expect season.removed.is_empty() and season.annulled == Set.of(["m1", "m2"])
  expect season.standings == standings
}

test "an appeal that clears nobody, or names an unknown player, changes nothing" {
  before = after_ban([win_with("m1", "vex")], ["vex"])
  var season = copy before
  repair = season.appeal(["pal", "ann"], steep)
  expect repair.is_empty() and repair.number == 0
  expect season.appeal([], steep).is_empty()
  expect season.appeal(["vex", "ghost"], steep) fails BanError.unknown_player("ghost")
  expect season == before
}

test "a partner gets back the points, the promotion and the reward" {
  var season = after_ban([win_with("m1", "vex")], ["vex"])
  [pal] = season.appeal(["vex"], steep).adjustments else panic("only the partner changes")
  expect (pal.player, pal.is_partner, pal.points) == ("pal", false, 16)
  expect pal.promotions == ["Gold"] and pal.rewards_earned == ["banner"]
  expect season.standings["pal"] == Standing { rating: 1016, peak: 1016 }
}

test "a gain comes back when the last of its party is cleared, who may be the partner" {
  var season = after_ban([win_with("m1", "vex")], ["vex"])
  _ = ban(edit season, ["pal"])
  (first, last) = each(("vex", "pal"), ("pal", "vex"))
  expect points_of(season.appeal([first], steep)) == ""
  expect points_of(season.appeal([last], steep)) == "pal 16"
}

test "a gain that was taken from an assigned teammate isn't returned" {
  game = played("m1", [won("vex", 1000, 1016), won("sam", 1000, 1016), lost("ann", 1000, 984)])
  season = after_ban([game], ["vex"], Policy {
    max_hops: 0,
    teammates: :undo_both,
    deduct_from_innocents: true,
  })

  expect season.standings["sam"].rating == 1000
  expect points_of(season.plan_appeal(["vex"], steep)) == ""
}

test "a net loss is waived, even if the policy deducts from innocents" {
  history = [win_with("m1", "vex"), duel("m2", "pal", "bo")]
  season = after_ban(history, ["vex"], Policy { max_hops: 1, deduct_from_innocents: true })
  repair = season.plan_appeal(["vex"], seats => seats.map(seat => 2 * (1000 - seat.before)))
  expect points_of(repair) == "pal 0" and repair.adjustments[0].waived == 16
}

test "banning again takes back the returned gain, and refunds nobody" {
  var season = after_ban([win_with("m1", "vex"), duel("m2", "zed", "vex")], ["vex", "zed"])
  expect points_of(season.appeal(["vex"], steep)) == "pal 16, vex 16"
  for _ in 0..2 {
    expect ban(edit season, ["vex"]) == "pal -16"
    expect ban(edit season, ["vex"]) == ""
    expect points_of(season.appeal(["vex"], steep)) == "pal 16"
  }
}

test "appeals in turn can differ from a joint one" {
  var season = after_ban([duel("m1", "zed", "vex")], ["vex", "zed"])
  expect points_of(season.plan_appeal(["vex", "zed"], steep)) == ""
  expect points_of(season.appeal(["vex"], steep)) == "vex 16"
}

test "a cleared player is refunded by a later ban like anyone else" {
  var season = after_ban([duel("m1", "vex", "ann")], ["vex"])
  _ = season.appeal(["vex"], steep)
  season.record(duel("m2", "zed", "vex"))
  expect ban(edit season, ["zed"]) == "vex 16"
}
