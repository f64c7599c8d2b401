// The helpers that the tests in season/ share, and then the tests of recording a match.
import ./samples { duel, lost, played, points_of, season_of, steep, won }

fn ban_on(matches: [Text]) -> Ban { Ban { cheaters: ["cheat"], matches: copy matches } }

fn adjustment_for(player: Str, repair: Repair) -> Adjustment {
  repair.adjustments.first_where(each => each.player == player) else panic("they're adjusted")
}

// Pal queued with the cheater, and won beside another one, who is banned first.
fn shared_win() -> Match {
  played("m1", [
    won("other", 1000, 1016),
    won("cheat", 1000, 1016, "p"),
    won("pal", 1000, 1016, "p"),
    won("solo", 1000, 1016),
    lost("ann", 1000, 984),
  ])
}

fn after_other_is_banned(history: [Match], policy: Policy = Policy { max_hops: 2 }) -> Season {
  var season = season_of(history, policy)
  _ = season.annul(season.ban_all_matches(["other"]), steep)
  season
}

fn ban_all(edit season: Season, cheaters: [Text]) -> Text {
  points_of(season.annul(season.ban_all_matches(cheaters), steep))
}

// The season once the cheaters are banned together, for all of their matches.
fn after_ban(
  history: [Match],
  cheaters: [Text],
  policy: Policy = Policy { max_hops: 0 },
) -> Season {
  var season = season_of(history, policy)
  _ = ban_all(edit season, cheaters)
  season
}

// Pal goes from `before` to `after` in the cheater's party.
fn win_with(id: Str, cheater: Str, before: Int = 1000, after: Int = 1016) -> Match {
  played(id, [won(cheater, 1000, 1016, "p"), won("pal", before, after, "p"), lost("ann", 900, 884)])
}

// Vex was banned and cleared after m1, so the next ban retakes Pal's 16 points from it.
fn cleared_before(later: [Match], max_hops: Size = 1) -> Season {
  var season = after_ban([win_with("m1", "vex")], ["vex"], Policy { max_hops })
  _ = season.appeal(["vex"], steep)
  for game in later { season.record(game) }
  season
}

fn ban_vex_again(season: Season) -> Repair { season.plan(season.ban_all_matches(["vex"]), steep) }

test "a match that's refused changes nothing" {
  before = season_of([duel("a", "bo", "ann")])
  var season = copy before
  expect season.record(duel("a", "cy", "di")) fails RecordError.recorded_twice("a")
  expect season.record(duel("b", "cy", "cy")) fails RecordError.flawed(:seated_twice("cy"))
  expect season == before
}

// Two bans take Ann from 968 to 984, and then to 1,000.
fn twice_refunded() -> Season {
  history = [duel("m1", "cheat", "ann"), played("m2", [won("other", 0, 0), lost("ann", 984, 968)])]
  var season = season_of(history, Policy { max_hops: 0 })
  for cheater in ["cheat", "other"] { _ = season.annul(season.ban_all_matches([cheater]), steep) }
  season
}

fn ann_plays_at(id: Str, rating: Int) -> Match {
  played(id, [won("bo", 0, 0), lost("ann", rating, rating)])
}

test "a seat is late if it starts at the rating from before any repair since the last match" {
  var season = twice_refunded()
  season.record(ann_plays_at("m3", each(968, 984)))
  season.record(ann_plays_at("m4", each(968, 984)))
  expect season.late_seats == [LateSeat { player: "ann", match_id: "m3" }]
}

test "a seat isn't late at the repaired rating or after decay, and nor is the next one" {
  var season = twice_refunded()
  season.record(ann_plays_at("m3", each(1000, 967)))
  season.record(ann_plays_at("m4", 968))
  expect season.late_seats.is_empty()
}

test "a seat isn't late if the repairs cancel out" {
  var season = season_of([shared_win()])
  _ = season.annul(ban_on(["m1"]), steep)
  _ = season.appeal(["cheat"], steep)
  season.record(played("m2", [won("pal", 1016, 1032), lost("bo", 1000, 984)]))
  expect season.late_seats.is_empty()
}
