// Compares the library with plain models, on generated seasons.
import json
import random
import ./adjustments { Rules }
import ./elo { Elo }
import ./matches { Match, Points, Seat }
import ./policy { Policy, Treatment }
import ./repairs { Ban, Repair }
import ./samples { ladder }
import ./season { Season }

type Player = ann | bo | cy | di | ed | flo | gus | hal | ida | jo | kit | lee | mo | ned | oz | pia
type Result = home | away | draw

// Whoever is drawn twice keeps the first seat.
data Play { home: [Player; 2], away: [Player; 2], home_is_party: Bool, result: Result }

// The small scale makes a correction carry through several matches.
fn formula(seats: [Seat]) -> List<Points> { elo.points(seats, Elo { k: 32, scale: 40 }) }

type Ratings = Map<Text, Int>

fn starting_ratings() -> Ratings { Map.of(Player.all, player => (copy player.name, 1000)) }

// Returns the match as it goes between players with these ratings.
fn rated(game: Match, ratings: Ratings) -> Match {
  var seats = game.seats.map(seat => Seat { ..seat, before: ratings[seat.player] })
  gains = formula(seats)
  for index, edit seat in seats { seat.after = seat.before + gains[index] }
  Match { id: game.id, seats }
}

// Plays a match at the season's current ratings, without the cheaters that it has removed.
fn play(edit season: Season, drawn: Play) {
  var seats = List<Seat>()
  for index, player in [drawn.home[0], drawn.away[0], drawn.home[1], drawn.away[1]] {
    if season.removed.has(player.name) or seats.any(seat => seat.player == player.name) { continue }
    is_home = index % 2 == 0
    seats.push(Seat {
      player: player.name,
      team: if is_home { "home" } else { "away" },
      party: if is_home and drawn.home_is_party { "party" } else { none },
      place: if drawn.result == (if is_home { Result.away } else { Result.home }) { 2 } else { 1 },
      before: 0,
      after: 0,
    })
  }

  if seats.all(seat => seat.team == seats[0].team) { return }
  var ratings = starting_ratings()
  for player, standing in season.standings { ratings[player] = standing.rating }
  season.record(rated(Match { id: "m{season.history.size}", seats }, ratings))
}

fn has_player(game: Match, player: Str) -> Bool { game.seats.any(seat => seat.player == player) }

type Event = play(Play) | play_two(Play, Play) | ban(Player)

// Calls `check` with each repair, and with the season before and after it.
fn run_season(events: [Event], policy: Policy, check: fn(Season, Repair, Season)) {
  var season = Season.new(Rules { tiers: ladder(), policy })
  for event in events {
    match event {
      :play(drawn) => play(edit season, drawn)
      :play_two(first, second) => {
        play(edit season, first)
        play(edit season, second)
      }
      :ban(cheater) => if season.standings.has(cheater.name) {
        before = copy season
        repair = season.annul(season.ban_all_matches([cheater.name]), formula)
        check(before, repair, season)
      }
    }
  }
}

// With no limit and no mercy, ratings are as if the cheaters had never played.
fn check_full_replay(events: [Event]) {
  policy = Policy {
    max_hops: Int.max_value(),
    opponents: :undo_both,
    teammates: :undo_both,
    partners: :undo_both,
    deduct_from_innocents: true,
  }

  run_season(events, policy, (_, _, season) => {
    var ratings = starting_ratings()
    for game in season.history {
      if season.removed.any(cheater => has_player(game, cheater)) { continue }
      for seat in rated(game, ratings).seats { ratings[seat.player] = seat.after }
    }

    for player, standing in season.standings {
      expect season.removed.has(player) or standing.rating == ratings[player]
    }
  })
}

fn rewards_at(peak: Int) -> Set<Text> {
  Set.of(ladder().filter(tier => peak >= tier.from).filter_map(tier => tier.reward))
}

// Whatever the policy, innocents keep their rewards and nobody is paid twice.
fn check_no_harm(events: [Event], policy: Policy) {
  run_season(events, policy, (before, repair, after) => {
    expect after.plan(
      Ban { cheaters: after.removed.keys(), matches: after.annulled.keys() },
      formula,
    ).is_empty()
    var restored = copy before
    restored.restore(json.decode_strict<Repair>(json.encode(repair)))
    expect restored == after
    for player, was in before.standings {
      now = after.standings[player]
      adjustment = repair.adjustments.first_where(each => each.player == player) else {
        expect now == was
        continue
      }

      expect not after.removed.has(player)
      expect now.rating == was.rating + adjustment.points
      expect adjustment.points == adjustment.entries.sum(entry => entry.points) + adjustment.waived
      expect not adjustment.because.is_empty()
        and adjustment.because.all(id => repair.annulled.has(id))
      expect Set.of(adjustment.rewards_earned)
        == rewards_at(now.peak).difference(rewards_at(was.peak))
      expect Set.of(adjustment.rewards_revoked)
        == rewards_at(was.peak).difference(rewards_at(now.peak))
      expect rewards_at(now.peak).has_all(rewards_at(now.rating))
      expect adjustment.is_partner or adjustment.rewards_revoked.is_empty()
      expect adjustment.is_partner or policy.deduct_from_innocents or adjustment.points >= 0
    }
  })
}

// A player, as the model sees them in the season as it should have been.
data Fair { rating: Int = 1000, peak: Int = 1000, hops: Int? = none, is_partner: Bool = false }

fn kept_gain(gain: Int, treatment: Treatment) -> Int {
  if gain > 0 and treatment is :take_back_gain | :undo_both { return 0 }
  if gain < 0 and treatment is :refund_loss | :undo_both { return 0 }
  gain
}

// Plays the season again from the start, with these matches of Ann's annulled.
fn fair_season(history: [Match], annulled: [Text], policy: Policy) -> Map<Text, Fair> {
  var players = Map.of(Player.all, player => (copy player.name, Fair {}))
  for game in history {
    is_annulled = annulled.has(game.id)
    var hops: Int? = if is_annulled { 0 } else { none }
    for seat in game.seats {
      fair = players[seat.player]
      if fair.rating != seat.before and fair.hops is some(n) and n < policy.max_hops {
        hops = min(hops else (n + 1), n + 1)
      }
    }

    replayed = rated(game, Map.of_pairs(players.map((name, fair) => (copy name, fair.rating))))
    for index, seat in game.seats {
      edit fair = players[seat.player]
      recorded = seat.after - seat.before
      var gain = recorded
      if seat.player != "ann" and is_annulled {
        ann = game.seats.first_where(other => other.player == "ann") else panic("Ann played")
        is_partner = ann.party is not none and ann.party == seat.party
        if is_partner { fair.is_partner = true }
        others = if ann.team == seat.team { policy.teammates } else { policy.opponents }
        gain = kept_gain(recorded, if is_partner { policy.partners } else { others })
      } else if seat.player != "ann" and hops is not none {
        gain = replayed.seats[index].after - replayed.seats[index].before
      }

      if gain != recorded and hops is some(n) { fair.hops = min(fair.hops else n, n) }
      fair.rating += gain
      fair.peak = max(fair.peak, fair.rating)
    }
  }

  players
}

// A repair agrees with playing the season again under the policy.
fn check_one_repair(plays: [(Play, Bool)], policy: Policy) {
  var season = Season.new(Rules { tiers: ladder(), policy }), annulled = List<Text>()
  for (drawn, is_annulled) in plays {
    play(edit season, drawn)
    if is_annulled and season.history.last() is some(game) and has_player(game, "ann") {
      annulled.push(game.id)
    }
  }

  if annulled.is_empty() { return }
  before = copy season
  _ = season.annul(Ban { cheaters: ["ann"], matches: annulled }, formula)
  for player, fair in fair_season(before.history, annulled, policy) {
    was = before.standings.get(player) else continue
    now = season.standings[player]
    may_lose = fair.is_partner or policy.deduct_from_innocents
    expect now.rating == if may_lose { fair.rating } else { max(fair.rating, was.rating) }
    expect now.peak == if fair.is_partner { fair.peak } else { max(fair.peak, was.peak) }
  }
}

type FewHops = Int where 0 <= it <= 4

test "a full replay is exact" (events: List<Event>) { check_full_replay(events) }
test "no policy does harm" (events: List<Event>, policy: Policy) { check_no_harm(events, policy) }

test "a repair follows the policy" (plays: List<(Play, Bool)>, policy: Policy, max_hops: FewHops) {
  check_one_repair(plays, Policy { ..policy, max_hops })
}

fn random_play(edit rng: random.Rng) -> Play {
  players = List.filled_by(4, _ => Player.all[rng.below(Player.all.size)])
  is_duel = rng.below(3) > 0
  Play {
    home: [players[0], players[if is_duel { 0 } else { 1 }]],
    away: [players[2], players[if is_duel { 2 } else { 3 }]],
    home_is_party: rng.below(2) == 0,
    result: Result.all[rng.below(3)],
  }
}

// Generated seasons are too short for a chain of three hops, or for many bans.
test "long seasons pass the same checks" (seed: u32, drawn: Policy, max_hops: FewHops) {
  var rng = random.new(seed)
  policy = Policy { ..drawn, max_hops }
  check_one_repair(List.filled_by(50, index => (random_play(edit rng), index < 15)), policy)
  events = List.filled_by(50, index => {
    if index % 16 == 15 { Event.ban(Player.all[index / 16]) } else { :play(random_play(edit rng)) }
  })

  check_full_replay(events)
  check_no_harm(events, policy)
}
