// Compares the library with plain models, on generated seasons.
import json
import random
import ./generated { Formula, Game, Play, Player, has_player, random_play, starting_ratings }
import ./policy { Policy, Treatment }
import ./repairs { Ban, Repair }
import ./samples { ladder }
import ./season { Season }

type Event = play(Play) | play_two(Play, Play) | ban(Player)

// Calls `check` with each repair, the season before it and the game after it.
fn run_season(events: [Event], policy: Policy, formula: Formula, check: fn(Season, Repair, Game)) {
  var game = Game.new(policy, formula)
  for event in events {
    match event {
      :play(drawn) => game.play(drawn)
      :play_two(first, second) => {
        game.play(first)
        game.play(second)
      }
      :ban(cheater) => if game.season.standings.has(cheater.name) {
        before = copy game.season
        repair =
          game.season.annul(before.ban_all_matches([cheater.name]), seats => formula.points(seats))
        check(before, repair, game)
      }
    }
  }
}

// With no limit and no mercy, ratings are as if the cheaters had never played.
fn check_full_replay(events: [Event], formula: Formula) {
  policy = Policy {
    max_hops: Int.max_value(),
    opponents: :undo_both,
    teammates: :undo_both,
    partners: :undo_both,
    deduct_from_innocents: true,
  }

  run_season(events, policy, formula, (_, _, game) => {
    season = game.season
    var ratings = starting_ratings()
    for fixture in game.fixtures {
      // Decay comes between matches, so annulling one doesn't undo it.
      is_annulled = season.removed.any(cheater => has_player(fixture.game, cheater))
      for seat in fixture.rated(ratings, formula).seats {
        ratings[seat.player] = if is_annulled { seat.before } else { seat.after }
      }
    }

    for player, standing in season.standings {
      expect season.removed.has(player) or standing.rating == ratings[player]
    }
  })
}

fn rewards_at(peak: Int) -> Set<Text> {
  Set.of(ladder().filter(tier => peak >= tier.from).filter_map(tier => tier.reward))
}

// Whatever the policy, innocents keep their rewards and nobody is paid twice.
fn check_no_harm(events: [Event], policy: Policy, formula: Formula) {
  run_season(events, policy, formula, (before, repair, game) => {
    after = game.season
    expect after
      .plan(
        Ban { cheaters: after.removed.keys(), matches: after.annulled.keys() },
        seats => formula.points(seats),
      )
      .is_empty()
    var restored = copy before
    restored.restore(json.decode_strict<Repair>(json.encode(repair)))
    expect restored == after
    for player, was in before.standings {
      now = after.standings[player]
      adjustment = repair.adjustments.first_where(each => each.player == player) else {
        expect now == was
        continue
      }

      expect not after.removed.has(player)
      expect now.rating == was.rating + adjustment.points
      expect adjustment.points == adjustment.entries.sum(entry => entry.points) + adjustment.waived
      expect not adjustment.because.is_empty()
        and adjustment.because.all(id => repair.annulled.has(id))
      expect Set.of(adjustment.rewards_earned)
        == rewards_at(now.peak).difference(rewards_at(was.peak))
      expect Set.of(adjustment.rewards_revoked)
        == rewards_at(was.peak).difference(rewards_at(now.peak))
      expect rewards_at(now.peak).has_all(rewards_at(now.rating))
      expect adjustment.is_partner or adjustment.rewards_revoked.is_empty()
      expect adjustment.is_partner or policy.deduct_from_innocents or adjustment.points >= 0
    }
  })
}

// A player, as the model sees them in the season as it should have been.
data Fair { rating: Int = 1000, peak: Int = 0, hops: Int? = none, is_partner: Bool = false }

fn kept_gain(gain: Int, treatment: Treatment) -> Int {
  if gain > 0 and treatment is :take_back_gain | :undo_both { return 0 }
  if gain < 0 and treatment is :refund_loss | :undo_both { return 0 }
  gain
}

// Plays the season again from the start, with these matches of Ann's annulled.
fn fair_season(played: Game, annulled: [Text], policy: Policy) -> Map<Text, Fair> {
  var players = Map.of(Player.all, player => (copy player.name, Fair {}))
  for position, game in played.season.history {
    fixture = played.fixtures[position]
    ratings = Map.of_pairs(players.map((name, fair) => (copy name, fair.rating)))
    replayed = fixture.rated(ratings, played.formula)
    is_annulled = annulled.has(game.id)
    var hops: Int? = if is_annulled { 0 } else { none }
    for index, seat in game.seats {
      edit fair = players[seat.player]
      fair.rating = replayed.seats[index].before
      fair.peak = max(fair.peak, fair.rating)
      if fair.rating != seat.before and fair.hops is some(n) and n < policy.max_hops {
        hops = min(hops else (n + 1), n + 1)
      }
    }

    for index, seat in game.seats {
      edit fair = players[seat.player]
      recorded = seat.after - seat.before
      var gain = recorded
      if seat.player != "ann" and is_annulled {
        ann = game.seats.first_where(other => other.player == "ann") else panic("Ann played")
        is_partner = ann.team == seat.team and ann.party is not none and ann.party == seat.party
        if is_partner { fair.is_partner = true }
        others = if ann.team == seat.team { policy.teammates } else { policy.opponents }
        gain = kept_gain(recorded, if is_partner { policy.partners } else { others })
      } else if seat.player != "ann" and hops is not none {
        gain = replayed.seats[index].after - replayed.seats[index].before
      }

      if gain != recorded and hops is some(n) { fair.hops = min(fair.hops else n, n) }
      fair.rating += gain
      fair.peak = max(fair.peak, fair.rating)
    }
  }

  players
}

// A repair agrees with playing the season again under the policy.
fn check_one_repair(plays: [(Play, Bool)], policy: Policy, formula: Formula) {
  var game = Game.new(policy, formula), annulled = List<Text>()
  for (drawn, is_annulled) in plays {
    game.play(drawn)
    if is_annulled and game.season.history.last() is some(last) and has_player(last, "ann") {
      annulled.push(last.id)
    }
  }

  if annulled.is_empty() { return }
  var season = copy game.season
  _ = season.annul(Ban { cheaters: ["ann"], matches: annulled }, seats => formula.points(seats))
  for player, fair in fair_season(game, annulled, policy) {
    was = game.season.standings.get(player) else continue
    now = season.standings[player]
    may_lose = fair.is_partner or policy.deduct_from_innocents
    expect now.rating == if may_lose { fair.rating } else { max(fair.rating, was.rating) }
    expect now.peak == if fair.is_partner { fair.peak } else { max(fair.peak, was.peak) }
  }
}

type FewHops = Int where 0 <= it <= 4

test "a full replay is exact" (events: List<Event>, formula: Formula) {
  check_full_replay(events, formula)
}

test "no policy does harm" (events: List<Event>, policy: Policy, formula: Formula) {
  check_no_harm(events, policy, formula)
}

test "a repair follows the policy" (
  plays: List<(Play, Bool)>,
  policy: Policy,
  max_hops: FewHops,
  formula: Formula,
) {
  check_one_repair(plays, Policy { ..policy, max_hops }, formula)
}

// Generated seasons are too short for a chain of three hops, or for many bans.
test "long seasons pass the same checks" (
  seed: u32,
  drawn: Policy,
  max_hops: FewHops,
  formula: Formula,
) {
  var rng = random.new(seed)
  policy = Policy { ..drawn, max_hops }
  check_one_repair(
    List.filled_by(50, index => (random_play(edit rng), index < 15)),
    policy,
    formula,
  )
  events = List.filled_by(50, index => {
    if index % 16 == 15 { Event.ban(Player.all[index / 16]) } else { :play(random_play(edit rng)) }
  })

  check_full_replay(events, formula)
  check_no_harm(events, policy, formula)
}
