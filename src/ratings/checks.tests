// What has to hold of each repair in a generated season. `check_repairs` compares it with the
// model, and the other checks each look for one kind of harm.
import json
import ./adjustments { Standing }
import ./generated { Charge, Event, Formula, Game, Request, has_player, starting_ratings }
import ./model {
  Prompt, Retakes, Taken, fair_season, is_left_out, kept_gain, note_prompt_gains, note_taken_gains,
  plain_role, queued_together, ratings_of, recredit, replay_retaken_gains, rewards_at,
  season_on_appeal, seats_after_waiver, seats_of, tiers_at,
}
import ./policy { Policy }
import ./repairs { Ban, Repair }
import ./replay { Entry }
import ./season { Season }

// Calls `check` with each request and its repair, the season before them and the game after.
fn run_requests(
  events: [Event],
  policy: Policy,
  formula: Formula,
  check: fn(Season, Request, Repair, Game),
) {
  var game = Game.new(policy, formula)
  for event in events {
    request = game.advance(event) else continue
    before = copy game.season
    if event is :ban(charge) and charge.spared == 0 and request is :ban(ban) {
      expect Set.of(ban.matches).keys() == before.ban_all_matches(ban.cheaters).matches
    }

    repair = game.carry_out(request)
    check(before, request, repair, game)
  }
}

// The same, for a check that's only about bans.
fn run_season(
  events: [Event],
  policy: Policy,
  formula: Formula,
  check: fn(Season, Ban, Repair, Game),
) {
  run_requests(events, policy, formula, (before, request, repair, game) => {
    if request is :ban(ban) { check(before, ban, repair, game) }
  })
}

fn entry_for(player: Str, match_id: Str, repair: Repair) -> Entry? {
  adjustment = try repair.adjustments.first_where(each => each.player == player)
  copy adjustment.entries.first_where(entry => entry.match_id == match_id)
}

// Whether the repair takes a gain from the player, as a partner in a match that's already annulled.
fn is_given_back(player: Str, match_id: Str, before: Season, repair: Repair) -> Bool {
  entry = entry_for(player, match_id, repair) else return false
  before.annulled.has(match_id)
    and entry.role == :partner
    and entry.points < 0
    and entry.source == match_id
}

pub fn check_all(events: [Event], policy: Policy, formula: Formula) {
  check_repairs(events, policy, formula)
  check_full_replay(events, formula)
  check_no_harm(events, policy, formula)
  check_honest_peaks(events, policy, formula)
  check_history(events, policy, formula)
  check_sources(events, policy, formula)
  check_partners(events, policy, formula)
  check_appeals(events, policy, formula)
  check_totals(events, policy, formula)
}

// Each repair agrees with playing the season again under the policy.
pub fn check_repairs(events: [Event], policy: Policy, formula: Formula) {
  var credits = Map<Text, List<Int>>(), prompt = Prompt()
  var highest_credits = Map<Text, List<Int>>(), highest_peaks = Map<Text, Int>(), taken = Taken()
  run_requests(events, policy, formula, (before, request, repair, game) => {
    was_punished = Set.of(taken.keys().map(((player, _)) => copy player))
    model = match request {
      :ban(ban) =>
        fair_season(before, ban, replay_retaken_gains(before, ban, prompt, formula), formula)
      :appeal(players) => season_on_appeal(before, players, edit taken, formula)
    }

    note_prompt_gains(edit prompt, repair)
    note_taken_gains(edit taken, prompt, model)
    var listed = List<Text>()
    for played in before.history {
      for seat in played.seats {
        if model.players[seat.player].entries.any(entry => entry.match_id == played.id) {
          listed.push_unique(seat.player)
        }
      }
    }

    for player, fair in model.players {
      was = before.standings[player]
      total = fair.rating - fair.recorded
      is_waived = total < 0
        and (request is :appeal(_) or (not fair.is_partner and not policy.deduct_from_innocents))
      edit credited = credits.get_or_insert(player, [])
      credited.extend(ratings_of(player, before.history)[credited.size..])
      edit highest = highest_credits.get_or_insert(player, [])
      highest =
        List.filled_by(credited.size, at => max(credited[at], highest.get(at) else credited[at]))
      highest_peaks[player] = max(highest_peaks.get(player) else was.peak, was.peak)
      is_made_whole = was_punished.has(player) and not taken.any((key, _) => key.0 == player)
      if is_made_whole { credited = copy highest }
      var recredited = copy credited
      recredit(edit recredited, player, before.history, model)
      now = Standing {
        rating: if is_waived { was.rating } else { was.rating + total },
        peak: recredited.max() else panic("they have played"),
      }

      if request is :ban(ban) and is_left_out(player, fair, now, before, ban) {
        expect game.season.standings[player] == was
        expect seats_of(player, game.season.history) == seats_of(player, before.history)
        listed.retain(name => name != player)
        continue
      }

      credited = recredited
      expect game.season.standings[player] == now
      expect not is_made_whole or now.peak >= highest_peaks[player]
      expect seats_of(player, game.season.history)
        == if is_waived {
          seats_after_waiver(player, before.history, model)
        } else {
          seats_of(player, model.history)
        }

      adjustment = repair.adjustments.first_where(each => each.player == player) else {
        expect fair.entries.is_empty()
        continue
      }

      expect (adjustment.is_partner, adjustment.before, adjustment.after)
        == (fair.is_partner, was, now)
      expect adjustment.entries == fair.entries
      expect adjustment.because == Set.of(fair.entries.map(entry => entry.source)).keys()
      expect Set.of(adjustment.promotions) == tiers_at(now.rating).difference(tiers_at(was.rating))
      expect Set.of(adjustment.demotions) == tiers_at(was.rating).difference(tiers_at(now.rating))
    }

    expect repair.adjustments.map(each => each.player) == listed
  })
}

// With no limit and no mercy, ratings are as if the cheaters had never played.
pub fn check_full_replay(events: [Event], formula: Formula) {
  policy = Policy {
    max_hops: Int.max_value(),
    opponents: :undo_both,
    teammates: :undo_both,
    partners: :undo_both,
    deduct_from_innocents: true,
  }

  // An appeal doesn't put the season back as it was.
  unsparing = events.filter(event => event is not :appeal(_)).map(event => {
    if event is :ban(charge) { Event.ban(Charge { ..charge, spared: 0 }) } else { event }
  })

  run_season(unsparing, policy, formula, (_, _, _, game) => {
    season = game.season
    var ratings = starting_ratings()
    for fixture in game.fixtures {
      // Decay comes between matches, so annulling one doesn't undo it.
      is_annulled = season.removed.any(cheater => has_player(fixture.game, cheater))
      for seat in fixture.rated(ratings, formula).seats {
        ratings[seat.player] = if is_annulled { seat.before } else { seat.after }
      }
    }

    for player, standing in season.standings {
      expect season.removed.has(player) or standing.rating == ratings[player]
    }
  })
}

// Whatever the policy, innocents keep their rewards and nobody is paid twice.
pub fn check_no_harm(events: [Event], policy: Policy, formula: Formula) {
  run_season(events, policy, formula, (before, ban, repair, game) => {
    after = game.season
    expect after.plan(ban, seats => formula.points(seats)).is_empty()

    // All of the bans as one can only take partners' gains, and only once.
    var joined = copy after
    joint_ban = Ban {
      cheaters: after.removed.keys(),
      matches: after.ban_all_matches(after.removed.keys()).matches
        .filter(id => after.annulled.has(id)),
    }

    for taken in joined.annul(joint_ban, seats => formula.points(seats)).adjustments {
      expect taken.entries.any(entry => entry.role == :partner)
      expect taken.entries.all(entry => if after.annulled.has(entry.match_id) {
        entry.role == :partner and entry.points < 0
      } else {
        entry.role is none
      })
    }

    for player, was in after.standings {
      expect joined.standings[player].peak <= was.peak
      (then, now) = (ratings_of(player, after.history), ratings_of(player, joined.history))
      for index, rating in now { expect rating <= then[index] }
    }

    expect joined.plan(joint_ban, seats => formula.points(seats)).is_empty()
    var restored = copy before
    restored.restore(json.decode_strict<Repair>(json.encode(repair)))
    expect restored == after
    for player, was in before.standings {
      now = after.standings[player]
      adjustment = repair.adjustments.first_where(each => each.player == player) else {
        expect now == was
        continue
      }

      expect not after.removed.has(player)
      expect now.rating == was.rating + adjustment.points
      expect adjustment.points == adjustment.entries.sum(entry => entry.points) + adjustment.waived
      expect not adjustment.because.is_empty() and adjustment.because.all(id => {
        repair.annulled.has(id)
          or (ban.matches.has(id)
            and before.annulled.any(each => is_given_back(player, each, before, repair))
            and repair.adjustments.any(each => is_given_back(each.player, id, before, repair)))
      })

      expect Set.of(adjustment.rewards_earned)
        == rewards_at(now.peak).difference(rewards_at(was.peak))
      expect Set.of(adjustment.rewards_revoked)
        == rewards_at(was.peak).difference(rewards_at(now.peak))
      expect rewards_at(now.peak).has_all(rewards_at(now.rating))
      expect adjustment.is_partner or adjustment.rewards_revoked.is_empty()
      expect seats_of(player, before.history).any(seat => seat.party is some(name) and name != "")
        or (not adjustment.is_partner and adjustment.entries.all(entry => entry.role != :partner))
      expect now.peak >= was.peak + adjustment.entries.sum(entry => min(entry.points, 0))
      expect adjustment.is_partner or policy.deduct_from_innocents or adjustment.points >= 0
    }
  })
}

// Each rating that a player has had still counts for their rewards, less only the gains that they
// had made as a partner by then.
pub fn check_honest_peaks(events: [Event], policy: Policy, formula: Formula) {
  var honest = Map<(Text, Text), (Int, Int)>()
  run_season(events, policy, formula, (before, _, repair, game) => {
    var tainted = Map<Text, Int>()
    for played in before.history {
      for seat in played.seats {
        edit gains = tainted.get_or_insert(seat.player, 0)
        edit ratings = honest.get_or_insert((played.id, seat.player), (seat.before, seat.after))
        ratings.0 = max(ratings.0, seat.before) - gains
        if entry_for(seat.player, played.id, repair) is some(entry) and entry.role == :partner {
          gains += max(-entry.points, 0)
        }

        ratings.1 = max(ratings.1, seat.after) - gains
        expect game.season.standings[seat.player].peak >= max(ratings.0, ratings.1)
      }
    }
  })
}

// Later repairs start from the amended history, so it has to tell what each player was given. It
// has every gain in full, no more than each loss, and no peak that wasn't earned.
pub fn check_history(events: [Event], policy: Policy, formula: Formula) {
  run_requests(events, policy, formula, (before, _, repair, game) => {
    for position, played in before.history {
      for index, was in played.seats {
        now = game.season.history[position].seats[index]
        change = (now.after - now.before) - (was.after - was.before)
        points = entry_for(was.player, played.id, repair)?.points else 0
        expect change == points or points < change <= 0
        expect max(now.before, now.after) <= game.season.standings[was.player].peak
      }
    }

    for player, standing in game.season.standings {
      expect ratings_of(player, game.season.history).last() == standing.rating
    }
  })
}

// A chain can pass through a player who is left out. Their entries are the model's, by match.
fn left_out_entries(
  before: Season,
  ban: Ban,
  repair: Repair,
  formula: Formula,
) -> Map<(Text, Text), Entry> {
  var entries = Map<(Text, Text), Entry>()
  if before.rules.policy.min_points == 0 { return entries }
  for player, fair in fair_season(before, ban, Retakes(), formula).players {
    if repair.adjustments.any(each => each.player == player) { continue }
    for entry in fair.entries { entries[(player, entry.match_id)] = entry }
  }

  entries
}

// The points of each replayed match can be followed back to its source, within the limit on hops,
// through players whose corrections hadn't run out on the way. A retaken gain's replay is set
// aside.
pub fn check_sources(events: [Event], policy: Policy, formula: Formula) {
  var prompt = Prompt()
  run_season(events, policy, formula, (before, ban, repair, _) => {
    retakes = replay_retaken_gains(before, ban, prompt, formula)
    note_prompt_gains(edit prompt, repair)
    left_out = left_out_entries(before, ban, repair, formula)
    var totals = Map<Text, Int>(), carried = Map<Text, Set<(Text, Int)>>()
    for played in before.history {
      var chains = Set<(Text, Int)>()
      if repair.annulled.has(played.id) {
        chains.add((played.id, 0))
      } else {
        for seat in played.seats {
          for (source, hops) in carried.get_or_insert(seat.player, Set()) {
            if hops < policy.max_hops { chains.add((source, hops + 1)) }
          }
        }
      }

      for seat in played.seats {
        found =
          entry_for(seat.player, played.id, repair) else left_out.get((seat.player, played.id))
        retake = retakes.get((seat.player, played.id))
        points = (found?.points else 0) - (retake?.points else 0)
        if is_given_back(seat.player, played.id, before, repair) { continue }
        if points == 0 and found == retake { continue }
        expect chains.any(((source, _)) => found is not some(entry) or source == entry.source)
        carried.get_or_insert(seat.player, Set()).add_all(chains)
        totals.get_or_insert(seat.player, 0) += points
        if totals[seat.player] == 0 { carried[seat.player] = Set() }
      }
    }
  })
}

// However the bans are split up, the policy leaves no partner a gain from a ban's matches, and
// nobody gives one back twice, unless it was returned in between.
pub fn check_partners(events: [Event], policy: Policy, formula: Formula) {
  var given_back = Set<(Text, Text)>()
  run_requests(events, policy, formula, (_, request, repair, game) => {
    :ban(ban) = request else {
      given_back.retain(((player, id)) => entry_for(player, id, repair) is none)
      return
    }

    for played in game.season.history {
      if not ban.matches.has(played.id) { continue }
      for seat in played.seats {
        if game.season.removed.has(seat.player) { continue }
        if plain_role(seat, played, ban) != :partner { continue }
        gain = seat.after - seat.before
        expect gain <= 0 or gain == kept_gain(gain, policy.partners)
        if entry_for(seat.player, played.id, repair) is not none {
          expect given_back.add((seat.player, played.id))
        }
      }
    }
  })
}

// An appeal costs nobody anything, stays within the cleared players' parties, and can be restored.
pub fn check_appeals(events: [Event], policy: Policy, formula: Formula) {
  run_requests(events, policy, formula, (before, request, repair, game) => {
    :appeal(players) = request else return
    after = game.season
    expect repair.cleared == Set.of(players.filter(name => before.removed.has(name))).keys()
    expect after.removed == before.removed.difference(Set.of(players))
    expect after.annulled == before.annulled
    expect after.plan_appeal(players, seats => formula.points(seats)).is_empty()
    var restored = copy before
    restored.restore(json.decode_strict<Repair>(json.encode(repair)))
    expect restored == after

    var concerned = Set<Text>()
    for played in before.history.filter(each => before.annulled.has(each.id)) {
      for seat in played.seats.filter(each => repair.cleared.has(each.player)) {
        concerned.extend(
          played.seats.filter(each => queued_together(seat, each)).map(each => each.player)
        )
      }
    }

    for player, was in before.standings {
      now = after.standings[player]
      expect now.rating >= was.rating and now.peak >= was.peak
      expect (concerned.has(player) and not after.removed.has(player))
        or (now == was and seats_of(player, after.history) == seats_of(player, before.history))
    }
  })
}

// Adds up all that each player is given for an annulled match. It never comes to more than their
// loss there, or to anything at all if they had a gain.
pub fn check_totals(events: [Event], policy: Policy, formula: Formula) {
  var room = Map<(Text, Text), Int>()
  run_requests(events, policy, formula, (before, _, repair, game) => {
    for position, played in before.history {
      if not game.season.annulled.has(played.id) { continue }
      for index, was in played.seats {
        now = game.season.history[position].seats[index]
        edit left = room.get_or_insert((was.player, played.id), max(was.before - was.after, 0))
        left -= (now.after - now.before) - (was.after - was.before)
        expect left >= 0
        expect not repair.is_appeal()
          or (entry_for(was.player, played.id, repair)?.points else 0)
            == (now.after - now.before) - (was.after - was.before)
      }
    }
  })
}
