// Runs the checks on generated seasons.
import random
import ./checks {
  check_all, check_appeals, check_full_replay, check_history, check_honest_peaks, check_no_harm,
  check_partners, check_repairs, check_sources, check_totals,
}
import ./generated {
  Charge, Event, FewHops, Formula, Game, crowded_events, random_events, with_appeals,
}
import ./policy { Policy, Treatment }

test "a full replay is exact" (events: List<Event>, formula: Formula) {
  check_full_replay(events, formula)
}

test "no policy does harm" (events: List<Event>, drawn: Policy, formula: Formula) {
  policy = Policy { ..drawn, min_points: each(0, drawn.min_points) }
  check_no_harm(events, policy, formula)
  check_honest_peaks(events, policy, formula)
  check_history(events, policy, formula)
  check_sources(events, policy, formula)
  check_partners(events, policy, formula)
  check_appeals(events, policy, formula)
  check_totals(events, policy, formula)
}

test "a repair follows the policy" (
  events: List<Event>,
  policy: Policy,
  max_hops: FewHops,
  formula: Formula,
) {
  check_repairs(
    events,
    Policy { ..policy, max_hops, min_points: each(0, policy.min_points) },
    formula,
  )
}

// Generated seasons are too short for a chain of three hops, or for many bans.
test "long seasons pass the same checks" (
  seed: u32,
  drawn: Policy,
  max_hops: FewHops,
  formula: Formula,
) {
  var rng = random.new(seed)
  check_all(random_events(edit rng, 60), Policy { ..drawn, max_hops, min_points: 0 }, formula)
}

test "seasons whose cheaters share matches pass them too" (
  seed: u32,
  drawn: Policy,
  max_hops: FewHops,
  formula: Formula,
) {
  var rng = random.new(seed)
  check_all(crowded_events(edit rng, 30), Policy { ..drawn, max_hops, min_points: 0 }, formula)
}

test "seasons in which bans and appeals alternate pass them too" (
  seed: u32,
  drawn: Policy,
  max_hops: FewHops,
  formula: Formula,
) {
  var rng = random.new(seed)
  events = crowded_events(edit rng, 30)
  check_all(with_appeals(edit rng, events), Policy { ..drawn, max_hops, min_points: 0 }, formula)
}

// Everyone has a party, and the matches go on between a ban, its appeal and the next ban.
test "seasons whose bans are lifted and made again pass them too" (
  seed: u32,
  drawn: Policy,
  max_hops: FewHops,
  formula: Formula,
) {
  var rng = random.new(seed), events = List<Event>(), charges = List<Charge>()
  for event in crowded_events(edit rng, 30) {
    match event {
      :play(play) => {
        var in_parties = play
        for edit entrant in in_parties.entrants { entrant.party = :first }
        events.push(:play(in_parties))
      }
      :ban(charge) => {
        charges.push(charge)
        events.extend(charges.map(each => Event.ban(each)))
        events.push(:appeal(charges.flat_map(each => copy each.suspects[..each.size])))
      }
      else => {}
    }
  }

  partners = if rng.chance(0.5) { Treatment.take_back_gain } else { :undo_both }
  check_all(events, Policy { ..drawn, max_hops, partners, min_points: 0 }, formula)
}

// This doesn't use the model. It holds unless the appeal's replay outweighs a gain at some point,
// since the second ban's would then have to go above 0.
test "a second ban puts everyone back where the first one did" (
  seed: u32,
  max_hops: FewHops,
  formula: Formula,
) {
  var rng = random.new(seed), game = Game.new(Policy { max_hops }, formula)
  for event in crowded_events(edit rng, 30) {
    if event is :play(play) { game.play(play) }
  }

  ban = game.season.ban_all_matches(game.season.standings.keys()[..rng.between(1, 3)])
  _ = game.season.annul(ban, seats => formula.points(seats))
  banned = copy game.season.history
  for _ in 0..2 {
    for each in game.season.appeal(ban.cheaters, seats => formula.points(seats)).adjustments {
      for count in 1..=each.entries.size {
        if each.entries[..count].sum(entry => entry.points) < 0 { return }
      }
    }

    _ = game.season.annul(ban, seats => formula.points(seats))
    expect game.season.history == banned
  }
}

test "seasons whose bans leave players out pass them too" (
  seed: u32,
  drawn: Policy,
  max_hops: FewHops,
  formula: Formula,
) {
  var rng = random.new(seed)
  events = if rng.chance(0.5) { random_events(edit rng, 40) } else { crowded_events(edit rng, 30) }
  policy = Policy { ..drawn, max_hops, min_points: rng.between(1, 40) }
  check_all(with_appeals(edit rng, events), policy, formula)
}
