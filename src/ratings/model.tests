// Compares the library with plain models, on generated seasons.
import json
import random
import ./adjustments { Standing }
import ./generated {
  Charge, Event, FewHops, Formula, Game, Request, crowded_events, has_player, random_events,
  starting_ratings, with_appeals,
}
import ./matches { Match, Seat }
import ./policy { Policy, Role, Treatment }
import ./repairs { Ban, Repair }
import ./replay { Chain, Entry }
import ./samples { ladder }
import ./season { Season }

// Calls `check` with each request and its repair, the season before them and the game after.
fn run_requests(
  events: [Event],
  policy: Policy,
  formula: Formula,
  check: fn(Season, Request, Repair, Game),
) {
  var game = Game.new(policy, formula)
  for event in events {
    request = game.advance(event) else continue
    before = copy game.season
    if event is :ban(charge) and charge.spared == 0 and request is :ban(ban) {
      expect Set.of(ban.matches).keys() == before.ban_all_matches(ban.cheaters).matches
    }

    repair = game.carry_out(request)
    check(before, request, repair, game)
  }
}

// The same, for a check that's only about bans.
fn run_season(
  events: [Event],
  policy: Policy,
  formula: Formula,
  check: fn(Season, Ban, Repair, Game),
) {
  run_requests(events, policy, formula, (before, request, repair, game) => {
    if request is :ban(ban) { check(before, ban, repair, game) }
  })
}

// With no limit and no mercy, ratings are as if the cheaters had never played.
fn check_full_replay(events: [Event], formula: Formula) {
  policy = Policy {
    max_hops: Int.max_value(),
    opponents: :undo_both,
    teammates: :undo_both,
    partners: :undo_both,
    deduct_from_innocents: true,
  }

  // An appeal doesn't put the season back as it was.
  unsparing = events.filter(event => event is not :appeal(_)).map(event => {
    if event is :ban(charge) { Event.ban(Charge { ..charge, spared: 0 }) } else { event }
  })

  run_season(unsparing, policy, formula, (_, _, _, game) => {
    season = game.season
    var ratings = starting_ratings()
    for fixture in game.fixtures {
      // Decay comes between matches, so annulling one doesn't undo it.
      is_annulled = season.removed.any(cheater => has_player(fixture.game, cheater))
      for seat in fixture.rated(ratings, formula).seats {
        ratings[seat.player] = if is_annulled { seat.before } else { seat.after }
      }
    }

    for player, standing in season.standings {
      expect season.removed.has(player) or standing.rating == ratings[player]
    }
  })
}

fn rewards_at(peak: Int) -> Set<Text> {
  Set.of(ladder().filter(tier => peak >= tier.from).filter_map(tier => tier.reward))
}

// Whatever the policy, innocents keep their rewards and nobody is paid twice.
fn check_no_harm(events: [Event], policy: Policy, formula: Formula) {
  run_season(events, policy, formula, (before, ban, repair, game) => {
    after = game.season
    expect after.plan(ban, seats => formula.points(seats)).is_empty()

    // All of the bans as one can only take partners' gains, and only once.
    var joined = copy after
    joint_ban = Ban {
      cheaters: after.removed.keys(),
      matches: after.ban_all_matches(after.removed.keys()).matches
        .filter(id => after.annulled.has(id)),
    }

    for taken in joined.annul(joint_ban, seats => formula.points(seats)).adjustments {
      expect taken.entries.any(entry => entry.role == :partner)
      expect taken.entries.all(entry => if after.annulled.has(entry.match_id) {
        entry.role == :partner and entry.points < 0
      } else {
        entry.role is none
      })
    }

    for player, was in after.standings {
      expect joined.standings[player].peak <= was.peak
      (then, now) = (ratings_of(player, after.history), ratings_of(player, joined.history))
      for index, rating in now { expect rating <= then[index] }
    }

    expect joined.plan(joint_ban, seats => formula.points(seats)).is_empty()
    var restored = copy before
    restored.restore(json.decode_strict<Repair>(json.encode(repair)))
    expect restored == after
    for player, was in before.standings {
      now = after.standings[player]
      adjustment = repair.adjustments.first_where(each => each.player == player) else {
        expect now == was
        continue
      }

      expect not after.removed.has(player)
      expect now.rating == was.rating + adjustment.points
      expect adjustment.points == adjustment.entries.sum(entry => entry.points) + adjustment.waived
      expect not adjustment.because.is_empty() and adjustment.because.all(id => {
        repair.annulled.has(id)
          or (ban.matches.has(id)
            and before.annulled.any(each => is_given_back(player, each, before, repair))
            and repair.adjustments.any(each => is_given_back(each.player, id, before, repair)))
      })

      expect Set.of(adjustment.rewards_earned)
        == rewards_at(now.peak).difference(rewards_at(was.peak))
      expect Set.of(adjustment.rewards_revoked)
        == rewards_at(was.peak).difference(rewards_at(now.peak))
      expect rewards_at(now.peak).has_all(rewards_at(now.rating))
      expect adjustment.is_partner or adjustment.rewards_revoked.is_empty()
      expect seats_of(player, before.history).any(seat => seat.party is some(name) and name != "")
        or (not adjustment.is_partner and adjustment.entries.all(entry => entry.role != :partner))
      expect now.peak >= was.peak + adjustment.entries.sum(entry => min(entry.points, 0))
      expect adjustment.is_partner or policy.deduct_from_innocents or adjustment.points >= 0
    }
  })
}

// Each rating that a player has had still counts for their rewards, less only the gains that they
// had made as a partner by then.
fn check_honest_peaks(events: [Event], policy: Policy, formula: Formula) {
  var honest = Map<(Text, Text), (Int, Int)>()
  run_season(events, policy, formula, (before, _, repair, game) => {
    var tainted = Map<Text, Int>()
    for played in before.history {
      for seat in played.seats {
        edit gains = tainted.get_or_insert(seat.player, 0)
        edit ratings = honest.get_or_insert((played.id, seat.player), (seat.before, seat.after))
        ratings.0 = max(ratings.0, seat.before) - gains
        if entry_for(seat.player, played.id, repair) is some(entry) and entry.role == :partner {
          gains += max(-entry.points, 0)
        }

        ratings.1 = max(ratings.1, seat.after) - gains
        expect game.season.standings[seat.player].peak >= max(ratings.0, ratings.1)
      }
    }
  })
}

fn entry_for(player: Str, match_id: Str, repair: Repair) -> Entry? {
  adjustment = try repair.adjustments.first_where(each => each.player == player)
  copy adjustment.entries.first_where(entry => entry.match_id == match_id)
}

// Whether the repair takes a gain from the player, as a partner in a match that's already annulled.
fn is_given_back(player: Str, match_id: Str, before: Season, repair: Repair) -> Bool {
  entry = entry_for(player, match_id, repair) else return false
  before.annulled.has(match_id)
    and entry.role == :partner
    and entry.points < 0
    and entry.source == match_id
}

// Later repairs start from the amended history, so it has to tell what each player was given. It
// has every gain in full, no more than each loss, and no peak that wasn't earned.
fn check_history(events: [Event], policy: Policy, formula: Formula) {
  run_requests(events, policy, formula, (before, _, repair, game) => {
    for position, played in before.history {
      for index, was in played.seats {
        now = game.season.history[position].seats[index]
        change = (now.after - now.before) - (was.after - was.before)
        points = entry_for(was.player, played.id, repair)?.points else 0
        expect change == points or points < change <= 0
        expect max(now.before, now.after) <= game.season.standings[was.player].peak
      }
    }

    for player, standing in game.season.standings {
      expect ratings_of(player, game.season.history).last() == standing.rating
    }
  })
}

// A chain can pass through a player who is left out. Their entries are the model's, by match.
fn left_out_entries(
  before: Season,
  ban: Ban,
  repair: Repair,
  formula: Formula,
) -> Map<(Text, Text), Entry> {
  var entries = Map<(Text, Text), Entry>()
  if before.rules.policy.min_points == 0 { return entries }
  for player, fair in fair_season(before, ban, Retakes(), formula).players {
    if repair.adjustments.any(each => each.player == player) { continue }
    for entry in fair.entries { entries[(player, entry.match_id)] = entry }
  }

  entries
}

// The points of each replayed match can be followed back to its source, within the limit on hops,
// through players whose corrections hadn't run out on the way. A retaken gain's replay is set
// aside.
fn check_sources(events: [Event], policy: Policy, formula: Formula) {
  var prompt = Prompt()
  run_season(events, policy, formula, (before, ban, repair, _) => {
    retakes = replay_retaken_gains(before, ban, prompt, formula)
    note_prompt_gains(edit prompt, repair)
    left_out = left_out_entries(before, ban, repair, formula)
    var totals = Map<Text, Int>(), carried = Map<Text, Set<(Text, Int)>>()
    for played in before.history {
      var chains = Set<(Text, Int)>()
      if repair.annulled.has(played.id) {
        chains.add((played.id, 0))
      } else {
        for seat in played.seats {
          for (source, hops) in carried.get_or_insert(seat.player, Set()) {
            if hops < policy.max_hops { chains.add((source, hops + 1)) }
          }
        }
      }

      for seat in played.seats {
        found =
          entry_for(seat.player, played.id, repair) else left_out.get((seat.player, played.id))
        retake = retakes.get((seat.player, played.id))
        points = (found?.points else 0) - (retake?.points else 0)
        if is_given_back(seat.player, played.id, before, repair) { continue }
        if points == 0 and found == retake { continue }
        expect chains.any(((source, _)) => found is not some(entry) or source == entry.source)
        carried.get_or_insert(seat.player, Set()).add_all(chains)
        totals.get_or_insert(seat.player, 0) += points
        if totals[seat.player] == 0 { carried[seat.player] = Set() }
      }
    }
  })
}

// However the bans are split up, the policy leaves no partner a gain from a ban's matches, and
// nobody gives one back twice, unless it was returned in between.
fn check_partners(events: [Event], policy: Policy, formula: Formula) {
  var given_back = Set<(Text, Text)>()
  run_requests(events, policy, formula, (_, request, repair, game) => {
    :ban(ban) = request else {
      given_back.retain(((player, id)) => entry_for(player, id, repair) is none)
      return
    }

    for played in game.season.history {
      if not ban.matches.has(played.id) { continue }
      for seat in played.seats {
        if game.season.removed.has(seat.player) { continue }
        if plain_role(seat, played, ban) != :partner { continue }
        gain = seat.after - seat.before
        expect gain <= 0 or gain == kept_gain(gain, policy.partners)
        if entry_for(seat.player, played.id, repair) is not none {
          expect given_back.add((seat.player, played.id))
        }
      }
    }
  })
}

fn queued_together(seat: Seat, other: Seat) -> Bool {
  other.player == seat.player
    or ((seat.party else "") != "" and other.team == seat.team and other.party == seat.party)
}

// An appeal costs nobody anything, stays within the cleared players' parties, and can be restored.
fn check_appeals(events: [Event], policy: Policy, formula: Formula) {
  run_requests(events, policy, formula, (before, request, repair, game) => {
    :appeal(players) = request else return
    after = game.season
    expect repair.cleared == Set.of(players.filter(name => before.removed.has(name))).keys()
    expect after.removed == before.removed.difference(Set.of(players))
    expect after.annulled == before.annulled
    expect after.plan_appeal(players, seats => formula.points(seats)).is_empty()
    var restored = copy before
    restored.restore(json.decode_strict<Repair>(json.encode(repair)))
    expect restored == after

    var concerned = Set<Text>()
    for played in before.history.filter(each => before.annulled.has(each.id)) {
      for seat in played.seats.filter(each => repair.cleared.has(each.player)) {
        concerned.extend(
          played.seats.filter(each => queued_together(seat, each)).map(each => each.player)
        )
      }
    }

    for player, was in before.standings {
      now = after.standings[player]
      expect now.rating >= was.rating and now.peak >= was.peak
      expect (concerned.has(player) and not after.removed.has(player))
        or (now == was and seats_of(player, after.history) == seats_of(player, before.history))
    }
  })
}

// Adds up all that each player is given for an annulled match. It never comes to more than their
// loss there, or to anything at all if they had a gain.
fn check_totals(events: [Event], policy: Policy, formula: Formula) {
  var room = Map<(Text, Text), Int>()
  run_requests(events, policy, formula, (before, _, repair, game) => {
    for position, played in before.history {
      if not game.season.annulled.has(played.id) { continue }
      for index, was in played.seats {
        now = game.season.history[position].seats[index]
        edit left = room.get_or_insert((was.player, played.id), max(was.before - was.after, 0))
        left -= (now.after - now.before) - (was.after - was.before)
        expect left >= 0
        expect not repair.is_appeal()
          or (entry_for(was.player, played.id, repair)?.points else 0)
            == (now.after - now.before) - (was.after - was.before)
      }
    }
  })
}

// A player, as the model sees them in the season as it should have been.
data Fair {
  rating: Int = 0,
  recorded: Int = 0,  // Their rating at the same point in the season as it was.
  chain: Chain? = none,
  is_partner: Bool = false,
  entries: List<Entry> = [],
}

data FairSeason { history: List<Match> = [], players: Map<Text, Fair> = Map() }

fn kept_gain(gain: Int, treatment: Treatment) -> Int {
  if gain > 0 and treatment is :take_back_gain | :undo_both { return 0 }
  if gain < 0 and treatment is :refund_loss | :undo_both { return 0 }
  gain
}

fn plain_role(seat: Seat, game: Match, ban: Ban) -> Role {
  var role = Role.opponent
  for other in game.seats {
    if other.team != seat.team or not ban.cheaters.has(other.player) { continue }
    if (seat.party else "") != "" and seat.party == other.party { return :partner }
    role = :teammate
  }

  role
}

// Plays the season again from the start, with the ban's new matches annulled.
fn fair_season(season: Season, ban: Ban, retakes: Retakes, formula: Formula) -> FairSeason {
  policy = season.rules.policy
  var history = List<Match>()
  var players = Map.of_pairs(season.standings.map((name, _) => (copy name, Fair {})))
  for game in season.history {
    var seats = copy game.seats, carried = List<(Chain, Int)>()
    for edit seat in seats {
      fair = players[seat.player]
      decay = fair.recorded - seat.before
      seat.before = fair.rating - decay
      if fair.rating != fair.recorded
          and fair.chain is some(chain)
          and chain.hops < policy.max_hops {
        carried.push((Chain { ..chain, hops: chain.hops + 1 }, (fair.rating - fair.recorded).abs()))
      }
    }

    is_annulled = ban.matches.has(game.id)
    chain = if season.annulled.has(game.id) {
      none
    } else if is_annulled {
      some(Chain { source: game.id, hops: 0 })
    } else {
      carried.min_by(((each, size)) => (each.hops, -size)).map(((each, _)) => copy each)
    }

    (as_played, as_replayed) = (formula.points(game.seats), formula.points(seats))
    for index, was in game.seats {
      edit fair = players[was.player]
      recorded = was.after - was.before
      var gain = recorded
      if chain is some(cause)
          and not ban.cheaters.has(was.player)
          and not season.removed.has(was.player) {
        role: Role? = if is_annulled { plain_role(was, game, ban) } else { none }
        bonus = recorded - as_played[index]
        gain = match role {
          some(:partner) => kept_gain(recorded, policy.partners)
          some(:teammate) => kept_gain(recorded, policy.teammates)
          some(_) => kept_gain(recorded, policy.opponents)
          none => as_replayed[index] + bonus
        }

        if role == :partner { fair.is_partner = true }
        if gain != recorded {
          fair.entries.push(Entry {
            match_id: game.id,
            points: gain - recorded,
            role,
            source: cause.source,
          })

          carries = fair.rating != fair.recorded
          if not carries or fair.chain is not some(known) or cause.hops <= known.hops {
            fair.chain = cause
          }
        }
      }

      seats[index].after = seats[index].before + gain
      fair.rating = seats[index].after
      fair.recorded = was.after
    }

    history.push(Match { id: game.id, seats })
  }

  var fair = FairSeason { history, players }
  for position, game in season.history {
    for index, seat in game.seats {
      gain = old_gain(seat, game, season, ban)
      if gain > 0 {
        fair.players[seat.player].is_partner = true
        taken = Entry { match_id: game.id, points: -gain, role: :partner, source: game.id }
        add_on(edit fair, position, index, taken)
      }

      if retakes.get((seat.player, game.id)) is some(entry) {
        add_on(edit fair, position, index, entry)
      }
    }
  }

  fair
}

// The gain that the seat gives back as a partner, if the ban names its match again. Otherwise 0.
fn old_gain(seat: Seat, game: Match, season: Season, ban: Ban) -> Int {
  gain = seat.after - seat.before
  if not ban.matches.has(game.id) or not season.annulled.has(game.id) { return 0 }
  if gain <= 0 or kept_gain(gain, season.rules.policy.partners) == gain { return 0 }
  if ban.cheaters.has(seat.player) or season.removed.has(seat.player) { return 0 }
  if plain_role(seat, game, ban) == :partner { gain } else { 0 }
}

// Adds the entry to one seat of a season that has been played again. So it can't change any other
// match's points.
fn add_on(edit model: FairSeason, position: Int, index: Int, entry: Entry) {
  player = copy model.history[position].seats[index].player
  edit fair = model.players[player]
  fair.rating += entry.points
  if edit fair.entries.first_where(each => each.match_id == entry.match_id) is some(same) {
    same.points += entry.points
  } else {
    fair.entries.push(entry)
  }

  fair.entries.retain(each => each.points != 0)
  fair.entries.sort_by(
    each => model.history.find_where(game => game.id == each.match_id) else panic("it was played")
  )
  model.history[position].seats[index].after += entry.points
  for edit later in model.history[position + 1..] {
    for edit other in later.seats {
      if other.player != player { continue }
      other.before += entry.points
      other.after += entry.points
    }
  }
}

// Each gain that was first taken as its match was annulled, by player and match.
type Prompt = Set<(Text, Text)>

fn note_prompt_gains(edit prompt: Prompt, repair: Repair) {
  for each in repair.adjustments {
    for entry in each.entries {
      if repair.annulled.has(entry.match_id) and entry.role == :partner and entry.points < 0 {
        prompt.add((each.player, entry.match_id))
      }
    }
  }
}

// What the replay of a ban's retaken gains changes, by player and match.
type Retakes = Map<(Text, Text), Entry>

// Plays the season again with nothing changed but the gains that the ban retakes.
fn replay_retaken_gains(season: Season, ban: Ban, prompt: Prompt, formula: Formula) -> Retakes {
  var retakes = Retakes(), latest = Map<Text, Text>()
  var behind = Map.of_pairs(season.standings.map((name, _) => (copy name, 0)))
  for game in season.history {
    for seat in game.seats {
      gain = old_gain(seat, game, season, ban)
      if gain == 0 or not prompt.has((seat.player, game.id)) { continue }
      behind[seat.player] += gain
      latest[seat.player] = game.id
    }

    if season.rules.policy.max_hops == 0 { continue }
    if season.annulled.has(game.id) or ban.matches.has(game.id) { continue }
    furthest = game.seats.min_by(seat => -behind[seat.player]) else panic("it has seats")
    seats = game.seats.map(seat => Seat { ..seat, before: seat.before - behind[seat.player] })
    (as_played, as_replayed) = (formula.points(game.seats), formula.points(seats))
    for index, seat in game.seats {
      was = behind[seat.player]
      if was == 0 { continue }
      now = max(was - (as_replayed[index] - as_played[index]), 0)
      behind[seat.player] = now
      if now == was { continue }
      retakes[(seat.player, game.id)] = Entry {
        match_id: game.id,
        points: was - now,
        source: latest[furthest.player],
      }
    }
  }

  retakes
}

// Each gain that a partner hasn't had back, by player and match, and whether it was first taken
// late.
type Taken = Map<(Text, Text), (Int, Bool)>

fn note_taken_gains(edit taken: Taken, prompt: Prompt, model: FairSeason) {
  for player, fair in model.players {
    for entry in fair.entries.filter(each => each.role == :partner and each.points < 0) {
      taken[(player, entry.match_id)] = (-entry.points, not prompt.has((player, entry.match_id)))
    }
  }
}

// Returns what the seat gets back from an annulled match, its role, and whether it's replayed.
fn due_on_appeal(
  seat: Seat,
  game: Match,
  season: Season,
  players: [Text],
  edit taken: Taken,
) -> (Int, Role, Bool)? {
  still = Ban { cheaters: season.removed.keys().filter(name => not players.has(name)), matches: [] }
  party = game.seats.filter(other => queued_together(seat, other)).map(other => other.player)
  if still.cheaters.has(seat.player) { return none }
  if not party.any(name => players.has(name) and season.removed.has(name)) { return none }
  if not party.any(name => still.cheaters.has(name))
      and taken.swap_remove((seat.player, game.id)) is some((gain, was_late)) {
    return (gain, :partner, not was_late)
  }

  role = plain_role(seat, game, still)
  treatment = match role {
    :partner => season.rules.policy.partners
    :teammate => season.rules.policy.teammates
    else => season.rules.policy.opponents
  }

  gain = seat.after - seat.before
  is_refunded =
    kept_gain(gain, treatment) > gain and still.cheaters.any(name => has_player(game, name))
  if is_refunded { (-gain, role, true) } else { none }
}

// Plays the season again from the start, with what the appeal returns.
fn season_on_appeal(
  season: Season,
  named: [Text],
  edit taken: Taken,
  formula: Formula,
) -> FairSeason {
  var history = List<Match>()
  var players = Map.of_pairs(season.standings.map((name, _) => (copy name, Fair {})))
  var unreplayed = Map.of_pairs(season.standings.map((name, _) => (copy name, 0)))
  for game in season.history {
    ahead = game.seats.map(seat => players[seat.player].rating - players[seat.player].recorded)
    brought = List.filled_by(ahead.size, at => ahead[at] - unreplayed[game.seats[at].player])
    largest = game.seats[brought.find_min_by(points => -points.abs()) else panic("it has seats")]
    source = (copy players[largest.player].chain?.source) else copy game.id
    var seats = copy game.seats
    for index, edit seat in seats { seat.before += brought[index] }
    (as_played, as_replayed) = (formula.points(game.seats), formula.points(seats))
    for index, was in game.seats {
      edit fair = players[was.player]
      var entry = Entry { match_id: game.id, points: 0, source }
      if not season.annulled.has(game.id) {
        if brought[index] != 0 and season.rules.policy.max_hops > 0 {
          entry.points = as_replayed[index] - as_played[index]
        }
      } else if due_on_appeal(was, game, season, named, edit taken)
          is some((points, role, is_replayed)) {
        entry = Entry { match_id: game.id, points, role, source: game.id }
        if is_replayed {
          fair.chain = Chain { source: game.id, hops: 0 }
        } else {
          unreplayed[was.player] += points
        }
      }

      seats[index].before = was.before + ahead[index]
      seats[index].after = was.after + ahead[index] + entry.points
      fair.rating = seats[index].after
      fair.recorded = was.after
      if entry.points != 0 { fair.entries.push(entry) }
    }

    history.push(Match { id: game.id, seats })
  }

  FairSeason { history, players }
}

fn tiers_at(rating: Int) -> Set<Text> {
  Set.of(ladder().filter(tier => rating >= tier.from).map(tier => tier.name))
}

fn seats_of(player: Str, history: [Match]) -> List<Seat> {
  history.flat_map(game => game.seats.filter(seat => seat.player == player))
}

// A player's rating before and after each of their matches.
fn ratings_of(player: Str, history: [Match]) -> List<Int> {
  seats_of(player, history).flat_map(seat => [seat.before, seat.after])
}

// Updates the player's ratings that count for rewards, for a repair that turns `history` into
// `fair`. One only falls by the gains as a partner that the player is still behind by.
fn recredit(edit credited: List<Int>, player: Str, history: [Match], fair: FairSeason) {
  (recorded, corrected) = (ratings_of(player, history), ratings_of(player, fair.history))
  games = history.filter(game => has_player(game, player))
  var behind = 0
  for index, edit rating in credited {
    for entry in fair.players[player].entries {
      if index % 2 == 1 and entry.match_id == games[index / 2].id and entry.role == :partner {
        behind += max(-entry.points, 0)
      }
    }

    behind = (recorded[index] - corrected[index]).clamp(0, behind)
    rating = max(rating - behind, corrected[index])
  }
}

// The seats of a player whose loss is waived. They're corrected, but never further behind than
// their later gains make up for.
fn seats_after_waiver(player: Str, history: [Match], fair: FairSeason) -> List<Seat> {
  var seats = seats_of(player, history), gains_to_come = 0
  corrected = seats_of(player, fair.history)
  for index, edit seat in reverse seats {
    (was, now) = (copy seat, corrected[index])
    seat.after = max(now.after, was.after - gains_to_come)
    gains_to_come += max((now.after - now.before) - (was.after - was.before), 0)
    seat.before = max(now.before, was.before - gains_to_come)
  }

  seats
}

// Whether a ban leaves out the player, who would otherwise have the standing `now`.
fn is_left_out(player: Str, fair: Fair, now: Standing, season: Season, ban: Ban) -> Bool {
  (was, least) = (season.standings[player], season.rules.policy.min_points)
  -least < now.rating - was.rating < least
    and not fair.is_partner
    and tiers_at(now.rating) == tiers_at(was.rating)
    and rewards_at(now.peak) == rewards_at(was.peak)
    and not fair.entries.any(entry => ban.matches.has(entry.match_id) and entry.points > 0)
}

// Each repair agrees with playing the season again under the policy.
fn check_repairs(events: [Event], policy: Policy, formula: Formula) {
  var credits = Map<Text, List<Int>>(), prompt = Prompt()
  var highest_credits = Map<Text, List<Int>>(), highest_peaks = Map<Text, Int>(), taken = Taken()
  run_requests(events, policy, formula, (before, request, repair, game) => {
    was_punished = Set.of(taken.keys().map(((player, _)) => copy player))
    model = match request {
      :ban(ban) =>
        fair_season(before, ban, replay_retaken_gains(before, ban, prompt, formula), formula)
      :appeal(players) => season_on_appeal(before, players, edit taken, formula)
    }

    note_prompt_gains(edit prompt, repair)
    note_taken_gains(edit taken, prompt, model)
    var listed = List<Text>()
    for played in before.history {
      for seat in played.seats {
        if model.players[seat.player].entries.any(entry => entry.match_id == played.id) {
          listed.push_unique(seat.player)
        }
      }
    }

    for player, fair in model.players {
      was = before.standings[player]
      total = fair.rating - fair.recorded
      is_waived = total < 0
        and (request is :appeal(_) or (not fair.is_partner and not policy.deduct_from_innocents))
      edit credited = credits.get_or_insert(player, [])
      credited.extend(ratings_of(player, before.history)[credited.size..])
      edit highest = highest_credits.get_or_insert(player, [])
      highest =
        List.filled_by(credited.size, at => max(credited[at], highest.get(at) else credited[at]))
      highest_peaks[player] = max(highest_peaks.get(player) else was.peak, was.peak)
      is_made_whole = was_punished.has(player) and not taken.any((key, _) => key.0 == player)
      if is_made_whole { credited = copy highest }
      var recredited = copy credited
      recredit(edit recredited, player, before.history, model)
      now = Standing {
        rating: if is_waived { was.rating } else { was.rating + total },
        peak: recredited.max() else panic("they have played"),
      }

      if request is :ban(ban) and is_left_out(player, fair, now, before, ban) {
        expect game.season.standings[player] == was
        expect seats_of(player, game.season.history) == seats_of(player, before.history)
        listed.retain(name => name != player)
        continue
      }

      credited = recredited
      expect game.season.standings[player] == now
      expect not is_made_whole or now.peak >= highest_peaks[player]
      expect seats_of(player, game.season.history)
        == if is_waived {
          seats_after_waiver(player, before.history, model)
        } else {
          seats_of(player, model.history)
        }

      adjustment = repair.adjustments.first_where(each => each.player == player) else {
        expect fair.entries.is_empty()
        continue
      }

      expect (adjustment.is_partner, adjustment.before, adjustment.after)
        == (fair.is_partner, was, now)
      expect adjustment.entries == fair.entries
      expect adjustment.because == Set.of(fair.entries.map(entry => entry.source)).keys()
      expect Set.of(adjustment.promotions) == tiers_at(now.rating).difference(tiers_at(was.rating))
      expect Set.of(adjustment.demotions) == tiers_at(was.rating).difference(tiers_at(now.rating))
    }

    expect repair.adjustments.map(each => each.player) == listed
  })
}

test "a full replay is exact" (events: List<Event>, formula: Formula) {
  check_full_replay(events, formula)
}

test "no policy does harm" (events: List<Event>, drawn: Policy, formula: Formula) {
  policy = Policy { ..drawn, min_points: each(0, drawn.min_points) }
  check_no_harm(events, policy, formula)
  check_honest_peaks(events, policy, formula)
  check_history(events, policy, formula)
  check_sources(events, policy, formula)
  check_partners(events, policy, formula)
  check_appeals(events, policy, formula)
  check_totals(events, policy, formula)
}

test "a repair follows the policy" (
  events: List<Event>,
  policy: Policy,
  max_hops: FewHops,
  formula: Formula,
) {
  check_repairs(
    events,
    Policy { ..policy, max_hops, min_points: each(0, policy.min_points) },
    formula,
  )
}

fn check_all(events: [Event], policy: Policy, formula: Formula) {
  check_repairs(events, policy, formula)
  check_full_replay(events, formula)
  check_no_harm(events, policy, formula)
  check_honest_peaks(events, policy, formula)
  check_history(events, policy, formula)
  check_sources(events, policy, formula)
  check_partners(events, policy, formula)
  check_appeals(events, policy, formula)
  check_totals(events, policy, formula)
}

// Generated seasons are too short for a chain of three hops, or for many bans.
test "long seasons pass the same checks" (
  seed: u32,
  drawn: Policy,
  max_hops: FewHops,
  formula: Formula,
) {
  var rng = random.new(seed)
  check_all(random_events(edit rng, 60), Policy { ..drawn, max_hops, min_points: 0 }, formula)
}

test "seasons whose cheaters share matches pass them too" (
  seed: u32,
  drawn: Policy,
  max_hops: FewHops,
  formula: Formula,
) {
  var rng = random.new(seed)
  check_all(crowded_events(edit rng, 30), Policy { ..drawn, max_hops, min_points: 0 }, formula)
}

test "seasons in which bans and appeals alternate pass them too" (
  seed: u32,
  drawn: Policy,
  max_hops: FewHops,
  formula: Formula,
) {
  var rng = random.new(seed)
  events = crowded_events(edit rng, 30)
  check_all(with_appeals(edit rng, events), Policy { ..drawn, max_hops, min_points: 0 }, formula)
}

// Everyone has a party, and the matches go on between a ban, its appeal and the next ban.
test "seasons whose bans are lifted and made again pass them too" (
  seed: u32,
  drawn: Policy,
  max_hops: FewHops,
  formula: Formula,
) {
  var rng = random.new(seed), events = List<Event>(), charges = List<Charge>()
  for event in crowded_events(edit rng, 30) {
    match event {
      :play(play) => {
        var in_parties = play
        for edit entrant in in_parties.entrants { entrant.party = :first }
        events.push(:play(in_parties))
      }
      :ban(charge) => {
        charges.push(charge)
        events.extend(charges.map(each => Event.ban(each)))
        events.push(:appeal(charges.flat_map(each => copy each.suspects[..each.size])))
      }
      else => {}
    }
  }

  partners = if rng.chance(0.5) { Treatment.take_back_gain } else { :undo_both }
  check_all(events, Policy { ..drawn, max_hops, partners, min_points: 0 }, formula)
}

// This doesn't use the model. It holds unless the appeal's replay outweighs a gain at some point,
// since the second ban's would then have to go above 0.
test "a second ban puts everyone back where the first one did" (
  seed: u32,
  max_hops: FewHops,
  formula: Formula,
) {
  var rng = random.new(seed), game = Game.new(Policy { max_hops }, formula)
  for event in crowded_events(edit rng, 30) {
    if event is :play(play) { game.play(play) }
  }

  ban = game.season.ban_all_matches(game.season.standings.keys()[..rng.between(1, 3)])
  _ = game.season.annul(ban, seats => formula.points(seats))
  banned = copy game.season.history
  for _ in 0..2 {
    for each in game.season.appeal(ban.cheaters, seats => formula.points(seats)).adjustments {
      for count in 1..=each.entries.size {
        if each.entries[..count].sum(entry => entry.points) < 0 { return }
      }
    }

    _ = game.season.annul(ban, seats => formula.points(seats))
    expect game.season.history == banned
  }
}

test "seasons whose bans leave players out pass them too" (
  seed: u32,
  drawn: Policy,
  max_hops: FewHops,
  formula: Formula,
) {
  var rng = random.new(seed)
  events = if rng.chance(0.5) { random_events(edit rng, 40) } else { crowded_events(edit rng, 30) }
  policy = Policy { ..drawn, max_hops, min_points: rng.between(1, 40) }
  check_all(with_appeals(edit rng, events), policy, formula)
}
