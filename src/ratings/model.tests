// A slow, plain model of bans and appeals, which plays the season again from the start. It shares
// no rule with the library, so that one slip can't change both.
import ./adjustments { Standing }
import ./generated { Formula, has_player }
import ./matches { Match, Seat }
import ./policy { Role, Treatment }
import ./repairs { Ban, Repair }
import ./replay { Chain, Entry }
import ./samples { ladder }
import ./season { Season }

pub fn tiers_at(rating: Int) -> Set<Text> {
  Set.of(ladder().filter(tier => rating >= tier.from).map(tier => tier.name))
}

pub fn rewards_at(peak: Int) -> Set<Text> {
  Set.of(ladder().filter(tier => peak >= tier.from).filter_map(tier => tier.reward))
}

pub fn seats_of(player: Str, history: [Match]) -> List<Seat> {
  history.flat_map(game => game.seats.filter(seat => seat.player == player))
}

// A player's rating before and after each of their matches.
pub fn ratings_of(player: Str, history: [Match]) -> List<Int> {
  seats_of(player, history).flat_map(seat => [seat.before, seat.after])
}

pub fn kept_gain(gain: Int, treatment: Treatment) -> Int {
  if gain > 0 and treatment is :take_back_gain | :undo_both { return 0 }
  if gain < 0 and treatment is :refund_loss | :undo_both { return 0 }
  gain
}

pub fn plain_role(seat: Seat, game: Match, ban: Ban) -> Role {
  var role = Role.opponent
  for other in game.seats {
    if other.team != seat.team or not ban.cheaters.has(other.player) { continue }
    if (seat.party else "") != "" and seat.party == other.party { return :partner }
    role = :teammate
  }

  role
}

pub fn queued_together(seat: Seat, other: Seat) -> Bool {
  other.player == seat.player
    or ((seat.party else "") != "" and other.team == seat.team and other.party == seat.party)
}

// A player, as the model sees them in the season as it should have been.
pub data Fair {
  rating: Int = 0,
  recorded: Int = 0,  // Their rating at the same point in the season as it was.
  chain: Chain? = none,
  is_partner: Bool = false,
  entries: List<Entry> = [],
}

pub data FairSeason { history: List<Match> = [], players: Map<Text, Fair> = Map() }

// Plays the season again from the start, with the ban's new matches annulled.
pub fn fair_season(season: Season, ban: Ban, retakes: Retakes, formula: Formula) -> FairSeason {
  policy = season.rules.policy
  var history = List<Match>()
  var players = Map.of_pairs(season.standings.map((name, _) => (copy name, Fair {})))
  for game in season.history {
    var seats = copy game.seats, carried = List<(Chain, Int)>()
    for edit seat in seats {
      fair = players[seat.player]
      decay = fair.recorded - seat.before
      seat.before = fair.rating - decay
      if fair.rating != fair.recorded
          and fair.chain is some(chain)
          and chain.hops < policy.max_hops {
        carried.push((Chain { ..chain, hops: chain.hops + 1 }, (fair.rating - fair.recorded).abs()))
      }
    }

    is_annulled = ban.matches.has(game.id)
    chain = if season.annulled.has(game.id) {
      none
    } else if is_annulled {
      some(Chain { source: game.id, hops: 0 })
    } else {
      carried.min_by(((each, size)) => (each.hops, -size)).map(((each, _)) => copy each)
    }

    (as_played, as_replayed) = (formula.points(game.seats), formula.points(seats))
    for index, was in game.seats {
      edit fair = players[was.player]
      recorded = was.after - was.before
      var gain = recorded
      if chain is some(cause)
          and not ban.cheaters.has(was.player)
          and not season.removed.has(was.player) {
        role: Role? = if is_annulled { plain_role(was, game, ban) } else { none }
        bonus = recorded - as_played[index]
        gain = match role {
          some(:partner) => kept_gain(recorded, policy.partners)
          some(:teammate) => kept_gain(recorded, policy.teammates)
          some(_) => kept_gain(recorded, policy.opponents)
          none => as_replayed[index] + bonus
        }

        if role == :partner { fair.is_partner = true }
        if gain != recorded {
          fair.entries.push(Entry {
            match_id: game.id,
            points: gain - recorded,
            role,
            source: cause.source,
          })

          carries = fair.rating != fair.recorded
          if not carries or fair.chain is not some(known) or cause.hops <= known.hops {
            fair.chain = cause
          }
        }
      }

      seats[index].after = seats[index].before + gain
      fair.rating = seats[index].after
      fair.recorded = was.after
    }

    history.push(Match { id: game.id, seats })
  }

  var fair = FairSeason { history, players }
  for position, game in season.history {
    for index, seat in game.seats {
      gain = old_gain(seat, game, season, ban)
      if gain > 0 {
        fair.players[seat.player].is_partner = true
        taken = Entry { match_id: game.id, points: -gain, role: :partner, source: game.id }
        add_on(edit fair, position, index, taken)
      }

      if retakes.get((seat.player, game.id)) is some(entry) {
        add_on(edit fair, position, index, entry)
      }
    }
  }

  fair
}

// The gain that the seat gives back as a partner, if the ban names its match again. Otherwise 0.
fn old_gain(seat: Seat, game: Match, season: Season, ban: Ban) -> Int {
  gain = seat.after - seat.before
  if not ban.matches.has(game.id) or not season.annulled.has(game.id) { return 0 }
  if gain <= 0 or kept_gain(gain, season.rules.policy.partners) == gain { return 0 }
  if ban.cheaters.has(seat.player) or season.removed.has(seat.player) { return 0 }
  if plain_role(seat, game, ban) == :partner { gain } else { 0 }
}

// Adds the entry to one seat of a season that has been played again. So it can't change any other
// match's points.
fn add_on(edit model: FairSeason, position: Int, index: Int, entry: Entry) {
  player = copy model.history[position].seats[index].player
  edit fair = model.players[player]
  fair.rating += entry.points
  if edit fair.entries.first_where(each => each.match_id == entry.match_id) is some(same) {
    same.points += entry.points
  } else {
    fair.entries.push(entry)
  }

  fair.entries.retain(each => each.points != 0)
  fair.entries.sort_by(
    each => model.history.find_where(game => game.id == each.match_id) else panic("it was played")
  )
  model.history[position].seats[index].after += entry.points
  for edit later in model.history[position + 1..] {
    for edit other in later.seats {
      if other.player != player { continue }
      other.before += entry.points
      other.after += entry.points
    }
  }
}

// Each gain that was first taken as its match was annulled, by player and match.
pub type Prompt = Set<(Text, Text)>

pub fn note_prompt_gains(edit prompt: Prompt, repair: Repair) {
  for each in repair.adjustments {
    for entry in each.entries {
      if repair.annulled.has(entry.match_id) and entry.role == :partner and entry.points < 0 {
        prompt.add((each.player, entry.match_id))
      }
    }
  }
}

// What the replay of a ban's retaken gains changes, by player and match.
pub type Retakes = Map<(Text, Text), Entry>

// Plays the season again with nothing changed but the gains that the ban retakes.
pub fn replay_retaken_gains(season: Season, ban: Ban, prompt: Prompt, formula: Formula) -> Retakes {
  var retakes = Retakes(), latest = Map<Text, Text>()
  var behind = Map.of_pairs(season.standings.map((name, _) => (copy name, 0)))
  for game in season.history {
    for seat in game.seats {
      gain = old_gain(seat, game, season, ban)
      if gain == 0 or not prompt.has((seat.player, game.id)) { continue }
      behind[seat.player] += gain
      latest[seat.player] = game.id
    }

    if season.rules.policy.max_hops == 0 { continue }
    if season.annulled.has(game.id) or ban.matches.has(game.id) { continue }
    furthest = game.seats.min_by(seat => -behind[seat.player]) else panic("it has seats")
    seats = game.seats.map(seat => Seat { ..seat, before: seat.before - behind[seat.player] })
    (as_played, as_replayed) = (formula.points(game.seats), formula.points(seats))
    for index, seat in game.seats {
      was = behind[seat.player]
      if was == 0 { continue }
      now = max(was - (as_replayed[index] - as_played[index]), 0)
      behind[seat.player] = now
      if now == was { continue }
      retakes[(seat.player, game.id)] = Entry {
        match_id: game.id,
        points: was - now,
        source: latest[furthest.player],
      }
    }
  }

  retakes
}

// Each gain that a partner hasn't had back, by player and match, and whether its return is
// replayed.
pub type Taken = Map<(Text, Text), (Int, Bool)>

pub fn note_taken_gains(edit taken: Taken, prompt: Prompt, model: FairSeason) {
  for player, fair in model.players {
    for entry in fair.entries.filter(each => each.role == :partner and each.points < 0) {
      taken[(player, entry.match_id)] = (-entry.points, prompt.has((player, entry.match_id)))
    }
  }
}

// Returns what the seat gets back from an annulled match, its role, and whether it's replayed.
fn due_on_appeal(
  seat: Seat,
  game: Match,
  season: Season,
  players: [Text],
  edit taken: Taken,
) -> (Int, Role, Bool)? {
  still = Ban { cheaters: season.removed.keys().filter(name => not players.has(name)), matches: [] }
  party = game.seats.filter(other => queued_together(seat, other)).map(other => other.player)
  if still.cheaters.has(seat.player) { return none }
  if not party.any(name => players.has(name) and season.removed.has(name)) { return none }
  if not party.any(name => still.cheaters.has(name))
      and taken.swap_remove((seat.player, game.id)) is some((gain, is_replayed)) {
    return (gain, :partner, is_replayed)
  }

  role = plain_role(seat, game, still)
  treatment = match role {
    :partner => season.rules.policy.partners
    :teammate => season.rules.policy.teammates
    else => season.rules.policy.opponents
  }

  gain = seat.after - seat.before
  is_refunded =
    kept_gain(gain, treatment) > gain and still.cheaters.any(name => has_player(game, name))
  if is_refunded { (-gain, role, true) } else { none }
}

// Plays the season again from the start, with what the appeal returns.
pub fn season_on_appeal(
  season: Season,
  named: [Text],
  edit taken: Taken,
  formula: Formula,
) -> FairSeason {
  var history = List<Match>()
  var players = Map.of_pairs(season.standings.map((name, _) => (copy name, Fair {})))
  var unreplayed = Map.of_pairs(season.standings.map((name, _) => (copy name, 0)))
  for game in season.history {
    ahead = game.seats.map(seat => players[seat.player].rating - players[seat.player].recorded)
    brought = List.filled_by(ahead.size, at => ahead[at] - unreplayed[game.seats[at].player])
    largest = game.seats[brought.find_min_by(points => -points.abs()) else panic("it has seats")]
    source = (copy players[largest.player].chain?.source) else copy game.id
    var seats = copy game.seats
    for index, edit seat in seats { seat.before += brought[index] }
    (as_played, as_replayed) = (formula.points(game.seats), formula.points(seats))
    for index, was in game.seats {
      edit fair = players[was.player]
      var entry = Entry { match_id: game.id, points: 0, source }
      if not season.annulled.has(game.id) {
        if brought[index] != 0 and season.rules.policy.max_hops > 0 {
          entry.points = as_replayed[index] - as_played[index]
        }
      } else if due_on_appeal(was, game, season, named, edit taken)
          is some((points, role, is_replayed)) {
        entry = Entry { match_id: game.id, points, role, source: game.id }
        if is_replayed {
          fair.chain = Chain { source: game.id, hops: 0 }
        } else {
          unreplayed[was.player] += points
        }
      }

      seats[index].before = was.before + ahead[index]
      seats[index].after = was.after + ahead[index] + entry.points
      fair.rating = seats[index].after
      fair.recorded = was.after
      if entry.points != 0 { fair.entries.push(entry) }
    }

    history.push(Match { id: game.id, seats })
  }

  FairSeason { history, players }
}

// Updates the player's ratings that count for rewards, for a repair that turns `history` into
// `fair`. One only falls by the gains as a partner that the player is still behind by.
pub fn recredit(edit credited: List<Int>, player: Str, history: [Match], fair: FairSeason) {
  (recorded, corrected) = (ratings_of(player, history), ratings_of(player, fair.history))
  games = history.filter(game => has_player(game, player))
  var behind = 0
  for index, edit rating in credited {
    for entry in fair.players[player].entries {
      if index % 2 == 1 and entry.match_id == games[index / 2].id and entry.role == :partner {
        behind += max(-entry.points, 0)
      }
    }

    behind = (recorded[index] - corrected[index]).clamp(0, behind)
    rating = max(rating - behind, corrected[index])
  }
}

// The seats of a player whose loss is waived. They're corrected, but never further behind than
// their later gains make up for.
pub fn seats_after_waiver(player: Str, history: [Match], fair: FairSeason) -> List<Seat> {
  var seats = seats_of(player, history), gains_to_come = 0
  corrected = seats_of(player, fair.history)
  for index, edit seat in reverse seats {
    (was, now) = (copy seat, corrected[index])
    seat.after = max(now.after, was.after - gains_to_come)
    gains_to_come += max((now.after - now.before) - (was.after - was.before), 0)
    seat.before = max(now.before, was.before - gains_to_come)
  }

  seats
}

// Whether a ban leaves out the player, who would otherwise have the standing `now`.
pub fn is_left_out(player: Str, fair: Fair, now: Standing, season: Season, ban: Ban) -> Bool {
  (was, least) = (season.standings[player], season.rules.policy.min_points)
  -least < now.rating - was.rating < least
    and not fair.is_partner
    and tiers_at(now.rating) == tiers_at(was.rating)
    and rewards_at(now.peak) == rewards_at(was.peak)
    and not fair.entries.any(entry => ban.matches.has(entry.match_id) and entry.points > 0)
}
