// Generated matches and bans, and a game that records them in a season.
import random
import ./adjustments { Rules }
import ./elo { Elo }
import ./matches { Match, Points, Seat }
import ./policy { Policy }
import ./repairs { Ban, Repair }
import ./samples { ladder }
import ./season { Season }

pub type Player =
  | ann
  | bo
  | cy
  | di
  | ed
  | flo
  | gus
  | hal
  | ida
  | jo
  | kit
  | lee
  | mo
  | ned
  | oz
  | pia

pub type Team = red | blue | green | gold
pub type Place = Int where 1 <= it <= 3
pub type FewHops = Int where 0 <= it <= 4
pub type FewPoints = Int where 0 <= it <= 9
pub type SeatCount = Int where 2 <= it <= 6

// Every team uses the same names.
pub table Party | written: Str {
  first         | "first"
  space         | " "
  empty         | ""
}

// The game takes `decay` before the match, and adds `bonus` to its points. No formula knows of
// them.
pub data Entrant { player: Player, team: Team, party: Party?, decay: FewPoints, bonus: FewPoints }

// The first `size` entrants play. Whoever is drawn twice keeps the first seat.
pub data Play { entrants: [Entrant; 6], size: SeatCount, places: [Place; 4] }

// A ban on the first `size` suspects. It skips each match whose bit is set in `spared`.
pub data Charge { suspects: [Player; 3], size: CheaterCount, spared: u8 }

pub type CheaterCount = Int where 1 <= it <= 3
pub type Event = play(Play) | play_two(Play, Play) | ban(Charge) | appeal(List<Player>)

pub type Formula = team_elo | personal | erratic | swapping

pub fn Formula.points(self, seats: [Seat]) -> List<Points> {
  match self {
    // The small scale makes a correction carry through several matches.
    :team_elo => elo.points(seats, Elo { k: 32, scale: 40 })

    // Teammates get different points, and a match's points don't add up to 0.
    :personal => {
      mean = seats.sum(seat => seat.before) / seats.size
      seats.map(seat => Points(30 - 14 * seat.place + (mean - seat.before) / 3))
    }

    // Any change to a rating can move anyone's points either way, and a winner can lose some.
    :erratic => {
      total = seats.sum(seat => seat.before)
      seats.map(seat => Points((total * 7 + seat.before * seat.place).floor_mod(41) - 20))
    }

    // Each player takes over the next seat's rating, so a correction runs out as it's passed on.
    :swapping => List.filled_by(seats.size, index => {
      (seat, next) = (seats[index], seats[(index + 1) % seats.size])
      Points(30 - 14 * seat.place + next.before - seat.before)
    })
  }
}

// A match that was played, apart from its ratings. There's an entrant for each seat.
pub data Fixture { game: Match, entrants: List<Entrant> }

pub type Ratings = Map<Text, Int>

pub fn starting_ratings() -> Ratings { Map.of(Player.all, player => (copy player.name, 1000)) }

// Returns the match as it goes between players with these ratings.
pub fn Fixture.rated(self, ratings: Ratings, formula: Formula) -> Match {
  var seats = copy @game.seats
  for index, edit seat in seats { seat.before = ratings[seat.player] - @entrants[index].decay }
  gains = formula.points(seats)
  for index, edit seat in seats {
    seat.after = seat.before + gains[index] + @entrants[index].bonus
  }

  Match { id: @game.id, seats }
}

pub data Game {
  season: Season,
  formula: Formula,
  fixtures: List<Fixture> = [],
  recorded: List<Match> = [],  // The matches as they were played, before a repair amended them.
}

pub type Request = ban(Ban) | appeal(List<Text>)

pub fn Game.new(policy: Policy, formula: Formula) -> Game {
  Game { season: Season.new(Rules { tiers: ladder(), policy }), formula }
}

// Plays the event's matches, or else returns the request that it stands for. Anyone in `stale`
// plays at that rating, and not at their current one.
pub fn Game.advance(edit self, event: Event, stale: Ratings = Map()) -> Request? {
  match event {
    :play(drawn) => @play(drawn, stale)
    :play_two(first, second) => {
      @play(first, stale)
      @play(second, stale)
    }
    :ban(charge) => return :ban(@ban_for(charge))
    :appeal(players) => return :appeal(@appeal_for(players))
  }

  none
}

pub fn Game.carry_out(edit self, request: Request) -> Repair {
  formula = @formula
  match request {
    :ban(ban) => @season.annul(ban, seats => formula.points(seats))
    :appeal(players) => @season.appeal(players, seats => formula.points(seats))
  }
}

// Plays a match without the cheaters that the season has removed.
pub fn Game.play(edit self, drawn: Play, stale: Ratings = Map()) {
  var entrants = List<Entrant>()
  for entrant in drawn.entrants[..drawn.size] {
    is_seated = entrants.any(other => other.player == entrant.player)
    if not is_seated and not @season.removed.has(entrant.player.name) { entrants.push(entrant) }
  }

  if entrants.all(entrant => entrant.team == entrants[0].team) { return }
  seats = entrants.map(entrant => Seat {
    player: entrant.player.name,
    team: entrant.team.name,
    party: entrant.party.map(party => copy party.written),
    place: drawn.places[Int(entrant.team)],
    before: 0,
    after: 0,
  })

  var ratings = starting_ratings()
  for player, standing in @season.standings { ratings[player] = standing.rating }
  for player, rating in stale { ratings[player] = rating }
  fixture = Fixture { game: Match { id: "m{@fixtures.size}", seats }, entrants }
  game = fixture.rated(ratings, @formula)
  @season.record(game)
  @recorded.push(game)
  @fixtures.push(fixture)
}

// The ban may repeat a cheater or a match, from itself or from an earlier one.
fn Game.ban_for(self, charge: Charge) -> Ban {
  cheaters = charge.suspects[..charge.size]
    .map(suspect => copy suspect.name)
    .filter(name => @season.standings.has(name))
  var matches = List<Text>()
  for position, game in @season.history {
    if (charge.spared >> (position % 8)) & 1 == 1 { continue }
    for cheater in cheaters {
      if has_player(game, cheater) { matches.push(game.id) }
    }
  }

  Ban { cheaters, matches }
}

// The appeal may repeat a player, or name one who isn't removed.
fn Game.appeal_for(self, players: [Player]) -> List<Text> {
  players.map(player => copy player.name).filter(name => @season.standings.has(name))
}

pub fn has_player(game: Match, player: Str) -> Bool {
  game.seats.any(seat => seat.player == player)
}

fn random_player(edit rng: random.Rng) -> Player { Player.all[rng.below(Player.all.size)] }

// Most are duels, since a crowded season links everyone within a hop or two.
fn random_play(edit rng: random.Rng) -> Play {
  team_count = rng.between(2, 4)
  var entrants = [Entrant { player: :ann, team: :red, party: none, decay: 0, bonus: 0 }; 6]
  for index, edit entrant in entrants {
    entrant = Entrant {
      player: random_player(edit rng),
      team: Team.all[index % team_count],
      party: Party.all.get([0, 0, 0, 1, 2, 3][rng.below(6)]),
      decay: if rng.chance(0.2) { rng.below(10) } else { 0 },
      bonus: if rng.chance(0.2) { rng.below(10) } else { 0 },
    }
  }

  size = if rng.chance(0.6) { 2 } else { rng.between(3, 6) }
  var places = [Place(1); 4]
  for edit place in places { place = rng.between(1, 3) }
  Play { entrants, size, places }
}

// Half of the bans are on someone who was in the last one, so that they overlap.
pub fn random_events(edit rng: random.Rng, count: Size) -> List<Event> {
  var last = Player.ann
  List.filled_by(count, index => {
    if index % 10 != 9 { return Event.play(random_play(edit rng)) }
    if rng.chance(0.5) { last = random_player(edit rng) }
    :ban(Charge {
      suspects: [last, random_player(edit rng), random_player(edit rng)],
      size: [1, 1, 2, 3][rng.below(4)],
      spared: if rng.chance(0.5) { u8(rng.below(256)) } else { 0 },
    })
  })
}

// Every match is drawn as three against three, so most bans name one that's already annulled.
pub fn crowded_events(edit rng: random.Rng, count: Size) -> List<Event> {
  var events = random_events(edit rng, count)
  for edit event in events {
    if edit event is :play(play) {
      play.size = 6
      for index, edit entrant in play.entrants { entrant.team = Team.all[index % 2] }
    }
  }

  events
}

// Adds appeals for some of those who were accused so far, and now and then repeats an earlier ban.
pub fn with_appeals(edit rng: random.Rng, events: [Event]) -> List<Event> {
  var mixed = List<Event>(), charges = List<Charge>()
  for event in events {
    mixed.push(event)
    if event is :ban(charge) { charges.push(charge) }
    while rng.chance(0.3) and rng.choice(charges) is some(charge) {
      mixed.push(
        if rng.chance(0.3) {
          :ban(charge)
        } else {
          :appeal(charge.suspects[..charge.size].filter(_ => rng.chance(0.6)))
        }
      )
    }
  }

  mixed
}
