// The command and the library agree, on generated seasons.
import json
import random
import server/scenarios { CommandResult, run_command, write_file }
import ../main { late_warning, lines_of, with_season }
import ../ratings/generated { FewHops, Game, Request, random_events, with_appeals }
import ../ratings/policy { Policy }
import ../ratings/repairs { Repair }
import ../ratings/samples { ladder }

// Returns none for a ban on no matches, or an appeal for nobody, which the command can't be given.
fn command_for(request: Request) -> Text? {
  match request {
    :ban(ban) => {
      if ban.matches.is_empty() { return none }
      named = ban.cheaters.map(name => "--cheater {name}") + ban.matches.map(id => "--match {id}")
      "annul season " + named.join(" ")
    }
    :appeal(players) => {
      if players.is_empty() { return none }
      "appeal season " + players.map(name => "--player {name}").join(" ")
    }
  }
}

// The library keeps one season in memory, and the command rebuilds it from the files in each run.
test "the command makes the library's repairs" (seed: u32, drawn: Policy, max_hops: FewHops)
    with scenarios {
  var rng = random.new(seed)
  policy = Policy { ..drawn, max_hops, min_points: each(0, drawn.min_points) }
  rules = `{"elo":{"k":32,"scale":40},"tiers":`
    + json.encode(ladder())
    + `,"policy":`
    + json.encode(policy)
    + "}"
  with_season([], rules, () => {
    var game = Game.new(policy, :team_elo), saved = ""
    events = random_events(edit rng, 40)
    for event in with_appeals(edit rng, events) {
      request = game.advance(event) else continue
      command = command_for(request) else continue
      repair = game.carry_out(request)
      write_file("season/matches.jsonl", lines_of(game.recorded))
      printed = json.encode(Repair { ..repair, replays_retakes: none }) + "\n"

      // Decay can happen to bring a player back to their rating from before a repair.
      late = game.season.late_seats
      expect late.all(seat => game.fixtures.any(fixture => {
        fixture.game.id == seat.match_id
          and fixture.entrants.any(each => each.player.name == seat.player and each.decay > 0)
      }))

      stderr = if late.first() is some(seat) {
        late_warning(late.size, seat.player, seat.match_id)
      } else {
        ""
      }

      expect run_command("{command} --json") == CommandResult { stdout: printed, stderr }
      if not repair.is_empty() { saved.add(printed) }
    }

    expect run_command("show season --json") == CommandResult { stdout: saved }
  })
}
