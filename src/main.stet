// The command that drives the library in ratings/.
import cli
import io
import json
import system
import ./folder { Request }
import ./ratings/repairs { Ban, Repair }
import ./report

// Repairs ratings and season rewards after a cheater's matches are annulled.
data Options {
  as_json: Bool,  // print each repair as a line of JSON
  command: Command,
}

type Command =
  | plan(season: cli.File, BanOptions)  // print what annulling would do, and save nothing
  | annul(season: cli.File, BanOptions)  // save the repair in the season's ledger, and print it
  | plan_appeal(season: cli.File, AppealOptions)  // print what an appeal would do, and save nothing
  | appeal(season: cli.File, AppealOptions)  // lift the players' bans, save the repair and print it
  | show(season: cli.File)  // print the repairs in the ledger

data BanOptions {
  cheaters: Players,    // a player to remove
  matches: List<Text>,  // a match to annul
  all_matches: Bool,    // annul every match that the cheaters played
} where all_matches == matches.is_empty(), "give either --match or --all-matches"

data AppealOptions {
  players: Players,  // a player to clear
}

type Players = List<Text> where it.size > 0, "is needed"

Options is cli.Cli { as_json as "--json", command as "COMMAND" }
BanOptions is cli.Cli { cheaters as "--cheater PLAYER", matches as "--match ID" }
AppealOptions is cli.Cli { players as "--player PLAYER" }

fn BanOptions.request(self) -> Request {
  if @all_matches { return :ban_all_matches(@cheaters) }
  :ban(Ban { cheaters: @cheaters, matches: @matches })
}

fn run(command: Command) -> List<Repair> {
  match command {
    :plan(season, ban) => [folder.plan(season.path(), ban.request())]
    :annul(season, ban) => [folder.carry_out(season.path(), ban.request())]
    :plan_appeal(season, appeal) => [folder.plan(season.path(), :appeal(appeal.players))]
    :appeal(season, appeal) => [folder.carry_out(season.path(), :appeal(appeal.players))]
    :show(season) => folder.saved_repairs(season.path())
  }
}

fn main() -> u8 {
  options = cli.read<Options>("ratings") catch e { return cli.report(e) }
  var repairs = run(options.command) catch e {
    return io.report(1, "ratings: {system.unquoted_line("{e}")}")
  }

  output = if options.as_json {
    // Only the ledger needs `replays_retakes`.
    for edit repair in repairs { repair.replays_retakes = none }
    repairs.map(repair => json.encode(repair) + "\n").join("")
  } else {
    repairs.map(report.describe).join("\n")
  }

  io.write_stdout(output) catch e {
    return io.report(3, "ratings: output was lost, but `show` prints what was saved: {e}")
  }

  0
}
