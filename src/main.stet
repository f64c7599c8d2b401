// The command that drives the library in ratings/.
import cli
import io
import json
import system
import ./folder
import ./ratings/repairs { Ban }
import ./report

// Repairs ratings and season rewards after a cheater's matches are annulled.
data Options {
  as_json: Bool,  // print each repair as a line of JSON
  command: Command,
}

type Command =
  | plan(season: cli.File, BanOptions)  // print what annulling would do, and save nothing

data BanOptions {
  cheaters: Cheaters,   // a player to remove
  matches: List<Text>,  // a match to annul
  all_matches: Bool,    // annul every match that the cheaters played
} where all_matches == matches.is_empty(), "give either --match or --all-matches"

type Cheaters = List<Text> where it.size > 0, "is needed"

Options is cli.Cli { as_json as "--json", command as "COMMAND" }
BanOptions is cli.Cli { cheaters as "--cheater PLAYER", matches as "--match ID" }

fn BanOptions.ban(self) -> Ban { Ban { cheaters: @cheaters, matches: @matches } }

fn main() -> u8 {
  options = cli.read<Options>("ratings") catch e { return cli.report(e) }
  repairs = match options.command {
    :plan(season, request) => [folder.plan(season.path(), request.ban())]
  } catch e {
    return io.report(1, "ratings: {system.unquoted_line("{e}")}")
  }

  pages = repairs.map(repair => if options.as_json {
    json.encode(repair) + "\n"
  } else {
    report.describe(repair)
  })

  io.write_stdout(pages.join(if options.as_json { "" } else { "\n" })) catch e {
    return io.report(3, "ratings: output was lost: {e}")
  }

  0
}
