// Reads a season from its folder, which has rules.json and matches.jsonl.
import io
import json { Json }
import ./ratings/adjustments { Rules }
import ./ratings/elo { Elo }
import ./ratings/matches { Match }
import ./ratings/policy { Policy }
import ./ratings/repairs { Ban, Repair }
import ./ratings/season { Season }
import ./ratings/tiers { Tiers }

data RulesFile { elo: Elo, tiers: Tiers, policy: Policy }

RulesFile is Json

// A file whose contents are wrong. The message says where and why.
pub data Invalid { message: Text }

pub Invalid is Shown {
  fn text(self) -> Text { @message }
}

// With no matches, the ban is on all that the cheaters played.
pub fn plan(folder: Path, ban: Ban) -> Repair {
  rules = json.decode_strict<RulesFile>(io.read("{folder}/rules.json")) catch json.Error(e) {
    fail Invalid { message: "rules.json: {e}" }
  }

  var season = Season.new(Rules { tiers: rules.tiers, policy: rules.policy })
  read_history(edit season, folder)
  full_ban = if ban.matches.is_empty() { season.ban_all_matches(ban.cheaters) } else { ban }
  season.plan(full_ban, seats => elo.points(seats, rules.elo))
}

fn read_history(edit season: Season, folder: Path) {
  var line_number = 0
  io.reader("{folder}/matches.jsonl").each_line(line => {
    line_number += 1
    if line.trim().is_empty() { return }

    // This is strict because a misspelled "party" would turn a partner into a teammate.
    season.record(json.decode_strict<Match>(line)) catch e {
      fail Invalid { message: "matches.jsonl, line {line_number}: {e}" }
    }
  })
}
