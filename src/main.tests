// Helpers for the tests in tests/, which run the real main on a simulated machine.
import json
import server/scenarios { CommandResult, read_file, write_file }
import ./ratings/elo { Elo, Positive }
import ./ratings/matches { Match }
import ./ratings/samples { lost, played, won }

pub const demo_rules: [u8] = embed "../demo/rules.json"
pub const demo_history: [u8] = embed "../demo/matches.jsonl"

pub const plan_vex = "plan season --cheater vex --all-matches"
pub const ban_vex = "annul season --cheater vex --all-matches"
pub const ban_zed = "annul season --cheater zed --all-matches"
pub const clear_vex = "appeal season --player vex"

// Runs the scene with these two files in the folder "season".
fn with_files(rules: [u8], history: [u8], scene: fn()) {
  files: List<(Str, [u8])> = [("season/rules.json", rules), ("season/matches.jsonl", history)]
  scenarios.run(main, autostart: false, files: files, scene)
}

pub fn with_demo(scene: fn()) { with_files(demo_rules, demo_history, scene) }

pub fn with_season(games: [Match], rules: Str, scene: fn()) {
  with_files(rules, lines_of(games), scene)
}

// The text of a rules.json with the demo's tiers. `policy` has its policy's fields.
pub fn rules_with(policy: Str, k: Positive = 40, scale: Positive? = none) -> Text {
  elo = if scale is some(points) { json.encode(Elo { k, scale: points }) } else { "\{\"k\":{k}}" }
  `{"elo":`
    + elo
    + `,"tiers":[{"name":"Silver","from":1400,"reward":"silver badge"},`
    + `{"name":"Gold","from":1500,"reward":"gold banner"}],"policy":{`
    + policy
    + "}}"
}

pub const two_hops = rules_with(`"max_hops":2`)

pub fn change_rules(rules: Str) { write_file("season/rules.json", rules) }

pub fn lines_of(games: [Match]) -> Text { games.map(game => json.encode(game) + "\n").join("") }

pub fn add_matches(games: [Match]) {
  lines = read_file("season/matches.jsonl") else panic("it's there")
  write_file("season/matches.jsonl", lines + lines_of(games))
}

pub fn saved_ledger() -> Text { read_file("season/ledger.json") else panic("it was saved") }

pub const demo_report = """
  Repair 1
    removed: vex
    annulled: m1

  pal (partner): -20, 1510 -> 1490
    demoted from: Gold
    loses: gold banner
    because of: m1
      -20  m1 annulled, as partner

  ann: +18, 1485 -> 1503
    promoted to: Gold
    earns: gold banner
    because of: m1
      +20  m1 annulled, as opponent
       -2  m3 replayed, after m1

  bo: +20, 1430 -> 1450
    because of: m1
      +20  m1 annulled, as opponent

  cy: +20, 1486 -> 1506
    promoted to: Gold
    because of: m1
      +20  m1 annulled, as opponent

  di: +2, 1473 -> 1475
    because of: m1
       +2  m3 replayed, after m1

  """

pub fn refusal(message: Str) -> CommandResult {
  CommandResult { exit_code: 1, stderr: "ratings: {message}\n" }
}

// Pal wins beside Vex when everyone is at `start`, and then beats Di.
pub fn two_wins(start: Int) -> List<Match> {
  [
    played("m1", [
      won("vex", start, start + 20, "pals"),
      won("pal", start, start + 20, "pals"),
      lost("ann", start, start - 20),
      lost("bo", start, start - 20),
    ]),
    played("m2", [won("pal", start + 20, start + 40), lost("di", start + 20, start)]),
  ]
}

pub fn late_warning(count: Int, player: Str, match_id: Str) -> Text {
  seats = if count == 1 { "1 seat starts" } else { "{count} seats start" }
  "ratings: warning: {seats} at a rating from before a repair, so ratings and rewards may be wrong."
    + " The first is player {player} in match {match_id}.\n"
}
