// These tests run the real main on a simulated machine.
import json
import random
import server/scenarios {
  CommandResult, check_all_or_nothing, check_concurrent, read_file, run_command, write_file,
}
import ./ratings/elo { Elo, Positive }
import ./ratings/generated {
  FewHops, Game, Ratings, crowded_events, has_player, random_events, with_appeals,
}
import ./ratings/matches { Match, Seat }
import ./ratings/policy { Policy }
import ./ratings/repairs { Repair }
import ./ratings/samples { ladder, lost, played, won }

const demo_rules: [u8] = embed "../demo/rules.json"
const demo_history: [u8] = embed "../demo/matches.jsonl"

const plan_vex = "plan season --cheater vex --all-matches"
const ban_vex = "annul season --cheater vex --all-matches"
const ban_zed = "annul season --cheater zed --all-matches"
const clear_vex = "appeal season --player vex"

// Runs the scene with these two files in the folder "season".
fn with_files(rules: [u8], history: [u8], scene: fn()) {
  files: List<(Str, [u8])> = [("season/rules.json", rules), ("season/matches.jsonl", history)]
  scenarios.run(main, autostart: false, files: files, scene)
}

fn with_demo(scene: fn()) { with_files(demo_rules, demo_history, scene) }

fn with_season(games: [Match], rules: Str, scene: fn()) {
  with_files(rules, lines_of(games), scene)
}

// The text of a rules.json with the demo's tiers. `policy` has its policy's fields.
fn rules_with(policy: Str, k: Positive = 40, scale: Positive? = none) -> Text {
  elo = if scale is some(points) { json.encode(Elo { k, scale: points }) } else { "\{\"k\":{k}}" }
  `{"elo":`
    + elo
    + `,"tiers":[{"name":"Silver","from":1400,"reward":"silver badge"},`
    + `{"name":"Gold","from":1500,"reward":"gold banner"}],"policy":{`
    + policy
    + "}}"
}

const two_hops = rules_with(`"max_hops":2`)

fn change_rules(rules: Str) { write_file("season/rules.json", rules) }

fn lines_of(games: [Match]) -> Text { games.map(game => json.encode(game) + "\n").join("") }

fn saved_ledger() -> Text { read_file("season/ledger.json") else panic("it was saved") }

const demo_report = """
  Repair 1
    removed: vex
    annulled: m1

  pal (partner): -20, 1510 -> 1490
    demoted from: Gold
    loses: gold banner
    because of: m1
      -20  m1 annulled, as partner

  ann: +18, 1485 -> 1503
    promoted to: Gold
    earns: gold banner
    because of: m1
      +20  m1 annulled, as opponent
       -2  m3 replayed, after m1

  bo: +20, 1430 -> 1450
    because of: m1
      +20  m1 annulled, as opponent

  cy: +20, 1486 -> 1506
    promoted to: Gold
    because of: m1
      +20  m1 annulled, as opponent

  di: +2, 1473 -> 1475
    because of: m1
       +2  m3 replayed, after m1

  """

fn refusal(message: Str) -> CommandResult {
  CommandResult { exit_code: 1, stderr: "ratings: {message}\n" }
}

test "a plan is printed as text or as JSON" with scenarios {
  with_demo(() => {
    expect run_command("plan season --cheater vex --match m1")
      == CommandResult { stdout: demo_report }
    printed = run_command("plan season --cheater vex --all-matches --json").stdout
    expect report.describe(json.decode_strict<Repair>(printed)) == demo_report
  })
}

test "a ban has to name its cheaters and its matches" with scenarios {
  with_demo(() => {
    options = each("--match m1", "--cheater vex", "--cheater vex --match m1 --all-matches")
    expect run_command("plan season {options}").exit_code == 2
  })
}

test "wrong input is refused, with where and why" with scenarios {
  with_demo(() => {
    expect run_command("plan season --cheater vex --match m2")
      == refusal("none of the cheaters played in match m2")
    expect run_command("plan season --cheater vex --match m9")
      == refusal("match m9 isn't in the history")
    expect run_command("plan season --cheater zed --all-matches")
      == refusal("player zed isn't in the history")
    expect run_command("plan gone --cheater vex --all-matches")
      == refusal(`"gone": no such file or folder`)
    write_file("season/matches.jsonl", concat([demo_history, "\n", demo_history]))
    expect run_command(plan_vex)
      == refusal("matches.jsonl, line 6: match m1 is already in the history")
    write_file("season/matches.jsonl", demo_history.replace("pal", "sam"))
    expect run_command(plan_vex) == refusal("matches.jsonl, line 1: player sam has two seats")
    write_file("season/matches.jsonl", demo_history.replace("1510", "1510.5"))
    expect run_command(plan_vex)
      == refusal(`matches.jsonl, line 1: "seats[1].after": must be a whole number`)
    write_file("season/matches.jsonl", demo_history.replace("party", "parti"))
    expect run_command(plan_vex) == refusal(
      `matches.jsonl, line 1: "seats[0]": line 1: parti isn't allowed here. Did you mean party?`
    )
    write_file("season/rules.json", demo_rules.replace("1400", "1600"))
    expect run_command(plan_vex) == refusal(
      `rules.json: "tiers": must be listed from the lowest up, each at a different rating`
    )
  })
}

test "a player's name can't forge a line of the report" with scenarios {
  with_demo(() => {
    write_file("season/matches.jsonl", demo_history.replace(`"bo"`, `"bo\nx"`))
    expect run_command(plan_vex).stdout.contains("bo\u{fffd}x: +20")
  })
}

const next_match = `{"id":"m5","seats":[`
  + `{"player":"di","team":"red","place":1,"before":1475,"after":1497},`
  + `{"player":"ann","team":"blue","place":2,"before":1503,"after":1481}]}`

test "a repair is saved, and never paid again" with scenarios {
  with_demo(() => {
    _ = run_command(plan_vex)
    expect run_command("show season") == CommandResult {}
    expect run_command(ban_vex) == CommandResult { stdout: demo_report }
    ledger = read_file("season/ledger.json")
    nothing = CommandResult { stdout: "Nothing to repair\n  already annulled: m1\n" }
    expect run_command(ban_vex) == nothing
    write_file("season/matches.jsonl", concat([demo_history, next_match]))
    change_rules(rules_with(`"max_hops":9`))
    expect run_command(ban_vex) == nothing
    expect run_command("plan season --cheater vex --match m1") == nothing
    expect read_file("season/ledger.json") == ledger
    expect run_command("show season") == CommandResult { stdout: demo_report }
  })
}

test "a later repair starts from the earlier ones, and the matches since" with scenarios {
  with_demo(() => {
    _ = run_command(ban_vex)
    write_file("season/matches.jsonl", concat([demo_history, next_match]))
    second = run_command("annul season --cheater di --match m5").stdout
    expect second == """
      Repair 2
        removed: di
        annulled: m5

      ann: +22, 1481 -> 1503
        promoted to: Gold
        because of: m5
          +22  m5 annulled, as opponent

      """
    expect run_command("show season").stdout == "{demo_report}\n{second}"
    expect run_command("show season --json").stdout.count("\n") == 2
  })
}

test "a game that applies each number once misses no repair, even if a ban is repeated"
    with scenarios {
  with_demo(() => {
    var applied = Set<Int>(), paid = List<Text>()
    for cheater in ["vex", "vex", "ed"] {
      printed = run_command("annul season --cheater {cheater} --all-matches --json").stdout
      repair = json.decode_strict<Repair>(printed)
      if applied.add(repair.number) { paid.extend(repair.adjustments.map(each => each.player)) }
    }

    expect paid.has("ann") and paid.has("flo")
  })
}

test "a loss that's waived is shown" with scenarios {
  with_demo(() => {
    ally = `{"player":"joy","team":"red","place":1,"before":1464,"after":1485},{"player":"di",`
    change_rules(rules_with(`"max_hops":2`, scale: 200))
    write_file(
      "season/matches.jsonl",
      demo_history.replace(`"after":1485},{"player":"di",`, `"after":1485},` + ally),
    )
    printed = run_command(ban_vex).stdout
    expect printed.contains(
      "joy: 0, 1485 -> 1485\n  because of: m1\n     -1  m3 replayed, after m1\n     +1  waived\n"
    )
    expect run_command("show season").stdout == printed
  })
}

fn four_solo_players() -> Match {
  played("m1", [
    won("vex", 1490, 1510, ""),
    won("sam", 1490, 1510, ""),
    lost("ann", 1490, 1470, ""),
    lost("bo", 1490, 1470, ""),
  ])
}

test "a cheater's teammate with an empty party keeps the points and the banner" with scenarios {
  with_season([four_solo_players()], two_hops, () => {
    printed = """
      Repair 1
        removed: vex
        annulled: m1

      ann: +20, 1470 -> 1490
        because of: m1
          +20  m1 annulled, as opponent

      bo: +20, 1470 -> 1490
        because of: m1
          +20  m1 annulled, as opponent

      """
    expect run_command("plan season --cheater vex --match m1") == CommandResult { stdout: printed }
  })
}

// An older version saved this for `four_solo_players`.
const ledger_with_solo_partner = `{"repairs":[{"number":1,"matches_played":1,"removed":["vex"],`
  + `"annulled":["m1"],"already_annulled":[],"adjustments":[`
  + `{"player":"sam","is_partner":true,"points":-20,"waived":0,`
  + `"before":{"rating":1510,"peak":1510},"after":{"rating":1490,"peak":1490},`
  + `"promotions":[],"demotions":["Gold"],"rewards_earned":[],"rewards_revoked":["gold banner"],`
  + `"because":["m1"],"entries":[{"match":"m1","points":-20,"role":"partner","source":"m1"}]},`
  + `{"player":"ann","is_partner":false,"points":20,"waived":0,`
  + `"before":{"rating":1470,"peak":1490},"after":{"rating":1490,"peak":1490},`
  + `"promotions":[],"demotions":[],"rewards_earned":[],"rewards_revoked":[],`
  + `"because":["m1"],"entries":[{"match":"m1","points":20,"role":"opponent","source":"m1"}]},`
  + `{"player":"bo","is_partner":false,"points":20,"waived":0,`
  + `"before":{"rating":1470,"peak":1490},"after":{"rating":1490,"peak":1490},`
  + `"promotions":[],"demotions":[],"rewards_earned":[],"rewards_revoked":[],`
  + `"because":["m1"],"entries":[{"match":"m1","points":20,"role":"opponent","source":"m1"}]}]}]}`

test "a saved repair that took an empty party for a name still stands" with scenarios {
  with_season([four_solo_players()], two_hops, () => {
    write_file("season/ledger.json", ledger_with_solo_partner)
    expect run_command("annul season --cheater vex --match m1")
      == CommandResult { stdout: "Nothing to repair\n  already annulled: m1\n" }
    expect read_file("season/ledger.json")
      == ledger_with_solo_partner.replace(`["vex"],`, `["vex"],"cleared":[],`)
  })
}

test "a partner gives back a win once, though another cheater in it was banned first"
    with scenarios {
  games = [
    played("m1", [
      won("vex", 1490, 1510),
      won("zed", 1490, 1510, "duo"),
      won("pal", 1490, 1510, "duo"),
      lost("ann", 1490, 1470),
    ]),
    played("m2", [won("di", 1470, 1492), lost("pal", 1510, 1488)]),
  ]

  with_season(games, two_hops, () => {
    first = """
      Repair 1
        removed: vex
        annulled: m1

      ann: +20, 1470 -> 1490
        because of: m1
          +20  m1 annulled, as opponent

      """
    second = """
      Repair 2
        removed: zed
        already annulled: m1

      pal (partner): -20, 1488 -> 1468
        loses: gold banner
        because of: m1
          -20  m1 annulled, as partner

      """
    expect run_command(ban_vex) == CommandResult { stdout: first }
    expect run_command(ban_zed) == CommandResult { stdout: second }
    expect run_command(ban_zed)
      == CommandResult { stdout: "Nothing to repair\n  already annulled: m1\n" }
  })
}

test "a gain from a match that's already annulled isn't replayed" with scenarios {
  games = [
    played("m1", [
      won("zed", 1400, 1420, "duo"),
      won("pal", 1400, 1420, "duo"),
      lost("vex", 1400, 1380),
      lost("ann", 1400, 1380),
    ]),
    played("m2", [
      won("zed", 1420, 1440, "duo"),
      won("pal", 1420, 1440, "duo"),
      lost("bo", 1420, 1400),
      lost("cy", 1420, 1400),
    ]),
    played("m3", [won("pal", 1440, 1460), lost("di", 1440, 1420)]),
  ]

  with_season(games, two_hops, () => {
    expect run_command(ban_vex).exit_code == 0
    printed = """
      Repair 2
        removed: zed
        annulled: m2
        already annulled: m1

      pal (partner): -39, 1460 -> 1421
        because of: m1, m2
          -20  m1 annulled, as partner
          -20  m2 annulled, as partner
           +1  m3 replayed, after m2

      bo: +20, 1400 -> 1420
        because of: m2
          +20  m2 annulled, as opponent

      cy: +20, 1400 -> 1420
        because of: m2
          +20  m2 annulled, as opponent

      di: 0, 1420 -> 1420
        because of: m2
           -1  m3 replayed, after m2
           +1  waived

      """
    expect run_command("plan season --cheater zed --all-matches")
      == CommandResult { stdout: printed }
  })
}

test "a match that's already annulled refunds no partner's loss, and takes back no refund"
    with scenarios {
  games = [
    played("m1", [
      won("vex", 1450, 1470),
      won("ann", 1450, 1470),
      lost("zed", 1450, 1430, "duo"),
      lost("pal", 1450, 1430, "duo"),
    ]),
    played("m2", [
      won("bo", 1450, 1470),
      lost("vex", 1470, 1450),
      lost("zed", 1430, 1410, "duo"),
      lost("pal", 1430, 1410, "duo"),
    ]),
  ]

  with_season(
    games,
    rules_with(`"max_hops":2,"teammates":"undo_neither","partners":"undo_both"`),
    () => {
      expect run_command(ban_vex).stdout.contains("pal: +20, 1410 -> 1430\n")
      expect run_command(ban_zed)
        == CommandResult { stdout: "Repair 2\n  removed: zed\n  already annulled: m1, m2\n" }
    },
  )
}

test "a repair that only takes back a gain is saved, though its cheater was removed earlier"
    with scenarios {
  games = [
    played("m1", [won("zed", 1450, 1470), lost("bo", 1450, 1430)]),
    played("m2", [
      won("vex", 1470, 1490),
      won("zed", 1470, 1490, "duo"),
      won("pal", 1470, 1490, "duo"),
      lost("ann", 1470, 1450),
    ]),
  ]

  with_season(games, two_hops, () => {
    expect run_command("annul season --cheater zed --match m1").exit_code == 0
    expect run_command(ban_vex).exit_code == 0
    printed = """
      Repair 3
        already annulled: m1, m2

      pal (partner): -20, 1490 -> 1470
        because of: m2
          -20  m2 annulled, as partner

      """
    expect run_command(ban_zed) == CommandResult { stdout: printed }
    expect run_command("show season").stdout.ends_with(printed)
    expect run_command(ban_zed)
      == CommandResult { stdout: "Nothing to repair\n  already annulled: m1, m2\n" }
  })
}

// Pal wins beside Vex when everyone is at `start`, and then beats Di.
fn two_wins(start: Int) -> List<Match> {
  [
    played("m1", [
      won("vex", start, start + 20, "pals"),
      won("pal", start, start + 20, "pals"),
      lost("ann", start, start - 20),
      lost("bo", start, start - 20),
    ]),
    played("m2", [won("pal", start + 20, start + 40), lost("di", start + 20, start)]),
  ]
}

// Saves the ban as a version from before appeals did, with no list of cleared players.
fn ban_with_older_version(command: Str) {
  expect run_command(command).exit_code == 0
  ledger = saved_ledger()
  expect ledger.contains(`"cleared":[],`)
  write_file("season/ledger.json", ledger.replace(`"cleared":[],`, ""))
}

test "a ban is lifted, made again and lifted again" with scenarios {
  with_season(two_wins(1490), two_hops, () => {
    ban_with_older_version(ban_vex)
    ledger = read_file("season/ledger.json")
    lifted = """
      Repair 2
        cleared: vex

      pal: +19, 1511 -> 1530
        because of: m1
          +20  m1 returned, as partner
           -1  m2 replayed, after m1

      """
    banned_again = """
      Repair 3
        removed: vex
        already annulled: m1

      pal (partner): -19, 1530 -> 1511
        because of: m1
          -20  m1 annulled, as partner
           +1  m2 replayed, after m1

      """
    lifted_again = """
      Repair 4
        cleared: vex

      pal: +19, 1511 -> 1530
        because of: m1
          +20  m1 returned, as partner
           -1  m2 replayed, after m1

      """
    expect run_command("plan-appeal season --player vex") == CommandResult { stdout: lifted }
    expect run_command("{clear_vex} --player ghost") == refusal("player ghost isn't in the history")
    expect read_file("season/ledger.json") == ledger
    expect run_command("appeal season --player ann --player vex")
      == CommandResult { stdout: lifted }
    expect run_command(ban_vex) == CommandResult { stdout: banned_again }
    expect run_command(clear_vex) == CommandResult { stdout: lifted_again }
    expect run_command(clear_vex) == CommandResult { stdout: "Nothing to repair\n" }
    expect run_command("show season").stdout.ends_with("{lifted}\n{banned_again}\n{lifted_again}")
  })
}

test "an appeal gives back a reward that the replay falls short of" with scenarios {
  with_season(two_wins(1460), rules_with(`"max_hops":0`), () => {
    ban_with_older_version(ban_vex)
    change_rules(two_hops)
    printed = """
      Repair 2
        cleared: vex

      pal: +19, 1480 -> 1499
        earns: gold banner
        because of: m1
          +20  m1 returned, as partner
           -1  m2 replayed, after m1

      """
    expect run_command(clear_vex) == CommandResult { stdout: printed }
  })
}

test "an appeal refunds losses to a cheater who is still removed, but no gain made with them"
    with scenarios {
  games = [
    played("m1", [
      won("zed", 1470, 1490),
      won("sam", 1470, 1490),
      lost("vex", 1470, 1450, "pals"),
      lost("pal", 1470, 1450, "pals"),
    ]),
    played("m2", [
      won("vex", 1450, 1470, "pals"),
      won("zed", 1490, 1510, "pals"),
      won("pal", 1450, 1470, "pals"),
      lost("ann", 1470, 1450),
      lost("bo", 1470, 1450),
      lost("cy", 1470, 1450),
    ]),
    played("m3", [
      won("vex", 1470, 1490, "pals"),
      won("pal", 1470, 1490, "pals"),
      lost("di", 1470, 1450),
      lost("ed", 1470, 1450),
    ]),
  ]

  with_season(games, two_hops, () => {
    ban_with_older_version("{ban_vex} --cheater zed")
    printed = """
      Repair 2
        cleared: vex

      vex: +20, 1490 -> 1510
        promoted to: Gold
        earns: gold banner
        because of: m1
          +20  m1 returned, as opponent

      pal: +40, 1450 -> 1490
        because of: m1, m3
          +20  m1 returned, as opponent
          +20  m3 returned, as partner

      """
    expect run_command(clear_vex) == CommandResult { stdout: printed }
  })
}

test "an appeal returns what an older version took for an empty party, for good" with scenarios {
  with_season([four_solo_players()], two_hops, () => {
    write_file("season/ledger.json", ledger_with_solo_partner)
    printed = """
      Repair 2
        cleared: vex

      sam: +20, 1490 -> 1510
        promoted to: Gold
        earns: gold banner
        because of: m1
          +20  m1 returned, as partner

      """
    expect run_command(clear_vex) == CommandResult { stdout: printed }
    expect run_command(ban_vex)
      == CommandResult { stdout: "Repair 3\n  removed: vex\n  already annulled: m1\n" }
    expect run_command(clear_vex) == CommandResult { stdout: "Repair 4\n  cleared: vex\n" }
  })
}

test "an appeal has to name its players, and lists those it clears in JSON" with scenarios {
  with_demo(() => {
    command = each("appeal", "plan-appeal")
    expect run_command("{command} season").exit_code == 2
    expect run_command("{ban_vex} --cheater ed --json").stdout.contains(`"cleared":[]`)
    expect run_command("{command} season --player ed --player vex --json").stdout
      .contains(`"removed":[],"cleared":["ed","vex"]`)
  })
}

// Pal wins 50 points beside Vex, and plays three more matches. Vex is then banned and cleared.
fn with_cleared_ban(scene: fn()) {
  games = [
    played("m1", [
      won("vex", 1510, 1560, "pals"),
      won("pal", 1510, 1560, "pals"),
      lost("ann", 1510, 1460),
      lost("bo", 1510, 1460),
    ]),
    played("m2", [won("cy", 1560, 1610), lost("pal", 1560, 1510)]),
    played("m3", [won("pal", 1510, 1560), lost("di", 1510, 1460)]),
    played("m4", [won("ed", 1760, 1784), lost("pal", 1560, 1536)]),
  ]

  with_season(games, rules_with(`"max_hops":1`, k: 100), () => {
    expect run_command(ban_vex).stdout.contains("pal (partner): -33, 1536 -> 1503\n")
    expect run_command(clear_vex).stdout.contains("pal: +33, 1503 -> 1536\n")
    scene()
  })
}

const second_ban = """
  Repair 3
    removed: vex
    already annulled: m1

  pal (partner): -33, 1536 -> 1503
    because of: m1
      -50  m1 annulled, as partner
       +7  m2 replayed, after m1
       +6  m3 replayed, after m1
       +4  m4 replayed, after m1

  """

test "a second ban takes what the first did, and a second appeal returns that" with scenarios {
  lifted = """
    Repair 4
      cleared: vex

    pal: +33, 1503 -> 1536
      because of: m1
        +50  m1 returned, as partner
         -7  m2 replayed, after m1
         -6  m3 replayed, after m1
         -4  m4 replayed, after m1

    """
  with_cleared_ban(() => {
    expect run_command(ban_vex) == CommandResult { stdout: second_ban }
    expect run_command(clear_vex) == CommandResult { stdout: lifted }
  })
}

test "only the ledger says that a ban replayed what it retook" with scenarios {
  with_cleared_ban(() => {
    for command in [plan_vex, ban_vex, "show season"] {
      printed = run_command("{command} --json").stdout
      expect printed.contains(`"points":-33`) and not printed.contains("replays_retakes")
    }

    expect saved_ledger().count("replays_retakes") == 1
  })
}

fn add_matches(games: [Match]) {
  lines = read_file("season/matches.jsonl") else panic("it's there")
  write_file("season/matches.jsonl", lines + lines_of(games))
}

test "a retaken gain and the rest of the ban are replayed apart, and then added" with scenarios {
  printed = """
    Repair 3
      removed: vex
      annulled: m5
      already annulled: m1

    pal (partner): -71, 1638 -> 1567
      because of: m1, m5
        -50  m1 annulled, as partner
         +7  m2 replayed, after m1
         +6  m3 replayed, after m1
         +4  m4 replayed, after m1
        -50  m5 annulled, as partner
        +12  m6 replayed, after m5

    flo: +50, 1500 -> 1550
      because of: m5
        +50  m5 annulled, as opponent

    gus: +50, 1500 -> 1550
      because of: m5
        +50  m5 annulled, as opponent

    hal: 0, 1548 -> 1548
      because of: m5
         -7  m6 replayed, after m5
         +7  waived

    """
  with_cleared_ban(() => {
    add_matches([
      played("m5", [
        won("vex", 1560, 1610, "pals"),
        won("pal", 1536, 1586, "pals"),
        lost("flo", 1550, 1500),
        lost("gus", 1550, 1500),
      ]),
      played("m6", [won("pal", 1586, 1638), lost("hal", 1600, 1548)]),
    ])
    expect run_command(plan_vex) == CommandResult { stdout: printed }
  })
}

// An older version saved this for the second ban.
const retaken_without_replay = `{"number":3,"matches_played":4,"removed":["vex"],"cleared":[],`
  + `"annulled":[],"already_annulled":["m1"],"adjustments":[`
  + `{"player":"pal","is_partner":true,"points":-50,"waived":0,`
  + `"before":{"rating":1536,"peak":1560},"after":{"rating":1486,"peak":1510},`
  + `"promotions":[],"demotions":["Gold"],"rewards_earned":[],"rewards_revoked":[],`
  + `"because":["m1"],"entries":[{"match":"m1","points":-50,"role":"partner","source":"m1"}]}]}`

test "a gain that an older version retook comes back without a replay, but only that once"
    with scenarios {
  lifted = """
    Repair 4
      cleared: vex

    pal: +50, 1486 -> 1536
      promoted to: Gold
      because of: m1
        +50  m1 returned, as partner

    """
  with_cleared_ban(() => {
    ledger = saved_ledger()
    write_file("season/ledger.json", ledger.trim_suffix("]}") + "," + retaken_without_replay + "]}")
    expect run_command(clear_vex) == CommandResult { stdout: lifted }
    expect run_command(ban_vex).stdout == second_ban.replace("Repair 3", "Repair 5")
  })
}

test "a tiny adjustment is left out of the ledger, and isn't held over" with scenarios {
  games = [
    played("m1", [won("vex", 1484, 1504), lost("ann", 1484, 1464)]),
    played("m2", [won("ann", 1464, 1485), lost("di", 1473, 1452)]),
    played("m3", [won("zed", 1452, 1472), lost("di", 1452, 1432)]),
  ]

  first = """
    Repair 1
      removed: vex
      annulled: m1

    ann: +18, 1485 -> 1503
      promoted to: Gold
      earns: gold banner
      because of: m1
        +20  m1 annulled, as opponent
         -2  m2 replayed, after m1

    """
  second = """
    Repair 2
      removed: zed
      annulled: m3

    di: +20, 1432 -> 1452
      because of: m3
        +20  m3 annulled, as opponent

    """
  with_season(games, rules_with(`"max_hops":1,"min_points":3`), () => {
    expect run_command(plan_vex) == CommandResult { stdout: first }
    expect run_command(ban_vex) == CommandResult { stdout: first }
    expect not saved_ledger().contains(`"di"`)
    if each(false, true) { change_rules(rules_with(`"max_hops":1,"min_points":0`)) }
    expect run_command(ban_zed) == CommandResult { stdout: second }
    expect run_command("show season").stdout == "{first}\n{second}"
  })
}

test "an adjustment of exactly min_points stays" with scenarios {
  games = [
    played("m1", [won("vex", 1484, 1504), lost("ann", 1484, 1464)]),
    played("m2", [won("ann", 1464, 1485), lost("di", 1473, 1452)]),
    played("m3", [won("ann", 1485, 1502), lost("bo", 1440, 1423)]),
    played("m4", [
      won("ann", 1502, 1522),
      won("cy", 1440, 1460),
      lost("ed", 1470, 1450),
      lost("flo", 1470, 1450),
    ]),
  ]

  printed = """
    Repair 1
      removed: vex
      annulled: m1

    ann: +16, 1522 -> 1538
      because of: m1
        +20  m1 annulled, as opponent
         -2  m2 replayed, after m1
         -1  m3 replayed, after m1
         -1  m4 replayed, after m1

    di: +2, 1452 -> 1454
      because of: m1
         +2  m2 replayed, after m1

    """
  with_season(games, rules_with(`"max_hops":1,"min_points":2`), () => {
    expect run_command(plan_vex) == CommandResult { stdout: printed }
  })
}

test "a single point stays if it promotes, or earns a reward" with scenarios {
  games = [
    played("m1", [won("vex", 1484, 1504), lost("ann", 1484, 1464)]),
    played("m2", [won("ann", 1464, 1487), lost("di", 1522, 1499)]),
    played("m3", [won("bo", 1478, 1499), lost("ann", 1487, 1466)]),
    played("m4", [won("cy", 1440, 1463), lost("bo", 1499, 1476)]),
    played("m5", [won("ann", 1466, 1486), lost("ed", 1460, 1440)]),
  ]

  printed = """
    Repair 1
      removed: vex
      annulled: m1

    ann: +17, 1486 -> 1503
      promoted to: Gold
      earns: gold banner
      because of: m1
        +20  m1 annulled, as opponent
         -1  m2 replayed, after m1
         -1  m3 replayed, after m1
         -1  m5 replayed, after m1

    di: +1, 1499 -> 1500
      promoted to: Gold
      because of: m1
         +1  m2 replayed, after m1

    bo: +1, 1476 -> 1477
      earns: gold banner
      because of: m1
         +1  m3 replayed, after m1

    """
  with_season(games, rules_with(`"max_hops":1,"min_points":5`), () => {
    expect run_command(plan_vex) == CommandResult { stdout: printed }
  })
}

test "a correction reaches others through a player who is left out" with scenarios {
  games = [
    played("m1", [won("vex", 1484, 1504), lost("ann", 1484, 1464)]),
    played("m2", [won("ann", 1464, 1484), lost("di", 1464, 1444)]),
    played("m3", [won("di", 1444, 1464), lost("ed", 1444, 1424)]),
  ]

  printed = """
    Repair 1
      removed: vex
      annulled: m1

    ann: +5, 1484 -> 1489
      because of: m1
        +20  m1 annulled, as opponent
        -15  m2 replayed, after m1

    ed: +12, 1424 -> 1436
      because of: m1
        +12  m3 replayed, after m1

    """
  with_season(games, rules_with(`"max_hops":2,"min_points":5`, scale: 25), () => {
    expect run_command(plan_vex) == CommandResult { stdout: printed }
  })
}

test "a partner's tiny adjustment stays, and an appeal returns it" with scenarios {
  games = [
    played("m1", [
      won("vex", 1450, 1452, "duo"),
      won("pal", 1450, 1452, "duo"),
      lost("ann", 1450, 1430),
      lost("bo", 1450, 1430),
    ]),
  ]

  banned = """
    Repair 1
      removed: vex
      annulled: m1

    pal (partner): -2, 1452 -> 1450
      because of: m1
         -2  m1 annulled, as partner

    ann: +20, 1430 -> 1450
      because of: m1
        +20  m1 annulled, as opponent

    bo: +20, 1430 -> 1450
      because of: m1
        +20  m1 annulled, as opponent

    """
  lifted = """
    Repair 2
      cleared: vex

    pal: +2, 1450 -> 1452
      because of: m1
         +2  m1 returned, as partner

    """
  with_season(games, rules_with(`"max_hops":1,"min_points":3`), () => {
    expect run_command(ban_vex) == CommandResult { stdout: banned }
    expect run_command(clear_vex) == CommandResult { stdout: lifted }
  })
}

test "a teammate's tiny refund is paid, since a later ban on the winner couldn't" with scenarios {
  games = [
    played("m1", [
      won("zed", 1900, 1902),
      won("bo", 1900, 1902),
      lost("vex", 1430, 1428),
      lost("ann", 1430, 1428),
    ]),
  ]

  printed = """
    Repair 1
      removed: vex
      annulled: m1

    ann: +2, 1428 -> 1430
      because of: m1
         +2  m1 annulled, as teammate

    """
  with_season(games, rules_with(`"max_hops":0,"min_points":3`), () => {
    expect run_command(ban_vex) == CommandResult { stdout: printed }
    expect run_command(ban_zed)
      == CommandResult { stdout: "Repair 2\n  removed: zed\n  already annulled: m1\n" }
  })
}

test "a saved repair stands when min_points is raised" with scenarios {
  with_demo(() => {
    _ = run_command(ban_vex)
    change_rules(rules_with(`"max_hops":2,"min_points":50`))
    expect run_command(ban_vex)
      == CommandResult { stdout: "Nothing to repair\n  already annulled: m1\n" }
    expect run_command("show season").stdout == demo_report
  })
}

test "min_points has to be a whole number, 0 or more" with scenarios {
  value = each("-1", "2.5", `"3"`, "true", "null", "[3]")
  with_season(two_wins(1490), rules_with(`"max_hops":1,"min_points":` + value), () => {
    result = run_command(each(plan_vex, ban_vex, clear_vex))
    expect (result.exit_code, result.stdout) == (1, "")
    expect result.stderr.starts_with("ratings: rules.json: ")
    expect result.stderr.contains("min_points")
    expect read_file("season/ledger.json") is none
  })
}

// Ann loses 17 points to Vex, and then draws with Bo, who is at `rating`.
fn loss_then_draw(rating: Int) -> List<Match> {
  [
    played("m1", [won("vex", 1486, 1503), lost("ann", 1486, 1469)]),
    played("m2", [won("ann", 1469, 1483), Seat { ..lost("bo", rating, rating - 14), place: 1 }]),
  ]
}

test "a draw that's worth 13.5 at the corrected rating gives 14" with scenarios {
  printed = """
    Repair 1
      removed: vex
      annulled: m1

    ann: +17, 1483 -> 1500
      promoted to: Gold
      earns: gold banner
      because of: m1
        +17  m1 annulled, as opponent

    """
  with_season(loss_then_draw(1886), rules_with(`"max_hops":1`, k: 33), () => {
    expect run_command(plan_vex) == CommandResult { stdout: printed }
  })
}

test "a draw that's worth 13.5 at the recorded rating gives 14" with scenarios {
  printed = """
    Repair 1
      removed: vex
      annulled: m1

    ann: +16, 1483 -> 1499
      because of: m1
        +17  m1 annulled, as opponent
         -1  m2 replayed, after m1

    bo: +1, 1855 -> 1856
      because of: m1
         +1  m2 replayed, after m1

    """
  with_season(loss_then_draw(1869), rules_with(`"max_hops":1`, k: 33), () => {
    expect run_command(plan_vex) == CommandResult { stdout: printed }
  })
}

fn late_warning(count: Int, player: Str, match_id: Str) -> Text {
  seats = if count == 1 { "1 seat starts" } else { "{count} seats start" }
  "ratings: warning: {seats} at a rating from before a repair, so ratings and rewards may be wrong."
    + " The first is player {player} in match {match_id}.\n"
}

// Vex is banned after m1, which leaves Pal at 1490. But Pal's m2 is recorded at 1506.
fn with_late_seat(scene: fn()) {
  first = played("m1", [
    won("vex", 1490, 1506, "pals"),
    won("pal", 1490, 1506, "pals"),
    lost("ann", 1490, 1474),
    lost("bo", 1490, 1474),
  ])

  later = [
    played("m2", [won("cy", 1506, 1522), lost("pal", 1506, 1490)]),
    played("m3", [won("di", 1474, 1490), lost("pal", 1474, 1458)]),
  ]

  with_season([first], rules_with(`"max_hops":0`), () => {
    expect run_command(ban_vex).stderr == ""
    add_matches(later)
    scene()
  })
}

test "a match that's played before a repair is applied gets a warning" with scenarios {
  stdout = """
    Repair 2
      cleared: vex

    pal: +16, 1458 -> 1474
      because of: m1
        +16  m1 returned, as partner

    """
  with_late_seat(() => {
    expect run_command(each("plan-appeal season --player vex", clear_vex))
      == CommandResult { stdout, stderr: late_warning(1, "pal", "m2") }
    expect run_command("show season").stderr == ""
  })
}

test "a refused request gets the warning too, and a name can't forge a line of it" with scenarios {
  with_late_seat(() => {
    for name in ["matches.jsonl", "ledger.json"] {
      text = read_file("season/{name}") else panic("it's there")
      write_file("season/{name}", text.replace(`"pal"`, `"pal\nx"`))
    }

    warning = late_warning(1, `"pal\x0ax"`, "m2")
    expect run_command("appeal season --player ghost") == CommandResult {
      exit_code: 1,
      stderr: "{warning}ratings: player ghost isn't in the history\n",
    }
  })
}

// Players often start at a rating that they had before some repair, which may be a very old one.
test "every command but show warns of exactly the late seats" (
  seed: u32,
  drawn: Policy,
  max_hops: FewHops,
) with scenarios {
  var rng = random.new(seed), game = Game.new(Policy { ..drawn, max_hops }, :team_elo)
  var ledger = List<Repair>(), late = List<(Text, Text)>()
  var before_repairs = List<(Int, Ratings)>()  // Each has the number of matches by then.
  events = crowded_events(edit rng, 40)
  for event in with_appeals(edit rng, events) {
    ratings = Map.of_pairs(game.season.standings.map((name, now) => (copy name, now.rating)))
    stale = if rng.chance(0.4) and rng.choice(before_repairs) is some((_, old_ratings)) {
      copy old_ratings
    } else {
      Ratings()
    }

    earlier = copy game.recorded
    if game.advance(event, stale) is some(request) {
      repair = game.carry_out(request)
      if repair.is_empty() { continue }
      ledger.push(repair)
      before_repairs.push((earlier.size, ratings))
    } else if game.recorded.get(earlier.size) is some(latest) {
      for seat in latest.seats {
        previous = earlier.find_last_where(each => has_player(each, seat.player)) else continue
        if seat.before != ratings[seat.player] and before_repairs.any(((count, then)) => {
          count > previous and then[seat.player] == seat.before
        }) {
          late.push((seat.player, latest.id))
        }
      }
    }
  }

  warning = if late.first() is some((player, id)) {
    late_warning(late.size, player, id)
  } else {
    ""
  }

  someone = game.recorded[0].seats[0].player
  with_season(game.recorded, two_hops, () => {
    write_file("season/ledger.json", `{"repairs":` + json.encode(ledger) + "}")
    for command in [
      "plan season --cheater {someone} --all-matches",
      "annul season --cheater {someone} --all-matches",
      "plan-appeal season --player {someone}",
      "appeal season --player {someone} --json",
    ] {
      result = run_command(command)
      expect (result.exit_code, result.stderr) == (0, warning)
    }

    expect run_command("show season").stderr == ""
  })
}

// Returns none for a ban on no matches, or an appeal for nobody, which the command can't be given.
fn command_for(request: generated.Request) -> Text? {
  match request {
    :ban(ban) => {
      if ban.matches.is_empty() { return none }
      named = ban.cheaters.map(name => "--cheater {name}") + ban.matches.map(id => "--match {id}")
      "annul season " + named.join(" ")
    }
    :appeal(players) => {
      if players.is_empty() { return none }
      "appeal season " + players.map(name => "--player {name}").join(" ")
    }
  }
}

// The library keeps one season in memory, and the command rebuilds it from the files in each run.
test "the command makes the library's repairs" (seed: u32, drawn: Policy, max_hops: FewHops)
    with scenarios {
  var rng = random.new(seed)
  policy = Policy { ..drawn, max_hops, min_points: each(0, drawn.min_points) }
  rules = `{"elo":{"k":32,"scale":40},"tiers":`
    + json.encode(ladder())
    + `,"policy":`
    + json.encode(policy)
    + "}"
  with_season([], rules, () => {
    var game = Game.new(policy, :team_elo), saved = ""
    events = random_events(edit rng, 40)
    for event in with_appeals(edit rng, events) {
      request = game.advance(event) else continue
      command = command_for(request) else continue
      repair = game.carry_out(request)
      write_file("season/matches.jsonl", lines_of(game.recorded))
      printed = json.encode(Repair { ..repair, replays_retakes: none }) + "\n"

      // Decay can happen to bring a player back to their rating from before a repair.
      late = game.season.late_seats
      expect late.all(seat => game.fixtures.any(fixture => {
        fixture.game.id == seat.match_id
          and fixture.entrants.any(each => each.player.name == seat.player and each.decay > 0)
      }))

      stderr = if late.first() is some(seat) {
        late_warning(late.size, seat.player, seat.match_id)
      } else {
        ""
      }

      expect run_command("{command} --json") == CommandResult { stdout: printed, stderr }
      if not repair.is_empty() { saved.add(printed) }
    }

    expect run_command("show season --json") == CommandResult { stdout: saved }
  })
}

test "a history that no longer fits the ledger is refused" with scenarios {
  with_demo(() => {
    _ = run_command(ban_vex)
    lines = demo_history.split('\n').list()
    changed = match each(0..3) {
      0 => lines[..3].join("\n".bytes)
      1 => demo_history.replace(`"m1"`, `"renamed"`)
      else => demo_history.replace("1485", "1486")
    }

    write_file("season/matches.jsonl", changed)
    expect run_command(ban_vex)
      == refusal("repair 1 doesn't fit the history and the repairs before it")
  })
}

test "a damaged ledger is refused, and left as it is" with scenarios {
  with_demo(() => {
    damaged = each("", "\{}", `{"repairs":[`)
    write_file("season/ledger.json", damaged)
    result = run_command(ban_vex)
    expect result.exit_code == 1 and result.stderr.starts_with("ratings: ledger.json: ")
    expect read_file("season/ledger.json") == damaged
  })
}

test "two bans at once act as if one came after the other" with scenarios {
  other = each(ban_vex, "annul season --cheater ed --all-matches", "show season")
  with_demo(() => check_concurrent(ban_vex, other, reads: ["show season"]))
}

test "whatever fails, a repair is saved whole or not at all" with scenarios {
  with_demo(() => check_all_or_nothing(ban_vex, reads: ["show season"]))
}

test "an appeal and another run at once act as if one came after the other" with scenarios {
  other = each(clear_vex, ban_vex, "annul season --cheater ed --all-matches")
  with_demo(() => {
    _ = run_command(ban_vex)
    check_concurrent(clear_vex, other, reads: ["show season"])
  })
}

test "whatever fails, an appeal is saved whole or not at all" with scenarios {
  with_demo(() => {
    _ = run_command(ban_vex)
    check_all_or_nothing(clear_vex, reads: ["show season"])
  })
}
