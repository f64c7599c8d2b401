// These tests run the real main on a simulated machine.
import json
import server/scenarios { CommandResult, run_command, write_file }
import ./ratings/repairs { Repair }

const rules: [u8] = embed "../demo/rules.json"
const history: [u8] = embed "../demo/matches.jsonl"

fn with_demo(scene: fn()) {
  files: List<(Str, [u8])> = [("demo/rules.json", rules), ("demo/matches.jsonl", history)]
  scenarios.run(main, autostart: false, files: files, scene)
}

const demo_report = """
  Repair 1
    removed: vex
    annulled: m1

  pal (partner): -20, 1510 -> 1490
    demoted from: Gold
    loses: gold banner
    because of: m1
      -20  m1 annulled, as partner

  ann: +18, 1485 -> 1503
    promoted to: Gold
    earns: gold banner
    because of: m1
      +20  m1 annulled, as opponent
       -2  m3 replayed

  bo: +20, 1430 -> 1450
    because of: m1
      +20  m1 annulled, as opponent

  cy: +20, 1486 -> 1506
    promoted to: Gold
    because of: m1
      +20  m1 annulled, as opponent

  di: +2, 1473 -> 1475
    because of: m1
       +2  m3 replayed

  """

fn refusal(message: Str) -> CommandResult {
  CommandResult { exit_code: 1, stderr: "ratings: {message}\n" }
}

test "a plan is printed as text or as JSON" with scenarios {
  with_demo(() => {
    expect run_command("plan demo --cheater vex --match m1")
      == CommandResult { stdout: demo_report }
    printed = run_command("plan demo --cheater vex --all-matches --json").stdout
    expect report.describe(json.decode_strict<Repair>(printed)) == demo_report
  })
}

test "a ban has to name its cheaters and its matches" with scenarios {
  with_demo(() => {
    options = each("--match m1", "--cheater vex", "--cheater vex --match m1 --all-matches")
    expect run_command("plan demo {options}").exit_code == 2
  })
}

test "wrong input is refused, with where and why" with scenarios {
  with_demo(() => {
    command = "plan demo --cheater vex --all-matches"
    expect run_command("plan demo --cheater vex --match m2")
      == refusal("none of the cheaters played in match m2")
    expect run_command("plan gone --cheater vex --all-matches")
      == refusal(`"gone/rules.json": no such file or folder`)
    write_file("demo/matches.jsonl", concat([history, "\n", history]))
    expect run_command(command)
      == refusal("matches.jsonl, line 6: match m1 is already in the history")
    write_file("demo/matches.jsonl", history.replace("1510", "1510.5"))
    expect run_command(command)
      == refusal(`matches.jsonl, line 1: "seats[1].after": must be a whole number`)
    write_file("demo/matches.jsonl", history.replace("party", "parti"))
    expect run_command(command) == refusal(
      `matches.jsonl, line 1: "seats[0]": line 1: parti isn't allowed here. Did you mean party?`
    )
    write_file("demo/rules.json", rules.replace("1400", "1600"))
    expect run_command(command) == refusal(
      `rules.json: "tiers": must be listed from the lowest up, each at a different rating`
    )
  })
}

test "a player's name can't forge a line of the report" with scenarios {
  with_demo(() => {
    write_file("demo/matches.jsonl", history.replace(`"bo"`, `"bo\nx"`))
    expect run_command("plan demo --cheater vex --all-matches").stdout.contains("bo\u{fffd}x: +20")
  })
}
