// What the command prints.
import json
import server/scenarios { CommandResult, run_command, write_file }
import ../main { ban_vex, change_rules, demo_history, demo_report, plan_vex, rules_with, with_demo }
import ../ratings/repairs { Repair }
import ../report

test "a plan is printed as text or as JSON" with scenarios {
  with_demo(() => {
    expect run_command("plan season --cheater vex --match m1")
      == CommandResult { stdout: demo_report }
    printed = run_command("plan season --cheater vex --all-matches --json").stdout
    expect report.describe(json.decode_strict<Repair>(printed)) == demo_report
  })
}

test "a loss that's waived is shown" with scenarios {
  with_demo(() => {
    ally = `{"player":"joy","team":"red","place":1,"before":1464,"after":1485},{"player":"di",`
    change_rules(rules_with(`"max_hops":2`, scale: 200))
    write_file(
      "season/matches.jsonl",
      demo_history.replace(`"after":1485},{"player":"di",`, `"after":1485},` + ally),
    )
    printed = run_command(ban_vex).stdout
    expect printed.contains(
      "joy: 0, 1485 -> 1485\n  because of: m1\n     -1  m3 replayed, after m1\n     +1  waived\n"
    )
    expect run_command("show season").stdout == printed
  })
}

test "a player's name can't forge a line of the report" with scenarios {
  with_demo(() => {
    write_file("season/matches.jsonl", demo_history.replace(`"bo"`, `"bo\nx"`))
    expect run_command(plan_vex).stdout.contains("bo\u{fffd}x: +20")
  })
}
