// What the command prints.
import json
import server/scenarios { CommandResult, run_command, write_file }
import ../main {
  ban_vex, change_rules, clear_vex, demo_history, demo_report, plan_vex, refusal, rules_with,
  with_demo, with_season,
}
import ../ratings/matches { Match }
import ../ratings/repairs { Repair }
import ../ratings/samples { lost, played, won }
import ../report

test "a plan is printed as text or as JSON" with scenarios {
  with_demo(() => {
    expect run_command("plan season --cheater vex --match m1")
      == CommandResult { stdout: demo_report }
    printed = run_command("plan season --cheater vex --all-matches --json").stdout
    expect report.describe(json.decode_strict<Repair>(printed)) == demo_report
  })
}

test "a loss that's waived is shown" with scenarios {
  with_demo(() => {
    ally = `{"player":"joy","team":"red","place":1,"before":1464,"after":1485},{"player":"di",`
    change_rules(rules_with(`"max_hops":2`, scale: 200))
    write_file(
      "season/matches.jsonl",
      demo_history.replace(`"after":1485},{"player":"di",`, `"after":1485},` + ally),
    )
    printed = run_command(ban_vex).stdout
    expect printed.contains(
      "joy: 0, 1485 -> 1485\n  because of: m1\n     -1  m3 replayed, after m1\n     +1  waived\n"
    )
    expect run_command("show season").stdout == printed
  })
}

test "a player's name can't forge a line of the report" with scenarios {
  with_demo(() => {
    write_file("season/matches.jsonl", demo_history.replace(`"bo"`, `"bo\nx"`))
    expect run_command(plan_vex).stdout.contains("bo\u{fffd}x: +20")
  })
}

// Ann loses to Vex, and then wins beside Joy, whom the replay costs a point. Ann ends at `rating`.
fn win_beside_joy(rating: Int) -> List<Match> {
  [
    played("m1", [won("vex", 1484, 1504), lost("ann", 1484, 1464)]),
    played("m2", [
      won("ann", 1464, rating),
      won("joy", 1480, 1500),
      lost("di", 1470, 1450),
      lost("ed", 1470, 1450),
    ]),
  ]
}

const ban_as_json = `{"number":1,"matches_played":2,"removed":["vex"],"cleared":[],`
  + `"annulled":["m1"],"already_annulled":[],"adjustments":[`
  + `{"player":"ann","is_partner":false,"points":19,"waived":0,`
  + `"before":{"rating":1484,"peak":1484},"after":{"rating":1503,"peak":1503},`
  + `"promotions":["Gold"],"demotions":[],"rewards_earned":["gold banner"],"rewards_revoked":[],`
  + `"because":["m1"],"entries":[`
  + `{"match":"m1","points":20,"role":"opponent","source":"m1"},`
  + `{"match":"m2","points":-1,"source":"m1"}]},`
  + `{"player":"joy","is_partner":false,"points":-1,"waived":0,`
  + `"before":{"rating":1500,"peak":1500},"after":{"rating":1499,"peak":1500},`
  + `"promotions":[],"demotions":["Gold"],"rewards_earned":[],"rewards_revoked":[],`
  + `"because":["m1"],"entries":[`
  + `{"match":"m2","points":-1,"source":"m1"}]},`
  + `{"player":"di","is_partner":false,"points":1,"waived":0,`
  + `"before":{"rating":1450,"peak":1470},"after":{"rating":1451,"peak":1470},`
  + `"promotions":[],"demotions":[],"rewards_earned":[],"rewards_revoked":[],`
  + `"because":["m1"],"entries":[`
  + `{"match":"m2","points":1,"source":"m1"}]},`
  + `{"player":"ed","is_partner":false,"points":1,"waived":0,`
  + `"before":{"rating":1450,"peak":1470},"after":{"rating":1451,"peak":1470},`
  + `"promotions":[],"demotions":[],"rewards_earned":[],"rewards_revoked":[],`
  + `"because":["m1"],"entries":[`
  + `{"match":"m2","points":1,"source":"m1"}]}]}`
  + "\n"

test "a loss that an innocent is charged is printed, and outlasts an appeal" with scenarios {
  lifted = `{"number":2,"matches_played":2,"removed":[],"cleared":["vex"],"annulled":[],`
    + `"already_annulled":[],"adjustments":[]}`
    + "\n"
  shown = """
    Repair 1
      removed: vex
      annulled: m1

    ann: +19, 1484 -> 1503
      promoted to: Gold
      earns: gold banner
      because of: m1
        +20  m1 annulled, as opponent
         -1  m2 replayed, after m1

    joy: -1, 1500 -> 1499
      demoted from: Gold
      because of: m1
         -1  m2 replayed, after m1

    di: +1, 1450 -> 1451
      because of: m1
         +1  m2 replayed, after m1

    ed: +1, 1450 -> 1451
      because of: m1
         +1  m2 replayed, after m1

    Repair 2
      cleared: vex

    """
  with_season(win_beside_joy(1484), rules_with(`"max_hops":1,"deduct_from_innocents":true`), () => {
    expect run_command("{ban_vex} --json") == CommandResult { stdout: ban_as_json }
    expect run_command("{clear_vex} --json") == CommandResult { stdout: lifted }
    expect run_command("show season") == CommandResult { stdout: shown }
    expect run_command("annul season --cheater vex --match m2")
      == refusal("none of the cheaters played in match m2")
  })
}

test "a printed repair is what the ledger holds, and only fits the history that it was made for"
    with scenarios {
  rules = rules_with(`"max_hops":1,"deduct_from_innocents":true`)
  (rating, expected) = each(
    (1484, CommandResult { stdout: "Nothing to repair\n  already annulled: m1\n" }),
    (1485, refusal("repair 1 doesn't fit the history and the repairs before it")),
  )

  with_season(win_beside_joy(rating), rules, () => {
    write_file("season/ledger.json", `{"repairs":[` + ban_as_json.trim() + "]}")
    expect run_command(plan_vex) == expected
  })
}
