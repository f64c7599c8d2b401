// The ledger pays each repair once, whatever fails and whatever else is running.
import json
import server/scenarios {
  CommandResult, check_all_or_nothing, check_concurrent, read_file, run_command, write_file,
}
import ../main {
  ban_vex, change_rules, clear_vex, demo_history, demo_report, plan_vex, refusal, rules_with,
  with_demo,
}
import ../ratings/repairs { Repair }

const next_match = `{"id":"m5","seats":[`
  + `{"player":"di","team":"red","place":1,"before":1475,"after":1497},`
  + `{"player":"ann","team":"blue","place":2,"before":1503,"after":1481}]}`

test "a repair is saved, and never paid again" with scenarios {
  with_demo(() => {
    _ = run_command(plan_vex)
    expect run_command("show season") == CommandResult {}
    expect run_command(ban_vex) == CommandResult { stdout: demo_report }
    ledger = read_file("season/ledger.json")
    nothing = CommandResult { stdout: "Nothing to repair\n  already annulled: m1\n" }
    expect run_command(ban_vex) == nothing
    write_file("season/matches.jsonl", concat([demo_history, next_match]))
    change_rules(rules_with(`"max_hops":9`))
    expect run_command(ban_vex) == nothing
    expect run_command("plan season --cheater vex --match m1") == nothing
    expect read_file("season/ledger.json") == ledger
    expect run_command("show season") == CommandResult { stdout: demo_report }
  })
}

test "a later repair starts from the earlier ones, and the matches since" with scenarios {
  with_demo(() => {
    _ = run_command(ban_vex)
    write_file("season/matches.jsonl", concat([demo_history, next_match]))
    second = run_command("annul season --cheater di --match m5").stdout
    expect second == """
      Repair 2
        removed: di
        annulled: m5

      ann: +22, 1481 -> 1503
        promoted to: Gold
        because of: m5
          +22  m5 annulled, as opponent

      """
    expect run_command("show season").stdout == "{demo_report}\n{second}"
    expect run_command("show season --json").stdout.count("\n") == 2
  })
}

test "a game that applies each number once misses no repair, even if a ban is repeated"
    with scenarios {
  with_demo(() => {
    var applied = Set<Int>(), paid = List<Text>()
    for cheater in ["vex", "vex", "ed"] {
      printed = run_command("annul season --cheater {cheater} --all-matches --json").stdout
      repair = json.decode_strict<Repair>(printed)
      if applied.add(repair.number) { paid.extend(repair.adjustments.map(each => each.player)) }
    }

    expect paid.has("ann") and paid.has("flo")
  })
}

test "a history that no longer fits the ledger is refused" with scenarios {
  with_demo(() => {
    _ = run_command(ban_vex)
    lines = demo_history.split('\n').list()
    changed = match each(0..3) {
      0 => lines[..3].join("\n".bytes)
      1 => demo_history.replace(`"m1"`, `"renamed"`)
      else => demo_history.replace("1485", "1486")
    }

    write_file("season/matches.jsonl", changed)
    expect run_command(ban_vex)
      == refusal("repair 1 doesn't fit the history and the repairs before it")
  })
}

test "a damaged ledger is refused, and left as it is" with scenarios {
  with_demo(() => {
    damaged = each("", "\{}", `{"repairs":[`)
    write_file("season/ledger.json", damaged)
    result = run_command(ban_vex)
    expect result.exit_code == 1 and result.stderr.starts_with("ratings: ledger.json: ")
    expect read_file("season/ledger.json") == damaged
  })
}

test "two bans at once act as if one came after the other" with scenarios {
  other = each(ban_vex, "annul season --cheater ed --all-matches", "show season")
  with_demo(() => check_concurrent(ban_vex, other, reads: ["show season"]))
}

test "an appeal and another run at once act as if one came after the other" with scenarios {
  other = each(clear_vex, ban_vex, "annul season --cheater ed --all-matches")
  with_demo(() => {
    _ = run_command(ban_vex)
    check_concurrent(clear_vex, other, reads: ["show season"])
  })
}

test "whatever fails, a repair is saved whole or not at all" with scenarios {
  with_demo(() => check_all_or_nothing(ban_vex, reads: ["show season"]))
}

test "whatever fails, an appeal is saved whole or not at all" with scenarios {
  with_demo(() => {
    _ = run_command(ban_vex)
    check_all_or_nothing(clear_vex, reads: ["show season"])
  })
}
