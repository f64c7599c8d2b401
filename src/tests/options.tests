// The command line, and the input files that the command refuses.
import server/scenarios { read_file, run_command, write_file }
import ../main {
  ban_vex, clear_vex, demo_history, demo_rules, plan_vex, refusal, rules_with, two_wins, with_demo,
  with_season,
}
import ../ratings/samples { played }

test "a ban has to name its cheaters and its matches" with scenarios {
  with_demo(() => {
    options = each("--match m1", "--cheater vex", "--cheater vex --match m1 --all-matches")
    expect run_command("plan season {options}").exit_code == 2
  })
}

test "an appeal has to name its players, and lists those it clears in JSON" with scenarios {
  with_demo(() => {
    command = each("appeal", "plan-appeal")
    expect run_command("{command} season").exit_code == 2
    expect run_command("{ban_vex} --cheater ed --json").stdout.contains(`"cleared":[]`)
    expect run_command("{command} season --player ed --player vex --json").stdout
      .contains(`"removed":[],"cleared":["ed","vex"]`)
  })
}

test "wrong input is refused, with where and why" with scenarios {
  with_demo(() => {
    expect run_command("plan season --cheater vex --match m2")
      == refusal("none of the cheaters played in match m2")
    expect run_command("plan season --cheater vex --match m9")
      == refusal("match m9 isn't in the history")
    expect run_command("plan season --cheater zed --all-matches")
      == refusal("player zed isn't in the history")
    expect run_command("plan gone --cheater vex --all-matches")
      == refusal(`"gone": no such file or folder`)
    write_file("season/matches.jsonl", concat([demo_history, "\n", demo_history]))
    expect run_command(plan_vex)
      == refusal("matches.jsonl, line 6: match m1 is already in the history")
    write_file("season/matches.jsonl", demo_history.replace("pal", "sam"))
    expect run_command(plan_vex) == refusal("matches.jsonl, line 1: player sam has two seats")
    write_file("season/matches.jsonl", demo_history.replace("1510", "1510.5"))
    expect run_command(plan_vex)
      == refusal(`matches.jsonl, line 1: "seats[1].after": must be a whole number`)
    write_file("season/matches.jsonl", demo_history.replace("party", "parti"))
    expect run_command(plan_vex) == refusal(
      `matches.jsonl, line 1: "seats[0]": line 1: parti isn't allowed here. Did you mean party?`
    )
    write_file("season/rules.json", demo_rules.replace("1400", "1600"))
    expect run_command(plan_vex) == refusal(
      `rules.json: "tiers": must be listed from the lowest up, each at a different rating`
    )
  })
}

test "min_points has to be a whole number, 0 or more" with scenarios {
  value = each("-1", "2.5", `"3"`, "true", "null", "[3]")
  with_season(two_wins(1490), rules_with(`"max_hops":1,"min_points":` + value), () => {
    result = run_command(each(plan_vex, ban_vex, clear_vex))
    expect (result.exit_code, result.stdout) == (1, "")
    expect result.stderr.starts_with("ratings: rules.json: ")
    expect result.stderr.contains("min_points")
    expect read_file("season/ledger.json") is none
  })
}
