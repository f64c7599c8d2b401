// Lifting a ban.
import server/scenarios { CommandResult, read_file, run_command, write_file }
import ../main {
  ban_vex, change_rules, clear_vex, refusal, rules_with, saved_ledger, two_hops, two_wins,
  with_season,
}
import ../ratings/samples { lost, played, won }

// Saves the ban as a version from before appeals did, with no list of cleared players.
fn ban_with_older_version(command: Str) {
  expect run_command(command).exit_code == 0
  ledger = saved_ledger()
  expect ledger.contains(`"cleared":[],`)
  write_file("season/ledger.json", ledger.replace(`"cleared":[],`, ""))
}

test "a ban is lifted, made again and lifted again" with scenarios {
  with_season(two_wins(1490), two_hops, () => {
    ban_with_older_version(ban_vex)
    ledger = read_file("season/ledger.json")
    lifted = """
      Repair 2
        cleared: vex

      pal: +19, 1511 -> 1530
        because of: m1
          +20  m1 returned, as partner
           -1  m2 replayed, after m1

      """
    banned_again = """
      Repair 3
        removed: vex
        already annulled: m1

      pal (partner): -19, 1530 -> 1511
        because of: m1
          -20  m1 annulled, as partner
           +1  m2 replayed, after m1

      """
    lifted_again = """
      Repair 4
        cleared: vex

      pal: +19, 1511 -> 1530
        because of: m1
          +20  m1 returned, as partner
           -1  m2 replayed, after m1

      """
    expect run_command("plan-appeal season --player vex") == CommandResult { stdout: lifted }
    expect run_command("{clear_vex} --player ghost") == refusal("player ghost isn't in the history")
    expect read_file("season/ledger.json") == ledger
    expect run_command("appeal season --player ann --player vex")
      == CommandResult { stdout: lifted }
    expect run_command(ban_vex) == CommandResult { stdout: banned_again }
    expect run_command(clear_vex) == CommandResult { stdout: lifted_again }
    expect run_command(clear_vex) == CommandResult { stdout: "Nothing to repair\n" }
    expect run_command("show season").stdout.ends_with("{lifted}\n{banned_again}\n{lifted_again}")
  })
}

test "an appeal gives back a reward that the replay falls short of" with scenarios {
  with_season(two_wins(1460), rules_with(`"max_hops":0`), () => {
    ban_with_older_version(ban_vex)
    change_rules(two_hops)
    printed = """
      Repair 2
        cleared: vex

      pal: +19, 1480 -> 1499
        earns: gold banner
        because of: m1
          +20  m1 returned, as partner
           -1  m2 replayed, after m1

      """
    expect run_command(clear_vex) == CommandResult { stdout: printed }
  })
}

test "an appeal refunds losses to a cheater who is still removed, but no gain made with them"
    with scenarios {
  games = [
    played("m1", [
      won("zed", 1470, 1490),
      won("sam", 1470, 1490),
      lost("vex", 1470, 1450, "pals"),
      lost("pal", 1470, 1450, "pals"),
    ]),
    played("m2", [
      won("vex", 1450, 1470, "pals"),
      won("zed", 1490, 1510, "pals"),
      won("pal", 1450, 1470, "pals"),
      lost("ann", 1470, 1450),
      lost("bo", 1470, 1450),
      lost("cy", 1470, 1450),
    ]),
    played("m3", [
      won("vex", 1470, 1490, "pals"),
      won("pal", 1470, 1490, "pals"),
      lost("di", 1470, 1450),
      lost("ed", 1470, 1450),
    ]),
  ]

  with_season(games, two_hops, () => {
    ban_with_older_version("{ban_vex} --cheater zed")
    printed = """
      Repair 2
        cleared: vex

      vex: +20, 1490 -> 1510
        promoted to: Gold
        earns: gold banner
        because of: m1
          +20  m1 returned, as opponent

      pal: +40, 1450 -> 1490
        because of: m1, m3
          +20  m1 returned, as opponent
          +20  m3 returned, as partner

      """
    expect run_command(clear_vex) == CommandResult { stdout: printed }
  })
}
