// The tiny adjustments that a ban leaves out, and those that it keeps.
import server/scenarios { CommandResult, run_command }
import ../main {
  ban_vex, ban_zed, change_rules, clear_vex, demo_report, plan_vex, rules_with, saved_ledger,
  with_demo, with_season,
}
import ../ratings/repairs { Repair }
import ../ratings/samples { lost, played, won }

test "a tiny adjustment is left out of the ledger, and isn't held over" with scenarios {
  games = [
    played("m1", [won("vex", 1484, 1504), lost("ann", 1484, 1464)]),
    played("m2", [won("ann", 1464, 1485), lost("di", 1473, 1452)]),
    played("m3", [won("zed", 1452, 1472), lost("di", 1452, 1432)]),
  ]

  first = """
    Repair 1
      removed: vex
      annulled: m1

    ann: +18, 1485 -> 1503
      promoted to: Gold
      earns: gold banner
      because of: m1
        +20  m1 annulled, as opponent
         -2  m2 replayed, after m1

    """
  second = """
    Repair 2
      removed: zed
      annulled: m3

    di: +20, 1432 -> 1452
      because of: m3
        +20  m3 annulled, as opponent

    """
  with_season(games, rules_with(`"max_hops":1,"min_points":3`), () => {
    expect run_command(plan_vex) == CommandResult { stdout: first }
    expect run_command(ban_vex) == CommandResult { stdout: first }
    expect not saved_ledger().contains(`"di"`)
    if each(false, true) { change_rules(rules_with(`"max_hops":1,"min_points":0`)) }
    expect run_command(ban_zed) == CommandResult { stdout: second }
    expect run_command("show season").stdout == "{first}\n{second}"
  })
}

test "an adjustment of exactly min_points stays" with scenarios {
  games = [
    played("m1", [won("vex", 1484, 1504), lost("ann", 1484, 1464)]),
    played("m2", [won("ann", 1464, 1485), lost("di", 1473, 1452)]),
    played("m3", [won("ann", 1485, 1502), lost("bo", 1440, 1423)]),
    played("m4", [
      won("ann", 1502, 1522),
      won("cy", 1440, 1460),
      lost("ed", 1470, 1450),
      lost("flo", 1470, 1450),
    ]),
  ]

  printed = """
    Repair 1
      removed: vex
      annulled: m1

    ann: +16, 1522 -> 1538
      because of: m1
        +20  m1 annulled, as opponent
         -2  m2 replayed, after m1
         -1  m3 replayed, after m1
         -1  m4 replayed, after m1

    di: +2, 1452 -> 1454
      because of: m1
         +2  m2 replayed, after m1

    """
  with_season(games, rules_with(`"max_hops":1,"min_points":2`), () => {
    expect run_command(plan_vex) == CommandResult { stdout: printed }
  })
}

test "a single point stays if it promotes, or earns a reward" with scenarios {
  games = [
    played("m1", [won("vex", 1484, 1504), lost("ann", 1484, 1464)]),
    played("m2", [won("ann", 1464, 1487), lost("di", 1522, 1499)]),
    played("m3", [won("bo", 1478, 1499), lost("ann", 1487, 1466)]),
    played("m4", [won("cy", 1440, 1463), lost("bo", 1499, 1476)]),
    played("m5", [won("ann", 1466, 1486), lost("ed", 1460, 1440)]),
  ]

  printed = """
    Repair 1
      removed: vex
      annulled: m1

    ann: +17, 1486 -> 1503
      promoted to: Gold
      earns: gold banner
      because of: m1
        +20  m1 annulled, as opponent
         -1  m2 replayed, after m1
         -1  m3 replayed, after m1
         -1  m5 replayed, after m1

    di: +1, 1499 -> 1500
      promoted to: Gold
      because of: m1
         +1  m2 replayed, after m1

    bo: +1, 1476 -> 1477
      earns: gold banner
      because of: m1
         +1  m3 replayed, after m1

    """
  with_season(games, rules_with(`"max_hops":1,"min_points":5`), () => {
    expect run_command(plan_vex) == CommandResult { stdout: printed }
  })
}

test "a correction reaches others through a player who is left out" with scenarios {
  games = [
    played("m1", [won("vex", 1484, 1504), lost("ann", 1484, 1464)]),
    played("m2", [won("ann", 1464, 1484), lost("di", 1464, 1444)]),
    played("m3", [won("di", 1444, 1464), lost("ed", 1444, 1424)]),
  ]

  printed = """
    Repair 1
      removed: vex
      annulled: m1

    ann: +5, 1484 -> 1489
      because of: m1
        +20  m1 annulled, as opponent
        -15  m2 replayed, after m1

    ed: +12, 1424 -> 1436
      because of: m1
        +12  m3 replayed, after m1

    """
  with_season(games, rules_with(`"max_hops":2,"min_points":5`, scale: 25), () => {
    expect run_command(plan_vex) == CommandResult { stdout: printed }
  })
}

test "a partner's tiny adjustment stays, and an appeal returns it" with scenarios {
  games = [
    played("m1", [
      won("vex", 1450, 1452, "duo"),
      won("pal", 1450, 1452, "duo"),
      lost("ann", 1450, 1430),
      lost("bo", 1450, 1430),
    ]),
  ]

  banned = """
    Repair 1
      removed: vex
      annulled: m1

    pal (partner): -2, 1452 -> 1450
      because of: m1
         -2  m1 annulled, as partner

    ann: +20, 1430 -> 1450
      because of: m1
        +20  m1 annulled, as opponent

    bo: +20, 1430 -> 1450
      because of: m1
        +20  m1 annulled, as opponent

    """
  lifted = """
    Repair 2
      cleared: vex

    pal: +2, 1450 -> 1452
      because of: m1
         +2  m1 returned, as partner

    """
  with_season(games, rules_with(`"max_hops":1,"min_points":3`), () => {
    expect run_command(ban_vex) == CommandResult { stdout: banned }
    expect run_command(clear_vex) == CommandResult { stdout: lifted }
  })
}

test "a teammate's tiny refund is paid, since a later ban on the winner couldn't" with scenarios {
  games = [
    played("m1", [
      won("zed", 1900, 1902),
      won("bo", 1900, 1902),
      lost("vex", 1430, 1428),
      lost("ann", 1430, 1428),
    ]),
  ]

  printed = """
    Repair 1
      removed: vex
      annulled: m1

    ann: +2, 1428 -> 1430
      because of: m1
         +2  m1 annulled, as teammate

    """
  with_season(games, rules_with(`"max_hops":0,"min_points":3`), () => {
    expect run_command(ban_vex) == CommandResult { stdout: printed }
    expect run_command(ban_zed)
      == CommandResult { stdout: "Repair 2\n  removed: zed\n  already annulled: m1\n" }
  })
}

test "a saved repair stands when min_points is raised" with scenarios {
  with_demo(() => {
    _ = run_command(ban_vex)
    change_rules(rules_with(`"max_hops":2,"min_points":50`))
    expect run_command(ban_vex)
      == CommandResult { stdout: "Nothing to repair\n  already annulled: m1\n" }
    expect run_command("show season").stdout == demo_report
  })
}
