// Banning a cleared player again, which retakes the gains that their appeal returned.
import server/scenarios { CommandResult, run_command, write_file }
import ../main { add_matches, ban_vex, clear_vex, plan_vex, rules_with, saved_ledger, with_season }
import ../ratings/repairs { Repair }
import ../ratings/matches { Match }
import ../ratings/samples { lost, played, won }

fn win_with_vex() -> Match {
  played("m1", [
    won("vex", 1510, 1560, "pals"),
    won("pal", 1510, 1560, "pals"),
    lost("ann", 1510, 1460),
    lost("bo", 1510, 1460),
  ])
}

// Pal wins 50 points beside Vex, and plays three more matches. Vex is then banned and cleared.
fn with_cleared_ban(scene: fn()) {
  games = [
    win_with_vex(),
    played("m2", [won("cy", 1560, 1610), lost("pal", 1560, 1510)]),
    played("m3", [won("pal", 1510, 1560), lost("di", 1510, 1460)]),
    played("m4", [won("ed", 1760, 1784), lost("pal", 1560, 1536)]),
  ]

  with_season(games, rules_with(`"max_hops":1`, k: 100), () => {
    expect run_command(ban_vex).stdout.contains("pal (partner): -33, 1536 -> 1503\n")
    expect run_command(clear_vex).stdout.contains("pal: +33, 1503 -> 1536\n")
    scene()
  })
}

const second_ban = """
  Repair 3
    removed: vex
    already annulled: m1

  pal (partner): -33, 1536 -> 1503
    because of: m1
      -50  m1 annulled, as partner
       +7  m2 replayed, after m1
       +6  m3 replayed, after m1
       +4  m4 replayed, after m1

  """

test "a second ban takes what the first did, and a second appeal returns that" with scenarios {
  lifted = """
    Repair 4
      cleared: vex

    pal: +33, 1503 -> 1536
      because of: m1
        +50  m1 returned, as partner
         -7  m2 replayed, after m1
         -6  m3 replayed, after m1
         -4  m4 replayed, after m1

    """
  with_cleared_ban(() => {
    expect run_command(ban_vex) == CommandResult { stdout: second_ban }
    expect run_command(clear_vex) == CommandResult { stdout: lifted }
  })
}

test "only the ledger says that a ban replayed what it retook" with scenarios {
  with_cleared_ban(() => {
    for command in [plan_vex, ban_vex, "show season"] {
      printed = run_command("{command} --json").stdout
      expect printed.contains(`"points":-33`) and not printed.contains("replays_retakes")
    }

    expect saved_ledger().count("replays_retakes") == 1
  })
}

test "a retaken gain and the rest of the ban are replayed apart, and then added" with scenarios {
  printed = """
    Repair 3
      removed: vex
      annulled: m5
      already annulled: m1

    pal (partner): -71, 1638 -> 1567
      because of: m1, m5
        -50  m1 annulled, as partner
         +7  m2 replayed, after m1
         +6  m3 replayed, after m1
         +4  m4 replayed, after m1
        -50  m5 annulled, as partner
        +12  m6 replayed, after m5

    flo: +50, 1500 -> 1550
      because of: m5
        +50  m5 annulled, as opponent

    gus: +50, 1500 -> 1550
      because of: m5
        +50  m5 annulled, as opponent

    hal: 0, 1548 -> 1548
      because of: m5
         -7  m6 replayed, after m5
         +7  waived

    """
  with_cleared_ban(() => {
    add_matches([
      played("m5", [
        won("vex", 1560, 1610, "pals"),
        won("pal", 1536, 1586, "pals"),
        lost("flo", 1550, 1500),
        lost("gus", 1550, 1500),
      ]),
      played("m6", [won("pal", 1586, 1638), lost("hal", 1600, 1548)]),
    ])
    expect run_command(plan_vex) == CommandResult { stdout: printed }
  })
}

test "a partner is listed though a retaken gain and a refund cancel out" with scenarios {
  printed = """
    Repair 3
      removed: vex
      annulled: m2
      already annulled: m1

    pal (partner): 0, 1560 -> 1560
      because of: m1, m2
        -50  m1 annulled, as partner
        +50  m2 annulled, as opponent

    cy: +7, 1460 -> 1467
      because of: m2
         +7  m3 replayed, after m2

    """
  with_season([win_with_vex()], rules_with(`"max_hops":1`, k: 100), () => {
    for command in [ban_vex, clear_vex] { expect run_command(command).exit_code == 0 }
    add_matches([
      played("m2", [won("vex", 1560, 1610), lost("pal", 1560, 1510)]),
      played("m3", [won("pal", 1510, 1560), lost("cy", 1510, 1460)]),
    ])
    expect run_command(ban_vex) == CommandResult { stdout: printed }
  })
}

// An older version saved this for the second ban.
const retaken_without_replay = `{"number":3,"matches_played":4,"removed":["vex"],"cleared":[],`
  + `"annulled":[],"already_annulled":["m1"],"adjustments":[`
  + `{"player":"pal","is_partner":true,"points":-50,"waived":0,`
  + `"before":{"rating":1536,"peak":1560},"after":{"rating":1486,"peak":1510},`
  + `"promotions":[],"demotions":["Gold"],"rewards_earned":[],"rewards_revoked":[],`
  + `"because":["m1"],"entries":[{"match":"m1","points":-50,"role":"partner","source":"m1"}]}]}`

test "a gain that an older version retook comes back without a replay, but only that once"
    with scenarios {
  lifted = """
    Repair 4
      cleared: vex

    pal: +50, 1486 -> 1536
      promoted to: Gold
      because of: m1
        +50  m1 returned, as partner

    """
  with_cleared_ban(() => {
    ledger = saved_ledger()
    write_file("season/ledger.json", ledger.trim_suffix("]}") + "," + retaken_without_replay + "]}")
    expect run_command(clear_vex) == CommandResult { stdout: lifted }
    expect run_command(ban_vex).stdout == second_ban.replace("Repair 3", "Repair 5")
  })
}
