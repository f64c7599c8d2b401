// A ban that names a match which an earlier ban annulled.
import server/scenarios { CommandResult, run_command }
import ../main { ban_vex, ban_zed, rules_with, two_hops, with_season }
import ../ratings/repairs { Repair }
import ../ratings/samples { lost, played, won }

test "a partner gives back a win once, though another cheater in it was banned first"
    with scenarios {
  games = [
    played("m1", [
      won("vex", 1490, 1510),
      won("zed", 1490, 1510, "duo"),
      won("pal", 1490, 1510, "duo"),
      lost("ann", 1490, 1470),
    ]),
    played("m2", [won("di", 1470, 1492), lost("pal", 1510, 1488)]),
  ]

  with_season(games, two_hops, () => {
    first = """
      Repair 1
        removed: vex
        annulled: m1

      ann: +20, 1470 -> 1490
        because of: m1
          +20  m1 annulled, as opponent

      """
    second = """
      Repair 2
        removed: zed
        already annulled: m1

      pal (partner): -20, 1488 -> 1468
        loses: gold banner
        because of: m1
          -20  m1 annulled, as partner

      """
    expect run_command(ban_vex) == CommandResult { stdout: first }
    expect run_command(ban_zed) == CommandResult { stdout: second }
    expect run_command(ban_zed)
      == CommandResult { stdout: "Nothing to repair\n  already annulled: m1\n" }
  })
}

test "a gain from a match that's already annulled isn't replayed" with scenarios {
  games = [
    played("m1", [
      won("zed", 1400, 1420, "duo"),
      won("pal", 1400, 1420, "duo"),
      lost("vex", 1400, 1380),
      lost("ann", 1400, 1380),
    ]),
    played("m2", [
      won("zed", 1420, 1440, "duo"),
      won("pal", 1420, 1440, "duo"),
      lost("bo", 1420, 1400),
      lost("cy", 1420, 1400),
    ]),
    played("m3", [won("pal", 1440, 1460), lost("di", 1440, 1420)]),
  ]

  with_season(games, two_hops, () => {
    expect run_command(ban_vex).exit_code == 0
    printed = """
      Repair 2
        removed: zed
        annulled: m2
        already annulled: m1

      pal (partner): -39, 1460 -> 1421
        because of: m1, m2
          -20  m1 annulled, as partner
          -20  m2 annulled, as partner
           +1  m3 replayed, after m2

      bo: +20, 1400 -> 1420
        because of: m2
          +20  m2 annulled, as opponent

      cy: +20, 1400 -> 1420
        because of: m2
          +20  m2 annulled, as opponent

      di: 0, 1420 -> 1420
        because of: m2
           -1  m3 replayed, after m2
           +1  waived

      """
    expect run_command("plan season --cheater zed --all-matches")
      == CommandResult { stdout: printed }
  })
}

test "a match that's already annulled refunds no partner's loss, and takes back no refund"
    with scenarios {
  games = [
    played("m1", [
      won("vex", 1450, 1470),
      won("ann", 1450, 1470),
      lost("zed", 1450, 1430, "duo"),
      lost("pal", 1450, 1430, "duo"),
    ]),
    played("m2", [
      won("bo", 1450, 1470),
      lost("vex", 1470, 1450),
      lost("zed", 1430, 1410, "duo"),
      lost("pal", 1430, 1410, "duo"),
    ]),
  ]

  with_season(
    games,
    rules_with(`"max_hops":2,"teammates":"undo_neither","partners":"undo_both"`),
    () => {
      expect run_command(ban_vex).stdout.contains("pal: +20, 1410 -> 1430\n")
      expect run_command(ban_zed)
        == CommandResult { stdout: "Repair 2\n  removed: zed\n  already annulled: m1, m2\n" }
    },
  )
}

test "a repair that only takes back a gain is saved, though its cheater was removed earlier"
    with scenarios {
  games = [
    played("m1", [won("zed", 1450, 1470), lost("bo", 1450, 1430)]),
    played("m2", [
      won("vex", 1470, 1490),
      won("zed", 1470, 1490, "duo"),
      won("pal", 1470, 1490, "duo"),
      lost("ann", 1470, 1450),
    ]),
  ]

  with_season(games, two_hops, () => {
    expect run_command("annul season --cheater zed --match m1").exit_code == 0
    expect run_command(ban_vex).exit_code == 0
    printed = """
      Repair 3
        already annulled: m1, m2

      pal (partner): -20, 1490 -> 1470
        because of: m2
          -20  m2 annulled, as partner

      """
    expect run_command(ban_zed) == CommandResult { stdout: printed }
    expect run_command("show season").stdout.ends_with(printed)
    expect run_command(ban_zed)
      == CommandResult { stdout: "Nothing to repair\n  already annulled: m1, m2\n" }
  })
}
