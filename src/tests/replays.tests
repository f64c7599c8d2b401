// The points from the later matches that a ban replays.
import server/scenarios { CommandResult, run_command }
import ../main { plan_vex, rules_with, with_season }
import ../ratings/matches { Match, Seat }
import ../ratings/samples { lost, played, won }

// Ann loses 17 points to Vex, and then draws with Bo, who is at `rating`.
fn loss_then_draw(rating: Int) -> List<Match> {
  [
    played("m1", [won("vex", 1486, 1503), lost("ann", 1486, 1469)]),
    played("m2", [won("ann", 1469, 1483), Seat { ..lost("bo", rating, rating - 14), place: 1 }]),
  ]
}

test "a draw that's worth 13.5 at the corrected rating gives 14" with scenarios {
  printed = """
    Repair 1
      removed: vex
      annulled: m1

    ann: +17, 1483 -> 1500
      promoted to: Gold
      earns: gold banner
      because of: m1
        +17  m1 annulled, as opponent

    """
  with_season(loss_then_draw(1886), rules_with(`"max_hops":1`, k: 33), () => {
    expect run_command(plan_vex) == CommandResult { stdout: printed }
  })
}

test "a draw that's worth 13.5 at the recorded rating gives 14" with scenarios {
  printed = """
    Repair 1
      removed: vex
      annulled: m1

    ann: +16, 1483 -> 1499
      because of: m1
        +17  m1 annulled, as opponent
         -1  m2 replayed, after m1

    bo: +1, 1855 -> 1856
      because of: m1
         +1  m2 replayed, after m1

    """
  with_season(loss_then_draw(1869), rules_with(`"max_hops":1`, k: 33), () => {
    expect run_command(plan_vex) == CommandResult { stdout: printed }
  })
}

test "matches of three teams are annulled and replayed" with scenarios {
  games = [
    played("m1", [
      won("vex", 1480, 1510),
      lost("ann", 1480, 1480),
      Seat { ..lost("bo", 1480, 1450), team: "last", place: 3 },
    ]),
    played("m2", [
      won("bo", 1450, 1473),
      Seat { ..lost("cy", 1470, 1485), place: 1 },
      Seat { ..lost("di", 1500, 1467), team: "last", place: 3 },
    ]),
  ]

  printed = """
    Repair 1
      removed: vex
      annulled: m1

    bo: +27, 1473 -> 1500
      promoted to: Gold
      earns: gold banner
      because of: m1
        +30  m1 annulled, as opponent
         -3  m2 replayed, after m1

    cy: +2, 1485 -> 1487
      because of: m1
         +2  m2 replayed, after m1

    di: +1, 1467 -> 1468
      because of: m1
         +1  m2 replayed, after m1

    """
  with_season(games, rules_with(`"max_hops":1`, k: 60), () => {
    expect run_command("plan season --cheater vex --match m1") == CommandResult { stdout: printed }
  })
}
