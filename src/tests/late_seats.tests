// The warning of seats that were played before a repair was applied.
import json
import random
import server/scenarios { CommandResult, read_file, run_command, write_file }
import ../main { add_matches, ban_vex, clear_vex, late_warning, rules_with, two_hops, with_season }
import ../ratings/generated { FewHops, Game, Ratings, crowded_events, has_player, with_appeals }
import ../ratings/policy { Policy }
import ../ratings/repairs { Repair }
import ../ratings/samples { lost, played, won }

// Vex is banned after m1, which leaves Pal at 1490. But Pal's m2 is recorded at 1506.
fn with_late_seat(scene: fn()) {
  first = played("m1", [
    won("vex", 1490, 1506, "pals"),
    won("pal", 1490, 1506, "pals"),
    lost("ann", 1490, 1474),
    lost("bo", 1490, 1474),
  ])

  later = [
    played("m2", [won("cy", 1506, 1522), lost("pal", 1506, 1490)]),
    played("m3", [won("di", 1474, 1490), lost("pal", 1474, 1458)]),
  ]

  with_season([first], rules_with(`"max_hops":0`), () => {
    expect run_command(ban_vex).stderr == ""
    add_matches(later)
    scene()
  })
}

test "a match that's played before a repair is applied gets a warning" with scenarios {
  stdout = """
    Repair 2
      cleared: vex

    pal: +16, 1458 -> 1474
      because of: m1
        +16  m1 returned, as partner

    """
  with_late_seat(() => {
    expect run_command(each("plan-appeal season --player vex", clear_vex))
      == CommandResult { stdout, stderr: late_warning(1, "pal", "m2") }
    expect run_command("show season").stderr == ""
  })
}

test "the warning counts each late seat, even if there's nothing to repair" with scenarios {
  first = played("m1", [
    won("vex", 1450, 1470),
    won("sam", 1450, 1470),
    lost("ann", 1450, 1430),
    lost("bo", 1450, 1430),
  ])

  with_season([first], rules_with(`"max_hops":1`), () => {
    expect run_command(ban_vex).exit_code == 0
    add_matches([played("m2", [won("bo", 1430, 1450), lost("ann", 1430, 1410)])])
    expect run_command(ban_vex) == CommandResult {
      stdout: "Nothing to repair\n  already annulled: m1\n",
      stderr: late_warning(2, "bo", "m2"),
    }
  })
}

test "a refused request gets the warning too, and a name can't forge a line of it" with scenarios {
  with_late_seat(() => {
    for name in ["matches.jsonl", "ledger.json"] {
      text = read_file("season/{name}") else panic("it's there")
      write_file("season/{name}", text.replace(`"pal"`, `"pal\nx"`))
    }

    warning = late_warning(1, `"pal\x0ax"`, "m2")
    expect run_command("appeal season --player ghost") == CommandResult {
      exit_code: 1,
      stderr: "{warning}ratings: player ghost isn't in the history\n",
    }
  })
}

// Players often start at a rating that they had before some repair, which may be a very old one.
test "every command but show warns of exactly the late seats" (
  seed: u32,
  drawn: Policy,
  max_hops: FewHops,
) with scenarios {
  var rng = random.new(seed), game = Game.new(Policy { ..drawn, max_hops }, :team_elo)
  var ledger = List<Repair>(), late = List<(Text, Text)>()
  var before_repairs = List<(Int, Ratings)>()  // Each has the number of matches by then.
  events = crowded_events(edit rng, 40)
  for event in with_appeals(edit rng, events) {
    ratings = Map.of_pairs(game.season.standings.map((name, now) => (copy name, now.rating)))
    stale = if rng.chance(0.4) and rng.choice(before_repairs) is some((_, old_ratings)) {
      copy old_ratings
    } else {
      Ratings()
    }

    earlier = copy game.recorded
    if game.advance(event, stale) is some(request) {
      repair = game.carry_out(request)
      if repair.is_empty() { continue }
      ledger.push(repair)
      before_repairs.push((earlier.size, ratings))
    } else if game.recorded.get(earlier.size) is some(latest) {
      for seat in latest.seats {
        previous = earlier.find_last_where(each => has_player(each, seat.player)) else continue
        if seat.before != ratings[seat.player] and before_repairs.any(((count, then)) => {
          count > previous and then[seat.player] == seat.before
        }) {
          late.push((seat.player, latest.id))
        }
      }
    }
  }

  warning = if late.first() is some((player, id)) {
    late_warning(late.size, player, id)
  } else {
    ""
  }

  someone = game.recorded[0].seats[0].player
  with_season(game.recorded, two_hops, () => {
    write_file("season/ledger.json", `{"repairs":` + json.encode(ledger) + "}")
    for command in [
      "plan season --cheater {someone} --all-matches",
      "annul season --cheater {someone} --all-matches",
      "plan-appeal season --player {someone}",
      "appeal season --player {someone} --json",
    ] {
      result = run_command(command)
      expect (result.exit_code, result.stderr) == (0, warning)
    }

    expect run_command("show season").stderr == ""
  })
}
