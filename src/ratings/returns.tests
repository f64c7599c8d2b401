import ./policy { Treatment }
import ./replay { Entry }
import ./samples { lost, played, won }

// Vex is cleared, Zed is still removed, and a ban took 16 points from each of the `punished`.
fn returned(seats: [Seat], punished: [Str] = [], policy: Policy = Policy { max_hops: 1 }) -> Text {
  clearing = Clearing { cleared: Set.of(["vex"]), still_removed: Set.of(["zed"]) }
  var taken = TakenGains.new()
  for player in punished {
    taken.add(player, [Entry { match_id: "m", points: -16, role: :partner, source: "m" }], Set())
  }

  game = played("m", seats)
  seats
    .filter_map(seat => {
      due = try clearing.return_for(seat, game, taken, policy)
      "{seat.player} {due.points} {due.role.name}"
    })
    .join(", ")
}

test "a gain goes back to those in the cleared player's party" {
  ours = [won("vex", 0, 0, "p"), won("pal", 0, 0, "p"), won("spared", 0, 16, "p")]
  others = [won("sam", 0, 0, "q"), lost("ann", 0, 0, "p")]
  expect returned(ours[..] + others, ["vex", "pal", "sam", "ann"])
    == "vex 16 partner, pal 16 partner"
}

test "a gain stays taken while someone in the party is still removed" {
  party = [won("vex", 0, 0, "p"), won("pal", 0, 0, "p")]
  expect returned(party[..] + [won("zed", 0, 0, "p")], ["vex", "pal", "zed"]) == ""
  elsewhere = each(won("zed", 0, 0, "q"), won("zed", 0, 0), lost("zed", 0, 0, "p"))
  expect returned(party[..] + [elsewhere], ["pal", "zed"]) == "pal 16 partner"
}

test "an empty party counts for a gain that was taken, and not for a loss" {
  punished = [won("vex", 0, 0, ""), won("sam", 0, 0, "")]
  expect returned(punished, ["sam"]) == "sam 16 partner"
  expect returned(punished[..] + [won("zed", 0, 0, "")], ["sam"]) == ""
  solo: Text? = each(none, some(""))
  expect returned([lost("vex", 9, 0, solo), lost("sam", 9, 0, solo), won("zed", 0, 0)])
    == "vex 9 opponent"
}

test "a loss goes back only if someone still removed played in the match" {
  losers = [lost("vex", 9, 0, "p"), lost("pal", 7, 0, "p"), lost("sam", 9, 0)]
  expect returned(losers[..] + [won("zed", 0, 9)]) == "vex 9 opponent, pal 7 opponent"
  expect returned(losers[..] + [won("ann", 0, 9)]) == ""
}

test "a loss goes by the policy for the player's role beside those still removed" {
  treatment = each(Treatment.all)
  never_refunds = Policy {
    max_hops: 1,
    opponents: :undo_neither,
    teammates: :undo_neither,
    partners: :undo_neither,
  }

  (role, zed, policy) = match each(0..3) {
    0 => (Role.opponent, won("zed", 0, 9, "p"), Policy { ..never_refunds, opponents: treatment })
    1 => (Role.teammate, lost("zed", 9, 0), Policy { ..never_refunds, teammates: treatment })
    else => (Role.partner, lost("zed", 9, 0, "p"), Policy { ..never_refunds, partners: treatment })
  }

  expect returned([lost("vex", 9, 0, "p"), zed], policy: policy)
    == if treatment is :refund_loss | :undo_both { "vex 9 {role.name}" } else { "" }
  expect returned([lost("vex", 0, 9, "p"), zed], policy: policy) == ""
}
