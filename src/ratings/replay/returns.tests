import ../policy { Treatment }
import ../samples { duel, lost, played, steep, won }

// Vex is cleared, Zed is still removed, and a ban took 16 points from each of the `punished`.
fn returned(seats: [Seat], punished: [Str] = [], policy: Policy = Policy { max_hops: 1 }) -> Text {
  clearing = Clearing { cleared: Set.of(["vex"]), still_removed: Set.of(["zed"]) }
  var taken = TakenGains.new()
  for player in punished {
    taken.add(player, [Entry { match_id: "m", points: -16, role: :partner, source: "m" }], Set())
  }

  game = played("m", seats)
  seats
    .filter_map(seat => {
      due = try clearing.return_for(seat, game, taken, policy)
      "{seat.player} {due.points} {due.role.name}"
    })
    .join(", ")
}

test "a gain goes back to those in the cleared player's party" {
  ours = [won("vex", 0, 0, "p"), won("pal", 0, 0, "p"), won("spared", 0, 16, "p")]
  others = [won("sam", 0, 0, "q"), lost("ann", 0, 0, "p")]
  expect returned(ours[..] + others, ["vex", "pal", "sam", "ann"])
    == "vex 16 partner, pal 16 partner"
}

test "a gain stays taken while someone in the party is still removed" {
  party = [won("vex", 0, 0, "p"), won("pal", 0, 0, "p")]
  expect returned(party[..] + [won("zed", 0, 0, "p")], ["vex", "pal", "zed"]) == ""
  elsewhere = each(won("zed", 0, 0, "q"), won("zed", 0, 0), lost("zed", 0, 0, "p"))
  expect returned(party[..] + [elsewhere], ["pal", "zed"]) == "pal 16 partner"
}

test "an empty party counts for a gain that was taken, and not for a loss" {
  punished = [won("vex", 0, 0, ""), won("sam", 0, 0, "")]
  expect returned(punished, ["sam"]) == "sam 16 partner"
  expect returned(punished[..] + [won("zed", 0, 0, "")], ["sam"]) == ""
  solo: Text? = each(none, some(""))
  expect returned([lost("vex", 9, 0, solo), lost("sam", 9, 0, solo), won("zed", 0, 0)])
    == "vex 9 opponent"
}

test "a loss goes back only if someone still removed played in the match" {
  losers = [lost("vex", 9, 0, "p"), lost("pal", 7, 0, "p"), lost("sam", 9, 0)]
  expect returned(losers[..] + [won("zed", 0, 9)]) == "vex 9 opponent, pal 7 opponent"
  expect returned(losers[..] + [won("ann", 0, 9)]) == ""
}

test "a loss goes by the policy for the player's role beside those still removed" {
  treatment = each(Treatment.all)
  never_refunds = Policy {
    max_hops: 1,
    opponents: :undo_neither,
    teammates: :undo_neither,
    partners: :undo_neither,
  }

  (role, zed, policy) = match each(0..3) {
    0 => (Role.opponent, won("zed", 0, 9, "p"), Policy { ..never_refunds, opponents: treatment })
    1 => (Role.teammate, lost("zed", 9, 0), Policy { ..never_refunds, teammates: treatment })
    else => (Role.partner, lost("zed", 9, 0, "p"), Policy { ..never_refunds, partners: treatment })
  }

  expect returned([lost("vex", 9, 0, "p"), zed], policy: policy)
    == if treatment is :refund_loss | :undo_both { "vex 9 {role.name}" } else { "" }
  expect returned([lost("vex", 0, 9, "p"), zed], policy: policy) == ""
}

// The cheater is cleared, and a ban took 16 points from Pal in each match that they won together.
fn returns(history: [Match], max_hops: Size, already_annulled: [Text] = []) -> Text {
  annulled = history.filter(game => game.seats[0].player == "cheat").map(game => game.id)
  var taken = TakenGains.new()
  entries = annulled.map(id => Entry { match_id: id, points: -16, role: :partner, source: id })
  taken.add("pal", entries, Set.of(already_annulled))
  clearing = Clearing { cleared: Set.of(["cheat"]), still_removed: Set() }
  replay_returns(history, Set.of(annulled), clearing, taken, Policy { max_hops }, steep)
    .map((player, account) => {
      "{player}: " + account.entries.map(each => "{each.match_id} {each.points}").join(", ")
    })
    .join("; ")
}

fn won_together(id: Str) -> Match {
  played(id, [won("cheat", 1000, 1016, "p"), won("pal", 1000, 1000, "p"), lost("ann", 1000, 1000)])
}

test "a returned gain is replayed through its player's later matches, and changes nobody else" {
  history = [
    won_together("m0"),
    duel("m1", "pal", "bo"),
    duel("m2", "bo", "cy"),
    duel("m3", "cy", "pal"),
  ]
  expect returns(history, 0) == "pal: m0 16"
  expect returns(history, each(1, 99)) == "pal: m0 16, m1 -8, m3 -4"
}

test "a gain from an already annulled match returns with no replay, and changes no other entry" {
  history = [
    won_together("m0"),
    duel("m1", "pal", "bo"),
    won_together("m2"),
    duel("m3", "pal", "bo"),
  ]
  expect returns(history, 2) == "pal: m0 16, m1 -8, m2 16, m3 -12"
  expect returns(history, 2, ["m0"]) == "pal: m0 16, m2 16, m3 -8"
  expect returns(history, 2, ["m2"]) == "pal: m0 16, m1 -8, m2 16, m3 -4"
}
