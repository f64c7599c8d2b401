import ./samples { lost, played, won }

fn roles(seats: [Seat], cheaters: [Text]) -> List<Role> {
  game = played("m", seats)
  seats.map(seat => role_of(seat, game, Set.of(cheaters)))
}

test "only a cheater's own party are partners" {
  seats = [
    won("cheat", 0, 0, "1"),
    won("friend", 0, 0, "1"),
    won("duo", 0, 0, "2"),
    won("solo", 0, 0),
    lost("rival", 0, 0, "1"),  // Each team numbers its own parties.
  ]

  expect roles(seats, ["cheat"]) == [:cheater, :partner, :teammate, :teammate, :opponent]
  expect roles(seats, ["friend", "rival"]) == [:partner, :cheater, :teammate, :teammate, :cheater]
}

test "two solo players aren't a party" {
  seats = [won("cheat", 0, 0, each(none, some(""))), won("solo", 0, 0, each(none, some("")))]
  expect roles(seats, ["cheat"]) == [:cheater, :teammate]
}

test "any text but an empty one names a party" {
  party = each(" ", "null", "0")
  expect roles([won("cheat", 0, 0, party), won("pal", 0, 0, party)], ["cheat"])
    == [:cheater, :partner]
}

test "each role has its own treatment" {
  policy = Policy { max_hops: 0, teammates: :undo_both, partners: :undo_neither }
  expect Role.all.map(role => policy.correction(role, 9)) == [0, 0, -9, 0]
  expect Role.all.map(role => policy.correction(role, -9)) == [0, 0, 9, 9]
  expect Policy { max_hops: 0 }.correction(:partner, 9) == -9
  expect Policy { max_hops: 0 }.correction(:partner, -9) == 0
}
