import ./samples { lost, won }

const usual = Elo { k: 32 }

test "a duel gives the textbook points" {
  expect points([won("a", 1500, 0), lost("b", 1500, 0)], usual) == [16, -16]
  expect points([won("a", 2400, 0), lost("b", 2000, 0)], usual) == [3, -3]
  expect points([won("a", 2000, 0), lost("b", 2400, 0)], usual) == [29, -29]
  expect points([won("a", 2000, 0), lost("b", 2200, 0)], Elo { k: 11, scale: 200 }) == [10, -10]
}

test "a draw favors the weaker player" {
  expect points([won("a", 2400, 0), Seat { ..lost("b", 2000, 0), place: 1 }], usual) == [-13, 13]
}

test "a team is rated at its mean, wherever its seats are" {
  expect points([won("a", 1000, 0), lost("c", 1500, 0), won("b", 2000, 0)], usual) == [16, -16, 16]
}

test "each of three teams is compared with both others" {
  third = Seat { ..lost("c", 1500, 0), team: "last", place: 3 }
  expect points([won("a", 1500, 0), lost("b", 1500, 0), third], usual) == [16, 0, -16]
}

test "with more teams, a result is the mean against all the others" {
  seats =
    List.filled_by(5, index => Seat { ..won("p{index}", 1500, 0), team: "t{index}", place: index })
  expect points(seats, usual) == [16, 8, 0, -8, -16]
}

test "half a point is rounded away from 0" {
  expect points([won("a", 1500, 0), lost("b", 1500, 0)], Elo { k: 33 }) == [17, -17]
}

test "a winner gains from 0 to k points, at any ratings" (a: Int, b: Int, elo: Elo) {
  change = points([won("a", a, 0), lost("b", b, 0)], elo)
  expect 0 <= change[0] <= elo.k
  expect -elo.k <= change[1] <= 0
}
