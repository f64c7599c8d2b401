import random
import ./samples { lost, won }

const usual = Elo { k: 32 }

test "a duel gives the textbook points" {
  expect points([won("a", 1500, 0), lost("b", 1500, 0)], usual) == [16, -16]
  expect points([won("a", 2400, 0), lost("b", 2000, 0)], usual) == [3, -3]
  expect points([won("a", 2000, 0), lost("b", 2400, 0)], usual) == [29, -29]
  expect points([won("a", 2000, 0), lost("b", 2200, 0)], Elo { k: 11, scale: 200 }) == [10, -10]
}

test "a draw favors the weaker player" {
  expect points([won("a", 2400, 0), Seat { ..lost("b", 2000, 0), place: 1 }], usual) == [-13, 13]
}

test "a team is rated at its mean, wherever its seats are" {
  expect points([won("a", 1000, 0), lost("c", 1500, 0), won("b", 2000, 0)], usual) == [16, -16, 16]
}

test "each of three teams is compared with both others" {
  third = Seat { ..lost("c", 1500, 0), team: "last", place: 3 }
  expect points([won("a", 1500, 0), lost("b", 1500, 0), third], usual) == [16, 0, -16]
}

test "with more teams, a result is the mean against all the others" {
  seats =
    List.filled_by(5, index => Seat { ..won("p{index}", 1500, 0), team: "t{index}", place: index })
  expect points(seats, usual) == [16, 8, 0, -8, -16]
}

test "half a point is rounded away from 0" {
  expect points([won("a", 1500, 0), lost("b", 1500, 0)], Elo { k: 33 }) == [17, -17]
}

type Scales = Int where 0 <= it <= 9

// Only then are the odds a fraction, so only then can the points be an exact half.
test "two teams a whole number of scales apart are rounded exactly" (seed: u32, scales: Scales) {
  var rng = random.new(seed)
  odds = Int(10).pow(scales)
  most = ((1 << 31) - 1) / (odds + 1)
  k = if rng.chance(0.8) { (odds + 1) * rng.between(1, min(most, 99)) } else { rng.between(1, 199) }
  elo = Elo { k, scale: rng.between(1, 999) }

  // The teams can differ in size, and their means needn't be whole.
  ratings = List.filled_by(rng.between(1, 7), _ => rng.between(-3000, 3000))
  (place, twice_the_score) = each((0, 2), (1, 1), (2, 0))
  weaker = ratings.map(rating => Seat { ..lost("weak", rating, 0), place })
  stronger = ratings.map(rating => won("strong", rating + scales * elo.scale, 0))
  change = points(weaker + stronger + if rng.chance(0.5) { stronger } else { [] }, elo)

  // The weaker team is expected to score 1 / (odds + 1), and half a point is `odds + 1` here.
  exact = k * (twice_the_score * (odds + 1) - 2)
  overshoot = (change[0] * 2 * (odds + 1)).abs() - exact.abs()
  expect -(odds + 1) < overshoot <= odds + 1 and change[0] * exact.sign() >= 0
  expect change.last() == -change[0]
}

test "a winner gains from 0 to k points, at any ratings" (a: Int, b: Int, elo: Elo) {
  change = points([won("a", a, 0), lost("b", b, 0)], elo)
  expect 0 <= change[0] <= elo.k
  expect -elo.k <= change[1] <= 0
}
