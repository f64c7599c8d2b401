import ../samples { duel, lost, played, steep, won }

fn annulling(ids: [Text]) -> Scope {
  Scope { newly_annulled: Set.of(ids), cheaters: Set.of(["cheat"]) }
}

fn totals(history: [Match], scope: Scope, max_hops: Size) -> Text {
  accounts = replay_annulments(history, scope, Policy { max_hops }, steep)
  accounts.map((player, account) => "{player} {account.points}").join(", ")
}

fn chain() -> List<Match> {
  [
    duel("early", "ann", "old"),
    duel("m0", "cheat", "ann"),
    duel("apart", "old", "cy"),
    duel("m1", "bo", "ann"),
    duel("m2", "cy", "bo"),
    duel("m3", "di", "cy"),
  ]
}

test "a correction goes forward in time, as many hops as the policy allows" {
  expect totals(chain(), annulling(["m0"]), 0) == "ann 16"
  expect totals(chain(), annulling(["m0"]), 1) == "ann 8, bo 8"
  expect totals(chain(), annulling(["m0"]), 2) == "ann 8, bo 4, cy 4"
  expect totals(chain(), annulling(["m0"]), 99) == "ann 8, bo 4, cy 2, di 2"
}

test "a shorter chain that comes later lets a player carry the correction on" {
  history = chain()[..5] + [duel("short", "cy", "ann"), duel("m3", "di", "cy")]
  expect totals(history, annulling(["m0"]), 2) == "ann 6, bo 4, cy 3, di 3"
}

test "hops are counted along corrections, so an annulled match that gives nothing starts none" {
  history = [
    played("m0", [won("cheat", 1000, 1016), won("sam", 1000, 1016), lost("ann", 1000, 984)]),
    duel("m1", "sam", "ann"),
    duel("m2", "bo", "sam"),
  ]

  expect totals(history, annulling(["m0"]), 1) == "ann 8, sam 8"
  expect totals(history, annulling(["m0"]), 2) == "ann 8, sam 4, bo 4"
}

test "a correction from the limit joins a nearer one, and goes on with it" {
  history = [
    duel("m0", "cheat", "ann"),
    played("m1", [won("cheat", 1000, 1040), lost("cy", 1000, 960)]),
    duel("m2", "cy", "ann"),
    duel("m3", "di", "ann"),
  ]

  expect totals(history, annulling(["m0"]), 1) == "ann 4, cy 8, di 4"
  expect totals(history, annulling(["m1"]), 1) == "cy 20, ann 20"
  expect totals(history, annulling(["m0", "m1"]), 1) == "ann 14, cy 28, di 14"
}

test "a correction that has run out neither carries another past the limit nor takes the blame" {
  history = [
    played("first", [won("cheat", 1000, 1016), lost("ann", 1000, 984), lost("sam", 1000, 984)]),
    played("runs out", [won("cy", 2000, 2016), lost("ann", 984, 968), lost("sam", 984, 968)]),
    duel("second", "cheat", "di"),
    duel("one hop", "ed", "di"),
    duel("two hops", "ann", "ed"),
    duel("three hops", "flo", "ann"),
  ]

  scope = annulling(["first", "second"])
  expect totals(history, annulling(["first"]), 9) == "ann 0, sam 0, cy 16"
  expect totals(history, scope, 2) == "ann 4, sam 0, cy 16, di 8, ed 4"
  expect replay_annulments(history, scope, Policy { max_hops: 3 }, steep)["flo"].entries
    == [Entry { match_id: "three hops", points: 2, source: "second" }]
}

test "an account names each match, and the nearest annulled one behind it" {
  history = [
    duel("a", "cheat", "ann"),
    duel("b", "cheat", "ann"),
    duel("later", "bo", "ann"),
    duel("c", "cheat", "ann"),
  ]

  accounts = replay_annulments(history, annulling(["a", "b", "c"]), Policy { max_hops: 1 }, steep)
  expect accounts["bo"].entries == [Entry { match_id: "later", points: 16, source: "b" }]
  expect accounts["ann"].entries == [
    Entry { match_id: "a", points: 16, role: :opponent, source: "a" },
    Entry { match_id: "b", points: 16, role: :opponent, source: "b" },
    Entry { match_id: "later", points: -16, source: "b" },
    Entry { match_id: "c", points: 16, role: :opponent, source: "c" },
  ]
}

test "where two chains meet, the shorter is the source, or else the larger correction" {
  history = [
    duel("small", "cheat", "ann"),
    played("large", [won("cheat", 1000, 1040), lost("bo", 1000, 960)]),
    duel("tie", "ann", "bo"),
    duel("far", "cy", "bo"),
    played("near", [won("cheat", 1000, 1002), lost("di", 1000, 998)]),
    duel("meeting", "cy", "di"),
  ]

  accounts =
    replay_annulments(history, annulling(["small", "large", "near"]), Policy { max_hops: 9 }, steep)
  expect accounts["ann"].entries.map(entry => entry.source) == ["small", "large"]
  expect accounts["cy"].entries.map(entry => entry.source) == ["large", "near"]
}

test "a partner gives back a win that an assigned teammate keeps" {
  seats = [won("cheat", 0, 9, "p"), won("pal", 0, 9, "p"), won("solo", 0, 9), lost("ann", 0, -7)]
  expect totals([played("m", seats)], annulling(["m"]), 1) == "pal -9, ann 7"
}

test "cheaters get nothing from a replay, and a match that was annulled earlier isn't replayed" {
  history = [duel("m0", "cheat", "ann"), duel("m1", "cheat", "ann"), duel("m2", "bo", "ann")]
  scope = annulling(["m0"])
  expect totals(history, scope, 1) == "ann 4, bo 4"
  expect totals(history, Scope { ..scope, removed_earlier: Set.of(["bo"]) }, 1) == "ann 4"
  expect totals(history, Scope { ..scope, annulled_earlier: Set.of(["m1"]) }, 1) == "ann 8, bo 8"
}

test "a formula is shown each seat's recorded gain, also at a corrected rating" {
  accounts = replay_annulments(
    chain(),
    annulling(["m0"]),
    Policy { max_hops: 9 },
    seats => seats.map(seat => Points(seat.after - seat.before)),
  )
  expect accounts.map((player, account) => (copy player, account.points)) == [("ann", 16)]
}

test "a formula that misses a seat is refused" {
  expect replay_annulments(chain(), annulling(["m0"]), Policy { max_hops: 1 }, _ => [
    1,
  ]) fails ReplayError.wrong_formula("m1")
}

test "a correction that's too large is refused" {
  history = [played("m", [won("cheat", 0, 0), lost("ann", 2_000_000_000, -2_000_000_000)])]
  expect totals(history, annulling(["m"]), 0) fails ReplayError.too_large("ann")
}
