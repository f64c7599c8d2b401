import ./samples { lost, played, won }

test "a match that could have been played has no flaw" {
  expect played("m", [won("ann", 0, 16), lost("bo", 0, -16)]).flaw() is none
  expect played("m", [won("ann", -(1 << 31), (1 << 31) - 1), lost("bo", 0, 0)]).flaw() is none
}

test "each flaw is found" {
  ann = won("ann", 0, 16)
  expect played("m", []).flaw() == :too_few_teams
  expect played("m", [ann, won("bo", 0, 16)]).flaw() == :too_few_teams
  expect played("m", [ann, lost("ann", 0, -16)]).flaw() == :seated_twice("ann")
  expect played("m", [ann, Seat { ..won("bo", 0, 16), place: 2 }]).flaw() == :two_places("winners")
  expect played("m", [ann, lost("bo", 1 << 31, 0)]).flaw() == :rating_out_of_range("bo")
  expect played("m", [ann, lost("bo", 0, Int.min_value())]).flaw() == :rating_out_of_range("bo")
}
