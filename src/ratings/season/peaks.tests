// The player's peak is 1,020, and the ban's entries leave their highest credited rating at `now`.
fn after_ban(now: Int, is_partner: Bool, may_earn: Bool = true) -> Int {
  peak_after_ban(1020, Recount { was: 1020, now }, is_partner, may_earn)
}

test "a ban can raise anyone's peak, but only lowers a partner's" {
  corrected = [1000, 1009, 1010, 1020, 1030]
  expect corrected.map(now => after_ban(now, is_partner: false)) == [1020, 1020, 1020, 1020, 1030]
  expect corrected.map(now => after_ban(now, is_partner: true)) == [1000, 1009, 1010, 1020, 1030]
}

test "someone who only gives gains back gets no higher peak" {
  expect after_ban(1030, is_partner: true, may_earn: false) == 1020
  expect after_ban(1009, is_partner: true, may_earn: false) == 1009
}
