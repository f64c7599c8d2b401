import ./matches { Points }
import ./samples { ladder }

// The player is at 1,000, and has the banner from a peak of 1,020. The repair leaves that at
// `peak`.
fn settled(
  points: Points,
  peak: Int,
  is_partner: Bool = false,
  deducts: Bool = false,
) -> Adjustment {
  finding = Finding {
    player: "ann",
    is_partner,
    standing: Standing { rating: 1000, peak: 1020 },
    peak,
    entries: [
      Entry { match_id: "m", points, role: if is_partner { :partner } else { none }, source: "m" },
    ],
  }

  policy = Policy { max_hops: 0, deduct_from_innocents: deducts }
  settle(finding, Rules { tiers: ladder(), policy })
}

test "a promotion is restored without granting its reward again" {
  adjustment = settled(10, 1020)
  expect adjustment.after == Standing { rating: 1010, peak: 1020 }
  expect adjustment.promotions == ["Gold"]
  expect adjustment.rewards_earned.is_empty()
}

test "a higher peak earns a reward, even without a promotion" {
  adjustment = settled(5, 1030)
  expect adjustment.promotions.is_empty()
  expect adjustment.rewards_earned == ["crown"]
}

test "an innocent player is let off a loss" {
  adjustment = settled(-20, 1020)
  expect (adjustment.points, adjustment.waived) == (0, 20)
  expect adjustment.after == adjustment.before
}

test "an innocent player who is charged a loss keeps the reward" {
  adjustment = settled(-20, 1020, deducts: true)
  expect (adjustment.points, adjustment.waived) == (-20, 0)
  expect adjustment.demotions == ["Silver"]
  expect adjustment.rewards_revoked.is_empty()
}

test "a partner loses only a reward that they wouldn't have reached" {
  expect settled(-20, 1009, is_partner: true).rewards_revoked == ["banner"]
  expect settled(-20, 1010, is_partner: true).rewards_revoked.is_empty()
  expect settled(-20, 1010, is_partner: true).points == -20
}
