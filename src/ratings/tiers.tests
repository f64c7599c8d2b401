import ./samples { ladder }

test "a tier is reached at exactly its rating" {
  expect names_between(ladder(), 989, 1010) == ["Silver", "Gold"]
  expect names_between(ladder(), 990, 1009).is_empty()
  expect names_between(ladder(), 1030, 0).is_empty()
  expect rewards_between(ladder(), 0, 1030) == ["banner", "crown"]
}

test "tiers have to rise, and to give different rewards" {
  expect Tiers.of(ladder()) is not none
  expect Tiers.of([]) is not none
  expect Tiers.of(ladder().reversed()) is none
  expect Tiers.of(ladder() + [Tier { name: "Tie", from: 1030 }]) is none
  expect Tiers.of(ladder() + [Tier { name: "Top", from: 2000, reward: "crown" }]) is none
}
