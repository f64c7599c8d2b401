{
  "elo": { "k": 40 },
  "tiers": [
    { "name": "Silver", "from": 1400, "reward": "silver badge" },
    { "name": "Gold", "from": 1500, "reward": "gold banner" }
  ],
  "policy": { "max_hops": 2 }
}
