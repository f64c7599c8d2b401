// The ranks of the ladder, and the season rewards for reaching them.
import json { Json }
import ./matches { Points }

// A player is in a tier from the rating `from` up to the next tier's.
pub data Tier { name: Text, from: Points, reward: Text? = none }

pub Tier is Json

pub type Tiers = List<Tier>
  where is_rising(it), "must be listed from the lowest up, each at a different rating",
    has_distinct_rewards(it), "can't give the same reward twice"

fn is_rising(tiers: [Tier]) -> Bool {
  every i in 1..tiers.size { tiers[i - 1].from < tiers[i].from }
}

// If two tiers shared a reward, losing one would revoke what the other had granted.
fn has_distinct_rewards(tiers: [Tier]) -> Bool {
  tiers.all(tier => tier.reward is none or tiers.count(other => other.reward == tier.reward) == 1)
}

// Returns the tiers that a rating of `high` has reached and one of `low` hasn't.
pub fn names_between(tiers: [Tier], low: Int, high: Int) -> List<Text> {
  tiers.filter(tier => low < tier.from <= high).map(tier => tier.name)
}

// Returns the rewards of those tiers.
pub fn rewards_between(tiers: [Tier], low: Int, high: Int) -> List<Text> {
  tiers.filter(tier => low < tier.from <= high).filter_map(tier => tier.reward)
}
