// The ranks of the ladder, and the season rewards for reaching them.
import json { Json }
import ./matches { Points }

// A player is in a tier from the rating `from` up to the next tier's.
pub data Tier { name: Text, from: Points, reward: Text? = none }

pub Tier is Json

pub type Tiers = List<Tier>
  where is_rising(it), "must be listed from the lowest up, each at a different rating",
    has_distinct_rewards(it), "can't give the same reward twice"

fn is_rising(tiers: [Tier]) -> Bool {
  every i in 1..tiers.size { tiers[i - 1].from < tiers[i].from }
}

// If two tiers shared a reward, losing one would revoke what the other had granted.
fn has_distinct_rewards(tiers: [Tier]) -> Bool {
  tiers.all(tier => tier.reward is none or tiers.count(other => other.reward == tier.reward) == 1)
}

// Returns the tiers that a rating of `high` has reached and one of `low` hasn't.
pub fn names_between(tiers: [Tier], low: Int, high: Int) -> List<Text> {
  claim lists_tiers(result, tiers, low, high)

  tiers.filter(tier => low < tier.from <= high).map(tier => tier.name)
}

// Returns the rewards of those tiers.
pub fn rewards_between(tiers: [Tier], low: Int, high: Int) -> List<Text> {
  claim lists_rewards(result, tiers, low, high)
  claim low < high or result.is_empty()

  tiers.filter(tier => low < tier.from <= high).filter_map(tier => tier.reward)
}

spec fn Tier.is_reached_by(self, rating: Int) -> Bool { rating >= @from }

pub spec fn lists_tiers(names: [Text], tiers: [Tier], low: Int, high: Int) -> Bool {
  every name: Text {
    names.has(name) == any tier in tiers {
      tier.name == name and tier.is_reached_by(high) and not tier.is_reached_by(low)
    }
  }
}

pub spec fn lists_rewards(rewards: [Text], tiers: [Tier], low: Int, high: Int) -> Bool {
  every reward: Text {
    rewards.has(reward) == any tier in tiers {
      tier.reward == reward and tier.is_reached_by(high) and not tier.is_reached_by(low)
    }
  }
}
