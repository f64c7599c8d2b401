// Turns a player's corrections into the points, promotions and rewards that they get.
import json { Json }
import ./policy { MinPoints, Policy }
import ./replay { Entry }
import ./specs/owed_by_bans { total_taken_back }
import ./tiers { Tier, Tiers, lists_rewards, lists_tiers, names_between, rewards_between }

pub data Rules { tiers: Tiers, policy: Policy }

// A player holds the reward of every tier that `peak` reaches.
pub data Standing { rating: Int, peak: Int }

// What a repair found for one player.
pub data Finding {
  player: Text,
  is_partner: Bool,
  standing: Standing,
  peak: Int,  // Their peak after the repair.
  entries: List<Entry>,
}

pub data Adjustment {
  player: Text,
  is_partner: Bool,  // They queued with a cheater in a newly annulled match, or give a gain back.
  points: Int,       // Add this to the player's rating. It's the entries' sum, plus `waived`.
  waived: Int,       // A loss that an innocent player is let off.
  before: Standing,
  after: Standing,
  promotions: List<Text>,
  demotions: List<Text>,
  rewards_earned: List<Text>,
  rewards_revoked: List<Text>,
  because: List<Text>,   // The annulled matches that are the entries' sources.
  entries: List<Entry>,  // Each match whose points changed.
}

pub Adjustment is Json

// Whether an adjustment that was read from outside is one that `settle` could have made.
pub fn Adjustment.adds_up(self) -> Bool {
  total = @entries.sum(entry => entry.points)
  not @entries.is_empty()
    and @points.checked_sub(@waived) == total
    and (@waived == 0 or (@waived > 0 and @points == 0))
    and @before.rating.checked_add(@points) == @after.rating
    and (@is_partner or (@after.peak >= @before.peak and @rewards_revoked.is_empty()))
}

// Whether a ban makes the adjustment, or leaves it out as noise. This is asked of every player, so
// it isn't given the ban or the season to search.
pub fn Adjustment.is_worth_listing(self, min_points: MinPoints) -> Bool {
  @points.abs() >= min_points
    or @is_partner
    or not @promotions.is_empty()
    or not @demotions.is_empty()
    or not @rewards_earned.is_empty()
    or @entries.any(entry => entry.role is not none and entry.points > 0)
}

// Returns the entries with what was waived taken off their losses, so that they come to `points`.
// The latest losses go first. Waiving an earlier one could lift a later rating to a false peak.
pub fn Adjustment.charged_entries(self) -> List<Entry> {
  claim result.size == @entries.size
  claim every index, entry in @entries {
    result[index].match_id == entry.match_id and (@waived != 0 or result[index] == entry)
  }

  // A waiver changes only losses.
  claim every index, entry in @entries { @waived < 0 or entry.points < 0 or result[index] == entry }

  var entries = copy @entries, left = @waived
  for edit entry in reverse entries {
    invariant (@waived < 0 or 0 <= left <= @waived) and entries.size == @entries.size

    waived = min(left, max(-entry.points, 0))
    entry.points += waived
    left -= waived
  }

  entries
}

// Whether the adjustment lists exactly the tiers that its rating crosses, and the rewards of those
// that its peak does.
pub spec fn Adjustment.follows(self, tiers: [Tier]) -> Bool {
  lists_tiers(@promotions, tiers, @before.rating, @after.rating)
    and lists_tiers(@demotions, tiers, @after.rating, @before.rating)
    and lists_rewards(@rewards_earned, tiers, @before.peak, @after.peak)
    and lists_rewards(@rewards_revoked, tiers, @after.peak, @before.peak)
}

// Whether the points, the tiers and the rewards agree with the entries, and spare the innocent.
pub spec fn Adjustment.keeps(self, rules: Rules) -> Bool {
  may_lose = @is_partner or rules.policy.deduct_from_innocents
  @follows(rules.tiers)
    and @after.rating == @before.rating + @points
    and @points == @entries.sum(entry => entry.points) + @waived
    and (@waived == 0 or (@waived > 0 and @points == 0 and not may_lose))
    and (may_lose or @points >= 0)
    and (@is_partner or (@rewards_revoked.is_empty() and @after.peak >= @before.peak))
    and @after.peak >= @before.peak - total_taken_back(@entries)
}

pub spec fn Adjustment.earns_nothing(self) -> Bool {
  @after.peak <= @before.peak and @rewards_earned.is_empty()
}

pub spec fn has_no_player_twice(adjustments: [Adjustment]) -> Bool {
  every j in 0..adjustments.size {
    every i in 0..j { adjustments[i].player != adjustments[j].player }
  }
}

pub fn settle(take finding: Finding, rules: Rules) -> Adjustment {
  proved require finding.peak >= finding.standing.peak - total_taken_back(finding.entries)
  proved require finding.is_partner or finding.peak >= finding.standing.peak
  claim result.player == finding.player and result.is_partner == finding.is_partner
  claim result.before == finding.standing and result.entries == finding.entries
  claim result.after.peak == finding.peak and result.keeps(rules)
  claim if finding.peak <= finding.standing.peak { result.earns_nothing() }

  Finding { player, is_partner, standing, peak, entries } = take finding
  total = entries.sum(entry => entry.points)
  may_lose = is_partner or rules.policy.deduct_from_innocents
  points = if may_lose { total } else { max(total, 0) }
  after = Standing { rating: standing.rating + points, peak }
  Adjustment {
    player,
    is_partner,
    points,
    waived: points - total,
    before: standing,
    after,
    promotions: names_between(rules.tiers, standing.rating, after.rating),
    demotions: names_between(rules.tiers, after.rating, standing.rating),
    rewards_earned: rewards_between(rules.tiers, standing.peak, after.peak),
    rewards_revoked: rewards_between(rules.tiers, after.peak, standing.peak),
    because: Set.of(entries.map(entry => copy entry.source)).keys(),
    entries,
  }
}
