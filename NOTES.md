# Notes

## Rules that must always hold
1. If no chain of matches leads from an annulled match to me, nothing of mine changes. Nor does it if the chain is longer than the policy allows.
2. If I'm innocent, I never lose a reward that I've been granted.
3. Annulling the same match again gives nobody anything more. It raises nobody's rating or peak, and changes only partners who give a gain back. Nobody gives back the same gain twice, unless it was returned in between.
4. My adjustment is whole points, and the matches listed with it account for every one.
5. If I lost to a cheater, I get those points back from the ban that annuls the match. A match that's already annulled refunds nothing in a ban, and nor by default does a partner's loss. If I queued alone, or was only put on a cheater's team, no new ban treats me as their partner.
6. A removed cheater gets nothing, and stays removed unless an appeal clears them.
7. An appeal costs nobody a point or a reward.
8. An appeal changes only the cleared players and those who queued with them in an annulled match, and never someone still removed. An empty party that an old repair punished counts, but only to return what it took.
9. However bans and appeals alternate, no loss is refunded twice, and no more of a gain is returned than was taken.
10. `min_points` never costs me a refund, or a promotion or a reward in that ban.
11. If a ban lists me, I get exactly the adjustment that it would give me with `min_points` at 0.

## Other rules
### Roles
- Roles are decided for each repair, by the cheaters that its ban names. So a partner in one ban is innocent in the next, unless they're a partner there too. A match that's already annulled only makes a partner of someone who gives a gain back from it.
- Someone with a cheater on their own team is a teammate or a partner, even if the other team had one too. The same party name on another team is another party.

### Replays
- A match is replayed if someone brings a correction to it from fewer than `max_hops` away, and everyone in it then counts at their corrected rating. A bonus or decay that the formula doesn't know of is kept. Only matches that changed a player's points count as links. A player's summed correction goes by its shortest chain, which ends once the correction is back at 0. A player at the limit keeps their correction whole.
- An entry's source is the annulled match at the start of the shortest chain to it, though others may have had a part. In a tie it's that of the larger correction, and a player carries their latest. A gain that's given back or returned is its own source.
- A repair lists everyone whose points from some match changed, even if that comes to 0, in the order of their first entries. Entries are in the order of play. The correction of someone whom `min_points` leaves out still counts in that ban's replay, and a ban that removes or annuls something is numbered and saved even if it lists nobody.
- A waiver comes off the player's latest losses in the repair. A later repair goes by the points as earlier ones left them, so it never refunds a waived loss, and only collects one as a partner's gain from an annulled match.
- What an appeal returns is replayed through all of the player's later matches that aren't annulled, unless `max_hops` is 0. A gain that was first taken from an already annulled match is never replayed, whether it's taken, returned or retaken.
- The replay of a retaken gain stops at 0, and never goes above it. It doesn't matter what `max_hops` was when the gain was first taken. Partners who bring such corrections to one match all count at their corrected ratings, and the source is the latest retaken match of whoever is furthest behind. The rest of the ban is replayed separately, and the two are added into one entry for each match, which keeps the rest's source. If they cancel out, there's no entry.

### Ratings and rewards
- A player's rating is the one after their last match, plus the repairs since, and promotions and demotions go by that. Their peak counts the rating that they started with. A corrected peak earlier in the season can earn a reward without a promotion.
- A rating that a partner had counts for their peak less the gains that are taken back from their matches until then, and never for less than its corrected value. Gains that later corrections had made up for by then don't count. Someone who only gives gains back earns no reward in that repair, even one that an older version wrongly withheld.
- Once a partner has all of their gains back, each of their ratings counts as much as it ever did. So a later ban only costs them a reward that owed something to its own gains.
- Ratings, and the correction for one match, have to fit in 32 bits. There's no floor, so a partner's rating can go below 0.
- Elo rates a team at its mean. With two teams, an exact half point always rounds away from 0. With more, a team's result is the mean of its results against the others. That's worked out in floating point, so there an exact half can go either way.
- A seat is late if it's the player's first since one or more repairs, and starts at a rating that they had just before one of those, and not at their repaired rating. A request that's refused after the season has loaded gets the warning too.

### Saved repairs
- A saved repair has to have the next number, list each player once, start from their rating and peak, and add up. Only a partner's peak may fall, and only a partner may lose a reward. Its replays, peaks and rewards aren't worked out again, since the rules may have changed, and nor are a ban's amounts for the matches that it newly annuls.
- A saved ban may not adjust a removed cheater, or call someone a partner who didn't queue with one in its matches. An entry for an already annulled match has to take back exactly a partner's gain, and any other has to blame a newly annulled match, or be the replay of a retaken gain. Nobody's rating, peak or rewards may rise if the ban annuls nothing new, or if their only entries give gains back.
- A saved appeal may only clear removed players, and may not remove anyone, name any match as annulled or already annulled, call anyone a partner or lower a rating. Each player in it has to get a gain or a loss back, exactly as some policy would return it, and their other entries have to be replays that blame an annulled match.
- A ban that retakes a gain with a replay has `"replays_retakes": true` in the ledger, though not in what's printed. Without it, the ban may have no such replay, and the gain's next return isn't replayed either. A later ban still replays retaking it.
- An older version's repair stands, even if it took an empty party for a partner's or left out a refund. Only an appeal can return those points, and a later ban doesn't take them again.
