# Notes

## Rules that must always hold
1. If no chain of matches leads from an annulled match to me, nothing of mine changes. Nor does it if the chain is longer than the policy allows.
2. If I'm innocent, I never lose a reward that I've been granted.
3. Annulling the same match again gives nobody anything more. It raises nobody's rating or peak, and changes only partners who give a gain back. Nobody gives back the same gain twice, unless it was returned in between.
4. My adjustment is whole points, and the matches listed with it account for every one.
5. If I lost to a cheater, I get those points back from the ban that annuls the match. A match that's already annulled refunds nothing in a ban, and nor by default does a partner's loss. If I queued alone, or was only put on a cheater's team, no new ban treats me as their partner.
6. A removed cheater gets nothing, and stays removed unless an appeal clears them.
7. An appeal costs nobody a point or a reward.
8. An appeal changes only the cleared players and those who queued with them in an annulled match, and never someone still removed. An empty party that an old repair punished counts, but only to return what it took.
9. However bans and appeals alternate, no loss is refunded twice, and no more of a gain is returned than was taken.
10. `min_points` never costs me a refund, or a promotion or a reward in that ban.
11. If a ban lists me, I get exactly the adjustment that it would give me with `min_points` at 0.

## Other rules
- An innocent player's net loss is waived, unless the policy's `deduct_from_innocents` charges it. In an appeal it's always waived.
- A reward is earned by reaching its tier at any time in the season, and not by finishing in it.
- A chosen partner isn't innocent. They can lose a reward that they'd not have reached without their gains, and a loss from the replay isn't waived for them.
- The limit on hops applies to a player's summed correction. So one that reached them at the limit goes on if they also carry a nearer one.
- A game applies each repair before its players play again. README.md says what can go wrong if it doesn't, and when the command warns of it. The warning comes once the season has loaded, so a request that's then refused gets it too.
- Everyone is innocent but the cheaters and their partners. That's decided for each repair, so a partner in one ban is innocent in the next, unless they were a partner there too. A match that's already annulled only makes a partner of someone who gives a gain back from it.
- Someone with a cheater on their own team is a teammate or a partner, even if the other team had one too. Only the cheaters that the ban names count for this.
- A party is within one team. The same party name on another team is another party.
- A saved repair that treated a player with an empty party as a partner still loads, and stands. Only an appeal returns what it took, and a later ban doesn't take that again.
- The gain that a partner still has from an annulled match is their points from it as earlier repairs left them, including any that a waiver let them keep. Its entry has the role partner and that match as its source, and stands among their entries in the order of play.
- Someone who only gives gains back, with or without a replay, earns no reward in that repair, even one that an older version wrongly withheld.
- A match is replayed if someone brings a corrected rating to it, and is fewer than `max_hops` from an annulled match. Only matches that changed a player's points count as links, and one who carries several corrections goes by the shortest chain. Everyone in it then counts at their corrected rating. A player at the limit keeps their correction whole, since their later matches aren't replayed on their account.
- Once a player's correction is back at 0, its chain ends. One that reaches them later goes by its own chain.
- A replay changes points, and never who won or who met. A bonus or decay that the formula doesn't know of is kept.
- A cheater's rating is left as it was recorded, also when their other matches are replayed.
- An entry names only its nearest source: the annulled match at the start of the shortest chain to it. Other annulled matches may have had a part. In a tie it's that of the larger correction, and a player carries their latest.
- Everyone whose points from some match changed is listed, even if that comes to 0, in the order of their first entries. But a ban leaves out those whose adjustment, after any waiver, is fewer than `min_points` up or down. An appeal leaves nobody out.
- Someone who is left out keeps their rating, peak and recorded matches, and nothing is held over. Their correction still counts in that ban's replay. Later repairs go by their matches as recorded. So an appeal can refund a loss that an older version left out.
- A player's rating is the one after their last match, plus the repairs since. They hold the reward of every tier that they've reached in the history, counting the rating that they started with.
- A promotion or a demotion compares the rating now with the adjusted one. A reward can be earned without a promotion, by a corrected peak earlier in the season.
- A rating that a partner had counts for rewards less the gains that are taken back from their matches until then, and never for less than its corrected value. Gains that later corrections had made up for by then don't count. No other correction costs anyone a reward.
- A later repair never refunds a loss that's waived, and only collects it as a partner's gain from an annulled match. It's taken off the player's latest losses in the repair, and their other corrections stand.
- A change of policy only affects later repairs. So repeating a ban takes back the partners' gains that the old policy left them, if the new one takes gains.
- A saved ban is refused if it adjusts a removed cheater, or takes a reward from someone who didn't queue with a removed cheater in one of its matches. So is one that blames a match that it doesn't annul, or has an entry for one that's already annulled, unless that entry takes back exactly the gain that a partner still has from it. Such a partner's replays may blame an already annulled match, if the ban has `replays_retakes`. It's also refused if it raises anyone's rating, peak or rewards when it annuls nothing new, or when their only entries give gains back.
- An appeal clears each named player who is removed, and passes over other known players. It's empty if it clears nobody, and refused whole if it names an unknown player. Annulled matches stay annulled, and paid refunds stay.
- In each annulled match, an appeal considers its cleared players and whoever queued there with one, except those still removed. Each gets the gain that was taken from them there as a partner, if it hasn't been returned and nobody in that party is still removed. Or they get the loss that they still have there, if someone still removed played in it and today's policy refunds their role, with everyone still removed as a cheater.
- What an appeal returns is replayed as a ban's points are, but only changes the points of those who bring a correction to a match. So any `max_hops` above 0 replays all of their later matches. A gain isn't replayed if it was first taken when its match was already annulled, or if an older version has just retaken it with no replay.
- Whoever gets back the last of the gains taken from them as a partner has their peak raised to the highest that it has ever been. Each of their ratings then counts for rewards as much as it ever did, so a later ban only costs them a reward that owed something to its own gains.
- A cleared player can be banned again. Their old matches count as already annulled, so nobody is refunded, and partners give back the returned gains.
- A retaken gain is replayed if it was first taken as its match was annulled, whatever `max_hops` was then, and even if an older version has since retaken it with no replay. Partners who bring such a correction to one match all count at their corrected ratings. The source is the latest retaken match of whoever is furthest behind, who may be another partner.
- Where the replay of a retaken gain and the rest of the ban cancel out in a match, that match has no entry.
- A saved appeal is refused if it clears someone who isn't removed, removes or annuls anything, lists a match as already annulled, calls anyone a partner, or lowers a rating or a peak. Each player in it has to get a gain or a loss back, exactly as some policy would return it, and their other entries have to be replays that blame an annulled match.
- A ban is refused whole if it names an unknown player or match, or a match that has none of its cheaters.
- Ratings, and the correction for one match, have to fit in 32 bits. There's no floor, so a partner's rating can go below 0.
- Elo rates a team at its mean. With two teams, an exact half point always rounds away from 0. With more, a team's result is the mean of its results against the others. That's worked out in floating point, so there an exact half can go either way.
- An unknown field in rules.json or matches.jsonl is refused.
