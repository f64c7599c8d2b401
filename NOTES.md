# Notes

## Open questions
- **May an innocent player lose points?** SPEC.md protects only their rewards. A replay can leave someone a few points lower, so by default such a loss is waived. The policy's `deduct_from_innocents` charges it.
- **Is a reward earned by reaching a tier, or by finishing in it?** Here it's granted on reaching the tier, at any time in the season. A game that rewards the final rank should go by the promotions and demotions.
- **Is a chosen partner innocent?** Here they aren't. They give back what they gained, and can lose a reward that they'd not have reached without it.
- **What if a second cheater is found in a match that's already annulled?** The match stays settled as it was, since annulling it again may give nobody more. So the second cheater's partners keep what they had from that match.

## Rules that must always hold
1. If no chain of matches leads from an annulled match to me, nothing of mine changes. Nor does it if the chain is longer than the policy allows.
2. If I'm innocent, I never lose a reward that I've been granted.
3. Annulling the same match again gives nobody anything more.
4. My adjustment is whole points, and the matches listed with it account for every one.
5. If I lost to a cheater, I get those points back. If I was only put on a cheater's team, I'm not treated as their partner.
6. A removed cheater gets nothing.
