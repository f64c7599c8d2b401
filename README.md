# Ratings After Annulled Matches

A library that repairs a game's rankings and season rewards after a cheater's matches are annulled, and a small command that drives it.

It undoes the annulled matches, and carries the corrections through later ones as far as your policy allows. For each player it returns a whole-point adjustment, the promotions and rewards that follow, and the matches responsible. A mistaken ban can be lifted on appeal.

## The command

    stet build
    cp -r demo tmp/season
    tmp/main plan tmp/season --cheater vex --match m1      # prints the repair, and saves nothing
    tmp/main annul tmp/season --cheater vex --all-matches  # saves it, and prints it
    tmp/main annul tmp/season --cheater vex --all-matches  # "Nothing to repair"
    tmp/main plan-appeal tmp/season --player vex           # prints an appeal, and saves nothing
    tmp/main appeal tmp/season --player vex                # lifts the ban, saves that and prints it
    tmp/main show tmp/season --json                        # prints every saved repair again

`--cheater`, `--match` and `--player` can be repeated, and `--json` works with each command. One player's part of the repair reads:

    ann: +18, 1485 -> 1503
      promoted to: Gold
      earns: gold banner
      because of: m1
        +20  m1 annulled, as opponent
         -2  m3 replayed, after m1

Ann gets back the 20 points that she lost to Vex. With them she'd have been the favorite in m3, and won 2 fewer.

The exit code is 1 if the input is refused or a file can't be used, 2 for a wrong command line, and 3 if the output was lost. A million matches of five against five, with 200 cheaters and two hops, took 10 seconds and 3.6 GB. An appeal for 100 of them took 8 seconds and 3.4 GB.

### A season's folder
**matches.jsonl** has one match on each line, in the order of play. A match has an `id` and `seats`. Each seat has its `player`, `team` and `place` (lower is better, and equal is a draw), and the rating `before` and `after` as the game recorded them. Teammates who queued together share a `party`. For a solo player, leave it out, or write `null` or `""`. Any other text names a party.

**rules.json** has `elo` (`k`, and `scale`, which is 400 unless you set it), the `tiers` from the lowest up (`name`, `from` and an optional `reward`), and the `policy`:

| Setting | Default | Meaning |
|-|-|-|
| `max_hops` | required | How many later matches a correction may pass through. At 0 nothing is replayed. At 1 the later matches of those whose points from an annulled one changed are, at 2 those of the people whose points changed in turn, and so on. |
| `opponents` | `refund_loss` | What's undone for those who played against a cheater. |
| `teammates` | `refund_loss` | The same, for teammates who were assigned at random. |
| `partners` | `take_back_gain` | The same, for teammates in a cheater's party. |
| `deduct_from_innocents` | `false` | Whether anyone but a partner can lose points overall. |
| `min_points` | `0` | A whole number, 0 or more. A ban leaves out each player whose adjustment, after any waiver, is fewer points than this, up or down. At 3, those at -2 to +2 go. Some players always stay, as described below. |

The other treatments are `undo_both` and `undo_neither`.

**ledger.json** is written by `annul` and `appeal`, and is what stops a second payment, so keep it. Apply each repair to your game once, by its `number`, before its players play again. Then only add lines to matches.jsonl, and leave the annulled matches in it. A ban that has nothing new to do, or an appeal that clears nobody, gives an empty repair, whose number is 0. So if a run is cut off, look in `show` for what it saved. Each run reads the whole ledger, which has an entry for every match whose points changed, so one ban on many cheaters is cheaper than many bans.

### A match that's played too soon
If someone plays before their repair is applied, that match is recorded at their old rating. A later repair then starts from a rating without the earlier one's points, so it can list the wrong ratings, promotions and rewards.

A seat is *late* if it's the player's first since one or more repairs, and starts at a rating that they had just before one of those, and not at their repaired rating. If there are any, every command but `show` prints one warning on standard error, with their number, and the player and match of the first. Its output, exit code and ledger are the same.

The history can't settle what the ratings should have been, so the warning has limits:
- It misses a seat whose old rating was changed by anything else before the match, such as decay or a bonus, and a repair that was applied twice, in part or out of turn.
- It only counts a player's first seat, however many more they played before the repair was applied.
- It's a false alarm if decay or a bonus happens to bring a repaired rating back to the old one.

The rating comes right once a match that has the repair's points is recorded. **But a wrong peak stays, and so does the warning, until the match's ratings are corrected** in matches.jsonl. Correct them before you save another repair for that player. One that was made from the wrong ratings may no longer fit afterwards, and then the ledger is refused.

### Tiny adjustments
Whatever `min_points` is, a player stays in a ban if:
- They're a partner in it.
- Their adjustment promotes or demotes them, or earns them a reward.
- It refunds a loss from a newly annulled match, whatever their role, and even if the replay cancels the refund.

Someone who is left out isn't in the text, the JSON or the ledger. Their rating, peak and recorded matches stay as they were, and nothing is held over. Their correction still counts in that ban's replay, so it can reach other players. A ban that removes or annuls something is numbered and saved even if it lists nobody. Appeals ignore the setting, and saved repairs stand when it changes.

### A match that's already annulled
A later ban can include it again, even for a cheater who was removed earlier. Whoever queued there with one of that ban's cheaters then gives back the gain that they still have from it, if `partners` is now `take_back_gain` or `undo_both`. That makes them a partner in the repair, which has a number and is saved like any other.

Nothing else in the match changes: no loss is refunded, a refund that was paid stays, and what's taken back isn't replayed through later matches, except as "Banning a cleared player again" describes. So bans in turn can still differ from one joint ban. If you know of several cheaters, ban them together.

### An appeal
`appeal` clears each named player who is removed, and they're then treated like anyone else. It's a numbered repair that lists them as `cleared`, and in JSON a ban has that list too, empty. Annulled matches stay annulled, and paid refunds stay. In each of those matches, the cleared players and whoever queued there with one get back:
- The gain that was taken from them as a partner, once nobody in that party is still removed.
- The loss that they still have, if someone still removed played in it, and today's policy refunds losses for their role beside those still removed.

Such an entry reads `+20  m1 returned, as partner`. The points are replayed through the player's later matches, unless `max_hops` is 0 or the gain was first taken when its match was already annulled. Nobody else's points change, nobody still removed gets anything, and a net loss is always waived. Whoever gets back the last of the gains that were taken from them also gets back their highest peak, and its rewards.

There are two limits:
- **An appeal doesn't put the season back as it was.** The refunds and the replay of the ban stand, and the appeal's own replay needn't undo them, so a partner's rating may not end where it was.
- **Appeals in turn can differ from a joint one.** If Vex lost to Zed and is cleared first, that loss is refunded. If they're cleared together, it isn't.

Once a ledger has an appeal, don't use a version from before appeals on it. That either refuses the ledger or forgets who was cleared.

### Banning a cleared player again
Their old matches are already annulled, so nobody is refunded, and partners give back the returned gains. If a gain was first taken as its match was annulled, retaking it is replayed as its return was: unless `max_hops` is 0, through the partner's later matches that aren't annulled, changing nobody else's points. That correction stops at 0, and never goes above it. The rest of the ban is worked out separately, and the two are added into one entry for each match, which keeps the rest's source.

A later appeal replays the gain's return too, unless an older version retook it with no replay. To tell them apart, a ban that retakes such a gain has `"replays_retakes": true` in the ledger, though not in what's printed. So don't use an older version on that ledger, since it would refuse it or drop the field.

## The library
It's in src/ratings/, and reads and writes nothing. The formula is any function from a match's seats to the points that each wins, and Elo's is provided.

```stet
import ./ratings/adjustments { Rules }
import ./ratings/elo { Elo }
import ./ratings/matches { Match, Seat }
import ./ratings/policy { Policy }
import ./ratings/repairs { Ban }
import ./ratings/season { Season }
import ./ratings/tiers { Tier }

test "a victim is refunded once" {
  gold = Tier { name: "Gold", from: 1500, reward: "banner" }
  var season = Season.new(Rules { tiers: [gold], policy: Policy { max_hops: 2 } })
  vex = Seat { player: "vex", team: "red", place: 1, before: 1500, after: 1516 }
  ann = Seat { player: "ann", team: "blue", place: 2, before: 1500, after: 1484 }
  season.record(Match { id: "m1", seats: [vex, ann] })

  ban = Ban { cheaters: ["vex"], matches: ["m1"] }
  repair = season.annul(ban, seats => elo.points(seats, Elo { k: 32 }))
  expect repair.adjustments[0].points == 16
  expect repair.adjustments[0].promotions == ["Gold"]
  expect season.annul(ban, seats => elo.points(seats, Elo { k: 32 })).is_empty()
}
```

`season.appeal(["vex"], formula)` lifts the ban. `plan` and `plan_appeal` return the same repairs, and change nothing. Save each repair that isn't empty, with all of its fields. To rebuild a season, `record` its matches again, and `restore` each repair once `matches_played` of them are in. `season.late_seats` lists the late seats, in the order of play.

## What's proved, and what's tested
The proofs hold for every history and policy, and for any formula that always gives the same points for the same seats. They have three limits:
- **They don't cover the points from replayed matches, or the exact new peak.** A player's peak is the highest rating that counts for their rewards. So it's proved that an innocent player loses no reward, but only tested that everyone earns the rewards that they should.
- **They don't say that `annul` returns the same repair as `plan`,** or `appeal` the same as `plan_appeal`. That's only tested. Each rule below is proved of both, unless it names one.
- **They're about calls that return.** They don't rule out a panic, or say when a replay is refused because the formula leaves out a seat or a correction is too large.

### Proved of a ban
Who changes:
- Nothing of a player's changes unless a chain of at most `max_hops` later matches leads to them from a newly annulled match, or they give back a gain from one that's already annulled.
- A cheater who is named in the ban, or is still removed, gets no adjustment. A ban clears nobody.
- A listed player is called a partner exactly if they queued with one of the ban's cheaters in a newly annulled match, or give back a gain. Someone who queued alone never is.
- Only a partner can lose a reward. Only a partner can lose points overall, unless the policy deducts from innocents.
- No repair changes who played or who won.

What they get:
- A player has one adjustment at most, in whole points. It's the sum of its entries, or 0 if that's an innocent's loss that was waived.
- Each entry is for a match that the player was in. Its source is a newly annulled match, except that a gain given back names its own match, and the replay of a retaken gain names one that the ban annuls again. Only someone whose gain is retaken has such a replay.
- A listed player's entries for the ban's matches add up to exactly what the policy owes. By default, an innocent player gets back each whole loss, and a partner gives back each whole gain. With `max_hops` at 0 there are no other entries.
- A partner's peak falls by no more than the gains that the repair takes from them as a partner.
- The promotions and demotions are exactly the tiers that the rating crosses. The rewards are those of the tiers that the peak crosses.

Who is listed:
- With `min_points` at 0, everyone whom the policy owes points is listed. At any setting, so is a partner whose gain the policy takes, and anyone who is owed a loss from a newly annulled match.
- `plan` leaves out exactly the players that "Tiny adjustments" describes. Everyone it lists gets the same adjustment as at 0, and it leaves out nobody who would be promoted, earn a reward or be refunded. For the library's `annul`, this is only tested.
- Someone who isn't listed keeps their rating, peak and recorded matches.

Banning again:
- An annulled match stays annulled. If a ban includes it again, its only entries take back exactly the gains that partners still have from it, where the policy takes gains.
- A ban on only such matches changes only partners who give a gain back, and raises nobody's rating or peak. Its only other entries replay retaken gains.
- In any ban, someone whom no chain from a newly annulled match reaches gets no higher rating or peak.
- Nobody gives back the same gain twice, unless it was returned in between.
- A repair that adjusts someone has a number that no earlier `annul` of the season returned.

A ban is refused as wrong exactly if it names an unknown player or match, or a match with none of its cheaters. An `annul` that fails changes nothing.

### Proved of an appeal
- It clears exactly the named players who are removed, and removes and annuls nothing. If it clears nobody, `plan_appeal` returns an empty repair.
- It lowers nobody's rating or peak, and revokes no reward.
- It changes only the cleared players and those who queued with one in an annulled match, and never someone still removed. A party of `""` only counts where a gain was taken.
- Everyone who is due a gain or a loss, as "An appeal" describes, has an entry for exactly that, with their role. Nobody else is adjusted. Any other entry is a replay, and with `max_hops` at 0 there are none.
- An adjustment is the sum of its entries, or 0 if a loss was waived. Its promotions and rewards are those of the tiers that the rating and the peak cross.
- It's refused as wrong exactly if it names an unknown player. An `appeal` that fails changes nothing.

### Proved of a whole season
- However matches, bans, appeals and restored repairs alternate, no loss is refunded twice, and no more of a gain is returned than was taken.
- A removed player stays removed until an appeal clears them.
- `restore` accepts a repair that was planned for the season as it is. Restoring what `annul` or `appeal` returned gives exactly the season that they left.
- A restored repair gives each listed player the rating and peak that it says, and changes nobody else's.

### Proved of the command
- Making a repair adds it to the repairs that were read from the ledger, unless it's empty, and drops none of them. Planning one writes no file.
- A ban pays nothing more for a match that those repairs annulled. It can only take points from a partner there, and if it annuls nothing new, nobody's rating rises.
- A cheater whom those repairs leave removed gets no adjustment, except from an appeal that names and clears them.

Reading and writing the ledger's file, and that each command runs the right step, are only tested.

### Checked when a season is loaded
Every command but `show` checks that each match is well formed, and that each saved repair fits: it has the next number, its points add up, and the players that it lists had the ratings and peaks that it starts from. Its replays, peaks and rewards aren't worked out again, since the rules may have changed, and nor are a ban's amounts for the matches that it annuls. So an edit to the ledger or to an old match can go unnoticed.

Whoever wrote a saved repair, it's proved that if it passes:
- A ban changes no removed cheater.
- A ban's only entries for a match that was annulled earlier take back a partner's exact gain. If it annuls nothing new, it changes nobody else, and raises no rating or peak.
- A ban only lowers the peak of someone who queued with a removed cheater in one of its matches. In a match that it annuls, a party of `""` counts for this, since older versions' repairs stand.
- An appeal clears only removed players, removes and annuls nothing, and lowers no rating or peak.
- An appeal only adjusts players who get back exactly a gain or a loss that some policy would return. Its other entries are replays.

### Only tested
- **A ban's replay:** its points, that it reaches everyone it should, which annulled matches it blames ("because of"), and the ratings that it leaves in the history.
- **The replay of a retaken gain:** its points and sources, that it's never above 0 along the way, how it's added to the rest, and which gains the season remembers as first taken with their match.
- **The new peak,** and that a partner's gains only count against the peaks that came after them.
- **An appeal's replay and peak,** including the return of the highest peak, and which gains' returns are replayed.
- That giving back a gain changes nobody else's entries, that repeating a ban under the same policy gives an empty repair, and the order in which players are listed.
- Which seats are late, and the warning about them.
- Elo's formula and its rounding, and that a player's rating is the one after their last match.
- The command's files and output, that it makes the library's repairs, and that the ledger survives crashes, power cuts and runs at the same time.

Bans are compared with playing the season again, on generated seasons with up to four teams, bonuses and decay, four formulas, and overlapping bans on several cheaters. A full replay is also compared with one in Python, on 50,000 matches. Appeals are compared with a plain model, on generated seasons in which bans and appeals alternate. A ban on 30,000 cheaters is timed with `min_points` at 0 and above.
