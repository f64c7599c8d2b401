# Ratings After Annulled Matches

When a game removes a cheater, it owes something to the people who lost to them. This library works out what it owes, and a small command drives it.

You give it a season's matches, and name the cheaters and the matches to annul. It undoes those matches, and replays later ones at the corrected ratings, as far as your policy allows. It then tells you how many points each player gains or loses, which promotions and rewards follow, and which matches are responsible. A mistaken ban can be lifted on appeal.

## Banning a cheater
The folder demo/ holds a season of four matches, and Vex cheated in the first. To ban Vex in a copy of it, run this from the project's top:

    stet build
    cp -r demo tmp/season
    tmp/main annul tmp/season --cheater vex --all-matches

The last command prints:

    Repair 1
      removed: vex
      annulled: m1

    pal (partner): -20, 1510 -> 1490
      demoted from: Gold
      loses: gold banner
      because of: m1
        -20  m1 annulled, as partner

    ann: +18, 1485 -> 1503
      promoted to: Gold
      earns: gold banner
      because of: m1
        +20  m1 annulled, as opponent
         -2  m3 replayed, after m1

    bo: +20, 1430 -> 1450
      because of: m1
        +20  m1 annulled, as opponent

    cy: +20, 1486 -> 1506
      promoted to: Gold
      because of: m1
        +20  m1 annulled, as opponent

    di: +2, 1473 -> 1475
      because of: m1
         +2  m3 replayed, after m1

This whole answer is a *repair*. Each player's part of it is their *adjustment*, which has an *entry* for each match whose points changed. Ann gets back the 20 points that she lost to Vex. With them she'd have been the favorite in m3, so she wins 2 fewer there, and Di loses 2 fewer. A replay only changes points, and never who won.

Pal chose to queue with Vex, which makes Pal a *partner*, and a partner gives back their gain. Sam was put on Vex's team at random, and keeps the points. Vex's own rating doesn't change. Everyone but the cheaters and their partners is *innocent*. If an innocent player's entries add up to a loss, it's *waived*, which means that their adjustment is 0.

A player's *peak* is the highest rating that counts for their rewards, and they hold the reward of every tier that it reaches. A partner can lose a reward that they only reached through their gains, as Pal does. An innocent player never loses one.

The repair is saved in the season's folder, so if you run the same ban again, it prints "Nothing to repair".

### The commands
Each command takes a season's folder, and prints JSON if you add `--json`. You can repeat `--cheater`, `--match` and `--player`.

| Command | What it does |
|-|-|
| `annul FOLDER --cheater NAME --match ID` | It bans the cheaters, saves the repair and prints it. With `--all-matches` in place of `--match`, it annuls all that they played. |
| `plan`, with the same options | It prints that repair, and saves nothing. |
| `appeal FOLDER --player NAME` | It lifts the players' bans, saves that as a repair and prints it. |
| `plan-appeal`, with the same options | It prints that repair, and saves nothing. |
| `show FOLDER` | It prints every saved repair again, which helps if a run was cut off. |

The exit code is 1 if the input is refused or a file can't be used, 2 for a wrong command line, and 3 if the output was lost. A request is refused whole if it names an unknown player or match, or a match that has none of its cheaters.

### A season's folder
You write the first two of these files, and demo/ has an example of each. An unknown field in either is refused.

**matches.jsonl** has one match on each line, in the order of play. A match has an `id` and `seats`. Each seat has its `player`, `team` and `place` (lower is better, and equal is a draw), and the rating `before` and `after` as the game recorded them. Teammates who queued together share a `party`. For a solo player, omit it, or write `null` or `""`. Any other text names a party.

**rules.json** has the settings of the `elo` formula (`k`, and `scale`, which is 400 unless you set it), the `tiers` from the lowest up (`name`, `from` and an optional `reward`), and the `policy`. A change to it only affects later repairs.

| Policy setting | Default | Meaning |
|-|-|-|
| `max_hops` | required | This limits how far a correction spreads. At 0 nothing is replayed. At 1, the later matches of those whose points from an annulled match changed are replayed. At 2, so are those of the people whose points changed in turn, and so on. |
| `opponents` | `refund_loss` | This is what's undone for those who played against a cheater. It can also be `take_back_gain`, `undo_both` or `undo_neither`. |
| `teammates` | `refund_loss` | This is the same, for teammates who were assigned at random. |
| `partners` | `take_back_gain` | This is the same, for teammates in a cheater's party. |
| `deduct_from_innocents` | `false` | If this is true, a ban charges an innocent player's loss, and doesn't waive it. |
| `min_points` | `0` | A ban leaves out an adjustment of fewer points than this, as "Tiny adjustments" describes. It's a whole number, 0 or more. |

**ledger.json** is where the command saves its repairs. It's what stops a second payment, so keep it. Apply each repair to your game once, by its `number`, before its players play again. A request with nothing new to do gives an empty repair, whose number is 0. Once there's a ledger, only add lines to matches.jsonl, and keep the annulled matches in it. Every command but `show` refuses a match that isn't well formed, and a ledger that doesn't fit the history.

## Using the library
The library is in src/ratings/, and reads and writes nothing. Its rating formula is any function from a match's seats to the points that each wins, and Elo's is provided.

```stet
import ./ratings/adjustments { Rules }
import ./ratings/elo { Elo }
import ./ratings/matches { Match, Seat }
import ./ratings/policy { Policy }
import ./ratings/repairs { Ban }
import ./ratings/season { Season }
import ./ratings/tiers { Tier }

test "a victim is refunded once" {
  gold = Tier { name: "Gold", from: 1500, reward: "banner" }
  var season = Season.new(Rules { tiers: [gold], policy: Policy { max_hops: 2 } })
  vex = Seat { player: "vex", team: "red", place: 1, before: 1500, after: 1516 }
  ann = Seat { player: "ann", team: "blue", place: 2, before: 1500, after: 1484 }
  season.record(Match { id: "m1", seats: [vex, ann] })

  ban = Ban { cheaters: ["vex"], matches: ["m1"] }
  repair = season.annul(ban, seats => elo.points(seats, Elo { k: 32 }))
  expect repair.adjustments[0].points == 16
  expect repair.adjustments[0].promotions == ["Gold"]
  expect season.annul(ban, seats => elo.points(seats, Elo { k: 32 })).is_empty()
}
```

`season.appeal(["vex"], formula)` lifts the ban. `plan` and `plan_appeal` return the same repairs as `annul` and `appeal`, and change nothing. Save each repair that isn't empty, with all of its fields. To rebuild a season, `record` its matches again, and `restore` each repair once `matches_played` of them are in.

## Rarer cases
NOTES.md has the finer points of these.

### Lifting a ban
An appeal clears each named player who is removed, and they're then treated like anyone else. Its repair lists them as `cleared`. Annulled matches stay annulled, and paid refunds stay. In each of those matches, the cleared players and whoever queued there with one get back two things, unless they're still removed themselves:
- They get the gain that was taken from them as a partner, once nobody in that party is still removed.
- They get the loss that they still have, if someone still removed played in the match, and today's policy refunds losses for their role beside those still removed.

Such an entry reads `+20  m1 returned, as partner`. The points are replayed through the player's own later matches, and nobody else's points change. A net loss is always waived. Whoever gets back the last of their gains also gets back their highest peak, and its rewards.

### A match that's already annulled
A later ban can name the match again, even for a cheater who was removed earlier. Whoever queued there with one of that ban's cheaters then gives back the gain that they still have from it, if today's policy takes partners' gains. Nobody is refunded, a refund that was paid stays, and the gain isn't replayed through later matches.

Banning a cleared player again works in the same way, so their partners give back the gains that the appeal returned. But if such a gain was first taken as its match was annulled, retaking it is replayed as its return was.

### Tiny adjustments
With `min_points` at 3, a ban leaves out each player whose adjustment, after any waiver, is from -2 to +2. It always keeps a partner, anyone who is promoted, demoted or earns a reward, and anyone who is refunded for a newly annulled match, even if the replay cancels the refund. Someone who is left out isn't printed or saved, nothing of theirs changes, and nothing is held over. Appeals ignore the setting.

### A match that's played too soon
If someone plays before their repair is applied, that match is recorded at their old rating, and later repairs can list the wrong ratings, promotions and rewards. Such a seat is *late*. Every command but `show` then prints one warning on standard error, with the number of late seats and the first of them, and otherwise runs as usual. The library lists them in `season.late_seats`.

The rating comes right once a match that has the repair's points is recorded. But a wrong peak stays, and so does the warning, until you correct the late match's ratings in matches.jsonl. Do that before you save another repair for that player, or the ledger may no longer fit.

## Limits
- A history in the wrong order gives wrong answers, with no warning. An edit to the ledger or to an old match can go unnoticed too.
- Changing `max_hops` between a ban and its appeal can leave a partner off by most of the gain. Raising a tier in mid-season can cost a partner an honest reward.
- An appeal doesn't put the season back as it was. For example, it doesn't return what a partner lost in the ban's replay of other people's refunds.
- A cleared player keeps a gain from a real cheater's party until that cheater's ban is repeated. A later ban doesn't refund their loss in a match that's already annulled.
- Bans or appeals in turn can differ from one joint one. If you know of several cheaters, ban them together.
- The warning misses a late seat whose rating also had decay or a bonus, and a repair that was applied twice, in part or out of turn. It's a false alarm if decay or a bonus brings a repaired rating back to the old one.
- Loading takes time in the square of the number of bans, and holds the whole season in memory. A ban on 200 cheaters in a million matches of five against five, at two hops, took 10 seconds and 3.6 GB.
- A season's file that links out of its folder is refused.
- Don't use an older version of the program on a newer ledger. It may refuse it, or forget who was cleared or how a gain was retaken.

## What's proved, and what's only tested
The following is proved for every history and policy, and for any formula that always gives the same points for the same seats. The proofs are about calls that return, so they don't rule out a panic.
- A ban only changes someone if a chain of at most `max_hops` later matches leads to them from a newly annulled match, or if they give back a gain. A removed cheater gets nothing, unless an appeal clears them.
- Only a partner can lose a reward in a ban, and only a partner can lose points overall, unless the policy deducts from innocents. A new ban never takes someone who queued alone for a partner.
- A ban lists everyone whom the policy owes a refund, and every partner whose gain it takes. A listed player's entries for the ban's matches come to exactly what the policy says.
- An adjustment is the sum of its entries, or 0 if a loss is waived. Its promotions and rewards are those of the tiers that the rating and the peak cross.
- A ban on matches that are already annulled raises nobody's rating or peak. However bans and appeals alternate, no loss is refunded twice, and no more of a gain is returned than was taken.
- In a planned ban, `min_points` changes no listed adjustment, and costs nobody a refund, a promotion or a reward.
- An appeal returns exactly the gains and losses that "Lifting a ban" lists, changes only the cleared players and those who queued with them, and lowers nobody's rating or peak.
- A refused request leaves the season as it was, and restoring a repair gives exactly the season that making it did.
- Whoever wrote a saved ban, it's only accepted if it changes no removed cheater, and pays for no annulled match again.
- The command keeps every repair that it read from the ledger, and planning writes no file.

The rest is only tested, and this is the most important of it:
- A replay gives the right points, reaches everyone it should, and blames the right annulled matches.
- Each new peak is exact, so that everyone earns the rewards that they should.
- `annul` returns the same repair as `plan`, and `appeal` the same as `plan_appeal`.
- Elo's formula, the warning about late seats and the command's output are right.
- The ledger survives crashes, power cuts and runs at the same time.

The tests compare bans and appeals with a plain model on generated seasons, and a full replay with one in Python on 50,000 matches. To check it all, run `stet prove --thorough` and `stet test --thorough --scripts`.
