# Reviews

## 2027-01-09, at 1bcf510: no bug found

### What was tried
All of it went through the built command, which drives the library with Elo's formula.
- **3,600 random seasons** with draws, up to three teams, parties, overlapping bans, appeals and changes of policy, `min_points` included. A stand-in for the game applied each repair. Its ratings and rewards always agreed with the next repair's, `plan` agreed with `annul`, a repeated ban was empty, and clearing everyone gave back every reward. In the third with a full replay, the ratings were those of the season played again, and nobody lacked a reward of that season.
- **Files:** a ledger that's empty, cut short or a link out of the folder, and a history that's cut short or doubled. Each is refused. CR LF and a byte-order mark are read.
- **Odd values:** names with commas, dashes and control characters, ratings and `k` at the ends of 32 bits, and wrong or huge values of `min_points`.
- **Twelve bans at once, 60 runs killed at random, and a full disk for the output.** No repair was lost or paid twice.
- **Size:** 300,000 matches with 10,000 cheaters or twelve bans in turn, careers of 100,000 matches, 50,000 `--match` options, and matches of 100 teams. The slowest run took 9 seconds.

### Gaps for the owner to decide
README.md or NOTES.md names each of these, so none counts as a bug, but each can hurt a player. The worst is first. `k` is 32, and Gold gives a banner at 1500.

1. **One match played before a repair is applied can cost a reward for good.** Pal wins m1 in Vex's party (1490 to 1506), and Vex's ban takes the 16 points and the banner. Pal's m2 is recorded at the old rating (1506 to 1490), and m3 at the repaired one (1474 to 1458). Vex's appeal, at `max_hops` 0, then gives +16 but no banner, and no warning. With m2 recorded at the repaired rating, it gives the banner too. README.md reads as if the trouble ends once a match like m3 is recorded, but the wrong peak stays. Should such a match be refused, or reported?
2. **A wrongly banned player may never get back a loss to a real cheater.** Zed beats Vex in m1 (1500 to 1484). Ban Vex, clear Vex, and then ban Zed, each ban with `--all-matches`: Vex gets nothing. With Zed's ban before the appeal, Vex gets +16 and Gold. Rule 5 in NOTES.md says that whoever lost to a cheater gets those points back. Should a later ban refund a cleared player?
3. **Rule 5 has two more exceptions.** Zed's team beats Vex's in m1.
   - Sam was assigned to Vex's team, and lost 2. With `min_points` at 3, banning Vex and then Zed never refunds Sam. At 0, Sam gets +2. This is the second open question in NOTES.md.
   - Pal queued with Vex, and lost 16. By default, even a joint ban refunds nothing. If that's meant, rule 5 should say so.
4. **Changing `max_hops` between a ban and its appeal leaves the partner off by most of the gain.** Pal gains 16 with Vex, and then wins and loses in turn for 40 matches, to end at 1494. A ban at 0 and an appeal at 2 give -16 and +6, so Pal ends at 1484 for a ban that was a mistake. A ban at 2 and an appeal at 0 give -4 and +16. With both at 2, Pal is back at 1494. Should an appeal replay a gain only if its ban did?
5. **`min_points` keeps more players than its ticket says.** At 3, Ann's only change is a refund of 2 that she lost to Vex. The ticket leaves her out, and the program lists her, for the sake of rule 5. This is the first open question in NOTES.md.
6. **A ledger with wrong amounts loads without a warning.** Ann's saved refund of +16 was edited to -500, with her new rating to match and a reward that no tier has. The next `annul` accepted it. It takes an edit by hand that still adds up.

## 2027-01-09, at 5990a59: one rare wrong answer, and two slow cases

### What was tried
This review looked where the last one didn't.
- **Older ledgers:** 3,000 random seasons whose repairs were written in turn by builds of five earlier versions and this one. Every ledger loaded.
- **The library itself,** through a test that isn't committed, with formulas and ratings at the ends of 32 bits. Nothing panicked, plans agreed with `annul` and `appeal`, and a restored season matched.
- **Mistaken bans:** 8,000 random seasons with one ban and its appeal, under one policy. No partner's peak ended lower.
- **Elo's rounding,** against exact fractions, for each `k` up to 201 at leads of 400 and 800.
- **Input:** a linked season folder, linked and dangling files, a history from a slow pipe, ledgers such as `{}`, wrong JSON types, odd Unicode names and wrong options. Each is read correctly or refused.
- **Size:** waves of up to 50,000 cheaters with `min_points` set, and ledgers of up to 100,000 bans.

### Bugs
The worst is first. All three need unusual input.

1. **In a two-team match, half a point can be rounded toward 0, and cost a victim a promotion and a reward.** `k` is 33, `max_hops` is 1, and Gold gives a banner at 1500. Run `annul --cheater vex --all-matches` on:

       {"id":"m1","seats":[{"player":"vex","team":"r","place":1,"before":1486,"after":1503},{"player":"ann","team":"b","place":2,"before":1486,"after":1469}]}
       {"id":"m2","seats":[{"player":"ann","team":"r","place":1,"before":1469,"after":1483},{"player":"bo","team":"b","place":1,"before":1886,"after":1872}]}

   - **Right:** Ann gets +17, Gold and the banner, and Bo isn't listed. At her corrected 1486, the draw is worth 33 × (1/2 - 1/11), which is exactly 13.5. NOTES.md rounds that away from 0, and only excepts matches of more than two teams. So it's 14, as recorded.
   - **Seen:** Ann gets +16 and ends at 1499 with neither, and Bo gets +1. The library's `elo.points` gives `[13, -13]` for that draw.
   - It also errs the other way. With Bo at 1869 to 1855, Ann should get +16, and gets +17 and the banner.
   - In the range tried, it takes a draw at a lead of exactly 400, and a `k` of 33, 77, 121 or 143.
2. **`min_points` can make a large ban six times slower.** Take a million random matches of five against five among two million players with 17-digit ids, `k` 32 and `max_hops` 0. Run `plan --all-matches --json` on 50,000 of the players.
   - **Right:** about the 14 seconds that it takes with `min_points` at 0, since the setting only leaves players out.
   - **Seen:** 86 seconds at 20, though only 12 at 3. On half as many matches and players, at 20, 10,000 cheaters took 9 seconds and 30,000 took 32, against 5 and 6 at 0.
3. **Loading a season takes time in the square of its number of bans.** Take 100,000 matches of five against five, and a ledger of bans that each remove one new cheater and annul their one match, at `max_hops` 0. Run `plan` on any player. A script wrote these ledgers, and their first five repairs were checked against the program's.
   - **Right:** seconds. README.md warns that each run reads the whole ledger, but `show` reads and prints the largest of these in under a second.
   - **Seen:** 2 seconds with 10,000 bans, 4 with 20,000, 17 with 50,000 and 108 with 100,000.

### Gaps for the owner to decide
The docs allow each of these, and the last review's six still stand. `k` is 32, and Gold gives a banner at 1500.

1. **An appeal doesn't return what a partner lost in the ban's replay.** Pal loses m1 in Vex's party, and so gains nothing from Vex. Vex beats Ann twice, for 33 points. Pal and Ann then win m4 together, against two players at 1484 (Pal goes from 1484 to 1500, and Ann from 1483). Vex's ban at `max_hops` 1 charges Pal 1 point and demotes Pal from Gold, where an innocent would be let off. Vex's appeal gives Pal nothing. Random seasons left such partners up to 6 points short. Should an appeal return a loss that was only charged because someone was a partner?
2. **Raising a tier in mid-season lets a ban revoke a reward that was won honestly.** Pal earns the banner alone (1490 to 1506), and then wins in Vex's party (to 1522). Move Gold to 1520, and ban Vex: Pal loses the banner. With Gold at 1500, Pal keeps it. Should README.md say that tiers mustn't change during a season?
3. **A cleared player keeps what they won in a real cheater's party.** Zed and Vex queue together and win m1 (1490 to 1506). Ban both, and clear Vex: Vex keeps the 16 points and the banner, which any other partner of Zed's would lose. Repeating Zed's ban takes them, but nothing says that it's needed. Should the appeal point that out?
4. **A history in the wrong order gives wrong answers without a warning.** With the lines of demo/matches.jsonl reversed, as in an export with the newest first, Vex's ban lists Ann at 1464 to 1484 with no promotion or reward. In the right order she goes from 1485 to 1503, and gets both. Should the command warn when most ratings don't follow on from the player's previous match?
