# Reviews

## 2027-01-09, at 1bcf510: no bug found

### What was tried
All of it went through the built command, which drives the library with Elo's formula.
- **3,600 random seasons** with draws, up to three teams, parties, overlapping bans, appeals and changes of policy, `min_points` included. A stand-in for the game applied each repair. Its ratings and rewards always agreed with the next repair's, `plan` agreed with `annul`, a repeated ban was empty, and clearing everyone gave back every reward. In the third with a full replay, the ratings were those of the season played again, and nobody lacked a reward of that season.
- **Files:** a ledger that's empty, cut short or a link out of the folder, and a history that's cut short or doubled. Each is refused. CR LF and a byte-order mark are read.
- **Odd values:** names with commas, dashes and control characters, ratings and `k` at the ends of 32 bits, and wrong or huge values of `min_points`.
- **Twelve bans at once, 60 runs killed at random, and a full disk for the output.** No repair was lost or paid twice.
- **Size:** 300,000 matches with 10,000 cheaters or twelve bans in turn, careers of 100,000 matches, 50,000 `--match` options, and matches of 100 teams. The slowest run took 9 seconds.

### Gaps for the owner to decide
README.md or NOTES.md names each of these, so none counts as a bug, but each can hurt a player. The worst is first. `k` is 32, and Gold gives a banner at 1500.

1. **One match played before a repair is applied can cost a reward for good.** Pal wins m1 in Vex's party (1490 to 1506), and Vex's ban takes the 16 points and the banner. Pal's m2 is recorded at the old rating (1506 to 1490), and m3 at the repaired one (1474 to 1458). Vex's appeal, at `max_hops` 0, then gives +16 but no banner, and no warning. With m2 recorded at the repaired rating, it gives the banner too. README.md reads as if the trouble ends once a match like m3 is recorded, but the wrong peak stays. Should such a match be refused, or reported?
2. **A wrongly banned player may never get back a loss to a real cheater.** Zed beats Vex in m1 (1500 to 1484). Ban Vex, clear Vex, and then ban Zed, each ban with `--all-matches`: Vex gets nothing. With Zed's ban before the appeal, Vex gets +16 and Gold. Rule 5 in NOTES.md says that whoever lost to a cheater gets those points back. Should a later ban refund a cleared player?
3. **Rule 5 has two more exceptions.** Zed's team beats Vex's in m1.
   - Sam was assigned to Vex's team, and lost 2. With `min_points` at 3, banning Vex and then Zed never refunds Sam. At 0, Sam gets +2. This is the second open question in NOTES.md.
   - Pal queued with Vex, and lost 16. By default, even a joint ban refunds nothing. If that's meant, rule 5 should say so.
4. **Changing `max_hops` between a ban and its appeal leaves the partner off by most of the gain.** Pal gains 16 with Vex, and then wins and loses in turn for 40 matches, to end at 1494. A ban at 0 and an appeal at 2 give -16 and +6, so Pal ends at 1484 for a ban that was a mistake. A ban at 2 and an appeal at 0 give -4 and +16. With both at 2, Pal is back at 1494. Should an appeal replay a gain only if its ban did?
5. **`min_points` keeps more players than its ticket says.** At 3, Ann's only change is a refund of 2 that she lost to Vex. The ticket leaves her out, and the program lists her, for the sake of rule 5. This is the first open question in NOTES.md.
6. **A ledger with wrong amounts loads without a warning.** Ann's saved refund of +16 was edited to -500, with her new rating to match and a reward that no tier has. The next `annul` accepted it. It takes an edit by hand that still adds up.
