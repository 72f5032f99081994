# Reviews

## 2027-01-09, at aa0b3d9

**No bug found.** Five gaps are listed below for the owner to decide.

### What was tried
All of it was done over HTTP, on the built server.
- 209 random courses, with 167 kills among them, against a separate model written from README.md.
  The bench, scrap costs, trials, hints, advice and reports all matched it.
- The edges of depths, the rework allowance, `min_odds` and the numbers in paths. Odd JSON, names
  and join codes.
- A stranger, a reused retry key, a name that's taken again after `DELETE /me`, and races to cut,
  pair, scrap, end a day and pass 100 games. Eight clients retried through 41 kills, and no move was
  lost or made twice.
- Data written by builds of three earlier versions. A second server on one folder, a linked folder,
  one replaced while in use, and each data file cut short, damaged or missing.
- The largest reports (up to 19.5 KB) can be retried after a kill. Advice on 120 parts took at most
  60 ms.

### Gaps for the owner to decide
README.md or NOTES.md names each of these, or the rule that leads to it.

1. **Many leftovers show no `scrap_cost`,** though the ticket asks for one on every loose part. This
   is the open question in NOTES.md. In 40 courses I read every size once by micrometer, shipped the
   advice, and scrapped the rest. 520 of the 1,144 leftovers (45%) showed no cost, and 295 of those
   were charged 10, which is 74 points a course. With the caliper, 85% showed none. A client that
   takes a missing cost for 0 will mislead its player.
2. **Odds run low, so beating `expected_points` isn't just luck,** as README.md said it was. Odds
   count all sizes within the limits as equally likely, but parts come near nominal more often. A
   trainee who compares the two will seem lucky, and may pass over hinges that would pay. Each row
   is 150 courses:

   | Play | Mean odds | Really fit | Points above expected, a course |
   |-|-|-|-|
   | Ship six unmeasured gatewings a day | 51 | 70% | 471 ± 15, and above in 148 courses |
   | Read all by caliper, and ship the advice | 94 | 96% | 67 ± 7 |
   | Read all by micrometer, and ship the advice | 92 | 93% | 65 ± 23 |

3. **A sound part that an earlier version cut is priced badly, or not at all.** I read spacers as
   certainly sound, cut them, upgraded and scrapped them.
   - Cut under the version before `scrap_cost`, 72 of 109 showed no cost, and all were charged 10.
   - Cut under the version before delivered sizes, 56 of 117 were reported as rightly scrapped, and
     41 of those had shown a cost of 0. Rule 9 in NOTES.md makes no exception for them.
4. **If the journal is cut short after a crash, the server starts without the lost moves.** I
   scrapped 20 parts, killed the server, and cut the larger of `state.0` and `state.1` in half. It
   started with 13 of those parts back on the bench, and logged only that it had removed an
   incomplete line. After a clean stop, it refuses the same damage. This is how Stet's store works,
   and a kill alone never lost a move.
5. **A join code can be guessed at 2,000 tries a second** on one connection. None of 5,000 wrong
   codes was held off, so a code of 16 bytes that's a well-known phrase isn't safe.
