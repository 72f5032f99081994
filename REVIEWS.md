# Reviews

## 2027-01-09, at aa0b3d9

**No bug found.** Five gaps are listed below for the owner to decide.

### What was tried
All of it was done over HTTP, on the built server.
- 209 random courses, with 167 kills among them, against a separate model written from README.md.
  The bench, scrap costs, trials, hints, advice and reports all matched it.
- The edges of depths, the rework allowance, `min_odds` and the numbers in paths. Odd JSON, names
  and join codes.
- A stranger, a reused retry key, a name that's taken again after `DELETE /me`, and races to cut,
  pair, scrap, end a day and pass 100 games. Eight clients retried through 41 kills, and no move was
  lost or made twice.
- Data written by builds of three earlier versions. A second server on one folder, a linked folder,
  one replaced while in use, and each data file cut short, damaged or missing.
- The largest reports (up to 19.5 KB) can be retried after a kill. Advice on 120 parts took at most
  60 ms.

### Gaps for the owner to decide
README.md or NOTES.md names each of these, or the rule that leads to it.

1. **Many leftovers show no `scrap_cost`,** though the ticket asks for one on every loose part. This
   is the open question in NOTES.md. In 40 courses I read every size once by micrometer, shipped the
   advice, and scrapped the rest. 520 of the 1,144 leftovers (45%) showed no cost, and 295 of those
   were charged 10, which is 74 points a course. With the caliper, 85% showed none. A client that
   takes a missing cost for 0 will mislead its player.
2. **Odds run low, so beating `expected_points` isn't just luck,** as README.md said it was. Odds
   count all sizes within the limits as equally likely, but parts come near nominal more often. A
   trainee who compares the two will seem lucky, and may pass over hinges that would pay. Each row
   is 150 courses:

   | Play | Mean odds | Really fit | Points above expected, a course |
   |-|-|-|-|
   | Ship six unmeasured gatewings a day | 51 | 70% | 471 ± 15, and above in 148 courses |
   | Read all by caliper, and ship the advice | 94 | 96% | 67 ± 7 |
   | Read all by micrometer, and ship the advice | 92 | 93% | 65 ± 23 |

3. **A sound part that an earlier version cut is priced badly, or not at all.** I read spacers as
   certainly sound, cut them, upgraded and scrapped them.
   - Cut under the version before `scrap_cost`, 72 of 109 showed no cost, and all were charged 10.
   - Cut under the version before delivered sizes, 56 of 117 were reported as rightly scrapped, and
     41 of those had shown a cost of 0. Rule 9 in NOTES.md makes no exception for them.
4. **If the journal is cut short after a crash, the server starts without the lost moves.** I
   scrapped 20 parts, killed the server, and cut the larger of `state.0` and `state.1` in half. It
   started with 13 of those parts back on the bench, and logged only that it had removed an
   incomplete line. After a clean stop, it refuses the same damage. This is how Stet's store works,
   and a kill alone never lost a move.
5. **A join code can be guessed at 2,000 tries a second** on one connection. None of 5,000 wrong
   codes was held off, so a code of 16 bytes that's a well-known phrase isn't safe.

## 2027-01-09, at e4d6195

**No bug found.** This review looked where the one above didn't, and adds four gaps to its five.

### What was tried
All of it was done over HTTP, on the built server.
- 1,109 games that spent every shift on just one or two parts, with 39,659 cuts, many near the
  allowance. Limits, refusals, scrap costs and reports matched a list of every possible size.
- Memory filled with 2,000 games and with 3,800, and writes cut off by a limit on file size. No
  acknowledged move was lost, no refused one was made, and play went on once there was room.
- 60 stops by SIGKILL, SIGTERM or SIGINT, during 668,000 moves in 600 games. None was lost.
- Going back to three earlier versions, and forward again. Each either refused the data or kept it.
- `DELETE /me` while six clients started games, and half the time a kill just after. No game
  outlived its player in the files.
- Retry keys across sessions, games and players, and 4,000 keys of 30 KB each, which took 82 MB.
- Logging out, 400 logins, `HOSTS`, odd methods and paths, and README.md's first day as written.
- Luck across cores and restarts. No lot's spacers or readings were repeated in 1,200 games.
- Advice on 120 parts for 30 callers at once took at most 0.6 s, and for 200 at most 1.3 s. It
  didn't hold up another player's moves.

### Gaps for the owner to decide
6. **Copying the data folder while the server runs isn't a safe backup.** README.md says to keep
   backups, but not how. I took 472 copies with `cp -a`, at about 2,000 moves a second. Three of
   them started without moves that had been acknowledged before the copy began, and one was refused
   as damaged. In the two that I looked into, the only sign was a log line about incomplete lines. A
   copy taken after a stop was whole. The server's log names `stet deploy backup` for a running
   store, which I didn't try.
7. **`GET /healthz` says 200 while no move can be saved.** With its files unable to grow, the server
   answered over 400 of 480 moves with 507 `full`, and still passed its health check. An operator
   who watches only that won't know. README.md doesn't mention 507.
8. **`DELETE /me` needs a `password` from ten minutes after logging in, and neither README.md nor
   NOTES.md says so.** Sent as README.md shows it, it then gets 403 `bad_password`, "the password is
   wrong". In the first ten minutes, it deletes the account even if the password sent is wrong.
   Nor do they say that a 21st session ends the least recently used one.
9. **A retry can show a scrap cost that's out of date.** NOTES.md gives a retry its first reply, and
   rule 13 makes no exception for that. A spacer read 2,020. I cut it by 20 (cost 10), and by 30
   (cost 0), and then retried the first cut. That showed 10, and scrapping it next was charged 0.
   Only the reply's `x-already-done` header tells it from a fresh one.
