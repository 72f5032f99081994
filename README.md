# Parts That Must Fit

This is an inspection game for trainees, served as JSON over HTTP. You're on a five-day course,
building hinges from parts whose true sizes you can't see. You measure them, pair them so that their
errors cancel, and ship what you trust before the overnight test.

To build the server and start it, run:

    stet build
    tmp/main

## Your first day

Play this in another shell, with `curl` and `jq`. Each game draws its own sizes, so **your numbers
will differ** from the replies below. All sizes are in micrometers.

**Join, start a game, and look at the first part on your bench.**

    S=http://127.0.0.1:8080
    TOKEN=$(curl -s $S/join --json '{"name":"ann","password":"a long password"}' | jq -r .token)
    api() { curl -s -H "Authorization: Bearer $TOKEN" "$@"; }
    G=$S/games/$(api -X POST $S/games | jq -r .id)
    api $G | jq -c '.parts[0]'

```json
{"number":1,"kind":"housing","limits":{"span":{"low":39960,"high":40040},"bore":{"low":8012,"high":8052}}}
```

Each true size is somewhere within its *limits*, which are still too wide to pair parts by.

**Measure all 24 parts with the micrometer.** Queue each of their sizes, and then run the queue.

    api $G |
      jq '{measurements: [.parts[] | {part: .number, feature: (.limits | keys[]), gauge: "micrometer"}]}' |
      api $G/queue --json @- | jq -c '{minutes_free}'
    api -X POST $G/queue/run | jq -c '.readings[0]'

```json
{"minutes_free":74}
{"part":1,"feature":"bore","gauge":"micrometer","value":8027}
```

That leaves 74 of the day's 300 minutes. A micrometer is off by at most 4, so this bore's limits are
now 8,023 to 8,031.

**Ask for advice, and then pair and ship each hinge that it lists.**

    api $G/advice | jq -c '.hinges[] | {design, parts}' | while read -r hinge; do
      number=$(api $G/assemblies --json "$hinge" | jq .number)
      api -X POST $G/assemblies/$number/ship | jq -c '{number, design, "label", odds, worth}'
    done

```json
{"number":1,"design":"stargazer","label":"may_fit","odds":87,"worth":54}
{"number":2,"design":"stargazer","label":"may_fit","odds":83,"worth":46}
{"number":3,"design":"larkspur","label":"may_fit","odds":96,"worth":35}
{"number":4,"design":"gatewing","label":"certain_to_fit","odds":100,"worth":20}
{"number":5,"design":"gatewing","label":"may_fit","odds":99,"worth":19}
```

The first hinge fits for 87% of the sizes that its limits allow. A `stargazer` earns 80 if it fits
and costs 120 if it doesn't, so at those odds it's worth 54 points. The fourth can't fail.

**End the day, and read the report.** The `jq` here shows just the length of each list.

    api -X POST $G/days/1/end | jq -c 'map_values(if type == "array" then length else . end)'

```json
{"day":1,"points":232,"expected_points":166,"good_fits":5,"escaped_faults":0,"needlessly_scrapped":0,"rightly_scrapped":0,"parts_stored":4}
```

All five hinges fit, and earned 240. The four parts left on the bench cost 2 each, so the day scored
232, where the odds led you to expect 166. A hinge that doesn't fit is an *escaped fault*. The whole
report, at `$G/days/1/report`, has the true sizes of all that you shipped.

Day 2 has now begun, with 24 new parts. To score more, spend your spare minutes on the advice's
hints, and scrap the leftovers that show a `scrap_cost` of 0.

## The game

    |<---------------------- housing's span ---------------------->|
    | left spacer |        shaft's length        | right spacer |  |  <- end play

Sizes are whole micrometers. A hinge has two gaps, and fits if both are in its design's windows.
**End play** is span − left spacer − length − right spacer, and **clearance** is bore − diameter.

| Design | End play | Clearance | Good fit | Escaped fault |
|-|-|-|-|-|
| `gatewing` | 20 to 100 | 12 to 52 | +20 | −60 |
| `larkspur` | 38 to 82 | 20 to 44 | +40 | −80 |
| `stargazer` | 50 to 70 | 26 to 38 | +80 | −120 |

Each morning brings 6 housings, 6 shafts, 12 spacers and a shift of 300 minutes. Parts are numbered
in order of delivery, and a day's parts tend to be off in the same direction.

| Part | Feature | Nominal | Sound within | Delivered within |
|-|-|-|-|-|
| housing | `span` | 40,000 | ±24 | ±40 |
| housing | `bore` | 8,032 | ±12 | ±20 |
| shaft | `length` | 35,940 | ±24 | ±40 |
| shaft | `diameter` | 8,000 | ±12 | ±20 |
| spacer | `thickness` | 2,000 | ±15 | ±25 |

- **Measure.** Queue measurements, and then run the queue. Each reading narrows that size's
  *limits*. A gauge is set up once for each run, so planning ahead saves time.

  | Gauge | Off by at most | Minutes a reading | Minutes to set up |
  |-|-|-|-|
  | `caliper` | 12 | 2 | 5 |
  | `micrometer` | 4 | 6 | 10 |
  | `comparator` | 1 | 15 | 20 |

- **Rework.** A cut takes 10 minutes, and removes the `depth` that you ask for (1 to 50) and up to 2
  more. Spans and bores grow, and the rest shrink, so it can loosen a hinge but never tighten one.
- **Pair.** An assembly is labeled `certain_to_fit`, `may_fit` or `cannot_fit`, from its parts'
  limits alone. You may ship it whatever its label says. Until then, you can take it apart and pair
  its parts again. Pairing and taking apart take no time.
- **End the day.** A day lasts until you end it, and the overnight test then runs at once. Its
  report adds up the true sizes of all that you shipped, and lists good fits, escaped faults and
  scrap. Each part that's still on the bench costs 2 for the night, even in an assembly.
- **Scrap.** A part is *needlessly* scrapped, and costs 10, if all its sizes were sound as
  delivered, or all are when it's scrapped. Any other is *rightly* scrapped, and costs nothing. In
  both lists, a size that has been cut also shows `delivered`, its true size on delivery.
- **Scrap cost.** On the bench and in the reply to a rework, a loose part shows `scrap_cost`. It's
  what tonight's report would charge if you scrapped the part now, 10 or 0, and doesn't count the
  storage that you'd save. **It's shown only once your readings and cuts settle it,** since it would
  otherwise give away something about a true size. So an unmeasured part has none, and nor has an
  uncut spacer with limits of 2,011 to 2,019, which may or may not be sound. Readings from before a
  cut still count. It's also left out for a part in an assembly, and in a finished game. A
  retried rework gets its first reply, marked `x-already-done`, whose cost may be out of date. The
  bench always has the current one.

### Odds, hints and advice

A *choice* is a pairing and a design. Every assembly shows its `odds` and `worth`, and a trial shows
them for each design.

- `odds` is the percentage of the combinations of whole sizes within the six limits that fit. It's
  rounded down, but is at least 1 if any fits. **Odds rest on limits alone.** They count every
  combination as equally likely, and ignore a lot's shared drift.
- `worth` is (`odds` × reward − (100 − `odds`) × penalty) ÷ 100, rounded down, so −19.2 is −20.
- The *best* choice has the greatest worth, then the greatest odds, then the loosest design.

A trial also has two hints for its best choice. One that doesn't apply is left out.

- `measure` has the `part` and `feature` to measure next, unless the odds are 0 or 100. It's from
  the gap that's less likely to fit, unrounded, or end play on a tie. It's that gap's size with the
  widest limits, and on a tie the lowest part's.
- `cut` has a `part`, `feature` and `depth`, and the `design`, `odds` and `worth` of the best choice
  that any single cut leads to. Ties go to the shallowest, then the lowest part, then span or
  length. It applies only if rework would accept it now, were the parts loose, and its worth beats
  both 0 and the uncut choice's.

**Advice** lists `hinges` to make from the loose parts of any day. The first is the best choice of
all, and each next one is the best among the parts that remain, until none is worth more than 0.
Ties go to the lowest housing, then shaft, left spacer and right spacer. Each has its `design`,
`parts`, `label`, `odds`, `worth` and hints. `min_odds`, from 0 to 100, rules out choices with lower
odds, in the list and in its cuts. Advice costs no minutes, and a finished game's list is empty.

A report shows the `odds` that each hinge shipped with. Its `expected_points` are its points with
each hinge's worth in place of its reward or penalty. They don't count toward the score. The
difference between the two is partly luck, but you'll tend to beat them, since parts come near
nominal more often than the odds assume.

## Routes

| Route | What it does |
|-|-|
| `POST /join`, `POST /login` | Take a `name` and `password`, and return a bearer `token`. Joining may need a `code` |
| `POST /logout` | End the session |
| `DELETE /me` | Take your `password`, and delete the account and its games for good |
| `GET /handbook`, `GET /healthz` | The numbers above, and a health check. These need no token |
| `POST /games`, `GET /games` | Start a game, or list yours with their scores |
| `GET /games/:id`, `DELETE /games/:id` | Show the bench, or delete the game |
| `POST /games/:id/queue`, `DELETE /games/:id/queue` | Add `measurements` to the queue, or empty it |
| `POST /games/:id/queue/run` | Run the queue, and return its readings |
| `POST /games/:id/parts/:part/rework` | Cut a `feature` by a `depth` |
| `POST /games/:id/parts/:part/scrap` | Scrap a part |
| `GET /games/:id/trial?housing=1&shaft=7&left_spacer=13&right_spacer=14` | Show those parts' label, odds and worth for every design, and hints, without pairing them |
| `GET /games/:id/advice`, with an optional `?min_odds=90` | List the best hinges to make from the loose parts |
| `POST /games/:id/assemblies` | Pair `parts` for a `design` |
| `DELETE /games/:id/assemblies/:number` | Take an assembly apart |
| `POST /games/:id/assemblies/:number/ship` | Ship it |
| `POST /games/:id/days/:day/end` | End that day, and return its report |
| `GET /games/:id/days/:day/report` | Show a report again |

Queuing, rework and pairing take bodies like these:

```json
{"measurements":[{"part":1,"feature":"bore","gauge":"micrometer"}]}
{"feature":"thickness","depth":5}
{"design":"gatewing","parts":{"housing":1,"shaft":7,"left_spacer":13,"right_spacer":14}}
```

A session lasts 30 days from joining or logging in, however much it's used. A player may have 20,
and a 21st ends the one that was least recently used.

`DELETE /me` always needs your `password`, however recently you logged in. A wrong or missing one
gets 403 `bad_password`, and deletes nothing. After ten wrong ones, you get one try every 30
seconds, and a try that comes sooner gets 429.

    api -X DELETE $S/me --json '{"password":"a long password"}'

A refusal is a 4xx such as `{"error":"out_of_time","message":"…"}`. To retry a move safely, give it
an `idempotency-key` header that's new for that move, and send the same one with each retry. A key
lasts a day. A player may have 4,000 at once, and after that a move with a new key gets 429. If the
server is short of memory, a retry may get 409 `already_done`. The move was then made, and the game
shows it.

**A retry of a move that was made gets the first reply,** with the header `x-already-done`. That
shows the game as it was then, so its limits, labels, odds and `scrap_cost` may have changed since.
Read the bench for the current ones.

A move gets 507 `full` if the data files can't grow, or 507 `memory` if memory is full. **That move
wasn't made,** and you can send it again, with the same key, once there's room.

## For the operator

The server listens on `HOST`:`PORT` (127.0.0.1:8080), and keeps its data in the folder `DATA`
(./data). Set `HOSTS` to the names that it's served under, if any.

### Join codes

Anyone may join, unless you set `JOIN_CODE`. `POST /join` then needs exactly that as its `code`, and
otherwise gets 403 `bad_code`, whether or not the name is taken. Logging in needs no code, so you
can change it without locking anyone out. If it's shorter than 16 bytes, even empty, the server says
so and exits before it opens its data.

Each client address has an allowance of 60 wrong codes, and regains one every 10 seconds, up to 60.
Each 403 `bad_code` uses one, and nothing else does. While none is left, every sign-up from that
address gets 429 with `Retry-After`, even with the right code. Logging in and playing still work,
and a restart refills every allowance. That's still 8,640 guesses a day, so avoid an obvious code.

**People behind one address or proxy share an allowance,** and so does a whole IPv6 /48. If the
proxy is your own and adds `X-Forwarded-For`, set `STET_BEHIND_PROXY` to `https` or `http`, and the
server will go by the addresses that it reports.

### What to watch

**`GET /healthz` doesn't show whether moves can be saved.** With the disk or memory full, it still
says `ok`, since players can still read their games. So alert on replies with status 507, or on
`http: 507` in the log, which goes to standard error. To act before that, watch the free space on
the data folder's disk, and the log's `store: WARNING` lines about memory. Logging in needs a write,
so it can fail too. Once the disk has room, play goes on without a restart.

### Backups

**Don't copy the data folder while the server runs.** Such a copy can start normally, and yet lack
moves that were acknowledged before the copying began.

**To back up,** stop the server with Ctrl-C or SIGTERM, and wait until it has exited. Then run this
in the folder that you start it from, with `DATA` set as it is for the server:

    (umask 077 && tar -czf backup.tgz.part -C "${DATA:-data}" .) && sync &&
      mv backup.tgz.part backup.tgz && echo "backed up"

Once it says `backed up`, start the server again. `backup.tgz` has every move that was acknowledged.
The next backup replaces it, so keep a dated copy on another machine. Keep that private, since it
has the password hashes and the true sizes. The server isn't told of these backups, so its log says
that it knows of none, unless you set `BACKUP_SENT=none`.

**To restore,** stop the server and wait in the same way. Then run this in the same place, with the
backup there as `backup.tgz`:

    D=$(realpath "${DATA:-data}") && NEW=$(mktemp -d "$D.new-XXXXXX") &&
      tar -xzf backup.tgz -C "$NEW" && mkdir -p "$D" &&
      mv "$D" "$(mktemp -d "$D.old-XXXXXX")" && mv "$NEW" "$D" && sync && echo "restored"

Once it says `restored`, start the server. All that happened after the backup is undone, even a
logout or a deleted account. What was in the data folder is kept beside it, as in `data.old-k3Qx7b`.

**If a data file was cut short,** the server may start anyway, without the moves that it lost. So
read its log after each start:

- `The 569 bytes after them weren't complete lines, so they're being removed` means that it has
  started without the end of a file, however few bytes it names. A crash during a write can leave
  this line with nothing acknowledged lost. In any other case, or if moves are missing, restore.
- `the journal state in data is cut short` or `the journal is damaged` means that it has refused to
  start, with exit code 4. Restore a backup.
- Data that wasn't stopped cleanly, such as a copy of a running server's, logs nothing if it was cut
  at just the end of a line. So a quiet log doesn't show that such data is whole.

### Games from earlier versions

A report that was saved before there were odds has no `odds` or `expected_points`.

Versions before `scrap_cost` didn't keep a size's limits from before a cut, or the cut's depth. So a
part that one of them cut shows a cost only where that doesn't depend on them, as when it's sound
now, or an uncut size is faulty.

The first versions didn't keep delivered sizes. So a size in a game that one of them saved counts as
delivered at the value that it has on upgrading, and shows no `delivered` unless it's cut again.
Saved reports and scores stay as written. Once a day has ended or a part has been cut under this
version, an earlier one may refuse the data, so take a backup if you may go back.

## What's proved, and what's tested

`stet prove --thorough` checks the proofs, and `stet test --thorough --scripts` runs the tests. The
tests that run the whole server are in `src/scenes/`, by subject, and in `test/`.

### Proved

- **Sizes.** Only rework changes a true size, by removing the depth that you asked for and at most 2
  more. Limits always contain the true size, and a reading is as close as its gauge promises.
- **Secrecy.** Two games with the same moves, readings and reports show the same bench, trials,
  advice, refusals and replies to moves, whatever their true sizes are.
- **Labels and odds.** A label, odds and worth are just what trying every combination of sizes
  within the limits would give. A `certain_to_fit` hinge never fails the overnight test.
- **Advice.** Its whole list can be paired, with the odds that it showed. Any one hinted cut of a
  loose part is accepted, and gives the odds that the hint showed.
- **Scrap costs.** If you scrap a part next, that night's report charges the cost that it showed.
- **Moves.** A move is refused just when `src/rulebook.stet` says so, and then changes nothing.
  Otherwise it does what `src/outcome.stet` says. No part is in two assemblies, or in one once it's
  scrapped.
- **Reports.** Each lists just what was shipped or scrapped that day, once, with the true sizes and
  the right verdicts and points. A part that came sound is never listed as rightly scrapped.
- **Saved games.** Players change only their own. No route can swap a game for one with other parts,
  or take back a day, spent minutes, a shipment, a scrap or a report. Each write checks that too.
- **Accounts.** Nobody joins without passing the check of the join code, and while a code is set,
  only its exact bytes pass. A code is checked only while some allowance is left, and the rate
  limiter is asked to charge each wrong one. Deleting an account never takes a recent login in place
  of the password.
- **Retries.** The limits on them allow a player at most 100 MB of kept replies.

The compiler also checks which modules may read a true size or the join code, use a gauge, save a
game or make an account. The limit of 100 games isn't proved, but is checked on every write.

### Only tested

- **Requests and replies.** Requests are read correctly, a good read isn't refused, and the JSON,
  the status codes and the list of games are right. The bench shows the right day, score, free
  minutes, queue and readings, and each part's kind and assembly.
- **The game's numbers.** The code has those in the tables above, and sizes, readings and cuts vary
  as they should. Whole courses agree with a plain model.
- **Advice.** Advice and hints are the *best*, are given whenever they apply, obey `min_odds` and
  come quickly. The `measure` hint is right, and a report has the odds that a hinge shipped with.
- **Scrap costs.** One is shown *whenever* readings and cuts settle it, and a restart keeps it.
- **Privacy.** Players can't see each other's games. The join code is in no reply, log or file.
- **Accounts.** The check of the join code is given the right setting and the request's `code`, and
  a short setting stops the server. Each address has its own allowance, which works as described
  above. Wrong passwords are refused, and guesses and sessions are limited.
- **Retries.** The server applies their limits, and marks only a retry with `x-already-done`.
- **Saving.** An acknowledged move is saved, and survives crashes, disk faults and races. One that
  gets 507 `full` isn't made. Earlier versions' data still opens.
- **This page.** The first day and the commands for backups are run as they're written here.

### Where the proofs stop

- What's proved of a reply is about the game when that reply was first made, so a retry's may be out
  of date.
- In a game that the first versions saved, "as delivered" means as it was on upgrading. So a sound
  part that was spoiled before then can cost 0, and be reported as rightly scrapped.
- Odds are an exact count of combinations, and not the real chance of a fit. An unmeasured
  `gatewing` shows odds of 51, but fits about 70 times in 100.
- The proof of secrecy covers today's replies. A new route would be covered only by a test, which
  has to try every route but running the queue and ending the day. Neither looks at timing, or rules
  out a good guess at a size, such as one from a lot's shared drift.
- Only the game's own code may use a gauge or the overnight test. Today it does so only in a move,
  but nothing checks that.
- The proofs don't rule out a panic, which a search of generated requests looks for. They assume
  that the store works as its authors say.
