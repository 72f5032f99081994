# Notes

## What must always hold
1. A part's true dimensions are whole numbers that change only when I rework it, and rework only
   removes material.
2. The limits that I'm shown always contain the true dimension.
3. An assembly is labeled `certain_to_fit` only when every value within its limits would fit, so one
   with that label never fails the overnight test. Odds are 100 exactly with that label, and 0
   exactly with `cannot_fit`.
4. No part is in two assemblies at once, or in another once it has shipped, and a part that I
   scrapped goes into none.
5. I can't learn a true dimension, present or as delivered, except by measuring it or from the
   overnight report. Odds, hints and advice tell me nothing about one that its limits don't, and a
   scrap cost tells me nothing that my own readings and cuts don't.
6. The overnight report tells the truth about all that I shipped and scrapped that day, once.
7. A part that was delivered sound is never reported as rightly scrapped, whatever I cut from it.
   The exception is a game that the first versions saved, where a size counts as delivered at the
   value that it had on upgrading.
8. Advice never misleads me. I can pair its whole list as given, and get the odds that it showed.
   Making any one hinted cut gives the odds that the hint promised.
9. A scrap cost is exactly what the report charges, if I scrap that part next. It stays the same
   over a restart.
10. A retry gets its first reply, with the header `x-already-done`, even if the game has since moved
    on or been deleted. The rules above held of that reply when the move was made. It may now be out
    of date, and the bench is current.
11. Nobody else can see or play my game, and no other game ever takes its place.
12. A move that was acknowledged is never lost, and a backup made as README.md says has every move
    that was acknowledged before it began.
13. My account is never deleted without my password.
14. While a join code is set, nobody gets an account without it, and an address that has used up its
    wrong codes learns nothing about any code that it sends. The code is never in a reply, the log
    or the stored data.
15. One player can make the server keep only so much: 100 games, and 100 MB of replies for retries.

## Other rules
- Minutes are set aside when a measurement is queued, so rework can't use them. A batch that doesn't
  fit in the shift is refused whole. Unused minutes don't carry over to the next day.
- Whatever is still queued when the day ends is measured before the overnight test.
- A game shows the readings of the queue's latest run. Running an empty queue leaves them in place.
- Shipping or scrapping a part cancels its queued measurements, and gives their minutes back.
- A paired part can be measured, but has to be taken out before it's reworked or scrapped.
- A cut is refused if the part's limits could then be more than 200 from nominal.
- An assembly's number is never used again.
- A report lists hinges in the order that they were paired, and parts in the order of scrapping.
- The last night charges for storage too. After it, the game can only be read or deleted.
- Odds, hints, advice and scrap costs take no account of measurements that are still queued, though
  a cut is only hinted if they leave time for it. A scrap cost ignores a lot's shared drift.
- A hinted cut's worth doesn't count the 10 minutes that it takes. Each hint is for the bench as it
  is now, so there may be no time to make all the cuts in one list of advice.
- The `measure` hint is shown even when there's no time left to measure, or the game is over.
- A `min_odds` that's bad or empty gets 400, whether or not the game is mine.
- While a join code is set, a sign-up that has no readable name or password gets 400 whatever its
  code, or 429 if its address has no wrong codes left. Any other has its code checked first, and a
  `code` that's missing or isn't text is a wrong one.
- In `DELETE /me`, a `password` that isn't text counts as missing, and a missing one isn't counted
  as a guess. A body that can't be read at all gets 400 or 415.
