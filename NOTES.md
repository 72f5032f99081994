# Notes

## What must always hold
A reply with the header `x-already-done` is a retry's, and shows the game as it was when the move
was made. The rules below about what I'm shown held of it then.

1. A part's true dimensions are whole numbers that change only when I rework it, and rework only
   removes material.
2. The limits that I'm shown always contain the true dimension.
3. An assembly is labeled certain to fit only when every value within its limits would fit, so one
   with that label never fails the overnight test.
4. No part is in two assemblies at once, or in another once it has shipped, and a part that I
   scrapped goes into none.
5. I can't learn a true dimension, present or as delivered, except by measuring it or from the
   overnight report. Odds, hints and advice tell me nothing about one that its limits don't, and a
   scrap cost tells me nothing that my own readings and cuts don't.
6. The overnight report tells the truth about all that I shipped and scrapped that day, once.
7. Nobody else can see or play my game, and a move that was acknowledged is never lost. No other
   game ever takes the place of mine.
8. One player can make the server keep only so much: 100 games, and 100 MB of replies for retries.
9. A part that was delivered sound is never reported as rightly scrapped, whatever I cut from it.
10. While a join code is set, nobody gets an account without it. The code is never in a reply, the
    log or the stored data.
11. Odds are 100 exactly when the label is `certain_to_fit`, and 0 exactly when it's `cannot_fit`.
12. Advice never misleads me. I can pair its whole list as given, and get the odds that it showed.
    Making any one hinted cut gives the odds that the hint promised.
13. A scrap cost on the bench, or in a reply without `x-already-done`, is exactly what the report
    charges, if I scrap that part next. It stays the same over a restart. A retry's may be out of
    date, and the bench has the current one.
14. My account is never deleted without my password.
15. An address that has used up its wrong codes learns nothing about any code that it sends.
16. A backup made as README.md says has every move that was acknowledged before it began.

## Other rules
- A day is a turn: the player ends it, and the overnight test runs at once.
- An assembly that hasn't shipped can be taken apart, and its parts paired again.
- Minutes are set aside when a measurement is queued, so rework can't use them. A batch that doesn't
  fit in the shift is refused whole. Unused minutes don't carry over to the next day.
- Whatever is still queued when the day ends is measured before the overnight test.
- A game shows the readings of the queue's latest run. Running an empty queue leaves them in place.
- Shipping or scrapping a part cancels its queued measurements, and gives their minutes back.
- A paired part can be measured, but has to be taken out before it's reworked or scrapped.
- A cut is refused if the part's limits could then be more than 200 from nominal.
- Parts are numbered in order of delivery. An assembly's number is never used again.
- A report lists hinges in the order that they were paired, and parts in the order of scrapping.
- A retry gets its first reply even if the game has since moved on or been deleted.
- The last night charges for storage too. After it, the game can only be read or deleted.
- While a join code is set, a sign-up that has no readable name or password gets 400 whatever its
  code, or 429 if its address has no wrong codes left. Any other has its code checked first, and a
  `code` that's missing or isn't text is a wrong one.
- In `DELETE /me`, a `password` that isn't text counts as missing, and a missing one isn't counted
  as a guess. A body that can't be read at all gets 400 or 415.
- A hinted cut's worth doesn't count the 10 minutes that it takes. Each hint is for the bench as it
  is now, so there may be no time to make all the cuts in one list of advice.
- Odds, hints and advice take no account of measurements that are still queued, apart from their
  minutes. `measure` is shown even when there's no time left to measure, or the game is over.
- An empty `min_odds` gets 400. A bad one gets 400 whether or not the game is mine.
- A scrap cost takes no account of queued measurements, or of what a lot's shared drift suggests.
