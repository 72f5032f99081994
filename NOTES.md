# Notes

## Open questions about the spec
- **Is a day a real day?** Here it's a turn: the player ends it, and the overnight test runs at once.
- **May a part be paired again?** "No part goes into two assemblies" is read as never two at once,
  and never again once shipped. An assembly that hasn't shipped can be taken apart, and is then gone.
- **Which parts are "sound"?** Here, those whose true dimensions are all within the drawing's
  tolerance when they're scrapped, whether or not they had a partner on the bench.

## What must always hold
1. A part's true dimensions are whole numbers that change only when I rework it, and rework only
   removes material.
2. The limits that I'm shown always contain the true dimension.
3. An assembly is labeled certain to fit only when every value within its limits would fit, so one
   with that label never fails the overnight test.
4. No part goes into two assemblies, and a part that I scrapped goes into none.
5. I can't learn a true dimension, except by measuring it or from the overnight report.
6. The overnight report tells the truth about all that I shipped and scrapped that day, once.
7. Nobody else can see or play my game, and a move that was acknowledged is never lost.
