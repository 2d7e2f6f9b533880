# Notes

## Open questions about the spec
- The spec doesn't say who sets a contract's fuel budget, or who pays for it. Here the tug leaves with exactly the budget in its tank, and the player is billed afterward for what was burned.
- It doesn't say what happens to a player who can't pay. Here an unpaid bill joins the debt, so a career can't be lost, only set back.

## Rules that must always hold
1. The tug flies exactly the path that I was shown, however fast time runs, and changing my plan never changes the past.
2. Any crash ahead is marked, and time doesn't run toward it until I've said yes.
3. Every contract that I'm offered can be done with my tug, on its fuel and by its deadline, towing included. The route that I'm shown after a failure does it.
4. A derelict is caught only when I match its position and speed, and a job is done only when all of its derelicts are home.
5. No burn is free, fuel never comes from nowhere, and towing never makes a burn cheaper.
6. I'm paid once for a job, only if I did it, and no money appears or vanishes.
7. My career is never lost: it comes back as I left it, even in mid-flight, and a save that can't be read is left alone.
