# Notes

## Open questions about the spec
None.

## Rules that must always hold
1. The tug flies exactly the path that I was shown, whether time runs slowly, runs fast or jumps, and again if I rewind in the simulator and fly the same plan. A jump never goes past the cursor, and changing my plan never changes the past.
2. Any crash ahead is marked. Time doesn't run or jump toward it, no deadline passes, no day is waited and no job is signed, unless I've pressed `y` to a question about that very thing.
3. Every contract that I'm offered can be done with my tug, on its fuel and by its deadline, towing included, both with its flyby and without it. The route that I'm shown after a failure does it, and earns any bonus.
4. A derelict is caught only when I match its position and speed, and a job is done only when all of its derelicts are home.
5. No burn is free, fuel never comes from nowhere, and towing never makes a burn cheaper.
6. Every job that I've signed can be settled. It's booked and logged exactly once, I'm paid only if I did it, and no money appears or vanishes.
7. In a real job, if the cockpit says that my plan makes the flyby, and I fly that plan to delivery, I'm paid the bonus. If it says that the plan misses, I'm not.
8. Nothing that I do in the logbook or the simulator changes my cash, debt, calendar, deliveries, tug or board, and neither can be reached during a real job. An entry keeps what was really booked. Only its best changes, and only to the lower fuel of a delivery that I flew.
9. My career is never lost. When I quit it's in its file or is printed, and whatever the game saves opens again as I left it, even in mid-flight or in the simulator. A save that can't be read is left alone, and so is whatever something else wrote there, except in the very instant of a save.

## Other rules

### Flying
- Time goes in whole minutes. A burn takes no time, and there's at most one in a minute.
- Only one body pulls at a time: a moon within its sphere, and otherwise the planet. Moons, derelicts and the Yard keep to fixed orbits.
- Catching and docking happen by themselves, and an empty tank doesn't end the job.
- The map draws only 1.2 laps past the cursor or the last burn, unless the rest ends in a crash.
- The closest approach is sought from the last burn at or before the cursor, as far as those 1.2 laps. If the tug starts out of reach and drawing away, the next pass is marked, even if it's further off.
- Any edit or move of the cursor stops time, and so does the help, in a replay too. Unless the plan delivers, time also stops after the last burn, and then at each event and at the cursor.
- `j` asks about a crash even if the cursor is short of it. A jump that stops for the last hour says so, and leaves the cursor where it was. While time runs, `j` only says to move the cursor ahead, and time runs on.
- Undo takes back a whole run of nudges to one burn, and there's no redo. It goes back only as far as when time last ran or jumped, or the program or the simulator's run started. A rewind isn't undone, and doesn't stop earlier edits from being undone.

### Questions
- `n` or Esc turns any question down with nothing changed, and the keys of the screen behind it do nothing meanwhile.
- The question about signing gives the kind of job, its derelicts, its pay and what giving up costs. The one about waiting gives the day's interest, and says that these jobs will go.
- `q` saves and quits from anywhere, even the help or a question, which it leaves unanswered.

### Jobs and money
- The board has the five hardest kinds of job that the player has the deliveries and the tug for, leaving out any that no route was found for that day. It changes when the calendar does, and thins out in the calendar's last week.
- A new part only changes the board's budgets and what's in reach, which may push easier jobs off it. The same job stays selected if it's still there, and otherwise the first is. A part can't be sold.
- A budget is 12% to 40% more than the found route needs, and a job is out of reach if that doesn't fit the tank. A deadline is half as long again as the route, plus 12 hours.
- A slingshot job needs two routes: one that earns the bonus, and one that never enters that moon's sphere. Its budget is from the one that needs more fuel, and its deadline from the one that takes longer. One that an early version signed may need its flyby.
- The board says that a flyby is optional. Throughout such a job, the cockpit says that the flyby has been made, that the plan will make it, or that the plan misses it, whether or not the plan delivers.
- The tug leaves with exactly the budget in its tank, and the player is billed afterward for what it burned, at 1 cr for each kg.
- A job fails by a crash, which costs 2,500 cr, or by the deadline or giving up, which cost 500 cr. There's no pay for part of a job. Giving up before the tug has left still moves the calendar by a minute.
- A bill that cash can't cover joins the debt, and the tug is never lost. Play goes on after the loan is paid off.
- Interest is 0.2% a day, on no more than the first 60,000 cr, and the calendar moves only in flight or by waiting.
- A job could pass a limit if its whole pay would, or one more delivery, or the time to its deadline, or a bill for all of its fuel, a crash and that time's interest. It stays on the board, but Enter refuses it without asking, as `n` does a wait that would pass one.

### The logbook and the simulator
- The logbook opens on the newest job. A save from before there was a logbook starts with an empty one.
- A tie isn't a new best. A run that took over the Yard's route stays one, even after an edit, a rewind or a restart.
- A run's own plan is dropped when the run is left. Taking over a route that has already delivered opens on the run's result.
- Backspace stops at an empty burn too, and goes to 0h00 if no burn has fired. In a real job's cockpit it only says that it can't, and time runs on.
- A career that's left in the simulator opens there, even on a run's result. One that's left elsewhere in the logbook opens on the board.

### Saving
- A save also fails if the career's folder is missing, or if its file isn't a plain file or can't be read. After something else has changed the file, saving also resumes if it's emptied, or has the bytes that this game last loaded or wrote.
- A file that's empty when the game starts is refused as unreadable.
- Only one game can have a folder open, but a copy that's put in its place is another folder.
- The career's folder may be a link, but a `career.json` that links to another folder is refused at the start.
