# Notes

## Open questions about the spec
None.

## Rules that must always hold
1. The tug flies exactly the path that I was shown, however fast time runs, and changing my plan never changes the past. If I rewind in the simulator and fly the same plan again, the tug takes exactly the same path.
2. Any crash ahead is marked, and time doesn't run or jump toward it until I've said yes.
3. Every contract that I'm offered can be done with my tug, on its fuel and by its deadline, towing included, both with its flyby and without it. The route that I'm shown after a failure does it, and earns any bonus.
4. A derelict is caught only when I match its position and speed, and a job is done only when all of its derelicts are home.
5. No burn is free, fuel never comes from nowhere, and towing never makes a burn cheaper.
6. I'm paid once for a job, only if I did it, and no money appears or vanishes.
7. In a real job, if the cockpit says that my plan makes the flyby, and I fly that plan to delivery, I'm paid the bonus. If it says that the plan misses, I'm not.
8. No job is signed unless I've pressed `y` to a question about that very job.
9. My career is never lost: it comes back as I left it, even in mid-flight or in the simulator, and a save that can't be read is left alone.
10. Nothing that I do in the logbook or the simulator changes my cash, debt, calendar, deliveries, tug or board. Neither can be reached while a real job is under way.
11. Every job that's settled is logged exactly once, with what was really booked. After that only its best changes, and only to the lower fuel of a delivery that I flew.
12. After a jump, the tug, its fuel, its tow and what I'm paid are exactly what flying to that minute would have made them.
13. A jump never goes past the cursor.
14. When I quit, my latest career is in its file or is printed, and nothing written there by anything else is lost, except in the very instant of a save.
15. No deadline passes, and no day is waited, unless I've pressed `y` to a question about it.
16. Every job that I've signed can be settled, and whatever the game saves opens again.

## Other rules
- Time goes in whole minutes. A burn takes no time, and there's at most one in a minute.
- Only one body pulls at a time: a moon within its sphere, and otherwise the planet. Moons, derelicts and the Yard keep to fixed orbits.
- Catching and docking happen by themselves. A derelict can't be let go, and there's no pay for part of a job.
- A burn that the fuel can't cover goes as far as the fuel does. An empty tank doesn't end the job.
- A job fails by a crash, which costs 2,500 cr, or by the deadline or giving up, which cost 500 cr. It can't be signed again, so giving up before the tug has left still moves the calendar by a minute.
- The forecast runs to the end of the job, but the map draws only 1.2 laps past the cursor or the last burn, unless the rest ends in a crash.
- The closest approach is sought from the last burn at or before the cursor, as far as those 1.2 laps. If the tug starts out of reach and drawing away, the next pass is marked, even if it's further off.
- Any edit or move of the cursor stops time, and so does the help, in a replay too. Unless the plan delivers, time also stops after the last burn, and then at each event and at the cursor. Such a plan always stops an hour before its end too, even with burns to come.
- Space asks first if the plan ends in a crash, or if it runs into the deadline and an hour or less is left, in a real job and in the simulator. A yes holds only until time stops.
- `j` asks just as Space does, even if the cursor is short of the end. `y` then makes the jump, and `n` or Esc leaves the tug and the cursor where they were.
- A jump stops short of the cursor only for the stop an hour before a crash or the deadline. It says so, and leaves the cursor where it was.
- While time runs, `j` only says to move the cursor ahead, and time runs on.
- Undo takes back a whole run of nudges to one burn, and there's no redo. It goes back only as far as when time last ran or jumped, or the program or the simulator's run started. A rewind isn't undone, and doesn't stop earlier edits from being undone.
- The board has the five hardest kinds of job that the player has the deliveries and the tug for, leaving out any that no route was found for that day. It changes when the calendar does, and a new part only changes its budgets and what's in reach.
- A slingshot job needs two routes: one that earns the bonus, and one that never enters that moon's sphere. If either isn't found, it's left off that day's board.
- Buying doesn't ask, even if it pushes easier jobs off the board, and a part can't be sold. After a purchase, the same job stays selected if it's still on the board. Otherwise the first is.
- Enter on the board asks first, giving the kind of job, its derelicts, its pay and what giving up costs. `n` or Esc goes back with nothing changed, and the board's keys do nothing meanwhile.
- `n` on the board asks first in the same way, giving the day's interest and saying that these jobs will go. `y` waits one day.
- A budget is 12% to 40% more than the found route needs, and a job is out of reach if that doesn't fit the tank. A deadline is half as long again as the route, plus 12 hours. With two routes, the budget is from the one that needs more fuel, and the deadline from the one that takes longer.
- A signed job keeps its terms, so a slingshot in an old save may need its flyby.
- A flyby's bonus is for entering the named moon's sphere, and is paid on delivery. The flyby is optional, and the board says so. Throughout such a job, the cockpit says that the flyby has been made, that the plan will make it, or that the plan misses it, whether or not the plan delivers.
- The tug leaves with exactly the budget in its tank, and the player is billed afterward for what it burned, at 1 cr for each kg.
- A bill that cash can't cover joins the debt, and the tug is never lost.
- Interest is 0.2% a day, on no more than the first 60,000 cr, and the calendar moves only in flight or by waiting.
- Play goes on after the loan is paid off.
- A job could pass a limit if its whole pay would, or one more delivery, or the time to its deadline, or a bill for all of its fuel, a crash and that time's interest. It stays on the board, but Enter refuses it without asking, as `n` does a wait that would pass one. The board thins out in the calendar's last week.
- The logbook keeps the newest 50 jobs, and opens on the newest. An older save starts with none, and its job in progress is logged when it's settled.
- A best is the least fuel burned in a delivery, real or simulated, that made any flyby. A tie isn't a new best, and a run that took over the Yard's route never counts, even after an edit, a rewind or a restart.
- The simulator has the job as it was signed. A run starts with the whole plan that the real job ended with, and its own plan is dropped when it's left, even if it set a best. Taking over a route that has already delivered opens on the run's result.
- Backspace goes back to the last burn that has fired, even an empty one, or else to 0h00. In a real job's cockpit it only says that it can't, and time runs on.
- A career that's left in the simulator opens there, even on a run's result. One that's left elsewhere in the logbook opens on the board.
- `q` saves and quits from anywhere, even the help or a question, which it leaves unanswered.
- The career is saved every second and at the end. A missing or empty file is written again, even if the career hasn't changed, but a missing folder isn't made again. If a save fails there's a warning, and at the end the career is printed instead. Only one game can have a folder open, but a copy that's put in its place is another folder.
- A save fails if the file isn't empty, and holds anything but the bytes that this game last loaded or wrote, or if it isn't a plain file or can't be read. Saving resumes once it's deleted or emptied, or has those bytes again. A file that's empty when the game starts is refused as unreadable.
- The career's folder may be a link, but a `career.json` that links to another folder is refused at the start.
