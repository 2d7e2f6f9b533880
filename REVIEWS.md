# Reviews

## 2027-01-06, of ed0d70c
One bug was found, and it takes something outside the game to set it off. None was found in flying, jumping, money, the logbook or the simulator.

### What was tried
All on the built program, after reading the code:
- The README's first job as far as the burn for home, the hardest board at 80 by 24, and taking over a route of three derelicts.
- Jumps to a delivery, toward a crash and to the deadline, a new best, and a restart with a crash ahead.
- 60 careers with 500 random keys or bursts of keys each, a restart halfway, and resizing from 1 by 1 to 200 by 60. None panicked, and every save opened again.
- Saves that were empty, cut short or doubled, and ones that were emptied, deleted, replaced or moved during play.
- Linked folders and files, a second game through a link, odd folders, seeds and `XDG_DATA_HOME`, Ctrl-C, and a pipe.

### Bugs
1. **`q` doesn't save if the file was damaged after the career last changed, and the career is lost without a warning.**
   - Input: run `tmp/main c --seed 1`, press `p`, and wait two seconds. From another shell, empty the file with `: > c/career.json`. Wait two seconds more, press `q`, and run `tmp/main c`.
   - Right answer: the career opens with 59,000 cr owed. The game still had all of it, and NOTES.md says that it's saved every second and at the end, with a warning and a printed copy if that fails.
   - What it did: `q` exited with 0, said nothing, and left the file empty. The next start said "can't read the career in c/career.json". With `rm` in place of emptying it, `q` exited with 0 and left no file.

### For the owner to decide
These were all seen. Each looks deliberate, or is a gap that README.md or NOTES.md names.
1. **Should a jump toward the deadline ask first?** Sign Osprey 3 with seed 1, and press `]` and `j`. With nothing planned, `]` goes to the deadline, so 57 of the 58 hours are gone for good. A second `j`, as from a key that repeats, loses the job. Only a crash is asked about. This bears on the open question in NOTES.md: without the last-hour stop, one `j` would lose it.
2. **Should the plan that set a best be kept?** Set the best of 754 kg in the ticket's case 4, and press Enter and `f`. The run has the real job's plan again, at 763 kg. The better plan is gone, and its result doesn't say that Enter drops it.
3. **Should a game notice that its save has been replaced?** Put another career.json in the folder during play, and press `n`: it's overwritten without a word. If the whole folder is replaced by a copy, as in restoring a backup, a second game can open it too. Five days that were played in the second were lost at the first game's next `p`.
4. **Should career.json be allowed to be a link to another folder?** The game refuses to start, with a message about package.stet that a player can't act on. Nothing is lost, and a linked folder works.

## 2027-01-06, a second review, of d7c5532
No new bug was found. The code is the same as in the review above, so its bug is still there.

### What was tried
After reading the code, and on the built program unless it says otherwise:
- About 7,500 boards for the best tug, through a caller that isn't committed, with all ten kinds of job and start dates over five years. None panicked, none asked for a better tug, and every burn of every route fires.
- 150 near misses of routes to the moons, against a separate model of gravity with steps of one second. The cockpit had the same 24 crashes, to within a minute, and each was on the map. Closest approaches agreed within 2 km, or 30 km in the minute of a crash, which the model cuts short.
- 195 sessions that began partway along a route to the moons, in a job or the simulator, each with 200 random keys or bursts of keys. A panic while drawing doesn't end the game, so the screen and standard error were watched too. There was none.
- A logbook with one, two and three derelicts to an entry, scrolled at 80 by 24, and a job settled into a full one.
- All six speeds against the clock, stopping and resuming the process in flight, held keys, and signals while the game is busy.
- Paying off the loan and falling back into debt.
- A save that fails with a crash ahead. Both warnings fit 80 by 24, and the career that `q` printed opened again with its plan.

### For the owner to decide
These were all seen, and none breaks a written rule.
1. **Should a held `n` be allowed to freeze the game?** With seed 1, 20 deliveries, a Comet and a Reservoir, hold `n` on the board for one second, at 30 keys a second. Each board takes about 0.6 s, so the screen stays on day 2 for about 18 s, and then shows day 31, with 3,600 cr gone in interest. Ctrl-C waits its turn. SIGTERM or closing the window ends the game after 5 s with "the grace period after a signal ran out", and no last save, though all that had been shown was saved.
2. **Should `n` both say no and wait a day?** In a new career with seed 1, press Enter, and then `n` twice, as from a key that repeats. The first declines Osprey 3. The second costs 120 cr, and replaces the board for good.
3. **Should `u` take back a whole run of nudges?** Follow the README's first job through step 3, press `.` once too often, and press `u`. The whole burn is gone, not just the last hour's slide, and there's no redo. A test asks for this, but the help, README.md and NOTES.md don't mention it.
4. **Should the last hour run at the chosen speed?** Sign Osprey 3, and press `>` three times and Space. After about a second, time stops itself an hour before the deadline. A Space that was meant to pause, but comes just after that, starts time again, and the job is lost 0.05 s later with no question.
5. **Should a purchase warn that it pushes the easy jobs off the board?** With seed 1, 8 deliveries, 60,000 cr and the first tug, the board has the three easiest kinds of job. After `t` three times it has none of them, and four of its five jobs go to a moon or past one. NOTES.md gives that rule, but buying doesn't ask, and a part can't be sold.
