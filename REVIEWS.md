# Reviews

## 2027-01-06, of ed0d70c
One bug was found, and it takes something outside the game to set it off. None was found in flying, jumping, money, the logbook or the simulator.

### What was tried
All on the built program, after reading the code:
- The README's first job as far as the burn for home, the hardest board at 80 by 24, and taking over a route of three derelicts.
- Jumps to a delivery, toward a crash and to the deadline, a new best, and a restart with a crash ahead.
- 60 careers with 500 random keys or bursts of keys each, a restart halfway, and resizing from 1 by 1 to 200 by 60. None panicked, and every save opened again.
- Saves that were empty, cut short or doubled, and ones that were emptied, deleted, replaced or moved during play.
- Linked folders and files, a second game through a link, odd folders, seeds and `XDG_DATA_HOME`, Ctrl-C, and a pipe.

### Bugs
1. **`q` doesn't save if the file was damaged after the career last changed, and the career is lost without a warning.**
   - Input: run `tmp/main c --seed 1`, press `p`, and wait two seconds. From another shell, empty the file with `: > c/career.json`. Wait two seconds more, press `q`, and run `tmp/main c`.
   - Right answer: the career opens with 59,000 cr owed. The game still had all of it, and NOTES.md says that it's saved every second and at the end, with a warning and a printed copy if that fails.
   - What it did: `q` exited with 0, said nothing, and left the file empty. The next start said "can't read the career in c/career.json". With `rm` in place of emptying it, `q` exited with 0 and left no file.

### For the owner to decide
These were all seen. Each looks deliberate, or is a gap that README.md or NOTES.md names.
1. **Should a jump toward the deadline ask first?** Sign Osprey 3 with seed 1, and press `]` and `j`. With nothing planned, `]` goes to the deadline, so 57 of the 58 hours are gone for good. A second `j`, as from a key that repeats, loses the job. Only a crash is asked about. This bears on the open question in NOTES.md: without the last-hour stop, one `j` would lose it.
2. **Should the plan that set a best be kept?** Set the best of 754 kg in the ticket's case 4, and press Enter and `f`. The run has the real job's plan again, at 763 kg. The better plan is gone, and its result doesn't say that Enter drops it.
3. **Should a game notice that its save has been replaced?** Put another career.json in the folder during play, and press `n`: it's overwritten without a word. If the whole folder is replaced by a copy, as in restoring a backup, a second game can open it too. Five days that were played in the second were lost at the first game's next `p`.
4. **Should career.json be allowed to be a link to another folder?** The game refuses to start, with a message about package.stet that a player can't act on. Nothing is lost, and a linked folder works.
