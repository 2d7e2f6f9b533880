# Salvage Among the Moons

This is a game of orbits for the terminal. You own a secondhand tug, and owe 60,000 credits on it. You plot burns around the planet Ondra and its three moons, catch derelict satellites, and tow them home to the Yard on barely enough fuel. Contracts pay for engines, tanks and the loan. The later ones go out to the moons, pay for flybys, and ask for up to three derelicts in one trip.

## Running it

    stet build
    tmp/main

That carries on your career, or starts one. It needs a terminal of at least 80 by 24 with a font that has Braille, and looks better in a bigger one. Press `?` for all the keys and a page of lessons, and `q` to save and quit.

## A first job

Start a separate career in a new folder. With seed 1, everything below goes just as it's shown.

    stet build
    tmp/main tmp/first-job --seed 1

You plan the whole trip before you fly any of it, and planning is free. Each burn goes at the cursor, `△`, which moves along the tug's dotted path. The line under the map says what to try next, and `u` undoes a slip.

**Plan the way out.**

1. Press `Enter` to ask about Osprey 3, the derelict above the Yard, and `y` to sign for it.
2. Press `w` 11 times. That makes a forward burn of 110 m/s, which stretches your orbit out to the derelict's.
3. Press `.` 9 times, to slide the burn nine hours later. The closest approach, `×`, falls to 2 km. A catch needs 100 km or less.
4. Press `c` to move the cursor there, and `m` to add a burn that matches the derelict's speed. The plan now catches Osprey 3.

**Plan the way home.** This takes more care, since the tow makes each burn dearer, and whole hours are too coarse to meet the Yard.

5. Press `]` to move the cursor past the catch. The target becomes the Yard.
6. Press `s` 10 times. That makes a backward burn of 100 m/s, which lowers the far side of your orbit to the Yard's.
7. Press `.` 10 times, to slide that burn ten hours later. `×` falls to 551 km, which is still too far.
8. Press `2` for steps of ten minutes, and then `.` twice. `×` falls to 9 km.
9. Press `c` and `m` to match the Yard's speed. The advice is now "This plan delivers at 1d 5h45, with 205 kg to spare. Space flies it."

**Fly it, and get paid.**

10. Press `>` three times for the top speed, and then `Space`. The debrief shows a fee of 2,900 cr, less 815 cr of fuel and 149 cr of interest, for a total of 1,936 cr.
11. Press `Enter` to go back to the board, where you now have 2,936 cr in cash.

## Playing on

`Space` also stops time, so you can replan at any moment. To fly only part of a plan, put the cursor where you want to stop, and press `j`. The tug jumps straight to that minute, and time stays stopped. A burn at that very minute is still ahead of you.

`Space` and `j` both ask first if the plan ends in a crash, and stop an hour before a crash or the deadline. In that last hour they also ask before a plan runs into the deadline, which loses the job. Only `y` goes on, and only until time stops again.

If a job goes wrong, `g` and `y` give up, and `r` then shows a route that works. `j` jumps along that route too.

On the board, `e` buys the next engine and `t` the next tank, without asking. `p` repays 1,000 cr of the loan, and `P` as much as your cash allows. If no job suits you, `n` asks about waiting a day, and `y` waits. That costs the day's interest, and replaces the whole board.

### The logbook and the simulator

Each job that you settle goes in the logbook, which keeps the newest 50. The simulator flies any of them again, just as you signed it, and costs nothing. A flight there is called a run, and has the same keys and questions as a real job.

| Where | Keys |
|-|-|
| The board | `l` opens the logbook. |
| The logbook | `↑` and `↓` choose an entry, `f` flies it again with the plan that you ended with, `r` watches its route, and `Esc` goes back. |
| The debrief | `f` settles the job, and flies it again. |
| A route | `f` takes over the controls at that minute, with the Yard's plan. From the debrief, that settles the job first. |
| The simulator | `Backspace` rewinds to the last burn that has fired, even once the run has ended. `g` and `y` leave a run, and `Enter` leaves its result. |

Your best for a job is the least fuel that you've burned in delivering it, for real or in the simulator. If the job has a flyby, you have to make that too. A run that took over the Yard's route never counts.

### Your saved career

The career is saved every second and when you quit, as `career.json`. That's in the folder that you name, or else in `$XDG_DATA_HOME/salvage` or `~/.local/share/salvage`. `--seed` only matters to a new career.

If that file is emptied or deleted while you play, it's written again within two seconds. If something else changes it, as when you restore a backup, it's left alone, and saving fails until you delete that file or move it away. While saving fails, play goes on with a warning. If it still fails when you quit, your career is printed and the game exits with 1. A change in the very instant of a save may be missed and overwritten, so quit before you restore a backup.

### Limits

Only an edited save gets near these.

| What | At most |
|-|-|
| The clock | 1,000,000,000,000 minutes, which is on day 694,444,445 |
| Cash, and debt | 1,000,000,000,000,000 cr each |
| Deliveries | 1,000,000,000,000 |

You can't wait a day if that would pass a limit, or sign for a job that could, and the board says which limit it is. A save that's past a limit, or has signed for such a job, is refused as unreadable and left alone.

## What's proved

`stet prove` proves the rules in this section for every input. They don't rule out the game stopping on an error, such as an overflow, which is checked for as it runs. The next section has what's only tested, under the same headings.

**Flying**
- The forecast is the flight. The path depends only on the job and your burns, and running time at any speed only moves the tug along it. A rewind only moves it back along that path, to the last burn that has fired or else to the start.
- A new plan leaves the past as it was. That it keeps the burns that have fired is checked at each edit.
- A jump only moves the tug along the same path, and never past the cursor. It leaves time stopped, and your chosen speed as it was. Only the stop an hour before a crash or the deadline can cut it short.
- A burn is paid for by all that it moves: the hull, the tank, the fuel and every derelict in tow. Fuel never goes up in flight, any burn takes some while there's some to take, and more mass never makes a burn cheaper. A burn that the fuel can't cover goes only as far as the fuel does.
- Unless it has crashed, the tug picks up a derelict just when it's within 100 km and 10 m/s of it, and never drops it. A job is delivered just when the same holds at the Yard, with every derelict in tow. This proof assumes that a thing on an orbit stays between its nearest and farthest distances from each body.

**Questions**
- The forecast runs to the job's end, and any crash is its last event. If the plan ends in a crash or at the deadline, and that's more than an hour off, time stops at least an hour before it.
- In a real job and in the simulator, time runs or jumps toward a crash only after you've said yes, and no deadline passes until you have. The deadline is asked about just when an hour or less is left. A yes holds only for that path, and only until time stops.
- Only `y` says yes. Nothing else signs for a job, gives one up or waits. The job that's signed is the one that the question is about, and a yes waits just one day.

**Jobs and money**
- Every contract can be done. Each one is checked before it's offered, by flying a route under the same rules as you. That route delivers by the deadline with your tug, earns any flyby, and never runs short on a budget that fits your tank. A job with a flyby is offered only if a second route passes a check too.
- You're paid and billed for what has happened, and never for what was only planned: the fee and any bonus on delivery, the fuel burned, the rescue or repairs, and the interest.
- Only a finished job is settled. That books just those amounts, and moves the calendar on, so the job can't be signed or paid again. Otherwise your cash less your debt changes only by a day's interest or a part's price.
- A flyby counts once the tug has been in the moon's sphere, unless it has crashed. If the forecast has the flyby as made or planned, flying that plan to delivery in a real job pays the bonus. If it has it as missed, that pays none.
- However a signed job ends, booking it can't take your clock, cash, debt or deliveries past a limit, even if the job came from a save. Every wait is checked against the limits, and passes none.

**The logbook and the simulator**
- Nothing that you do on their screens changes your cash, debt, calendar, deliveries or tug, and neither is open during a real job.
- A run is of the very job that you signed, and starts with the plan that it ended with or with the Yard's.
- Settling adds one entry, with that job's ending, total, fuel and plan, and drops only the oldest of a full logbook. After that only its best changes, and never for the worse.
- A run sets a best just when it has delivered, with any flyby, on less fuel, and didn't take over the Yard's route.

**Saving**
- A career reads back exactly as it was saved, with its logbook and any run, if the same version of the game saved it. The game starts with the career that it has read.
- Nothing is saved until the game has taken a lock, and has read the file or found it missing.
- A save replaces the file only if it has just found it missing, empty, or with the bytes that the game has on record as its own. It succeeds only if it has written the career there, or has just found it there.

## What's only tested

`stet test --scripts` runs the tests. Except where a rule above says otherwise, what each key does and what the screens show are only tested, with chosen and random keys.

**Flying**
- Gravity is compared with Kepler's exact orbits and the textbook's transfers, and spotting an impact with a model that takes far smaller steps. The map's dots are compared with the path.
- Tests check where things are and how fast they move, and the fact about orbits that the proof of the catch assumes.
- Tests check the change of velocity that a burn makes, and how near its cost is to the rocket equation.
- Tests check that `j` aims at the cursor's very minute, and that it jumps along a route that you're watching. A jump is also compared with running time to the same minute.

**Questions**
- Tests check what each question says, that a yes answers the question about that very step, and that the job in the question is the one that you selected.

**Jobs and money**
- Tests check finding routes, setting the fees, and how much room the terms leave.
- That a flyby is optional rests on tests. They check that the second route delivers on the same terms, and never enters the moon's sphere.
- Careers near their limits are drawn and played. The board has to refuse a step that could pass a limit in plain words, refuse no other, and still open near the calendar's end.

**The logbook and the simulator**
- Tests check that you go back to the same board, and the figure for the fuel that the Yard's route burns.

**Saving**
- Tests check the record of which bytes are the game's own, noticing a change while a save is under way, saving or printing at the end, and that the lock keeps a second game out. The file is emptied, deleted and overwritten at random between saves.
- A simulated machine sends signals, and has kills, power cuts and a failing disk in the middle of a save. A save that succeeds has to be on the disk, whatever failed before it.
- Two careers that earlier versions saved in mid-job have to fly as they did then.

**The whole game**
- A test presses the keys of the first job above.
- `test/career.py` plays a job on the built program, going only by its screen. It also closes the window on a game, holds `n` on a late board, and opens a full logbook of long jobs within three seconds, to fly its last entry.
