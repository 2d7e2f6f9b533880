# Salvage Among the Moons

You own a secondhand tug, and owe 60,000 credits on it. Plot burns around the planet Ondra and its three moons, catch derelict satellites, and tow them home to the Yard on barely enough fuel. Contracts pay for engines, tanks and the loan. The later ones go out to the moons, pay for flybys, and ask for up to three derelicts in one trip.

## Running it

    stet build
    tmp/main                     # carries on your career, or starts one
    tmp/main practice --seed 1   # keeps a separate career in the folder `practice`

It needs a terminal of at least 80 by 24 with a font that has Braille, and looks better in a bigger one. The career is saved as you play, in `$XDG_DATA_HOME/salvage` or else `~/.local/share/salvage`.

If `career.json` there is emptied or deleted while you play, it's written again within two seconds. If something else changes it, as when you restore a backup, it's left alone, and that counts as a failed save: play goes on with a warning, and when you quit, your career is printed and the game exits with 1. Saving resumes if you delete that file or move it away. A change in the very instant of a save may be missed and overwritten, so quit before you restore a backup.

## Limits

Only an edited save gets near these.

| What | At most |
|-|-|
| The clock | 1,000,000,000,000 minutes, which is on day 694,444,445 |
| Cash, and debt | 1,000,000,000,000,000 cr each |
| Deliveries | 1,000,000,000,000 |

You can't wait a day if that would pass a limit, or sign for a job that could, and the board says which limit it is. A save that's past a limit, or has signed for such a job, is refused as unreadable and left alone.

## A first job

Press `?` for all the keys and a page of lessons. The line under the map says what to try next. In a new career with `--seed 1`:

1. `Enter` asks about the derelict above the Yard, and `y` signs for it.
2. `w` eleven times makes a burn of 110 m/s, which stretches your orbit out to the derelict's.
3. `.` nine times slides the burn nine hours on. The closest approach, `×`, falls under 100 km. (`1`, `2` and `3` set the size of these steps.)
4. `c` moves the cursor there, and `m` adds a burn that matches speed. The plan now has a catch.
5. `]` moves past the catch. Plan the way home alike, with `s` in place of `w`.
6. `Space` flies the plan, and `>` speeds up time. You can stop and replan at any moment.

To fly only part of a plan, put the cursor where you want to stop, and press `j`. The tug jumps straight to that minute, and time stays stopped. A burn at that very minute is still ahead of you. It works in the simulator and on a route that you're watching too.

`Space` and `j` both ask first if the plan ends in a crash, and stop an hour before a crash or the deadline. In that last hour they also ask before a plan runs into the deadline, which loses the job. Only `y` goes on, and only until time stops again.

If it goes wrong, `g` and `y` give up, and `r` then shows a route that works.

If no job on the board suits you, `n` asks about waiting a day, and `y` waits. That costs the day's interest, and replaces the whole board.

## The logbook and the simulator

Each job that you settle goes in the logbook, which keeps the newest 50. The simulator flies any of them again, just as you signed it, and costs nothing.

| Where | Keys |
|-|-|
| The board | `l` opens the logbook. |
| The logbook | `↑` and `↓` choose an entry, `f` flies it again with the plan that you ended with, `r` watches its route, and `Esc` goes back. |
| The debrief | `f` settles the job, and flies it again. |
| A route | `f` takes over the controls at that minute, with the Yard's plan. From the debrief, that settles the job first. |
| The simulator | `Backspace` rewinds to the last burn that has fired, even once the run has ended. `g` and `y` leave a run, and `Enter` leaves its result. |

Your best for a job is the least fuel that you've burned in delivering it, for real or in the simulator. If the job has a flyby, you have to make that too. A run that took over the Yard's route never counts.

## What's proved

The proofs don't rule out the game stopping on an error, such as an overflow, which is checked for as it runs. Except where a rule says otherwise, what each key does and what the screens show are only tested.

- **The forecast is the flight.** The path depends only on the job and your burns. Running time at any speed only moves the tug along it, and a new plan leaves the past as it was. In the simulator, a rewind only moves the tug back along that path, to the last burn that has fired or else to the start. That an edit keeps the burns that have fired is checked at each edit.
- **You fly toward a crash only after saying yes to it.** The forecast runs to the job's end, and any crash is its last event. Only `y` at the question says yes, and that holds only for that path, and only until time stops. If the plan ends in a crash or at the deadline, and that's more than an hour off, time stops at least an hour before it. Spotting the impact is only tested.
- **No deadline passes until you've said yes to it.** If the plan runs into the deadline, starting time asks first just when an hour or less is left. As with a crash, only `y` says yes, for that path and until time stops. What the question says is only tested.
- **A jump never goes past the cursor, and is the same as flying there.** In a real job and in the simulator, the three rules above hold for a jump too. It leaves time stopped, and your chosen speed as it was. Only the stop an hour before a crash or the deadline can cut it short. That `j` aims at the cursor's very minute, and jumping along a route that you're watching, are only tested.
- **Every contract can be done.** Each one is checked before it's offered, by flying a route under the same rules as you. That route delivers by the deadline with your tug, earns any flyby, and never runs short on a budget that fits your tank. Finding routes, and how much room the terms leave, are only tested.
- **A flyby is optional, but that's only partly proved.** A job with one is offered only if a second route passes a check. That the check is right, so that this route delivers on the same terms and never enters the moon's sphere, is only tested.
- **You sign only by pressing `y`,** and for the job that the question is about. That this is the job that you selected is only tested.
- **You wait only by pressing `y`,** and for one day at a time. That this answers a question about waiting is only tested.
- **A catch needs position and speed, and nothing more.** Unless it has crashed, the tug picks up a derelict just when it's within 100 km and 10 m/s of it, and never drops it. A job is delivered just when the same holds at the Yard, with every derelict in tow. Working out where things are and how fast they move is only tested. So is a fact that the proof relies on: that a thing on an orbit stays between its nearest and farthest distances from each body.
- **A burn is paid for by all that it moves:** the hull, the tank, the fuel and every derelict in tow. Fuel never goes up in flight, any burn takes some while there's some to take, and more mass never makes a burn cheaper. A burn that the fuel can't cover goes only as far as the fuel does. The change of velocity that a burn makes, and how near its cost is to the rocket equation, are only tested.
- **Money adds up.** You're paid and billed for what has happened, never for what was only planned: the fee and any bonus on delivery, the fuel burned, the rescue or repairs, and the interest. Only a finished job is settled. That books just those amounts, and moves the calendar on, so the job can't be signed or paid again. Otherwise your cash less your debt changes only by a day's interest or a part's price. Setting the fees is only tested.
- **The bonus is as foretold.** A flyby counts once the tug has been in the moon's sphere, unless it has crashed. If the forecast has the flyby as made or planned, flying that plan to delivery in a real job pays the bonus. If it has it as missed, that pays none.
- **The logbook and the simulator cost nothing.** Nothing that you do on their screens changes your cash, debt, calendar, deliveries or tug, and neither is open during a real job. A run is of the very job that you signed, and starts with the plan that it ended with or with the Yard's. That you go back to the same board is only tested.
- **A settled job is logged once, as it was booked.** Settling adds one entry, with that job's ending, total, fuel and plan, and drops only the oldest of a full logbook. After that only its best changes, and never for the worse. A run sets a best just when it has delivered, with any flyby, on less fuel, and didn't take over the Yard's route. The figure for the fuel that the Yard's route burns is only tested.
- **A signed job always fits the books.** However it ends, booking it can't take your clock, cash, debt or deliveries past a limit, even if the job came from a save. Every wait is checked against the limits, and passes none. That the board refuses such a step in plain words, refuses no other, and still opens near the calendar's end is only tested.
- **A career reads back exactly as it was saved,** with its logbook and any run, if the same version of the game saved it. The game starts with the career that it has read. It saves nothing until it has taken a lock, and has read the file or found it missing. That the lock keeps a second game out is only tested.
- **A save replaces only what's the game's own.** It has just read the file, and found it missing, empty, or with the bytes that the game has on record as its own. It succeeds only if it has written the career there, or has just found it there. Keeping that record, noticing a change while a save is under way, saving or printing at the end, and the file's surviving a power cut are only tested.

## What's only tested

Gravity is compared with Kepler's exact orbits and the textbook's transfers, and spotting an impact with a model that takes far smaller steps. The screens are tested with chosen and random keys, a jump is compared with running time to the same minute, and the map's dots are compared with the path. Saving is tested on a simulated machine, with signals, and with kills, power cuts and a failing disk in the middle of a save, and a save that succeeds has to be on the disk whatever failed before it. Its file is emptied, deleted and overwritten at random between saves. Careers near their limits are drawn and played. Two careers that earlier versions saved in mid-job have to fly as they did then. `test/career.py` plays a job on the built program, going only by its screen, closes the window on another game, holds `n` on a late board, and opens a full logbook of long jobs within three seconds, to fly its last entry.
