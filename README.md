# Salvage Among the Moons

You own a secondhand tug, and owe 60,000 credits on it. Plot burns around the planet Ondra and its three moons, catch derelict satellites, and tow them home to the Yard on barely enough fuel. Contracts pay for engines, tanks and the loan. The later ones go out to the moons, pay for flybys, and ask for up to three derelicts in one trip.

## Running it

    stet build
    tmp/main                     # carries on your career, or starts one
    tmp/main practice --seed 1   # keeps a separate career in the folder `practice`

It needs a terminal of at least 80 by 24 with a font that has Braille, and looks better in a bigger one. The career is saved as you play, in `$XDG_DATA_HOME/salvage` or else `~/.local/share/salvage`.

## A first job

Press `?` for all the keys and a page of lessons. The line under the map says what to try next. In a new career with `--seed 1`:

1. `Enter` signs for the derelict above the Yard.
2. `w` eleven times makes a burn of 110 m/s, which stretches your orbit out to the derelict's.
3. `.` nine times slides the burn nine hours on. The closest approach, `×`, falls under 100 km. (`1`, `2` and `3` set the size of these steps.)
4. `c` moves the cursor there, and `m` adds a burn that matches speed. The plan now has a catch.
5. `]` moves past the catch. Plan the way home alike, with `s` in place of `w`.
6. `Space` flies the plan, and `>` speeds up time. You can stop and replan at any moment.

If it goes wrong, `g` gives up, and `r` then shows a route that works.

## What's proved

- **The forecast is the flight.** The path follows from your burns minute by minute, to the end of the job. Running time by any amount only moves the tug along it, and a new plan leaves the past as it was.
- **A crash can't hide beyond the forecast.** It's always the last of the events ahead, and the time control gives out no minutes toward one until it has been accepted. Spotting the impact, drawing it and asking you are only tested.
- **Every contract can be done.** Its route is flown by the player's own rules before it can exist, so this is checked each time. The route delivers by the deadline, on a budget that fits your tank, and it's the one you watch. That routes are found at all is only tested.
- **A catch needs position and speed,** within 100 km and 10 m/s, and a delivery needs the same at the Yard with every derelict in tow. Working out where things are is only tested.
- **Fuel never goes up in flight,** any burn takes some while there's some to take, and more mass never makes a burn cheaper. That a derelict's mass is counted is only tested.
- **Money adds up.** A fee is on the statement only for a delivery, and settling changes what you're worth by the statement's total and ends the job. Repaying changes it by nothing, and a part costs its price in cash. The amounts of fuel bills, bonuses and interest are only tested.

## What's only tested

Gravity is compared with Kepler's exact orbits and the textbook's transfers. The screens are tested with chosen and random keys, and saving on a simulated machine, with signals, a power cut and a full disk. `test/career.py` plays a job on the built program, going only by its screen.
