# Print the House in Laps

A terminal game. Steer the nozzle of a building printer around a floor plan, lapping slowly enough
for the last layer to harden and quickly enough for the next to stick. When the mix runs out, or the
walls are up, side views show the house with every slump and seam. There are five houses, from a
shed with one loop to a farmhouse with four rooms.

    stet build
    tmp/main

It needs a terminal of at least 80 by 24. It saves nothing, so best scores last until you quit.

## How to play

| Key | What it does |
|-|-|
| arrows, or h j k l | Steer. Press a turn early, and the nozzle takes it where the wall does. |
| space | Opens or shuts the flow. With it shut, you can leave the walls and cross the floor. |
| x | Skips the next door, window or junction: the flow is shut over it, and open after it. |
| z, c | Slower and faster: 11, 7, 5, 4 or 3 ticks for each cell. |
| p, r, Esc, q | Pause, retry, back to the menu, and quit. |

There are 20 ticks in a second. Walls are six layers high, a window's sill is two, and a door has
none. A wall has no flaw if each of its layers comes 8 to 15 seconds after the one below. A cell is
green when it's ready for more, and will be safe for at least 3 seconds.

- **Slumps.** A layer can bear one layer after 100 ticks, and two after 200. Each one after that
  takes another 200, so slow down as the wall grows.
- **Seams.** A layer has a weak seam if it comes more than 300 ticks after the one below it.
- **Clogs.** The hose starts to stiffen when the flow is shut, and only pumping clears it. After 60
  ticks, it clogs if the flow is shut. A purge then holds the nozzle for 40 ticks, and wastes
  10 litres.
- **Waste.** An open nozzle pumps a litre at each step. That's waste if the cell needs none, or if
  the nozzle is standing still. You get 15% more mix than the walls hold.

The score is the share of the planned layers that were printed with no slump and no seam.

## What's proved

**Walls**
- An open nozzle that enters an unfinished cell adds one layer, stamped with that tick. Nothing else
  changes a wall, no two cells share one, and no wall grows past its planned height.
- A layer has a seam exactly when it's more than 300 ticks younger than the one below it.
- A layer slumps exactly when a new one takes the weight above it past its strength. Concrete never
  gets weaker with age.
- A wall of up to six layers has no flaw if each came 8 to 15 seconds after the one below.

**The mix and the hose**
- The mix that has left the batch always equals the wall plus the waste.
- An open nozzle pumps a litre at each step, and that's waste unless it has entered a cell that
  needs a layer. A shut one pumps nothing outside a purge.
- The hose clogs exactly when the flow is shut and it has been stiffening for 60 ticks. The purge
  takes 40 ticks, and wastes a litre in every fourth.
- However the flow is worked, concrete never stands in the hose for 4 seconds without a clog. The
  hose never clogs sooner than 3 seconds after pumping.
- A tick opens or shuts the flow only for a skip. Which cells can be skipped is only tested.
- The job ends exactly when the mix is gone or every wall is at its full height. That the report is
  then drawn is only tested.

**The nozzle and the controls**
- The nozzle steps at its gear's pace, except during a purge. It moves only at a step, by at most
  one cell, and stays on the site. Once it's on a wall, it can't leave the walls with the flow open.
- It takes a turn onto a wall at the next step, and with no turn waiting it follows its wall. Turns
  that have to wait, and driving across the floor, are only tested.
- The driving keys don't move the nozzle, or change the clock, the plan, the walls, the mix or the
  hose. Only the timer moves the clock on, by one tick at a time. What each key does is only tested,
  and so is when the timer runs.

**What the player sees**
- A begun and unfinished cell is given green, or a blank top row without color, exactly when a layer
  would do no damage at any tick in the next 3 seconds. It's given `~~~~` exactly when a layer would
  cause a slump. One with `!!` is safe in that tick, but may be cold when the nozzle gets there.
  Putting the cells on the screen, and the gauge for the cell ahead, are only tested.
- No cell stays soft for ever: it's ready from 10 to 12 seconds after its last layer, at the least.
- In any plan, each cell of each wall is in some side view, with nothing in front of it. That the
  arrow keys reach those views, and that they draw each slump and seam, is only tested. The tests
  read every layer of all five houses off the screen.
- A house scores 100 exactly when it's complete and has no slump or seam. The report counts no
  slumps, or no seams, exactly when there are none. Other counts and scores, the stars and the roof
  are only tested.
- The end of a job raises that house's best score if it was beaten, and leaves the others alone.
  That the scores survive a retry or a visit to the menu is only tested.

It's only tested that every house can be printed with no flaw and no waste, by a scripted lap for
each. The menu, the messages and the rest of what's drawn have example tests. The shape of a plan's
drawing is checked at run time, as are any indexes and sums that the compiler couldn't prove safe.

## The code

| In src/ | What it has |
|-|-|
| concrete, hose, nozzle | Hardening, clogging and steering |
| job | One tick of the printer, and the count of concrete |
| plan, houses | Floor plans. houses.tests has a flawless lap for each. |
| elevation, report | Which side views to show, and the score |
| app, view, main | The state of the interface, its keys, and the terminal |
| menu_screen, job_screen, report_screen | The three screens |
| top_view, side_view, paint | The pictures and gauges on them |
