# Print the House in Laps

A terminal game. Steer the nozzle of a building printer around a floor plan, lapping slowly enough
for the last layer to harden and quickly enough for the next to stick. When the mix runs out, or the
walls are up, side views show the house with every slump and seam. There are five houses, from a
shed with one loop to a farmhouse with four rooms.

    stet build
    tmp/main

It needs a terminal of at least 80 by 24. It saves nothing, so best scores last until you quit.

## How to play

| Key | What it does |
|-|-|
| arrows, or h j k l | Steer. Press a turn early, and the nozzle takes it where the wall does. |
| space | Opens or shuts the flow. With it shut, you can leave the walls and cross the floor. |
| x | Skips the next door, window or junction: the flow is shut over it, and open after it. |
| z, c | Slower and faster: 11, 7, 5, 4 or 3 ticks for each cell. |
| p, r, Esc, q | Pause, retry, back to the menu, and quit. |

There are 20 ticks in a second. Walls are six layers high, a window's sill is two, and a door has
none. Laps of 8 to 15 seconds are always safe, and a cell is green when it's ready for more.

- **Slumps.** A layer can bear one layer after 100 ticks, and two after 200. Each one after that
  takes another 200, so slow down as the wall grows.
- **Seams.** A layer has a weak seam if it comes more than 300 ticks after the one below it.
- **Clogs.** The hose clogs when the flow has been shut for 60 ticks without pumping. The purge holds
  the nozzle for 40 ticks, and wastes 10 litres.
- **Waste.** An open nozzle pumps a litre at each step. That's waste if the cell needs none, or if
  the nozzle is standing still. You get 15% more mix than the walls hold.

The score is the share of the planned layers that were printed with no slump and no seam.

## What's proved

- An open nozzle that enters an unfinished cell adds one layer, stamped with that tick. Nothing else
  changes a wall, and no wall grows past its planned height.
- A layer has a seam exactly when it's more than 300 ticks younger than the one below it.
- A layer slumps exactly when a new one takes the weight above it past its strength. Concrete never
  gets weaker with age.
- The mix that has left the batch always equals the wall plus the waste.
- The hose clogs on the 60th tick that the flow is shut without pumping, and at no other time.
- A cell that's judged ready or drying takes no damage from a layer in that tick.
- The nozzle moves at most one cell in a step, and stays on the site.

These are only tested: the steering, the speeds, skips, the length and cost of a purge, the score,
the keys and all that's drawn. So are the rules that the side views show every flaw, and that every
house can be printed with no flaw and no waste.

## The code

| In src/ | What it has |
|-|-|
| concrete, hose, nozzle | Hardening, clogging and steering |
| job | One tick of the printer, and the count of concrete |
| plan, houses | Floor plans. houses.tests has a flawless lap for each. |
| elevation, report | Which side views to show, and the score |
| app, view, main | The state of the interface, its keys, and the terminal |
| menu_screen, job_screen, report_screen | The three screens |
| top_view, side_view, paint | The pictures and gauges on them |
