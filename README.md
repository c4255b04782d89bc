# Print the House in Laps

A terminal game. Steer the nozzle of a building printer around a floor plan, lapping slowly enough
for the last layer to harden and quickly enough for the next to stick. When the mix runs out, or the
walls are up, side views show the house with every slump and seam. There are five houses, from a
shed with one loop to a farmhouse with four rooms, and you can draw 20 more.

    stet build
    tmp/main

It needs a terminal of at least 80 by 24.

## How to play

| Key | What it does |
|-|-|
| arrows, or h j k l | Steer. Press a turn early, and the nozzle takes it where the wall does. |
| space | Opens or shuts the flow. With it shut, you can leave the walls and cross the floor. |
| x | Skips one door, window or junction, the next that you reach. |
| z, c | Slower and faster: 11, 7, 5, 4 or 3 ticks for each cell. |
| m | Orders 20 more litres of mix, which come at once. A job has three orders. |
| p, r, Esc, q | Pause, retry, back to the menu, and quit. |

There are 20 ticks in a second. Walls are six layers high, a window's sill is two, and a door has
none. A wall has no flaw if each of its layers comes 8 to 15 seconds after the one below. A cell is
green when it's ready for more, and will be safe for at least 3 seconds.

- **Slumps.** A layer can bear one layer after 100 ticks, and two after 200. Each one after that
  takes another 200, so slow down as the wall grows.
- **Seams.** A layer has a weak seam if it comes more than 300 ticks after the one below it.
- **Clogs.** The hose starts to stiffen when the flow is shut, and only pumping clears it. After 60
  ticks, it clogs if the flow is shut. A purge then holds the nozzle for 40 ticks, and wastes
  10 litres.
- **Waste.** An open nozzle pumps a litre at each step. That's waste if the cell needs none, or if
  the nozzle is standing still. You get 15% more mix than the walls hold. The job ends the moment
  that the mix runs out, so order more in time.
- **Skips.** Door cells side by side are one door, and window cells one window, even where walls
  meet. Each other junction cell is one by itself. The flow is shut over the one that you skip. Past
  it, the flow stays shut over doors and over finished windows and junctions, and opens on entering
  any other cell.

The score is the share of the planned layers that were printed with no slump and no seam. A house
passes with 90 or more, but only if it's finished.

## Drawing your own houses

On the menu, n opens an empty board of 14 cells by 9. e opens one of your houses to change it, or a
built-in one as a new copy, and d deletes one of yours.

| Key | What it does on the board |
|-|-|
| arrows, or h j k l | Move the cursor. |
| 1, 2, 3, 4 | Choose the pen: wall, window, door or floor. |
| space | Lowers or lifts the pen. While it's down, it marks the cell under the cursor. |
| u | Lifts the pen, and undoes the last changed cell. |
| Enter | Checks the plan, asks for a name, and saves it. |
| Esc, q | Back to the menu, and quit. With unsaved changes they ask first. |

A house needs four wall cells, and all its walls, windows and doors must join side to side in one
piece. Its name has 1 to 16 characters, and differs from every other, ignoring case. The nozzle
starts on the first wall cell in reading order, which the board marks with `@@`.

Your house is a **draft** until it scores 100 from the mix that comes with it, and then it's
**approved**. A print that pumps more than that, by ordering, can be its best score but can't
approve it. Changing its plan clears its score and its approval. Renaming it, or moving it on the
board, doesn't.

## What's saved

Your houses, their approvals and all best scores are saved as they change, in
**`~/.local/share/laps/houses`**. The file is a line with a CRC-32, and then JSON. The screen says
so if saving fails, or if another game is running, in which case this one saves nothing.

If the file is damaged, the game says so and starts with the built-in five. Before it saves anything
new, it renames that file to `houses.damaged-1`, or the next free number, in the same folder. If
the file can't be read, or isn't an ordinary file, the game leaves it alone, says so and saves
nothing.

A game looks at the file again each time that it has something to save. If that isn't what it last
read or wrote:
- A good or unreadable save stays as it is. The game says why, plays on and saves nothing more, so
  restart it to use a backup that you've put back.
- A damaged one is kept aside, and the game saves its own houses.
- A missing one is written again. If the folder is gone too, saving fails until that's back.

Only one game saves in the folder at a time. If you replace or delete the folder and another game
takes it over, the first says that it saves nothing, at the latest when it next has something to
save.

**A change that's made at the very moment of saving, between the game's look at the file and its
write, may go unnoticed and be lost.**

## What's proved

The proofs are about the game's rules. That each key does what the tables above say, and that the
screen shows the result, is only tested. A second here means 20 ticks, and it's only tested that the
clock keeps that pace and stops for a pause.

**Walls**
- An open nozzle that enters an unfinished cell adds one layer, stamped with that tick. Nothing else
  changes a wall, no two cells share one, and no wall grows past its planned height.
- A layer has a seam exactly when it comes more than 300 ticks after the one below it.
- A layer slumps exactly when a new one takes the weight above it past its strength. Concrete never
  gets weaker with age.
- A wall of up to six layers has no flaw if each came 8 to 15 seconds after the one below.

**The mix and the hose**
- The wall, the waste and the mix that's left always add up to the starting mix plus what you
  ordered.
- An order is refused exactly when the job is over or has used all three. Otherwise it adds exactly
  20 litres and changes nothing else in the job. It doesn't start the clock or end a pause.
- A retry starts with the house's usual mix and three orders. Orders are taken only on the job
  screen, where no driving key but m changes the mix.
- An open nozzle pumps a litre at each step, and that's waste unless it has entered a cell that
  needs a layer. A shut one pumps nothing outside a purge.
- The hose clogs exactly when the flow is shut and it has been stiffening for 60 ticks. The purge
  takes 40 ticks, and wastes a litre in every fourth.
- However the flow is worked, concrete never stands in the hose for 4 seconds without a clog. The
  hose never clogs sooner than 3 seconds after pumping.
- A tick opens or shuts the flow only for a skip, and exactly as "Skips" says above. So a skip
  leaves out a needed layer only on the window or junction where it began. Which cells are junctions
  is only tested.
- The job ends exactly when the mix is gone or every wall is at its full height.

**The nozzle and the controls**
- The nozzle steps at its gear's pace, except during a purge. It moves only at a step, by at most
  one cell, and stays on the site. Once it's on a wall, it can't leave the walls with the flow open.
- It takes a turn onto a wall at the next step, and with no turn waiting it follows its wall. Turns
  that have to wait, and driving across the floor, are only tested.
- The driving keys don't move the nozzle, or change the clock, the plan, the walls or the hose. Only
  the timer moves the clock on, by one tick at a time.

**What the player sees**
- A partly built cell is marked as ready exactly when a layer would do no damage at any tick in the
  next 3 seconds. That mark is green, with a blank top row. The cell is marked `~~~~` exactly when a
  layer would cause a slump. One with `!!` is safe now, but may be cold when the nozzle gets there.
  The "Cell ahead" gauge is only tested.
- No cell stays soft for ever. It's always ready between 10 and 12 seconds after its last layer.
- In any plan, each cell of each wall is in some side view, with nothing in front of it. That the
  arrow keys reach those views, and that they draw each slump and seam, is only tested. The tests
  read every layer off the screen, for the five houses and for extreme and generated drawings.
- A house scores 100 exactly when it's complete and has no slump or seam. The report counts no
  slumps, or no seams, exactly when there are none. Other counts and scores, the stars and the roof
  are only tested.
- The verdict is a pass exactly when the house is complete and at least nine in ten of its layers
  are sound. Its wording, and which verdict the other houses get, are only tested.
- The end of a job raises that house's best score if it was beaten, and leaves the others alone.
  It's only tested that a retry or a visit to the menu keeps your houses, scores and approvals.

**Your houses**
- A job always prints the chosen house's present plan, and starts with 15% more mix than its walls
  hold, rounded down. The nozzle starts on the first wall cell in reading order.
- A draft is approved exactly when such a job ends complete, with no slump or seam, and has pumped
  no more than it started with. Adding, changing or deleting a house approves nothing.
- A new house has no score. A changed one keeps its score and its approval exactly when its plan is
  the same. Adding, changing or deleting a house leaves the other houses and their scores alone.
  That the keys act on the house that you chose is only tested.
- A name is accepted exactly when it has 1 to 16 characters without its outer spaces, and no other
  house has it, ignoring case. Typing it is only tested, and takes only ASCII, so "Café" becomes
  "Caf".
- You never have more than 20 houses of your own. That's checked each time one is added. Refusing a
  21st before you draw it is only tested.
- The cursor stays on the board, and a pen that's down marks its cell and no other. Undo, cropping
  the site, and the check for four walls in one piece are only tested.

**Keeping**
- The save's format loses nothing: it reads back as the same houses, scores and approvals. It's only
  tested that each change is saved at once, that the next game loads it, even after a kill, a power
  cut or a failing disk, and that a save from before mix could be ordered keeps its approvals.
- Before each save, a game checks its lock or takes a new one. It's only tested that this lock is on
  the folder that's there now, and that it keeps a second game from saving.
- A game writes the file only if it has just found it missing, found bytes that it has itself read
  or tried to write, or moved it aside. It moves only a file that it has just found damaged. It's
  only tested that no damaged file is lost in that step, and that one of its own earlier saves
  stays if you put it back.
- A game that has stopped saving, or never began, saves nothing more. Then, or after a failed save,
  it always has a warning. It's only tested that an unreadable save or a pipe stops it, and that the
  screen shows the warning.

It's only tested that every built-in house can be printed with no flaw and no waste, by a scripted
lap for each, and that no drawing crashes the game. Any index or sum that the compiler couldn't
prove safe is checked as the game runs. The proofs about houses and scores assume that those checks
pass when a house is looked up or a score is worked out.

## The code

| In src/ | What it has |
|-|-|
| concrete, hose, nozzle | Hardening, clogging and steering |
| job | One tick of the printer, ordering mix, and the count of concrete |
| plan, houses | Floor plans. houses.tests has a flawless lap for each. |
| board, design, editor | Drawing a house, checking it, and naming it |
| catalog | The built-in houses, the player's own, and their best scores |
| keeper, save_format, folder_lock | The save file. restarts.tests plays one game after another. |
| elevation, report | Which side views to show, and the score |
| app, view, main | The state of the interface, its keys, and the terminal |
| menu_screen, board_screen, job_screen, report_screen | The four screens |
| top_view, side_view, paint | The pictures and gauges on them |

saved/ records the layout of the save file, so that a later version can't stop reading it. Run
`stet accept` after changing a type that's saved.
