# Print the House in Laps

This is a terminal game about printing a house in concrete. You steer the nozzle of a building
printer around a floor plan, lapping slowly enough for the last layer to harden and quickly enough
for the next to stick. When the mix runs out, or the walls are up, side views show the house with
every slump and seam. There are five houses, from a shed with one loop to a farmhouse with four
rooms, and you can draw 20 more.

## Print your first house

Build the game and start it, in a terminal of at least 80 columns by 24 rows.

    stet build
    tmp/main

1. The menu opens on the Garden shed. Press **Enter** to print it.
2. Press **z** once, which slows the nozzle to speed 2.
3. Press **→**. The clock starts, and the nozzle sets off along the top wall.
4. When it's about halfway along, press **↓**. It keeps going, and turns at the corner.
5. In the same way, press **←** halfway down the right wall, **↑** halfway along the bottom wall,
   and **→** halfway up the left wall.
6. Repeat steps 4 and 5 for five more laps, but leave out the very last **→**.

After 63 seconds the walls are up, and this report appears. Press **q** to quit.

```text
 Garden shed, from the south (1 of 4)                       Sound      100% ★★★

                                                            Slumps            0
              ▟╰╯╰╯╰╯╰╯╰╯╰╯╰╯╰╯╰╯╰╯╰╯╰╯╰╯╰╯▙                Weak seams        0
            ▟╰╯╰╯╰╯╰╯╰╯╰╯╰╯╰╯╰╯╰╯╰╯╰╯╰╯╰╯╰╯╰╯▙              Never printed     0
          ▟╰╯╰╯╰╯╰╯╰╯╰╯╰╯╰╯╰╯╰╯╰╯╰╯╰╯╰╯╰╯╰╯╰╯╰╯▙
        ▟╰╯╰╯╰╯╰╯╰╯╰╯╰╯╰╯╰╯╰╯╰╯╰╯╰╯╰╯╰╯╰╯╰╯╰╯╰╯╰╯▙          Wall          160 L
         ████████████────────████████████████████           Waste          20 L
         ▁▁▁▁▁▁▁▁▁▁▁▁────────▁▁▁▁▁▁▁▁▁▁▁▁▁▁▁▁▁▁▁▁           Pumped        180 L
         ████████████ │ │ │ │████████████████████           Ordered         0 L
         ▁▁▁▁▁▁▁▁▁▁▁▁ │ │ │ │▁▁▁▁▁▁▁▁▁▁▁▁▁▁▁▁▁▁▁▁
         ████████████ │ │ │ │████████████████████             ░░░░░░░░░░
         ▁▁▁▁▁▁▁▁▁▁▁▁ │ │ │ │▁▁▁▁▁▁▁▁▁▁▁▁▁▁▁▁▁▁▁▁             ░        ░
         ████████████ │ │ │ │████████████████████             ░        ░
         ▁▁▁▁▁▁▁▁▁▁▁▁ │ │ │ │▁▁▁▁▁▁▁▁▁▁▁▁▁▁▁▁▁▁▁▁             ░        ░
         ████████████ │ │ │ │████████████████████             ░        ░
         ▁▁▁▁▁▁▁▁▁▁▁▁ │ │ │ │▁▁▁▁▁▁▁▁▁▁▁▁▁▁▁▁▁▁▁▁             ░        ░
         ████████████ │ │ │ │████████████████████             ██████████
         ▁▁▁▁▁▁▁▁▁▁▁▁ │ │ │ │▁▁▁▁▁▁▁▁▁▁▁▁▁▁▁▁▁▁▁▁
"'"'"'"'"'"'"'"'"'"'"'"'"'"'"'"'"'"'"'"'"'"'"'"'"'"'"'"'"'

 The walls are up. Flawless. The inspector wants to move in.
 ▁▁▁▁ sound  ≈≈≈≈ slump  ╍╍╍╍ weak seam  · ·  never printed
 ←→ more views  enter next house  r retry  esc menu  q quit
```

The 20 litres of waste fell in the doorway and on the finished sill. Pressing x before those would
have saved it.

## How to play

| Key | What it does |
|-|-|
| arrows, or h j k l | Steer. Press a turn early, and the nozzle takes it where the wall does. |
| space | Opens or shuts the flow. With it shut, you can leave the walls and cross the floor. |
| x | Skips one door, window or junction, the next that you reach. |
| z, c | Slower and faster: 11, 7, 5, 4 or 3 ticks for each cell. |
| m | Orders 20 more litres of mix, which come at once. It doesn't start the clock or end a pause. |
| p, r, Esc, q | Pause, retry, back to the menu, and quit. |

There are 20 ticks in a second. Walls are six layers high, a window's sill is two, and a door has
none. A wall has no flaw if each of its layers comes 8 to 15 seconds after the one below. A cell is
green when it's ready for more, and will be safe for at least 3 seconds. It's marked `~~~~` while
it's too soft, and `!!` for its last 3 seconds before it goes cold.

- **Slumps.** A layer can bear one layer after 100 ticks, and two after 200. Each one after that
  takes another 200, so slow down as the wall grows.
- **Seams.** A layer has a weak seam if it comes more than 300 ticks after the one below it.
- **Clogs.** The hose starts to stiffen when the flow is shut, and only pumping clears it. After 60
  ticks, it clogs if the flow is shut. A purge then holds the nozzle for 40 ticks, and wastes
  10 litres.
- **Waste.** An open nozzle pumps a litre at each step. That's waste if the cell needs none, or if
  the nozzle is standing still. Every job, even a retry, starts with 15% more mix than the walls
  hold, and three orders. It ends the moment that the mix runs out, so order more in time.
- **Skips.** Door cells side by side are one door, and window cells one window, even where walls
  meet. Each other junction cell is one by itself. The flow is shut over the one that you skip. Past
  it, the flow stays shut over doors and over finished windows and junctions, and opens on entering
  any other cell.

The score is the share of the planned layers that were printed with no slump and no seam. A house
passes with 90 or more, but only if it's finished.

## Drawing your own houses

On the menu, n opens an empty board of 14 cells by 9. e opens one of your houses to change it, or a
built-in one as a new copy, and d deletes one of yours.

| Key | What it does on the board |
|-|-|
| arrows, or h j k l | Move the cursor. |
| 1, 2, 3, 4 | Choose the pen: wall, window, door or floor. |
| space | Lowers or lifts the pen. While it's down, it marks the cell under the cursor. |
| u | Lifts the pen, and undoes the last changed cell. |
| Enter | Checks the plan, asks for a name, and saves it. |
| Esc, q | Back to the menu, and quit. With unsaved changes they ask first. |

A house needs four wall cells, and all its walls, windows and doors must join side to side in one
piece. Its name has 1 to 16 characters without its outer spaces, and differs from every other,
ignoring case. Only ASCII can be typed, so "Café" becomes "Caf". The nozzle starts on the first wall
cell in reading order, which the board marks with `@@`.

Your house is a **draft** until it scores 100 from the mix that comes with it, and then it's
**approved**. A print that pumps more than that, by ordering, can be its best score but can't
approve it. Changing its plan clears its score and its approval. Renaming it, or moving it on the
board, doesn't.

## What's saved

Your houses, their approvals and all best scores are saved as they change, in
**`~/.local/share/laps/houses`**. The file is a line with a CRC-32, and then JSON. The screen says
so if saving fails, or if another game is running, in which case this one saves nothing.

If the file is damaged, the game says so and starts with the built-in five. Before it saves anything
new, it renames that file to `houses.damaged-1`, or the next free number, in the same folder. If
the file can't be read, or isn't an ordinary file, the game leaves it alone, says so and saves
nothing.

A game looks at the file again each time that it has something to save. If that isn't what it last
read or wrote:
- A good or unreadable save stays as it is. The game says why, plays on and saves nothing more, so
  restart it to use a backup that you've put back.
- A damaged one is kept aside, and the game saves its own houses.
- A missing one is written again. If the folder is gone too, saving fails until that's back.

Only one game saves in the folder at a time. If you replace or delete the folder and another game
takes it over, the first says that it saves nothing, at the latest when it next has something to
save.

**A change that's made at the very moment of saving, between the game's look at the file and its
write, may go unnoticed and be lost.**

## What's proved

`stet prove` proves these rules for every input. A second here means 20 ticks.

- **Walls.** An open nozzle that enters an unfinished cell adds one layer there, and nothing else
  changes a wall. Slumps and seams come exactly as "How to play" says, by that cell's own ticks. A
  wall whose layers came 8 to 15 seconds apart has no flaw.
- **Mix.** A job starts with 15% more mix than its walls hold, rounded down. Wall, waste and the mix
  that's left always add up to the starting mix plus what you ordered. An order is refused exactly
  when the job is over or has used all three. Otherwise it adds 20 litres, and changes nothing else.
  A job ends exactly when the mix is gone or the walls are up.
- **The hose.** Clogs and purges come exactly as "How to play" says. The hose never clogs within 3
  seconds of pumping, and concrete never stands in it for 4 seconds without a clog.
- **Skips.** The printer opens or shuts the flow by itself only for a skip, and exactly as "How to
  play" says. A skip leaves out a needed layer only on the window or junction where it began.
- **The nozzle.** It moves at most one cell at each step, at its speed's pace, and stays on the
  site. It takes a turn onto a wall at the next step, follows its wall if no turn is waiting, and
  can't leave the walls with the flow open. Only the timer moves the clock on, a tick at a time.
- **A cell's mark.** A partly built cell is given the green mark exactly when a layer would do no
  damage at any tick in the next 3 seconds, which is always so from 10 to 12 seconds after its last
  layer. It's given `~~~~` exactly when a layer would cause a slump.
- **The report.** In any plan, every wall cell is in some side view, with nothing in front of it. A
  house scores 100 exactly when it's complete and has no slump or seam. It passes exactly when it's
  complete and at least nine in ten of its layers are sound.
- **Scores and approval.** The end of a job raises that house's best score if it was beaten, and no
  other. A draft is approved exactly when its present plan is printed without a flaw from its usual
  mix. A changed house keeps its score and its approval exactly when its plan is the same. Adding,
  changing or deleting a house leaves the others alone.
- **Drawing.** The cursor stays on the board, and a pen that's down marks its own cell and no other.
  A name is accepted exactly when it has 1 to 16 characters and no other house has it.
- **Saving.** What a game writes reads back as the same houses, scores and approvals. It writes only
  after checking its lock or taking a new one, and only if it has just found the file missing, found
  bytes that it read or tried to write itself, or moved the file aside. It moves only a file that it
  has just found damaged. A game that has stopped saving, or never began, saves nothing more. Then,
  or after a failed save, it always has a warning to show.

Any index or sum that the compiler couldn't prove safe is checked as the game runs, and so is the
limit of 20 houses. The proofs assume that those checks pass.

## What's only tested

`stet test --scripts` checks these things on chosen and generated cases. They aren't proved.

- **The keys and the screens.** Each key does what the tables say, on the house that you chose, and
  the clock keeps its pace and stops for a pause. The screens show the right marks, gauges, messages
  and warnings. The arrow keys reach every side view, and those draw each slump and seam.
- **Steering.** A turn waits for its wall, the nozzle can cross the floor, and the game knows which
  cells are junctions.
- **The report.** Its counts, the scores below 100, the stars, the roof and the wording of the
  verdict are right. A retry or a visit to the menu keeps your houses, scores and approvals.
- **The houses.** Each built-in house can be printed with no flaw and no waste, and no drawing
  crashes the game. Undo, cropping the site and the check for four walls in one piece all work.
- **The disk.** Each change is saved at once, and the next game loads it, even after a kill, a power
  cut or a failing disk. A damaged file isn't lost as it's moved aside, and an unreadable save, or
  an earlier one that you put back, stays as it is. Older versions' saves keep their approvals.
- **The lock.** It's on the folder that's there now, and it keeps a second game from saving.

## The code

| In src/ | What it has |
|-|-|
| concrete, hose, nozzle | Hardening, clogging and steering |
| job, tick_rules | One tick of the printer, orders and the count of concrete, and what a tick claims |
| plan, houses | Floor plans. houses.tests has a flawless lap for each. |
| board, design, editor | Drawing a house, checking it, and naming it |
| catalog | The built-in houses, the player's own, and their best scores |
| keeper, save_format, folder_lock | The save file |
| elevation, report | Which side views to show, and the score |
| app, view, main | The state of the interface, its keys, and the terminal |
| menu_screen, board_screen, job_screen, report_screen | The four screens |
| top_view, side_view | The pictures on them |
| paint | The colors, the layout and the gauges that the screens share |
| playing.tests | The helpers with which tests press keys and read the screen |
| ordering.tests, approval.tests | The tests of two rules that span several screens |
| restarts.tests | Whole games, one after another or side by side, on a simulated disk |

Every other .tests file tests the module that has its name, and test/run.stet plays the built game
on a real terminal. NOTES.md has the rules that must always hold, and the finer ones that this page
leaves out.

saved/ records the layout of the save file, so that a later version can't stop reading it. Run
`stet accept` after changing a type that's saved.
