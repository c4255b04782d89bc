# Reviews

The three bugs below have been fixed. So have the overwritten backup, the skip through a thick wall
and the house that passed with no roof. On the other questions, the owner has decided that the game
stays as it is.

## 2027-01-09, at e849034

I found two bugs, both in saving, and none in printing, ordering, drawing or scoring. The last
closing note named both situations, but they weren't written down here. "The folder" below is
`~/.local/share/laps`. To make a house called A, press `n`, space, `lll`, Enter, `A` and Enter.

### What I tried
- **Playing,** in the built game at 80 by 24: four orders, a retry, orders in mid-job and on the
  report, a held key, a window that shrinks in mid-job, no color, and a kill at the report.
- **150 random drawings,** each driven to its end by random keys, orders and pauses, in a test that
  isn't committed. Nothing panicked, the litres on the screen added up, and the side views showed
  every layer.
- **Houses:** names with quotes, backslashes and accents, a pasted name, a rename, undoing a refused
  change, deleting twice and reusing the name, and leaving with unsaved work.
- **The save:** empty, cut in half, with a newline added, from the old version and from a newer one,
  replaced or removed in mid-game, reached through links, and with a file, a folder or a pipe in the
  way. Also three games at once, an unset or odd HOME, and signals after a failed save.

### Bugs
1. **If the folder is replaced while a game is open, two games save over each other, and houses are
   lost with no warning.**
   - Input: start game 1, and make a house called Old. Leave it open, and put a copy of the folder
     in its place, as restoring a backup does: `mv laps laps.bak; cp -r laps.bak laps`. Start game 2,
     make B, and quit. The save now has Old and B. In game 1, make A, and quit.
   - Right answer: either game 2 says that it saves nothing, or B is there next time. README.md says
     that the screen says so "if another game is running, in which case this one saves nothing", and
     rule 9 in NOTES.md says that what was saved is there next time.
   - What it did: neither game showed a warning. The save has Old and A, and B is gone.
   - Deleting the folder does the same. Make Old in game 1, delete the folder, and make A, which
     says "Saving failed: the folder is gone". Start game 2, and game 1's warning goes away. Make B
     in game 2, and quit both. The save has only B.
2. **The game hangs at its start if the save is a named pipe.** This is unlikely, and loses nothing.
   - Input: run `mkfifo houses` in the folder, with no save there, and start the game.
   - Right answer: it says that it couldn't read the save, and plays without saving, as NOTES.md
     says of a save that can't be read at all. It does that if `houses` is a folder.
   - What it did: the screen was still blank after 60 seconds, when Ctrl-C ended it.

### For the owner to decide
I saw each of these. They may be deliberate, but could cost a player some work.
1. **A save that's put back during a game is overwritten.** Copy a backup over `houses` while a game
   is open, and then make a house. The backup's houses are gone, with no warning and no copy. A file
   that's damaged in mid-game is overwritten too, by the game's own good houses, though rule 9 says
   that what's damaged is never destroyed. Should the game notice that the file has changed?
2. **Once the folder is deleted, an open game doesn't make it again.** It says "Saving failed: the
   folder is gone", and goes on saying so. Quitting then loses every house, old and new, without
   asking. Should it make the folder again?
3. **A save that's a link to a file outside the folder isn't read or written.** The game says
   "permission is denied", though the file's permissions are fine, and the file is unharmed. Linking
   the whole folder works. Should a linked file work, or the message name the link?
4. **A game that saves nothing still lets you draw and name houses.** A second game warns on every
   screen, but lists the new house as usual, and q drops it without asking. Should q ask?
5. **Ctrl-C drops an unsaved drawing without asking,** as NOTES.md says. Should it ask, as q does?
6. **A name silently loses whatever isn't ASCII.** Typing "Café" saves "Caf", and a pasted name is
   ignored. Should the game take those, or say why not?

The open question in NOTES.md, on whether ordered mix may approve a house, still stands.

## 2027-01-09, again, at 7ed9f26

I found one small bug, in skipping. The code hasn't changed since the review above, so its two bugs
and its questions still stand. I looked where it didn't, always in the built game.

### What I tried
- **Whole games,** by the real clock: each built-in house at three speeds. All five can score 100.
  In 14 games the score, slumps and seams matched a separate count made from README.md's rules. In
  the other, my lap kept the flow shut too long and clogged, so I had no count to compare.
- **Skips on plans that only a player can draw:** openings that touch each other or a junction, a
  door at a dead end, and a wall two cells thick.
- **The terminal and the clock:** Ctrl-Z, a stopped process, stalled output, a hangup, a flood of
  keys, windows from 1 by 1 to 1000 by 500, six kinds of TERM, pipes, and shrinking the window during
  a name or a question. About 50,000 random keys, with resizes, gave no panic.
- **The save:** 150 kills during runs of saves, quitting in the same burst of keys as a save, a write
  that's cut short and then retried, four games started at once, a damaged file of 300 MB, a hard
  link, links within the folder, and good and dangling links to it and its parents. No saved house
  was lost.

### Bugs
1. **x before a door also skips a window or a junction that touches it, and leaves that unprinted.**
   No built-in house has such a pair, but a window beside a door is an ordinary thing to draw.
   - Input: draw the single row `###DW###`, by `n`, space, `lllllll`, space, `hhh2`, space twice,
     `h3` and space. Name it and start it. Press `x` and then right, and pause at tick 35.
   - Right answer: 6 L of wall, with a layer on the sill. README.md says that x "skips the next door,
     window or junction: the flow is shut over it, and open after it". The menu also says "the next",
     and NOTES.md gives no exception.
   - What it did: 5 L of wall, and a bare sill, with no message. The flow opened only after the
     window. Pressing space while the nozzle is on the door gets round it.
   - It can cost the roof. Copy the Garden shed, make its bottom row `##WDD#####`, and drive six
     clockwise laps at speed 2, with x before the door, and before each sill once it's finished. The
     new sill gets no layer, and once the mix runs out the report has 98% and 2 never printed. With
     `#W#DD#####`, driving in the same way scores 100.
   - A junction is missed too, as in `##D###` over `...#..`.

### For the owner to decide
I saw each of these. They may be deliberate, but could spoil a print or mislead a player.
1. **One x can keep the flow shut until the hose clogs.** In a wall two cells thick, every cell but
   the corners is a junction, so on two rows of 14, `x` and right print nothing and clog at speed 3.
   In `####D`, a skip stops on the door, and clogs there unless you steer back or open the flow.
   Should a skip end sooner?
2. **A house with unfinished walls and no roof can pass.** The 98% above gets two stars, and "The mix
   ran out. It passes, with a few remarks." Should passing need a roof?
3. **A job doesn't wait for a player who can't see it.** When the terminal took no output for
   5 seconds, as on a bad connection, the job ran on for about 100 ticks. Ctrl-Z does stop the clock,
   but `fg` starts it again at once. Should either pause the job?
