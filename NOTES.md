# Notes

## Rules that must always hold
1. A layer has a weak seam exactly when I came back to that same cell too late, counted to the tick.
2. A wall slumps when the weight above one of its layers exceeds that layer's strength, and at no
   other time.
3. Every litre that I pump ends up as wall or as waste, and I can't pump more than I was given.
   Wall, waste and the mix that's left always add up to the starting mix plus what I ordered. An
   order adds exactly 20 litres, and doesn't touch the clock, the nozzle, the walls or the hose.
4. The hose clogs only if I pause the flow for too long, and then it always does. Opening the flow
   and shutting it again before anything is pumped doesn't end a pause.
5. A skip leaves out a needed layer only on the one window or junction that I skipped.
6. When the plan shows a cell as ready, printing on it does no damage, then or in the next
   3 seconds.
7. Whatever I draw, the game never crashes, and the side views show every slump and every seam,
   even in an inside wall.
8. An unfinished house never passes.
9. Every built-in house can be printed without a flaw from the mix that comes with it.
10. A house of my own is approved exactly when that very plan has been printed without a flaw, from
    the mix that comes with it. Only prints of that house since its plan last changed count.
11. However the game stops, what was saved is there next time. A game never destroys a save that's
    damaged or unreadable, or that it didn't read or write itself, and it never stops saving without
    telling me.
12. Only one game saves in the folder at a time, even if that's replaced or deleted.

## Other rules
### Printing
- The clock waits for the first move, and stops while the window is too small. A job runs on while
  the terminal takes no output.
- A layer is printed as the nozzle enters a cell, so the starting corner gets its first at the end
  of a lap.
- A slumped layer is wall, and counts toward the wall's six. It bulges to half its height, weighs
  the same, and doesn't slump again.
- Only the latest turn is remembered, and it's forgotten when the nozzle stops.
- With the flow shut, a turn waits for a wall up to four cells ahead. If there's none, the nozzle
  leaves the wall at once. It never leaves the rectangle around the house.
- A flow that's opened before the hose clogs, and stays open, always saves it, even if the next
  litre comes after the 60th tick.
- A purge leaves the flow as it was, so a hose that stays shut clogs again.
- A second x calls a skip off, unless the nozzle is already crossing. Space ends a crossing.
- A skip that has left its window and turns back treats it as any other window. One that stops at a
  dead end keeps the flow shut, so the hose clogs.

### The job screen and the report
- "Cell ahead" is the cell that the nozzle will enter next, so it follows a turn that's waiting. It
  judges that cell as it is now, and not as it will be when the nozzle gets there.
- The mix bar shows what's left as a share of the starting mix plus what's been ordered.
- The latest mishap's message stays for 3 seconds of the job's clock, and so does the refusal of a
  fourth order. The refusal has a row of its own, so it hides no other message.
- After a spill, the message calls for x only if x can skip that cell.
- When the walls are up, the rest of the mix is never pumped, so it's neither wall nor waste.
- A house gets one star for a score of 60, two for 90 and three for 100, and a roof only if no layer
  is missing. Waste and orders cost no score and no star.
- An unfinished house that scores 90 or more is told "Unfinished, so it can't pass." It keeps its
  score and its stars.

### Drawing and the menu
- A house opens at the top left of the board, wherever it was drawn.
- A pen that's down marks at once when it's lowered or changed. Marking a cell with what it already
  has isn't a change, so u passes over it. u leaves the cursor where it is.
- The board has unsaved changes when it differs from how it opened, so an untouched copy has none.
- Any plain key but y answers a question with no, and does nothing else. Ctrl-C quits at once.
- A name that's too long can be typed, and is refused at Enter. A copy is offered no name.
- After a house is deleted, the menu chooses the next one, or the one before if it was the last.

### Keeping
- A save that fails is tried again every second, and on quitting. That includes one whose look at
  the file was spoiled by a passing disk error.
- A game that couldn't make or lock the folder when it started saves nothing. So a second game shows
  what was saved when it started, and saves nothing even after the first quits.
- A game that stopped saving after it started, or whose last save failed, also says so on the
  terminal as it quits.
- A save counts as a game's own only if it has the very bytes that the game last read or wrote, or
  last tried to write. So an earlier save of that same game stays, as any backup does.
- A save that's a link out of its folder is unreadable.
- A folder that's been replaced belongs to the first game that starts there or tries to save there.
  That game keeps others out until it quits, even if it has stopped saving.
- In a save from before mix could be ordered, each house that scored 100 is approved.
