# Notes

## Open questions
- SPEC.md ends a job when the mix runs out. What if every wall reaches full height first? The job
  ends there too, and the rest of the mix is never pumped, so it's neither wall nor waste.
- Is a slumped layer waste? It's counted as wall. It bulges to half its height, and weighs the same.
- Should "Cell ahead" judge the cell as it will be when the nozzle gets there? It judges it as it is
  now, so it can say "drying, 299 ticks" just before a seam, or "soft" of a cell that hardens in
  time. Only "ready" is a promise.
- Should waste cost a star? It doesn't, unless the mix runs out, so a house can be "Flawless" with
  all of its spare mix spilled.

## Rules that must always hold
1. A layer has a weak seam exactly when I came back to that same cell too late, counted to the tick.
2. A wall slumps when the weight above one of its layers exceeds that layer's strength, and at no
   other time.
3. Every litre that I pump ends up as wall or as waste, and I can't pump more than I was given.
4. The hose clogs only if I pause the flow for too long, and then it always does. Opening the flow
   and shutting it again before anything is pumped doesn't end a pause.
5. When the plan shows a cell as ready, printing on it does no damage, then or in the next
   3 seconds.
6. The side views show every slump and every seam, even in an inside wall.
7. Every house can be printed without a flaw from the mix that comes with it.

## Other rules
- Only the latest turn is remembered, and it's forgotten when the nozzle stops.
- With the flow shut, a turn waits for a wall up to four cells ahead. If there's none, the nozzle
  leaves the wall at once. It never leaves the rectangle around the house.
- A cell that could take a layer is shown as drying, and not ready, for its last 3 seconds.
- "Cell ahead" is the cell that the nozzle will enter next, so it follows a turn that's waiting.
- A flow that's opened before the hose clogs, and stays open, always saves it, even if the next
  litre comes after the 60th tick.
- A purge leaves the flow as it was, so a hose that stays shut clogs again.
- The clock waits for the first move. It stops during a pause, and while the window is too small.
- A layer is printed as the nozzle enters a cell, so the starting corner gets its first at the end
  of a lap.
- A slumped layer doesn't slump again, and still counts toward the wall's six.
- A second x calls a skip off, unless the nozzle is already crossing. Space ends a crossing.
- The latest mishap's message stays for 3 seconds. After a spill, it calls for x only if x can skip
  that cell.
- A house gets one star for a score of 60, two for 90 and three for 100, and a roof only if no layer
  is missing.
