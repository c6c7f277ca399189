# Notes

## Open questions about the spec
None.

## Rules that must always hold
1. Metal never grows back: no move raises any cell of the block.
2. The amounts that the moves remove add up to exactly what the block has lost.
3. A cross section is the same whichever checkpoint produced it.
4. A move that wasn't checked is never called clear, and nor is its run, however the run ended.
5. A crash at a clamp or at a cell's center is never called clear. That's a rapid that removes any
   metal, a holder that hits the block, a tool that hits a clamp, or a cut into the intended shape by
   more than the tolerance, whether by one straight move, a curve, many short moves or several passes.
6. A job that stays within the tolerance gets no gouge warning.
7. Nothing that's sent after a move changes the tolerance that it's checked against.
8. A job is run whole or not at all. It never runs with a move missing, or with anything in its lines
   or its program that the server doesn't understand and follow.
9. A G-code program is checked just as its moves would be as plain lines.
10. However many incremental moves there are, rounding never adds up.
11. No program runs with a sliver of an arc and a whole turn confused.
12. No program runs with a cut while its spindle is stopped.
13. With or without `quiet`, the first warning of each kind is sent, and so is one as deep as the
    deepest. So every clamp that's hit is named at least once.
14. `quiet` changes no amount and no cross section.

## Other rules
### The block and the tools
- The grid can't hold an undercut.
- A cell is at least 0.01 mm, and the block's sides are whole numbers of cells.
- A tool is at least two cells wide, and a `part` region has to cover a cell's center. Otherwise a
  crash could fall between cells and be called clear.
- A tool cuts along its whole length. Its holder is wider than it, and goes up without end.
- The tool appears at `start`, and `use` changes it in place. Any metal that it's already in counts
  toward the next move.
- A clamp fills everything below its top. Cutting through the block's bottom isn't a warning, unless
  a clamp is there, or the intended shape is there and is thicker than the tolerance.
- `part` and `clamp` lines may come anywhere, and apply to all of a job's moves, even earlier ones.
- An arc's ends may differ by 0.01 mm in their distance from its center. Unless it's given by R, it's
  a full circle if they're on the same straight line out from there.
- A section on the border of two cells shows the one with the larger coordinate.

### Crashes
- Touching isn't hitting. A cut has to get 0.25 µm sideways into something, and a rapid, a holder or
  a tool at a clamp 0.5 µm. Heights are rounded to the nearest micrometer.
- A run goes on after a crash. A rapid move through metal removes that metal. A holder removes none,
  and a clamp is never cut.
- A rapid that takes no metal can still get a gouge warning, and its holder can hit the metal that it
  only touched.
- Being off sideways can't excuse more depth than the shape rises or falls from a cell to one of the
  eight around it. Beyond the block, the shape is 0 high.
- The grid can't always tell a scratch from a groove's side, so rules 5 and 6 each have an exception
  for a sharp point. README.md gives the first, for a point beside a wall. The other is that a groove
  that's narrower than a cell may not show in the intended shape. At `tolerance 0.05`, a 30° cone
  that's 0.04 to one side of it can then get a gouge warning.
- A ramp that's beyond each tolerance in turn, but never both at once, is a gouge if one straight move
  does it and takes metal. Split between moves it isn't, since that's also how a wall's top and side
  are each shaved. So one path can be warned of as one move, and be clear as two.
- The N moves of `quiet N` are the job's moves, whether or not they cut. An arc is one.

### Runs and connections
- A run's random id is its key. Whoever knows it may read, cancel or drop the run, and nobody else can.
- Runs and their checkpoints are kept in memory, so a restart forgets them.
- A run goes on when its sender disconnects, and a section is still worked out. A run is forgotten
  8 hours after it ends.
- An address may hold about 1 GiB of runs, and at most 64, and the server four times that. A run also
  has to fit, with the others as they are now, in 70% of the server's memory. A new run takes the place
  of its address's oldest ones that have ended. If that isn't enough, it's refused and they're kept.
- If memory runs out while a job arrives, its connection is reset with no `error` line.
- An address may be sending 8 jobs at once. A client that's silent for 10 minutes, and isn't waiting
  for a reply, is disconnected.

### In a G-code program
- A number may have a `+`. Nothing may come between a letter and its number. `G1.0` is G1, and T and H
  are whole numbers. No number may be beyond about 9 trillion.
- A comment in parentheses ends at its first `)`, and any comment may hold any bytes. A `%` can't share
  its line, even with a comment. `end` is a line of the job, so a `#` comment may follow it.
- These codes conflict: any two of G0 to G3 and the cycles, G80 and a cycle, G28 and G53, G28 and any
  of G1 to G3 or a cycle, G20 and G21, G90 and G91, G98 and G99, G43 and G49, any two of M3 to M5, and
  M9 with M7 or M8. So `G0 G80` and `G0 G28 Z0` are accepted, as is a code that's given twice.
- A line's codes all take effect before its move, wherever they stand.
- The 10 m limit is on a point or an arc's center as measured on the block, once it's rounded.
- An arc's center is worked out from its unrounded ends, and then rounded. An arc with R is refused if
  its ends are so close that rounding would join them, or send it the other way round.
- A move of no length is still a move, so G4 or a stopped spindle makes its line bad.
- G28 makes rapids whatever kind of move is in force.
- G80 leaves no kind of move in force, so a bare `X5` is refused on its line or after it.
- A hole's Z may not be above its R. In a cycle, R is unused on a line that drills no hole. Outside
  one, Q is unused, and so is P without G4.
- Going from one cycle straight to another keeps Z, R and the height before the first hole. So do G28,
  M6 and a change of units.
- G53 needs an axis, and its G0 or G1 may be in force from an earlier line.
- M6 needs a T on its line or an earlier one. That tool only has to be defined if M6 changes to it.
  Plain moves after `end` go on from the program's last point, with its last tool.
