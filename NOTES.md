# Notes

## Open questions about the spec
None.

## Rules that must always hold
1. Metal never grows back: no move raises any cell of the block.
2. The amounts that the moves remove add up to exactly what the block has lost.
3. A cross section is the same whichever checkpoint produced it.
4. A move that wasn't checked is never called clear, and nor is its run, however the run ended.
5. A move that crashes is never called clear: a rapid through metal, a holder that hits the block,
   a tool that hits a clamp, or a cut into the intended shape by more than the tolerance.
6. A job with a line that the server can't understand is never run.
7. A job that cuts into the part by more than the tolerance is never called clear, whether by one
   straight move, a curve, many short moves or several passes.
8. A job that stays within the tolerance gets no gouge warning.
9. Nothing that's sent after a move changes the tolerance that it's checked against.
10. A job never runs with one of its moves missing.
11. A G-code program is checked just as its moves would be as plain lines.
12. However many incremental moves there are, rounding never adds up.
13. A program with anything that the server doesn't follow never runs.
14. With `quiet`, the first warning of each kind is still sent, and so is one as deep as the deepest.
15. `quiet` changes no amount and no cross section.
16. No program runs with a sliver of an arc and a whole turn confused.
17. No program runs with a cut while its spindle is stopped.
18. Every clamp that's hit is named at least once, with or without `quiet`.
19. A rapid that removes any metal gets a warning, so touches never add up unseen.

## Other rules
- A cell is the point at its center. So rules 5 and 7 only hold at the centers, and README.md says how
  far a tool can go unseen between them. The grid can't hold an undercut.
- A cell is at least 0.01 mm, and the block's sides are whole numbers of cells.
- A tool is at least two cells wide, and a `part` region has to cover a cell's center. Otherwise a
  crash could fall between cells and be called clear.
- Touching isn't hitting. A cut has to get 0.25 µm sideways into something, and a rapid, a holder or
  a tool at a clamp 0.5 µm. Heights are rounded to the nearest micrometer.
- In a job with a tolerance, a rapid hits the block once it's more than 5 µm in, or more than the
  sideways tolerance if that's less. That layer follows a ball's or a cone's whole tip. It doesn't
  excuse a gouge, so a rapid that takes no metal can still get a gouge warning, and its holder can hit
  the metal that it left.
- The tolerance is measured from the intended shape, downward and sideways, and never adds up along
  a curve or from move to move. Sideways it's at most a fifth of a cell.
- Being off sideways can't excuse more depth than the shape rises or falls from a cell to one of the
  eight around it. So a flat face has only the downward tolerance. Beyond the block, the shape is 0 high.
- The grid can't always tell a scratch from a groove's side, so rules 7 and 8 each have an exception
  for a sharp point. These figures are for `tolerance 0.05` and a 30° cone.
  - In a cell beside a wall or the block's edge, it can go 0.188 deep and be called clear, since the
    cell is less than 0.05 inside its side.
  - A groove that's narrower than a cell may not show in the intended shape. A pass that's 0.04 to one
    side of it can then get a gouge warning.
- A ramp that's beyond each tolerance in turn, but never both at once, is a gouge if one straight move
  does it and takes metal. Split between moves it isn't, since that's also how a wall's top and side
  are each shaved. So one path can be warned of as one move, and be clear as two.
- `part` and `clamp` lines may come anywhere, and apply to all of a job's moves, even earlier ones. So
  a cut is compared with the last `part` line that covers it.
- A gouge is reported for the move that first takes the cutter beyond the tolerance at a cell, and
  for each that gouges that cell deeper, even if it removes nothing. Its depth is the farthest below
  the intended shape that the move gouged.
- A move that only passes through an earlier gouge, and goes no deeper, gets no warning for it. So
  mending one mistake can reveal the next.
- A run goes on after a crash, so that one run finds every mistake. A rapid move through metal removes
  that metal. A holder removes none, and a clamp is never cut.
- A move gets at most one rapid, one holder and one gouge warning, in that order, before its clamps'.
- The N moves of `quiet N` are the job's moves, whether or not they cut. An arc is one, and a drilled
  hole is four.
- A tool cuts along its whole length. Its holder is wider than it, and goes up without end.
- A clamp fills everything below its top. Cutting through the block's bottom isn't a warning, unless
  a clamp is there, or the intended shape is there and is thicker than the tolerance.
- The tool appears at `start`, and `use` changes it in place. Any metal that it's already in counts
  toward the next move.
- A form feed or one of Unicode's line separators doesn't end a comment, or make its line bad.
- An arc's ends may differ by 0.01 mm in their distance from its center.
- A section on the border of two cells shows the one with the larger coordinate.
- A run's random id is its key. Whoever knows it may read, cancel or drop the run, and nobody else can.
- Runs and their checkpoints are kept in memory, so a restart forgets them.
- A run goes on when its sender disconnects. It's forgotten 8 hours after it ends.
- An address may hold about 1 GiB of runs, and at most 64, and the server four times that. A run also
  has to fit, with the others as they are now, in 70% of the server's memory. A new run takes the place
  of its address's oldest ones that have ended. If that isn't enough, it's refused and they're kept.
  So four addresses that have each sent 64 jobs, however small, can fill the server for 8 hours.
- A job only takes their place once all of it has arrived. If memory runs out before then, its
  connection is reset, with no `error` line.
- A section is still worked out after its client has gone.
- An address may be sending 8 jobs at once. A client that's silent for 10 minutes, and isn't waiting
  for a reply, is disconnected.

### In a G-code program
- A number may have a `+`. Nothing may come between a letter and its number. `G1.0` is G1, and T and H
  are whole numbers. No number may be beyond about 9 trillion.
- A comment in parentheses ends at its first `)`, and any comment may hold any bytes. A `%` can't share
  its line, even with a comment. `end` is a line of the job, so a `#` comment may follow it.
- These codes conflict: any two of G0 to G3 and the cycles, G80 and a cycle, G28 and G53, G28 and any
  of G1 to G3 or a cycle, G20 and G21, G90 and G91, G98 and G99, G43 and G49, any two of M3 to M5, and
  M9 with M7 or M8. So `G0 G80` and `G0 G28 Z0` are accepted, as is a code that's given twice.
- A line's codes all take effect before its move, wherever they stand.
- The 10 m limit is on a point or an arc's center as measured on the block, once it's rounded.
- An arc's center is worked out from its unrounded ends, and then rounded. An arc with R is refused if
  its ends are so close that rounding would join them, or send it the other way round.
- An arc with I or J is refused if its ends differ in X or Y, but round to the same X and Y. One whose X
  and Y end exactly where they began is a full circle, whatever its Z does. So is one whose ends are on
  the same straight line out from its center.
- It's also refused if it's less than a quarter turn as written and more than three quarters once it's
  rounded, or the reverse.
- G4 is refused on a line that would make a move, even one of no length, a hole or a G28.
- A stopped spindle refuses a cut even if it has no length. G28 makes rapids, so it's allowed whatever
  kind of move is in force.
- G80 leaves no kind of move in force, so a bare `X5` is refused on its line or after it.
- A hole's Z may not be above its R. In a cycle, R is unused on a line that drills no hole. Outside
  one, Q is unused, and so is P without G4.
- Going from one cycle straight to another keeps Z, R and the height before the first hole. So do G28,
  M6 and a change of units.
- G53 needs an axis, and its G0 or G1 may be in force from an earlier line.
- M6 needs a T on its line or an earlier one. That tool only has to be defined if M6 changes to it.
  Plain moves after `end` go on from the program's last point, with its last tool.
