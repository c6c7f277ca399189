# Notes

## Open questions about the spec
- **Who may see a run?** The spec has no accounts. Whoever knows a run's random id may read it,
  cancel it or drop it, and nobody else can.
- **Do checkpoints outlive the server?** "Saved" is taken to mean kept in memory. A restart forgets
  every run, and the machinist sends his job again.
- **What happens after a collision?** The run goes on, so that one run finds every mistake. A rapid
  move through metal removes that metal. A holder removes none, and a clamp is never cut.

## Rules that must always hold
1. Metal never grows back: no move raises any cell of the block.
2. The amounts that the moves remove add up to exactly what the block has lost.
3. A cross section is the same whichever checkpoint produced it.
4. A move that wasn't checked is never called clear, and nor is its run, however the run ended.
5. A move that crashes is never called clear: a rapid through metal, a holder that hits the block,
   a tool that hits a clamp, or a cut below the intended shape.
6. A job with a line that the server can't understand is never run.

## Other rules
- A cell is the point at its center. So the grid can't see what happens between centers, and it
  can't hold an undercut.
- A cell is at least 0.01 mm, and the block's sides are whole numbers of cells.
- A tool is at least two cells wide, and a `part` region has to cover a cell's center. Otherwise a
  crash could fall between cells and be called clear.
- Touching isn't hitting. A cut has to get 0.25 µm sideways into something, and a rapid, a holder or
  a tool at a clamp 0.5 µm. Heights are rounded to the nearest micrometer.
- The tolerance also applies sideways, up to a fifth of a cell.
- A gouge is reported for a move that takes the metal, and not for one that only passes through the
  hole later. So mending one mistake can reveal the next.
- A move gets at most one warning of each kind, and names one clamp for its cutter and one for its
  holder.
- A tool cuts along its whole length. Its holder is wider than it, and goes up without end.
- A clamp fills everything below its top. Cutting through the block's bottom isn't a warning, unless
  a clamp or the intended shape is there.
- The tool appears at `start`, and `use` changes it in place. Any metal that it's already in counts
  toward the next move.
- An arc's ends may differ by 0.01 mm in their distance from its center.
- A section on the border of two cells shows the one with the larger coordinate.
- A run goes on when its sender disconnects. It's forgotten 8 hours after it ends.
- An address may hold about 1 GiB of runs, and at most 64, and the server four times that. A new run
  takes the place of its address's oldest ones that have ended, and is refused if that isn't enough.
- An address may be sending 8 jobs at once. A client that's silent for 10 minutes, and isn't waiting
  for a reply, is disconnected.
