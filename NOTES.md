# Notes

## Open questions about the spec
- **Who may see a run?** The spec has no accounts. Whoever knows a run's random id may read it,
  cancel it or drop it, and nobody else can.
- **Do checkpoints outlive the server?** "Saved" is taken to mean kept in memory. A restart forgets
  every run, and the machinist sends his job again.
- **What happens after a collision?** The run goes on, so that one run finds every mistake. A rapid
  move through metal removes that metal. A holder removes none, and a clamp is never cut.

## Rules that must always hold
1. Metal never grows back: no move raises any cell of the block.
2. The amounts that the moves remove add up to exactly what the block has lost.
3. A cross section is the same whichever checkpoint produced it.
4. A move that wasn't checked is never called clear, and nor is its run, however the run ended.
5. A move that crashes is never called clear: a rapid through metal, a holder that hits the block,
   a tool that hits a clamp, or a cut below the intended shape.
6. A job with a line that the server can't understand is never run.
