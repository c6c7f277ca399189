# Reviews

## 2027-01-09, at 894d776

### Bug: an arc of nearly a whole turn is checked as a sliver, and its gouge is called clear

    block 60 40 20 0.25
    part box 0 0 60 40 20
    part disc 25.4 25.4 7 15
    tool 1 flat 6 25 20
    use 1
    start 25.4 25.4 50
    gcode 0 0 20
    G20 G1 X1.0001 Y1. Z-.1
    G3 X1.0002 Y1.0001 I-.3 J-.4
    M30
    end
    run
    watch last
    move last 2

**The right answer** is a gouge 2.54 deep on move 2, or else a bad line. The arc's end is 0.00002 inch
clockwise of its start, so G3 goes almost all the way round a circle an inch across, through the
part. Rules 5 and 7 of NOTES.md say that such a job is never called clear.

**The program answered:**

    status finished verdict clear checked 2 of 2 warnings 0 removed 70.96125 left 47929.03875
    move 2 clear removed 0 line 2

The same path 0.0001 inch to the left (`X1.0000`, then `X1.0001`) gets the gouge, and its move 2
removes 1138.71375. With G2 in place of G3, the job above is a harmless sliver, and gets a false gouge.

It's rare, since the ends have to be within about a micrometer of one line through the center. But the
numbers are a machine's ordinary four decimals. NOTES.md's second open question is about the false
warning, and doesn't mention the missed crash.

### Gaps for the owner to decide
README.md or NOTES.md names each of these. I tried each, and each could hurt.
- **A second clamp can go unnamed.** After the ticket's five lines, send `quiet 1`,
  `clamp -20 20 -10 24 25`, `clamp -20 30 -10 34 25`, `line -15 22 17` and `line -15 40 17`. Move 2 goes
  right through clamp 2, but the only warning is `warning 1 clamp 1 cutter`. Without `quiet`, move 2
  would at least get a warning, though for clamp 1.
- **`quiet` can hide a separate mistake.** Under `quiet 100`, a plunge 1 deep into the part gets no
  warning if it comes three moves after a slot as deep, 45 mm away. The ticket asks for that. `move`
  says `warned` of it, where the ticket would have had `clear`, and I'd keep that.
- **A later `part` line excuses an earlier gouge.** A plunge 8 deep into the part is clear if
  `part box 0 0 60 40 5` follows it, as it might when two operations are joined.
- **The spindle and length offsets aren't followed.** A G1 into metal after M5 is clear. So is
  `G49 G0 Z1` after a tool change, which a real machine would make with no length offset.
- **Small cuts can go unseen.** On 0.25 cells, a 30° cone rapids 0.46 deep across the part and is clear.
  At `tolerance 0.05`, it can go 0.187 deep at the block's edge, and a floor 0.05 thick can be drilled
  right through.
- **One ramp is warned of as one move, and clear as two,** though both remove the same metal. I saw that
  with a cut 0.122 deep at `tolerance 0.1`.
- **A form feed doesn't end a comment,** so a crashing move that follows one is skipped, and the job
  is clear.
- **Four addresses can fill the server.** After 64 empty jobs from each, a fifth address was refused.

### What else I tried, with no bug found
- 3,000 drawn programs, with inches, increments, arcs, cycles, G28, G53 and tool changes. Each got the
  answers of the plain lines from my own interpreter, its amounts added up, and `quiet` dropped just
  what my own model did. None gouged the shape that it had left, or got a rapid warning on retracing
  its path. For 250 of them, the heights and the clamp warnings matched a stepped tool.
- About 80 odd lines and numbers, lines at the 16 KB limit, a bad line early in a job of 900,000 moves,
  input cut short, and a restart.
- Several callers watching and canceling at once, and a small job beside eight huge ones, which was
  answered in 0.02 s. A stalled job is dropped after 10 minutes, and a slow job or a long watch isn't.
  A watcher that reads nothing for a minute, with many warnings waiting, is disconnected.
- A million moves on the largest grid, six times over in 2 GB of memory. In 1 GB that job is refused.
- On 0.05 cells, 250,000 drilled holes took 39 s, and 450 circles with a 10 mm cutter 11 s. Moves in the
  air aren't free: 10,000 rapids of a 50 mm cutter, all above the block, took 40 s.
