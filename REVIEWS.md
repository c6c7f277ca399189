# Reviews

## 2027-01-09, at 894d776

### Bug: an arc of nearly a whole turn is checked as a sliver, and its gouge is called clear

    block 60 40 20 0.25
    part box 0 0 60 40 20
    part disc 25.4 25.4 7 15
    tool 1 flat 6 25 20
    use 1
    start 25.4 25.4 50
    gcode 0 0 20
    G20 G1 X1.0001 Y1. Z-.1
    G3 X1.0002 Y1.0001 I-.3 J-.4
    M30
    end
    run
    watch last
    move last 2

**The right answer** is a gouge 2.54 deep on move 2, or else a bad line. The arc's end is 0.00002 inch
clockwise of its start, so G3 goes almost all the way round a circle an inch across, through the
part. Rules 5 and 7 of NOTES.md say that such a job is never called clear.

**The program answered:**

    status finished verdict clear checked 2 of 2 warnings 0 removed 70.96125 left 47929.03875
    move 2 clear removed 0 line 2

The same path 0.0001 inch to the left (`X1.0000`, then `X1.0001`) gets the gouge, and its move 2
removes 1138.71375. With G2 in place of G3, the job above is a harmless sliver, and gets a false gouge.

It's rare, since the ends have to be within about a micrometer of one line through the center. But the
numbers are a machine's ordinary four decimals. NOTES.md's second open question is about the false
warning, and doesn't mention the missed crash.

### Gaps for the owner to decide
README.md or NOTES.md names each of these. I tried each, and each could hurt.
- **A second clamp can go unnamed.** After the ticket's five lines, send `quiet 1`,
  `clamp -20 20 -10 24 25`, `clamp -20 30 -10 34 25`, `line -15 22 17` and `line -15 40 17`. Move 2 goes
  right through clamp 2, but the only warning is `warning 1 clamp 1 cutter`. Without `quiet`, move 2
  would at least get a warning, though for clamp 1.
- **`quiet` can hide a separate mistake.** Under `quiet 100`, a plunge 1 deep into the part gets no
  warning if it comes three moves after a slot as deep, 45 mm away. The ticket asks for that. `move`
  says `warned` of it, where the ticket would have had `clear`, and I'd keep that.
- **A later `part` line excuses an earlier gouge.** A plunge 8 deep into the part is clear if
  `part box 0 0 60 40 5` follows it, as it might when two operations are joined.
- **The spindle and length offsets aren't followed.** A G1 into metal after M5 is clear. So is
  `G49 G0 Z1` after a tool change, which a real machine would make with no length offset.
- **Small cuts can go unseen.** On 0.25 cells, a 30° cone rapids 0.46 deep across the part and is clear.
  At `tolerance 0.05`, it can go 0.187 deep at the block's edge, and a floor 0.05 thick can be drilled
  right through.
- **One ramp is warned of as one move, and clear as two,** though both remove the same metal. I saw that
  with a cut 0.122 deep at `tolerance 0.1`.
- **A form feed doesn't end a comment,** so a crashing move that follows one is skipped, and the job
  is clear.
- **Four addresses can fill the server.** After 64 empty jobs from each, a fifth address was refused.

### What else I tried, with no bug found
- 3,000 drawn programs, with inches, increments, arcs, cycles, G28, G53 and tool changes. Each got the
  answers of the plain lines from my own interpreter, its amounts added up, and `quiet` dropped just
  what my own model did. None gouged the shape that it had left, or got a rapid warning on retracing
  its path. For 250 of them, the heights and the clamp warnings matched a stepped tool.
- About 80 odd lines and numbers, lines at the 16 KB limit, a bad line early in a job of 900,000 moves,
  input cut short, and a restart.
- Several callers watching and canceling at once, and a small job beside eight huge ones, which was
  answered in 0.02 s. A stalled job is dropped after 10 minutes, and a slow job or a long watch isn't.
  A watcher that reads nothing for a minute, with many warnings waiting, is disconnected.
- A million moves on the largest grid, six times over in 2 GB of memory. In 1 GB that job is refused.
- On 0.05 cells, 250,000 drilled holes took 39 s, and 450 circles with a 10 mm cutter 11 s. Moves in the
  air aren't free: 10,000 rapids of a 50 mm cutter, all above the block, took 40 s.

## 2027-01-09, a second look, at 623e5ce

The code is as it was, so the arc bug above is still open. I found no other wrong answer.

### Bug: a finishing pass takes minutes, not seconds, once the holder is below the uncut block's top

This job faces 20 mm off the whole block, and then finishes the new face with a 2 mm ball.

    block 200 200 50 0.1
    tool 1 flat 50 40 60
    tool 2 ball 2 15 50
    use 1
    start -30 20 30
    gcode 0 0 30
    G1 X230
    Y60
    X-30
    Y100
    X230
    Y140
    X-30
    Y180
    X230
    T2 M6 G0 X20 Y20
    G91 G1 Z-.5

Then send 250 times over: 800 lines of `X.2`, one `Y.3`, 800 of `X-.2` and one `Y.3`. End with `M30`,
`end`, `run` and `watch last`. That's 400,511 moves.

**It should take seconds.** The ball's holder stays 14.5 mm above all the metal that's left. With
`tool 2 ball 2 25 50`, which only sticks out 10 mm more, the job takes **3.3 s**.

**The program took 268 s,** for the very same answer:

    status finished verdict clear checked 400511 of 400511 warnings 0 removed 812038.17729 left 1187961.82271

It's an ordinary job, since small cutters are held short, and finishing comes after roughing. A 6 mm ball,
on a tenth of the path, took 34 s against 2.3 s. That's 1,200 moves a second, where README.md says about
12,000.

### More gaps for the owner to decide
README.md or NOTES.md names each of these, and the list above doesn't. I tried each after
`block 60 40 20 0.25`, with `start 0 0 50` and a program's zero at `0 0 20`.
- **Drilling into the table is clear,** unless a clamp stands for the table. A through hole that goes 19 mm
  below the block's bottom got no warning.
- **A bent rapid can hit a clamp.** With `clamp 18 18 22 22 30`, `G0 Z2` and then `G0 X60 Y20` is clear. A
  machine that moves both axes at full speed goes by X20 Y20, and that path hits the clamp.
- **A forgotten decimal point is clear.** With that clamp, `G0 Z15` and then `G0 X40. Y40.` is clear. On a
  machine that reads it as `Z.015`, it hits the clamp.
- **A move after `;` is skipped.** `G0 X10 Y10; G0 Z-5;` is one move, and clear. Where `;` ends a block, as
  on a Fanuc's screen, its second half is a rapid 5 deep into the block.
- **Rounding can make a false crash, whatever the tolerance.** With `tool 1 flat 6.35 40 20`, send
  `G20 G1 Z-.2`, `X1.73 Y1.2294` and `G0 X0.865 Y0.6147`. The rapid goes back to the exact middle of the slot
  that was just cut, and gets `rapid x 28.875 y 16.625 depth 5.08`. So did 2 of 200 such slots.

### What else I tried, with no bug found
- 6,600 drawn jobs of straight moves at the limits: cells from 0.01 to 1000, blocks of one cell or 0.001
  high, cones of 1° to 179°, and moves from a micrometer to 20 m. Their heights and their rapid, holder and
  clamp warnings matched my own numerical model.
- A dome given by `part row`, at three cell sizes, finished by a ball along arcs with I or with R. At
  `tolerance 0.01`, it's clear when cut 0.005 too deep, and warned at 0.03.
- Every section of a canceled run, along both axes, against the same job cut short at that move. Dropping
  a run while half-closed clients wait for it, and 100,000 questions sent before any reply is read.
- Eight addresses sending, canceling and dropping the largest grids at once, in 480 MB and in 1 GB. Some
  jobs were refused, reset or failed, as NOTES.md and README.md allow. No run was left `running`, finished
  ones agreed, and the server recovered. Nor did one address's 70 jobs push out another's run.
- Canceling a huge move stops its CPU use. A section among 100,000 full circles took 18 s, and was answered.
- Comments that look like HTTP, `end` or `run` are skipped. A file that begins with a byte order mark is
  refused, as is one with no newline before `end`.
