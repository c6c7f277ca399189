# Milling Dry Run

A server that cuts a virtual block along a three-axis tool path, to find mistakes before a real
cutter does. It streams warnings while it cuts, and meanwhile answers questions about the block at
any move.

    stet build
    tmp/main --listen 127.0.0.1:9000 &

Then send it a job with any TCP client. In bash:

    exec 3<>/dev/tcp/127.0.0.1/9000; cat bracket.job >&3; head -n 10 <&3

[bracket.job](bracket.job) is a small job with mistakes in it. The server answers:

    run 1cb4d054-58e9-409c-a7c5-990fd4793492 moves 7
    warning 3 rapid x 59.875 y 13.375 depth 3.389
    warning 3 gouge x 59.875 y 13.375 depth 3.389
    warning 3 clamp 1 holder
    warning 5 holder x 33.625 y 17.125 depth 2
    warning 6 holder x 33.625 y 17.125 depth 2
    warning 7 clamp 1 cutter
    status finished verdict warned checked 7 of 7 warnings 6 removed 3775.0459375 left 44224.9540625
    move 2 clear removed 1440
    section 5 heights 20 20 20 …

To watch a run slowly, add `--pace 1s`, which makes each move take that long.

The server is for a shop's own network. Each address has a quota of runs, but a few addresses can
fill the server, and CPU time has no limit.

Old runs are kept while a job arrives. So if a large job's connection is reset, `drop` some old runs
to make room, and send it again.

## The protocol
It's lines of text over TCP, with no sign-in and no encryption. `#` begins a comment. Lengths are
millimeters with up to three decimals, and volumes are exact cubic millimeters. The lines of a
[G-code program](#sending-a-g-code-program) have rules of their own.

A line ends with LF or CR LF, and not with a form feed or one of Unicode's line separators. Outside a comment, any other CR is a space. In a comment, only spaces,
tabs and more CRs may follow one. Anything else makes the line bad, even if it's a command, since an
editor would show it as a line of its own.

### Sending a job
A job begins with `block` and ends with `run`, whose reply is `run ID moves COUNT`.

| Line | Meaning |
|-|-|
| `block WIDTH LENGTH HEIGHT CELL` | The block, from 0 0 0 upward, and the size of its grid's cells |
| `part box X1 Y1 X2 Y2 Z` | In this rectangle, the intended shape is Z high |
| `part disc X Y DIAMETER Z` | The same, for a circle |
| `part row X Y Z Z …` | The same, for the cell at X Y and those to its right |
| `tolerance DEPTH` | How far a cut may go into the intended shape, downward or sideways. It's 0 unless you set it, and sideways it's at most a fifth of a cell. A job may have one such line, before its first move. A second or a later one is a bad line |
| `quiet N` | Drops each warning that [repeats](#hearing-of-a-long-mistake-once) one from the N moves before it. N is from 1 to 100. A job may have one such line, anywhere outside its program, and it applies to all of the job's moves |
| `clamp X1 Y1 X2 Y2 TOP` | A clamp, on or beside the block. One with a TOP of 0 can stand for the table |
| `tool N flat DIAMETER LENGTH HOLDER` | A tool that sticks out by LENGTH from a holder that's HOLDER wide |
| `tool N ball DIAMETER LENGTH HOLDER` | The same, with a round end |
| `tool N cone DIAMETER LENGTH HOLDER ANGLE` | The same, with a point of ANGLE degrees, as on a drill |
| `use N` | The tool for the moves that follow |
| `start X Y Z` | Where the tool's tip begins |
| `rapid X Y Z` | A straight move that mustn't touch metal |
| `line X Y Z` | A straight cut |
| `cw X Y Z CX CY`, `ccw X Y Z CX CY` | A cut along an arc or a helix around CX CY. It's a full circle if it ends where it began |
| `gcode X Y Z` | A G-code program follows, with its zero at that point, and then a line `end` |

The intended shape begins at height 0, and each `part` line replaces what it covers.

Set the tolerance below the thickness of the part's thinnest floor. A floor that's no thicker than the
tolerance can be cut right through with no warning.

### Sending a G-code program
A job may hold one program, after `use` and `start`. Send the file just as it goes to the machine,
between `gcode X Y Z` and `end`. `start` is the machine's home. Plain lines, including moves, may come
before and after. This is [holes.job](holes.job), whose program has its zero on top of the block:

    block 60 40 20 0.25
    part box 0 0 60 40 20
    part disc 20 30 4 15
    part disc 40 30 4 15
    clamp 28 28 32 32 25
    tool 2 flat 4 25 20
    use 2
    start 0 0 100
    gcode 0 0 20
    %
    O1001 (TWO HOLES)
    G90 G17 G21 T2 M06
    G54 G00 X20. Y30. S5000 M03
    G43 Z15. H02
    G99 G83 Z-5. R2. Q1. F200.
    X40.
    G80
    G28 G91 Z0.
    M30
    %
    end
    run
    watch last
    move last 5

G99 keeps the drill low between the holes, where a clamp stands. The server answers:

    run 5f0c2a9e-7b1d-4c3a-9e52-0d8a6b41c7f3 moves 12
    warning 7 clamp 1 cutter line 7
    status finished verdict warned checked 12 of 12 warnings 1 removed 130 left 47870
    move 5 clear removed 65 line 6

Each warning about a program's move, and its `move N VERDICT removed VOLUME`, ends with `line L`.
That's the line of the file, where the one after `gcode` is 1.

The server takes five things on trust, so check them against your machine:
- **Rapids are taken as straight.** Many machines move each axis at its own top speed, and so take a
  bent path that isn't the one that was checked.
- **`X10` is taken as `X10.`,** ten millimeters or inches. Some machines read it as 0.010.
- **Length offsets are taken as right,** so Z is always where the tool's tip is.
- **The spindle is taken as running until the program's first M3, M4 or M5,** even after an M6. So a
  program that never starts it isn't refused.
- **M0 and M1 never stop the spindle.** On many machines they do.

A word is a letter, in either case, and a number with up to six decimals: `G01`, `X10.`, `z-.5`. A
line's words may come in any order, with or without spaces between. Comments are in parentheses, or
follow `;`. A line may be blank, or just `%`. Points round to the nearest micrometer, halves upward.

| Words | Meaning |
|-|-|
| G20, G21 | Inches or millimeters, until changed. A program begins with G21 |
| G90, G91 | Absolute or incremental, until changed. A program begins with G90 |
| G0, G1, G2, G3 | `rapid`, `line`, `cw` or `ccw`, until changed. A program begins with none. A line with X, Y, Z, I or J makes one move, and an omitted axis stays |
| I, J | An arc's center, from its start. Each is 0 if omitted. It's a full circle if it ends at exactly the X and Y where it began, and a bad line if its ends only round to the same X and Y, or if rounding would take it from less than a quarter turn to more than three quarters, or the reverse |
| R | Or its radius, negative for more than half a turn, and never a full circle. One that's up to 0.01 mm too short gives a half circle |
| G81, G82, G83, G73 | Drill, under G90 only. Each line with X, Y or Z makes four moves: a level rapid to above the hole, a rapid to R, one cut down to Z, and a rapid out. Z and R last until G80 or G0 to G3 ends the cycle. P and Q change nothing |
| G98, G99 | The rapid out is to R under G99. Under G98, the default, it's to the higher of R and the height before the first hole |
| G28 | Two rapids: to its line's point, and then home along just the axes that it names, at least one |
| G53 | Under G90, measures its own line's G0 or G1 from home |
| T, M6 | T picks a tool, and M6 changes to it, before its line's move |
| M3, M4, M5 | M3 and M4 start the spindle, and M5 and M6 stop it. On one line, M6 comes first, then these, then the move. While it's stopped, a line that makes a G1, G2 or G3 move or drills a hole is bad, even in the air. Rapids are allowed, and so are plain moves after `end` |
| G43 | Needs an H that's the number of the tool in use |
| M2, M30 | One has to be on the last line with words, and no earlier, so a truncated file is refused |
| G4 | Needs a P, and changes nothing. Its line may not make a move, since some machines take its X for a time |
| N, O, F, S, G17, G40, G49, G54, G94, M0, M1, M7 to M9 | These change nothing |

Anything else is a bad line, such as G41, G18, G55, `/` or `#`, which begins no comment here. So are an
unclosed comment, text after a CR, a repeated letter other than G or M, conflicting codes, a missing or
unused word, and the `end` of a program with no moves. A plain line's limits apply too. The reply is
`error line N: program line L: WHY`.

### Choosing a cell size
The block is only looked at in the center of each cell, so a cut or a crash that stays between centers
is called clear. Cells that are smaller than the mistake aren't enough. Choose them so that you could
live with these, which are the most millimeters that a tool can go unseen:

| With cells of | 0.05 | 0.1 | 0.25 | 0.5 | Any CELL, roughly |
|-|-|-|-|-|-|
| Sideways into the block's side | 0.04 | 0.07 | 0.16 | 0.32 | 0.64 × CELL |
| Sideways into a straight wall | 0.06 | 0.12 | 0.29 | 0.57 | 1.14 × CELL |
| Diagonally into a box's outside corner | 0.08 | 0.15 | 0.36 | 0.71 | 1.42 × CELL |
| Down, with a 6 mm ball | 0.001 | 0.001 | 0.006 | 0.021 | R − √(R² − CELL² / 2), for a radius R |
| Down, with a 3 mm ball | 0.001 | 0.002 | 0.011 | 0.043 | |
| Down, with a 1 mm ball | 0.002 | 0.006 | 0.033 | 0.147 | |
| Down, with a 118° cone | 0.022 | 0.043 | 0.107 | 0.213 | 0.71 × CELL / tan(ANGLE / 2) |
| Down, with a 90° cone | 0.036 | 0.071 | 0.177 | 0.354 | |
| Down, with a 60° cone | 0.062 | 0.123 | 0.307 | 0.613 | |
| Down, with a 30° cone | 0.134 | 0.266 | 0.662 | 1.321 | |

For example, to be sure of seeing a 30° cone rapid 0.2 deep into a flat face, use cells of 0.05.

- For a gouge, add the tolerance, which sideways is at most a fifth of a cell.
- The sideways figures are for a holder, or any part of a tool that's at least two cells wide, and
  they hold however deep it is. A rib, a pin or a sharp corner that's less than 1.42 cells wide may
  have no center in it, and can then be cut away unseen.
- The depths are for a flat face, and are reached at a corner of four cells. Beside a wall, the face's
  nearest center can be twice as far away, so read the figure for cells of twice the size.
- In a job with a tolerance, a rapid may also touch 0.005 mm of the block, or the sideways tolerance if
  that's less, so that rounding doesn't make a crash of going back along a slot. That metal stays, and
  a rapid's depth and amount may come out slightly smaller. So a rapid can go unseen 0.005 farther
  sideways, however deep it is. Downward, add nothing for a flat tool, 0.007 for a ball, and
  0.005 / tan(ANGLE / 2) for a cone. That's 0.003 at 118°, 0.005 at 90°, 0.009 at 60°, 0.019 at 30° and
  0.573 at 1°. None of this is added for a gouge, a holder or a clamp.
- Beside a wall or the block's edge, a point gets the sideways tolerance too. At `tolerance 0.05`, a
  30° cone can go 0.188 deep there, and not 0.05, even at a cell's center.
- A clamp is checked exactly, whatever the cells' size.

### Asking about a run
Any connection may ask. For ID, `last` stands for the job that this connection sent last. Moves and
clamps are numbered from 1, in the order they were sent.

| Command | Reply |
|-|-|
| `watch ID` | Every `warning` from the first, as it's found, and the `status` when the run ends |
| `move ID N` | The move's warnings, and then `move N VERDICT removed VOLUME` |
| `section ID N x X`, `section ID N y Y` | `section N heights …`, for each cell along that line after move N. Move 0 is the uncut block |
| `status ID` | `status PHASE verdict VERDICT checked N of COUNT warnings N removed VOLUME left VOLUME` |
| `cancel ID` | Stops the run, and sends its `status`. What it has checked can still be asked about |
| `drop ID` | Stops and forgets the run, and sends `dropped` |

- `move` and `section` wait for the run to get to their move. If it ends first, the reply is
  `move N unchecked`. A waiting client is sent `progress N of COUNT` every two seconds.
- PHASE is `running`, `finished`, `canceled` or `failed`, as when the server runs out of memory.
- VERDICT is `warned` if there's a warning, even one that `quiet` dropped, `clear` if everything was
  checked and there's none, and otherwise `unchecked`.
- `refused WHY` answers a request that can't be met. `error WHY` closes the connection, and is what
  any bad line gets, so a job never runs with a line missing.

| `warning N …` | What move N did |
|-|-|
| `rapid x X y Y depth D` | It went through metal at rapid speed, by more than [it may touch](#choosing-a-cell-size). X Y is where it was deepest |
| `holder x X y Y depth D` | Its holder hit the block |
| `gouge x X y Y depth D` | Its cutter went beyond the tolerance, to D below the intended shape, and deeper than any earlier gouge there. It may have removed nothing |
| `clamp K cutter`, `clamp K holder` | That part of its tool hit clamp K. There's one for every clamp that the cutter hit, in order of their numbers, and then likewise for the holder |

A block can have 4,194,304 cells, with 8,192 on a side. A job can have a million moves, 1,000 tools
and 256 clamps. Coordinates go to 10 m, and a line to 16 KB. [NOTES.md](NOTES.md) has the finer rules.

### Hearing of a long mistake once
With `quiet N`, a warning is a repeat if one of the N moves just before had a warning of the same kind
that was at least as deep, even if that was a repeat itself. The kinds are rapid, holder and gouge, and
each clamp's cutter and holder warnings are two more, with no depth. The place and the tool don't matter.
Each of a move's warnings is judged by itself.

`watch` and `move` don't send a repeat, and `status` doesn't count it. Its move still crashed, so it's
never called clear. If all of a move's warnings are repeats, `move` sends just
`move N warned removed VOLUME`.

## What's proved, and what's tested
The rules below are proved for every job, unless the code stops with a panic. The proofs are about a
job as the server has read it, and about the results that it keeps. Reading a job's lines and numbers,
and wording and sending the replies, are only tested, except where a rule says more.

**The block**
- **Metal never grows back.** No move raises any cell.
- **The amounts add up.** Each move's amount is exactly what the grid lost, and a run's amounts and
  what's left add up to the uncut block. Results are stored a few moves at a time, and that they follow
  on from the last ones is checked each time.
- **A cross section is the same from any checkpoint** of its job, or from none, and has the heights
  that the whole block had after that move. That a checkpoint belongs to its run's job is checked as
  it's saved. Which line of cells a position picks is only tested.

**Warnings and verdicts.** Here a move's warnings include any repeats that `quiet` keeps from being sent.
- **Nothing unchecked is called clear.** A move is clear just when it was checked and got no warning,
  and a run just when all its moves are. Once a run is canceled or has failed, nothing more of it is
  counted as checked, and the reply about a later move is `move N unchecked`.
- **A rapid move that removes any metal gets a warning.** So what it only touches stays, and touches
  never add up. How much it may touch is only tested.
- **A move gets one warning for each kind of crash that it has, and no others.** A rapid, holder or
  gouge warning names the deepest cell. Each clamp is a kind of its own for the cutter, and another for
  the holder. They're listed in the order of the table above.
- **A clear move's holder passes through no metal that its cutter left.**
- **A clear run never goes beyond the tolerance** both downward and sideways at once, however its path
  is split. Nor does a clear move, except within an earlier move's gouge. At tolerance 0, a clear run
  leaves every cell at least as high as the intended shape.
- **A clear run leaves a flat face within the tolerance,** whatever the tool's shape. By a wall or on a
  slope, a cell may also lose the height of the biggest step to a cell beside it. At the block's edge,
  that's its whole height.
- **A gouge warning is never for a cut within the tolerance.** At the cell that it names, the move went
  beyond it both downward and sideways, though perhaps not at the same moment.

Those proofs about crashes and the tolerance stop at these places:
- They look at the block only at its [cells' centers](#choosing-a-cell-size).
- They trust the geometry, which is only tested: how an arc is split into straight pieces, which cells
  and clamps the tool reaches on each piece, how low it gets there, when the holder arrives, and whether the cutter is beyond the sideways
  tolerance.
- They mean the tolerance as [NOTES.md](NOTES.md) gives it, with its exceptions, such as a sharp point
  beside a wall.
- They suppose that a run is given its own job's results. That's checked at each checkpoint, which
  includes the last move.

**`quiet`**
- **It drops just the repeats,** and a job without it has none. The first warning of each kind is kept.
  For each one that's dropped, an earlier one of its kind that's at least as deep is kept. So every clamp
  that's hit is named at least once. That the running server compares a move with its own run's earlier
  moves is only tested, as is the count of the warnings that are sent.
- **It changes no amount and no cross section.**

**Reading a job**
- **A job is never run once one of its lines has been refused.**
- **Once a job has a move, no later line changes its tolerance,** or removes or alters that move. A
  later `part` line still changes the shape that the move is compared with.
- **A comment can't hide a move behind a CR.** A line is refused if its comment has a CR that's
  followed by anything but spaces, tabs and CRs. In a program, no line is read as G-code if it has such
  text after any CR.

**G-code.** Which moves a line makes, which tool it picks, whether G91 and G20 are in force, and which
line a reply names are only tested.
- **Rounding never adds up.** Under G91, each line but a G28 adds exactly its X, Y and Z to an
  unrounded position, and its move ends at the micrometer that's nearest to that.
- **A program's moves join the job as plain moves,** in order, each from where the last one ended and
  with the tool in use. So the rules above hold for them too, as they are once rounded.
- **A job is never run with part of a program.** The program has to have a move, and M2 or M30 with no
  words after. A word with an unknown letter is refused, and X, Y, Z, I, J or R makes a move or is
  refused. The other refusals are only tested.
- **A line with G4 never makes a move.**
- **A program makes only rapids while its spindle is stopped,** and the spindle starts and stops just as
  the table above says. That its rapids are then accepted is only tested.
- **Rounding never joins an arc's ends,** unless the arc ends on its own center, whose refusal is only
  tested.
- **Rounding never confuses a sliver with a whole turn.** No arc that's written as less than a quarter
  turn becomes a move of more than three quarters, or the reverse. That other arcs are accepted is only
  tested.

The rest is only tested:
- Heights, rapids, holders and clamps are compared with a tool that's stepped along the true path. The
  drawn jobs have lines, arcs, helixes and clamps, and flat, ball and cone tools of many sizes and
  angles. An arc's chords are compared with the true curve too.
- Which of several equally deep cells a holder's warning names is compared with looking at every cell.
- Gouges are compared with the stepped tool on cuts close to the tolerance, along straight and round
  walls, slopes and corners. At tolerance 0, they're also compared with the grid before and after
  each move.
- The table of what a tool can do unseen is tested at the worst place for each figure, and at drawn
  places. The formulas and the advice below it come from geometry.
- Rapids go along drawn slots that were cut in inches, and into a wall a micrometer at a time.
- Reading jobs is tested by garbling each word of each kind of line, and by mixing its line endings.
  The cells that a box or a disc covers are compared with exact arithmetic.
- Drawn tool paths are written both as G-code and as plain lines, and have to give the same job. Every
  G and M code below 1000 is tried, as is every pair of the known ones, and a program is cut short at
  each byte.
- Drawn jobs are run with and without `quiet`, and have to get the same replies, less the repeats that a
  plain model picks out.
- Wording replies, waiting, streaming, quotas, shutting down and a run that fails by a panic are
  tested on a simulated network, with clients that race.
- test/run.stet gives the built server the largest block and a million moves, with 50 clients asking
  for sections at once, a program of a million moves, and a million crashes under `quiet 100`. It
  checks that a huge move doesn't hold back an earlier warning. With little memory, it checks that new
  runs replace old ones, that runs which don't fit fail, and that half a million moves can each hit all
  256 clamps. It also checks that a low holder which is clear of the metal takes at most three times as
  long as a high one, on a face, in a pocket, in a channel and on a slope.

On the largest grid, a 6 mm ball makes about 12,000 short moves a second, and a section of a million
such moves takes about 50 ms.
