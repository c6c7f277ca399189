# Milling Dry Run

This server finds the mistakes in a three-axis milling program before a real cutter does. You send it
your block, clamps, tools and finished part, along with the G-code, and it cuts a virtual block. It
warns you of a rapid through metal, a holder that hits the block, a tool that hits a clamp, and a cut
into the finished part, which is called a gouge.

## Checking a G-code file
**First, start the server** from this folder. It prints `listening on` when it's ready.

    stet build
    tmp/main --listen 127.0.0.1:9000 &

**Second, describe the setup.** Lengths are in millimeters, from the block's lower front left corner.
This is [holes.setup](holes.setup), and [Sending a job](#sending-a-job) explains every line.

    block 60 40 20 0.25      # 60 by 40 by 20 mm, looked at in cells of 0.25 mm
    tolerance 0.01           # a cut may go this far into the part
    part box 0 0 60 40 20    # the finished part is the whole block,
    part disc 20 30 4 15     # but for two 4 mm holes whose floors are 15 high
    part disc 40 30 4 15
    clamp 28 28 32 32 25     # two opposite corners, and its top
    tool 2 flat 4 25 20      # T2 is 4 wide, and sticks out 25 from a holder that's 20 wide
    use 2                    # the tool in the spindle
    start 0 0 100            # where its tip is, at the machine's home
    gcode 0 0 20             # the program's zero, here on top of the block

The G-code stays just as it goes to the machine. This is [holes.nc](holes.nc), which drills the holes.

    %
    O1001 (TWO HOLES)
    G90 G17 G21 T2 M06
    G54 G00 X20. Y30. S5000 M03
    G43 Z15. H02
    G99 G83 Z-5. R2. Q1. F200.
    X40.
    G80
    G28 G91 Z0.
    M30
    %

**Third, send them both,** followed by the lines `end`, `run` and `watch last`. Any TCP client will do,
and this uses bash.

    exec 3<>/dev/tcp/127.0.0.1/9000
    { cat holes.setup holes.nc; printf '\nend\nrun\nwatch last\n'; } >&3
    sed -e '/^status /q' -e '/^refused /q' <&3

**Fourth, read the answer.** Your run's id will be different.

    run 5f0c2a9e-7b1d-4c3a-9e52-0d8a6b41c7f3 moves 12
    warning 7 clamp 1 cutter line 7
    status finished verdict warned checked 12 of 12 warnings 1 removed 130 left 47870

- The `run` line says that the job was accepted, and has 12 moves. If you get an `error` line instead,
  nothing was checked, and it names the line to mend.
- Each `warning` is a crash. Here move 7 drove the cutter into clamp 1, and came from line 7 of
  holes.nc, which is `X40.`. A `rapid`, `holder` or `gouge` warning also says where on the block the
  crash was deepest, and how deep.
- The `status` line has the verdict, and the cubic millimeters that were removed and left. Only
  `verdict clear` means that every move was checked and none crashed.

The mistake here is G99, which keeps the drill low between the holes. Change it to G98 and send the job
again, and the verdict is `clear`. Always check again after a change, since one gouge can hide a later
one that goes no deeper.

Before you rely on `clear`, compare your machine with the five things that the server
[takes on trust](#sending-a-g-code-program), and [choose a cell size](#choosing-a-cell-size) that's
fine enough.

## A real job needs a tolerance
Without a `tolerance` line, a cut that goes a thousandth of a millimeter into the part is a gouge. A
program's numbers are rounded, so that alone can give a sound job gouge warnings. For example, 5 mm is
written as .1969 inch, which is 0.001 mm too deep.

So give every real job a tolerance, such as `tolerance 0.01`. Make it no more than you could accept on
the part, and less than the thickness of its thinnest floor. A floor that's no thicker than the
tolerance can be cut right through with no warning.

## What's proved, and what's only tested
A rule that's proved has been shown by mathematics to hold for every job, unless the server stops on
an internal error. One that's tested has been tried on many jobs, and could still fail on another. The
proofs only look at the block at the center of each cell.

**These are proved about the cutting:**
- Metal never grows back, and the amounts that the moves remove add up exactly to what the block lost.
  A cross section shows the block as it was after its move, whichever saved copy it's worked out from.
- A move is called clear just when it was checked and has no crash, and a run just when all its moves
  are. A run that's canceled or fails never calls the rest of its moves clear.
- A move gets one warning for each kind of crash that it has, and no others. It names the deepest place,
  or each clamp that's hit.
- A rapid that removes any metal gets a warning.
- A clear move's holder passes through no metal that its cutter left.
- A clear run never goes beyond the tolerance both downward and sideways at once, however its path is
  split into moves. It leaves a flat face within the tolerance, whatever the tool's shape. By a wall or
  on a slope, a cell may also lose the height of the biggest step to a cell beside it, which at the
  block's edge is its whole height. At tolerance 0, it leaves all of the part.
- A gouge warning is never for a cut within the tolerance.
- The [`quiet`](#hearing-of-a-long-mistake-once) line drops only repeated warnings. It keeps the first
  of each kind and one as deep as the deepest, and it changes no amount or cross section.

**These are proved about reading a job:**
- A job never runs once one of its lines has been refused, or with only part of its program. A comment
  can't hide a move behind a carriage return.
- No later line changes a move, or the tolerance that it's checked against.
- A program's moves are checked in order, each from where the last one ended. A word with an unknown
  letter is refused, and X, Y, Z, I, J or R either makes a move or is refused. A line with G4 never
  makes one.
- After M5 or M6 has stopped the spindle, a program makes only rapids until M3 or M4.
- Rounding never adds up under G91. It never turns a sliver of an arc into nearly a whole turn, or the
  reverse, and it never joins an arc's ends into a full circle.

**These are only tested:**
- The proofs rely on the tool's geometry, which is only tested. That's how an arc is split into straight
  pieces, which cells and clamps the tool reaches, how low it gets there and when, how much a rapid may
  touch, and whether a cutter is beyond the sideways tolerance.
- The meaning of a job's text is only tested. That's its numbers, which moves a line of G-code makes,
  with which tool and units, whether G91 is in force, the other refusals, and that a sound program is
  accepted.
- The replies are only tested. That's their wording, line numbers and counts of warnings, which line of
  cells a section shows, and waiting, streaming and quotas.

[The last section](#more-on-the-proofs-and-tests) has the fine points, for programmers.

## The protocol
A client sends lines of text over TCP, with no sign-in and no encryption. `#` begins a comment. Lengths
are millimeters with up to three decimals, and volumes are exact cubic millimeters. The lines of a
[G-code program](#sending-a-g-code-program) have rules of their own.

A line ends with LF or CR LF, and not with a form feed or one of Unicode's line separators. Outside a
comment, any other CR is a space. In a comment, only spaces, tabs and more CRs may follow one. Anything
else makes the line bad, even if it's a command, since an editor would show it as a line of its own.

### Sending a job
A job begins with `block` and ends with `run`, whose reply is `run ID moves COUNT`.

| Line | Meaning |
|-|-|
| `block WIDTH LENGTH HEIGHT CELL` | The block, from 0 0 0 upward, and the size of its grid's cells |
| `part box X1 Y1 X2 Y2 Z` | In this rectangle, the intended shape is Z high |
| `part disc X Y DIAMETER Z` | The same, for a circle |
| `part row X Y Z Z …` | The same, for the cell at X Y and those to its right |
| `tolerance DEPTH` | How far a cut may go into the intended shape, downward or sideways. It's 0 unless you set it, and sideways it's at most a fifth of a cell. A job may have one such line, before its first move. A second or a later one is a bad line |
| `quiet N` | Drops each warning that [repeats](#hearing-of-a-long-mistake-once) one from the N moves before it. N is from 1 to 100. A job may have one such line, anywhere outside its program, and it applies to all of the job's moves |
| `clamp X1 Y1 X2 Y2 TOP` | A clamp, on or beside the block. One with a TOP of 0 can stand for the table |
| `tool N flat DIAMETER LENGTH HOLDER` | A tool that sticks out by LENGTH from a holder that's HOLDER wide |
| `tool N ball DIAMETER LENGTH HOLDER` | The same, with a round end |
| `tool N cone DIAMETER LENGTH HOLDER ANGLE` | The same, with a point of ANGLE degrees, as on a drill |
| `use N` | The tool for the moves that follow |
| `start X Y Z` | Where the tool's tip begins |
| `rapid X Y Z` | A straight move that mustn't touch metal |
| `line X Y Z` | A straight cut |
| `cw X Y Z CX CY`, `ccw X Y Z CX CY` | A cut along an arc or a helix around CX CY. It's a full circle if it ends where it began |
| `gcode X Y Z` | A G-code program follows, with its zero at that point, and then a line `end` |

The intended shape begins at height 0, and each `part` line replaces what it covers.
[bracket.job](bracket.job) is a whole job of such lines, with mistakes in it, and some questions after.

### Sending a G-code program
A job may hold one program, after `use` and `start`. Send the file just as it goes to the machine,
between `gcode X Y Z` and `end`. `start` is the machine's home. Plain lines, including moves, may come
before and after.

Each warning about a program's move, and its `move N VERDICT removed VOLUME`, ends with `line L`.
That's the line of the file, where the one after `gcode` is 1.

The server takes five things on trust, so check them against your machine:
- **Rapids are taken as straight.** Many machines move each axis at its own top speed, and so take a
  bent path that isn't the one that was checked.
- **`X10` is taken as `X10.`,** ten millimeters or inches. Some machines read it as 0.010.
- **Length offsets are taken as right,** so Z is always where the tool's tip is.
- **The spindle is taken as running until the program's first M3, M4 or M5,** even after an M6. So a
  program that never starts it isn't refused.
- **M0 and M1 never stop the spindle.** On many machines they do.

A word is a letter, in either case, and a number with up to six decimals: `G01`, `X10.`, `z-.5`. A
line's words may come in any order, with or without spaces between. Comments are in parentheses, or
follow `;`. A line may be blank, or just `%`. Points round to the nearest micrometer, halves upward.

| Words | Meaning |
|-|-|
| G20, G21 | Inches or millimeters, until changed. A program begins with G21 |
| G90, G91 | Absolute or incremental, until changed. A program begins with G90 |
| G0, G1, G2, G3 | `rapid`, `line`, `cw` or `ccw`, until changed. A program begins with none. A line with X, Y, Z, I or J makes one move, and an omitted axis stays |
| I, J | An arc's center, from its start. Each is 0 if omitted. It's a full circle if it ends at exactly the X and Y where it began, and a bad line if its ends only round to the same X and Y, or if rounding would take it from less than a quarter turn to more than three quarters, or the reverse |
| R | Or its radius, negative for more than half a turn, and never a full circle. One that's up to 0.01 mm too short gives a half circle |
| G81, G82, G83, G73 | Drill, under G90 only. Each line with X, Y or Z makes four moves: a level rapid to above the hole, a rapid to R, one cut down to Z, and a rapid out. Z and R last until G80 or G0 to G3 ends the cycle. P and Q change nothing |
| G98, G99 | The rapid out is to R under G99. Under G98, the default, it's to the higher of R and the height before the first hole |
| G28 | Two rapids: to its line's point, and then home along just the axes that it names, at least one |
| G53 | Under G90, measures its own line's G0 or G1 from home |
| T, M6 | T picks a tool, and M6 changes to it, before its line's move |
| M3, M4, M5 | M3 and M4 start the spindle, and M5 and M6 stop it. On one line, M6 comes first, then these, then the move. While it's stopped, a line that makes a G1, G2 or G3 move or drills a hole is bad, even in the air. Rapids are allowed, and so are plain moves after `end` |
| G43 | Needs an H that's the number of the tool in use |
| M2, M30 | One has to be on the last line with words, and no earlier, so a truncated file is refused |
| G4 | Needs a P, and changes nothing. Its line may not make a move, since some machines take its X for a time |
| N, O, F, S, G17, G40, G49, G54, G94, M0, M1, M7 to M9 | These change nothing |

Anything else is a bad line, such as G41, G18, G55, `/` or `#`, which begins no comment here. So are an
unclosed comment, text after a CR, a repeated letter other than G or M, conflicting codes, a missing or
unused word, and the `end` of a program with no moves. A plain line's limits apply too. The reply is
`error line N: program line L: WHY`.

### Choosing a cell size
The block is only looked at in the center of each cell, so a cut or a crash that stays between centers
is called clear. Cells that are smaller than the mistake aren't enough. Choose them so that you could
live with these, which are the most millimeters that a tool can go unseen:

| With cells of | 0.05 | 0.1 | 0.25 | 0.5 | Any CELL, roughly |
|-|-|-|-|-|-|
| Sideways into the block's side | 0.04 | 0.07 | 0.16 | 0.32 | 0.64 × CELL |
| Sideways into a straight wall | 0.06 | 0.12 | 0.29 | 0.57 | 1.14 × CELL |
| Diagonally into a box's outside corner | 0.08 | 0.15 | 0.36 | 0.71 | 1.42 × CELL |
| Down, with a 6 mm ball | 0.001 | 0.001 | 0.006 | 0.021 | R − √(R² − CELL² / 2), for a radius R |
| Down, with a 3 mm ball | 0.001 | 0.002 | 0.011 | 0.043 | |
| Down, with a 1 mm ball | 0.002 | 0.006 | 0.033 | 0.147 | |
| Down, with a 118° cone | 0.022 | 0.043 | 0.107 | 0.213 | 0.71 × CELL / tan(ANGLE / 2) |
| Down, with a 90° cone | 0.036 | 0.071 | 0.177 | 0.354 | |
| Down, with a 60° cone | 0.062 | 0.123 | 0.307 | 0.613 | |
| Down, with a 30° cone | 0.134 | 0.266 | 0.662 | 1.321 | |

For example, to be sure of seeing a 30° cone rapid 0.2 deep into a flat face, use cells of 0.05.

- For a gouge, add the tolerance, which sideways is at most a fifth of a cell.
- The sideways figures are for a holder, or any part of a tool that's at least two cells wide, and
  they hold however deep it is. A rib, a pin or a sharp corner that's less than 1.42 cells wide may
  have no center in it, and can then be cut away unseen.
- The depths are for a flat face, and are reached at a corner of four cells. Beside a wall, the face's
  nearest center can be twice as far away, so read the figure for cells of twice the size.
- In a job with a tolerance, a rapid may also touch 0.005 mm of the block, or the sideways tolerance if
  that's less, so that rounding doesn't make a crash of going back along a slot. That metal stays, and
  a rapid's depth and amount may come out slightly smaller. So a rapid can go unseen 0.005 farther
  sideways, however deep it is. Downward, add nothing for a flat tool, 0.007 for a ball, and
  0.005 / tan(ANGLE / 2) for a cone. That's 0.003 at 118°, 0.005 at 90°, 0.009 at 60°, 0.019 at 30° and
  0.573 at 1°. None of this is added for a gouge, a holder or a clamp.
- Beside a wall or the block's edge, a point gets the sideways tolerance too. At `tolerance 0.05`, a
  30° cone can go 0.188 deep there, and not 0.05, even at a cell's center.
- A clamp is checked exactly, whatever the cells' size.

### Asking about a run
Any connection may ask. For ID, `last` stands for the job that this connection sent last. Moves and
clamps are numbered from 1, in the order they were sent.

| Command | Reply |
|-|-|
| `watch ID` | Every `warning` from the first, as it's found, and the `status` when the run ends |
| `move ID N` | The move's warnings, and then `move N VERDICT removed VOLUME` |
| `section ID N x X`, `section ID N y Y` | `section N heights …`, for each cell along that line after move N. Move 0 is the uncut block |
| `status ID` | `status PHASE verdict VERDICT checked N of COUNT warnings N removed VOLUME left VOLUME` |
| `cancel ID` | Stops the run, and sends its `status`. What it has checked can still be asked about |
| `drop ID` | Stops and forgets the run, and sends `dropped` |

- `move` and `section` wait for the run to get to their move. If it ends first, the reply is
  `move N unchecked`. A waiting client is sent `progress N of COUNT` every two seconds.
- PHASE is `running`, `finished`, `canceled` or `failed`, as when the server runs out of memory.
- VERDICT is `warned` if there's a warning, even one that `quiet` dropped, `clear` if everything was
  checked and there's none, and otherwise `unchecked`.
- `refused WHY` answers a request that can't be met. `error WHY` closes the connection, and is what
  any bad line gets, so a job never runs with a line missing.

| `warning N …` | What move N did |
|-|-|
| `rapid x X y Y depth D` | It went through metal at rapid speed, by more than [it may touch](#choosing-a-cell-size). X Y is where it was deepest |
| `holder x X y Y depth D` | Its holder hit the block |
| `gouge x X y Y depth D` | Its cutter went beyond the tolerance, to D below the intended shape, and deeper than any earlier gouge there. It may have removed nothing |
| `clamp K cutter`, `clamp K holder` | That part of its tool hit clamp K. There's one for every clamp that the cutter hit, in order of their numbers, and then likewise for the holder |

A move gets at most one rapid, one holder and one gouge warning, in that order, before its clamps'.

### Hearing of a long mistake once
With `quiet N`, a warning is a repeat if one of the N moves just before had a warning of the same kind
that was at least as deep, even if that was a repeat itself. The kinds are rapid, holder and gouge, and
each clamp's cutter and holder warnings are two more, with no depth. The place and the tool don't matter.
Each of a move's warnings is judged by itself.

`watch` and `move` don't send a repeat, and `status` doesn't count it. Its move still crashed, so it's
never called clear. If all of a move's warnings are repeats, `move` sends just
`move N warned removed VOLUME`.

### Limits
A block can have 4,194,304 cells, with 8,192 on a side. A job can have a million moves, 1,000 tools
and 256 clamps. Coordinates go to 10 m, and a line to 16 KB. [NOTES.md](NOTES.md) has the finer rules.

The server is for a shop's own network. Each address has a quota of runs, but a few addresses can
fill the server, and CPU time has no limit.

Old runs are kept while a job arrives. So if a large job's connection is reset, `drop` some old runs
to make room, and send it again.

On the largest grid, a 6 mm ball makes about 12,000 short moves a second, and a section of a million
such moves takes about 50 ms. To watch a run slowly, start the server with `--pace 1s`, which makes
each move take that long.

## More on the proofs and tests
The proofs are about a job as the server has read it, and about the results that it keeps. There, a
move's warnings include any repeats that `quiet` keeps from being sent.

- They mean the tolerance as [NOTES.md](NOTES.md) gives it, with its exceptions for a sharp point. A
  clear move in a run with warnings may go beyond it within an earlier move's gouge. A move with a gouge
  warning went beyond it both downward and sideways, though perhaps not at the same moment.
- For speed, a holder is only compared with the tiles of 16 by 16 cells whose metal stands high enough.
  That this finds as deep a crash as looking at every cell is proved, with rounding, so nothing is
  assumed of the tiles. That no number is near overflow is checked on every call. Which of several
  equally deep cells is named is only tested.
- They suppose that a run is given its own job's results. That's checked at each checkpoint, which
  includes the last move. That each batch of results follows on from the last is checked every time.
  That `quiet` compares a move with its own run's earlier moves is only tested.
- An arc whose ends round to its own center is left out of the proof about joined ends. Its refusal is
  only tested.

The tests compare drawn jobs with a tool that's stepped along the true path, G-code with the same moves
as plain lines, and `quiet` with a plain model. They garble each kind of line, and race clients on a
simulated network. They try the table of what a tool can do unseen, but its formulas and the advice below
it come from geometry. test/run.stet gives the built server the largest jobs, with many clients or little
memory, and checks that a low holder takes at most three times as long as a high one.
