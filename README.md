# Milling Dry Run

A server that cuts a virtual block along a three-axis tool path, to find mistakes before a real
cutter does. It streams warnings while it cuts, and meanwhile answers questions about the block at
any move.

    stet build
    tmp/main --listen 127.0.0.1:9000 &

Then send it a job with any TCP client. In bash:

    exec 3<>/dev/tcp/127.0.0.1/9000; cat bracket.job >&3; head -n 10 <&3

[bracket.job](bracket.job) is a small job with mistakes in it. The server answers:

    run 1cb4d054-58e9-409c-a7c5-990fd4793492 moves 7
    warning 3 rapid x 59.875 y 13.375 depth 3.389
    warning 3 gouge x 59.875 y 13.375 depth 3.389
    warning 3 clamp 1 holder
    warning 5 holder x 33.625 y 17.125 depth 2
    warning 6 holder x 33.625 y 17.125 depth 2
    warning 7 clamp 1 cutter
    status finished verdict warned checked 7 of 7 warnings 6 removed 3775.0459375 left 44224.9540625
    move 2 clear removed 1440
    section 5 heights 20 20 20 …

To watch a run slowly, add `--pace 1s`, which makes each move take that long.

## The protocol
It's lines of text over TCP, with no sign-in and no encryption. `#` begins a comment. Lengths are
millimeters with up to three decimals, and volumes are exact cubic millimeters.

### Sending a job
A job begins with `block` and ends with `run`, whose reply is `run ID moves COUNT`.

| Line | Meaning |
|-|-|
| `block WIDTH LENGTH HEIGHT CELL` | The block, from 0 0 0 upward, and the size of its grid's cells |
| `part box X1 Y1 X2 Y2 Z` | In this rectangle, the intended shape is Z high |
| `part disc X Y DIAMETER Z` | The same, for a circle |
| `part row X Y Z Z …` | The same, for the cell at X Y and those to its right |
| `tolerance DEPTH` | How far a cut may go into the intended shape, downward or sideways. It's 0 unless you set it |
| `clamp X1 Y1 X2 Y2 TOP` | A clamp, on or beside the block. One with a TOP of 0 can stand for the table |
| `tool N flat DIAMETER LENGTH HOLDER` | A tool that sticks out by LENGTH from a holder that's HOLDER wide |
| `tool N ball DIAMETER LENGTH HOLDER` | The same, with a round end |
| `tool N cone DIAMETER LENGTH HOLDER ANGLE` | The same, with a point of ANGLE degrees, as on a drill |
| `use N` | The tool for the moves that follow |
| `start X Y Z` | Where the tool's tip begins |
| `rapid X Y Z` | A straight move that mustn't touch metal |
| `line X Y Z` | A straight cut |
| `cw X Y Z CX CY`, `ccw X Y Z CX CY` | A cut along an arc or a helix around CX CY. It's a full circle if it ends where it began |

The intended shape begins at height 0, and each `part` line replaces what it covers.

### Asking about a run
Any connection may ask. For ID, `last` stands for the job that this connection sent last. Moves and
clamps are numbered from 1, in the order they were sent.

| Command | Reply |
|-|-|
| `watch ID` | Every `warning` from the first, as it's found, and the `status` when the run ends |
| `move ID N` | The move's warnings, and then `move N VERDICT removed VOLUME` |
| `section ID N x X`, `section ID N y Y` | `section N heights …`, for each cell along that line after move N. Move 0 is the uncut block |
| `status ID` | `status PHASE verdict VERDICT checked N of COUNT warnings N removed VOLUME left VOLUME` |
| `cancel ID` | Stops the run, and sends its `status`. What it has checked can still be asked about |
| `drop ID` | Stops and forgets the run, and sends `dropped` |

- `move` and `section` wait for the run to get to their move. If it ends first, the reply is
  `move N unchecked`. A waiting client is sent `progress N of COUNT` every two seconds.
- PHASE is `running`, `finished`, `canceled` or `failed`, as when the server runs out of memory.
- VERDICT is `warned` if there's a warning, `clear` if everything was checked and there's none, and
  otherwise `unchecked`.
- `refused WHY` answers a request that can't be met. `error WHY` closes the connection, and is what
  any bad line gets, so a job never runs with a line missing.

| `warning N …` | What move N did |
|-|-|
| `rapid x X y Y depth D` | It went through metal at rapid speed. X Y is where it was deepest |
| `holder x X y Y depth D` | Its holder hit the block |
| `gouge x X y Y depth D` | Its cutter went beyond the tolerance, to D below the intended shape, and deeper than any earlier gouge there. It may have removed nothing |
| `clamp K cutter`, `clamp K holder` | That part of its tool hit clamp K |

A block can have 4,194,304 cells, with 8,192 on a side. A job can have a million moves, 1,000 tools
and 256 clamps. Coordinates go to 10 m, and a line to 16 KB. [NOTES.md](NOTES.md) has the finer rules.

## What's proved, and what's tested
These are proved for every job, wherever the code doesn't stop with a panic:
- **Metal never grows back.** No move raises any cell.
- **The amounts add up.** Each move's amount is exactly what the grid lost, and a run's amounts and
  what's left add up to the uncut block. That each batch of results begins at the move and the volume
  where the last one ended is checked on every call.
- **A cross section is the same from any checkpoint** of its job, or from none, and has the heights
  that the whole block had after that move. That a checkpoint belongs to its run's job is checked as
  it's saved.
- **Nothing unchecked is called clear.** A move's verdict is clear just when it was checked and got
  no warning, and a run's just when all its moves were. Once a run is canceled, nothing more of it is
  counted as checked.
- **A rapid move that removes any metal gets a warning.**

The rest is only tested:
- How low a tool gets over a cell, and whether a holder or a clamp is hit, are compared on straight
  moves with a tool that's stepped along. An arc's chords are compared with the true curve.
- Gouges are compared with a stepped tool too, on straight moves, curves and many short moves that lie
  close to the tolerance. At tolerance 0, they're also compared with the grid before and after each move.
- Reading jobs, wording replies, waiting, streaming, quotas and shutting down are tested on a
  simulated network, with clients that race.
- test/run.stet gives the built server the largest block and a million moves, with 50 clients asking
  for sections at once.

A run that fails for lack of memory has only been tried by hand. On the largest grid, a 6 mm ball
makes about 12,000 short moves a second, and a section of a million such moves takes about 50 ms.
