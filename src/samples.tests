// Jobs for the other tests.
import random
import ./batch { Report }
import ./block { Block }
import ./draft { Draft }
import ./gouges { Gouges }
import ./job { Job }
import ./units { mm }
import ./words

// Reads a job's text, which begins with its `block` line and has no `run`.
pub fn job_of(text: Str) -> Job {
  lines = text.lines()
  var draft = Draft(words.split(lines[0])[1..])
  for line in lines[1..] { draft.add_line(words.split(line)) }

  draft.finish()
}

// Checks all of a job's moves.
pub fn reports_on(job: Job) -> List<Report> {
  var block = Block.uncut(Frozen.of(job), job.grid.area()), gouges = Gouges(job.grid)
  job.moves.map(_ => batch.check_next(edit block, edit gouges))
}

// A job of eight wild moves, in and around a block of 24 by 24 cells.
pub fn random_job(seed: Int) -> Job {
  var rng = random.new(seed)
  var text = """
    block 12 12 6 0.5
    tool 0 flat 2 3 5
    tool 1 ball 3 4 6
    tool 2 cone 3 2.5 4 90
    part box 0 0 12 12 1
    part disc 4 4 6 4
    start 6 6 8
    """
  var x = 6000, y = 6000
  for _ in 0..8 {
    text.add("\nuse {rng.below(3)}\n")
    z = rng.below(9000) - 500
    kind = rng.below(5)
    if kind < 3 {
      x = rng.below(16_000) - 2000
      y = rng.below(16_000) - 2000
      text.add("{if kind == 0 { "rapid" } else { "line" }} {mm(x)} {mm(y)} {mm(z)}")
    } else {
      // The end is a quarter turn counterclockwise from the start.
      (dx, dy) = (rng.below(3000) + 1, rng.below(6000) - 3000)
      center = "{mm(x - dx)} {mm(y - dy)}"
      x += -dx - dy
      y += dx - dy
      text.add("{if kind == 3 { "cw" } else { "ccw" }} {mm(x)} {mm(y)} {mm(z)} {center}")
    }
  }

  job_of(text)
}
