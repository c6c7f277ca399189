// Jobs for the other tests.
import random
import ./draft { Draft }
import ./job { Job }
import ./units { mm }
import ./words

// Reads a job's text, which begins with its `block` line and has no `run`.
pub fn job_of(text: Str) -> Job {
  lines = text.lines()
  var draft = Draft(words.split(lines[0])[1..])
  for line in lines[1..] { draft.add_line(words.split(line)) }

  draft.finish()
}

// A job of eight wild moves, in and around a block of 24 by 24 cells.
pub fn random_job(seed: Int) -> Job {
  var rng = random.new(seed)
  var text = """
    block 12 12 6 0.5
    tool 0 flat 2 3 5
    tool 1 ball 3 4 6
    tool 2 cone 3 2.5 4 90
    start 6 6 8
    """
  for _ in 0..8 {
    (x, y, z) = (rng.below(16_000) - 2000, rng.below(16_000) - 2000, rng.below(9000) - 500)
    motion = if rng.below(3) == 0 { "rapid" } else { "line" }
    text.add("\nuse {rng.below(3)}\n{motion} {mm(x)} {mm(y)} {mm(z)}")
  }

  job_of(text)
}
