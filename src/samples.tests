// Jobs for the other tests.
import ./draft { Draft }
import ./job { Job }
import ./words

// Reads a job's text, which begins with its `block` line and has no `run`.
pub fn job_of(text: Str) -> Job {
  lines = text.lines()
  var draft = Draft(words.split(lines[0])[1..])
  for line in lines[1..] { draft.add_line(words.split(line)) }

  draft.finish()
}
