// The lines that describe a run to a client.
import ./run { Run }
import ./units { Height, mm }

pub fn status(run: Run) -> Text {
  grid = run.job.grid
  "status {run.phase.name} verdict {run.verdict().name} checked {run.checked} of {run.job.moves.size}"
    + " removed {grid.volume_text(run.removed())} left {grid.volume_text(run.left)}\n"
}

pub fn move(run: Run, number: Int) -> Text {
  line = "move {number} {run.move_verdict(number).name}"
  report = run.report(number) else return "{line}\n"
  "{line} removed {run.job.grid.volume_text(report.removed)}\n"
}

pub fn progress(run: Run) -> Text { "progress {run.checked} of {run.job.moves.size}\n" }

pub fn section(number: Int, heights: [Height]) -> Text {
  "section {number} heights {heights.map(height => mm(height)).join(" ")}\n"
}
