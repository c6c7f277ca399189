// The lines that describe a run to a client.
import ./findings { Spot, Warning }
import ./grid { Grid }
import ./job { Job }
import ./run { Run }
import ./units { Height, mm }

pub fn status(run: Run) -> Text {
  grid = run.job.grid
  "status {run.phase.name} verdict {run.verdict().name} checked {run.checked} of {run.job.moves.size}"
    + " warnings {run.count_to_send}"
    + " removed {grid.volume_text(run.removed())} left {grid.volume_text(run.left)}\n"
}

// A move's warnings, and then its verdict.
pub fn move(run: Run, number: Int) -> Text {
  claim if number > run.checked { result == "move {number} unchecked\n" }

  line = "move {number} {run.move_verdict(number).name}"
  report = run.report(number) else return "{line}\n"
  warnings(run, number).join("")
    + "{line} removed {run.job.grid.volume_text(report.removed)}{origin(run.job, number)}\n"
}

pub fn progress(run: Run) -> Text { "progress {run.checked} of {run.job.moves.size}\n" }

pub fn section(number: Int, heights: [Height]) -> Text {
  "section {number} heights {heights.map(height => mm(height)).join(" ")}\n"
}

// A line for each warning about a checked move, apart from the repeats.
pub fn warnings(run: Run, number: Int) -> List<Text> {
  report = run.report(number) else panic("move {number} has been checked")
  report.to_send().map(found => warning(run.job, number, found))
}

pub fn warning(job: Job, number: Int, found: Warning) -> Text {
  grid = job.grid
  what = match found {
    :rapid(spot) => "rapid {place(grid, spot)}"
    :holder(spot) => "holder {place(grid, spot)}"
    :gouge(spot) => "gouge {place(grid, spot)}"
    :cutter_on_clamp(index) => "clamp {index + 1} cutter"
    :holder_on_clamp(index) => "clamp {index + 1} holder"
  }

  "warning {number} {what}{origin(job, number)}\n"
}

// What's said of a program's move ends with the line that made it.
fn origin(job: Job, number: Int) -> Text {
  if job.program_line(number) is some(line) { " line {line}" } else { "" }
}

fn place(grid: Grid, spot: Spot) -> Text {
  (x, y) = (spot.column * grid.cell + grid.cell / 2, spot.row * grid.cell + grid.cell / 2)
  "x {mm(x)} y {mm(y)} depth {mm(spot.depth)}"
}
