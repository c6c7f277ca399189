// Looks for crashes. Each stroke is inspected just before it's cut, so that it meets the metal as
// the strokes before it left it.
import ./crashes { are_found, told_by }
import ./gouges { Gouges }
import ./job { Job }
import ./move { Move, crash_skin }
import ./surface { Surface }
import ./sweep { Stroke, Sweep }
import ./tool { Solid }
import ./units { Height }

// The cell where a crash is worst, and how many micrometers deep it is there.
pub data Spot { column: Int, row: Int, depth: Int }

pub type Warning =
  | rapid(Spot)   // A rapid move went through metal.
  | holder(Spot)  // The holder hit the block.
  | gouge(Spot)   // The cutter went below the intended shape.
  | cutter_on_clamp(index: Int)
  | holder_on_clamp(index: Int)

// The worst of each kind of crash in the strokes of one move, and a clamp that each part hit.
pub data Findings {
  rapid: Spot? = none,
  holder: Spot? = none,
  gouge: Spot? = none,
  cutter_clamp: Int? = none,
  holder_clamp: Int? = none,
}

// Adds what's found on the stroke `index` of the move that comes after `done` others.
pub fn Findings.inspect(
  edit self,
  edit gouges: Gouges,
  job: Job,
  done: Int,
  index: Int,
  metal: Surface,
) {
  claim if are_found(old self, job, done, index) and 0 <= index < job.moves[done].stroke_count() {
    are_found(self, job, done, index + 1)
  }

  move = job.moves[done]
  stroke = move.stroke(index)
  cutter = move.sweep(job.grid, index)
  if move.motion is :rapid {
    keep_deepest(edit @rapid, cutter, metal, (column, row, height) => {
      height - (try cutter.floor(column, row))
    })
  }

  holder = Sweep(job.grid, stroke, move.tool.holder(crash_skin))
  if holder.lowest < job.grid.top {
    keep_deepest(edit @holder, holder, metal, (column, row, height) => {
      holder_depth(holder, cutter, column, row, height)
    })
  }

  if gouges.add_stroke(job, move, index, metal) is some(spot)
      and spot.depth > (@gouge?.depth else 0) {
    @gouge = spot
  }

  @cutter_clamp = @cutter_clamp else clamp_hit(job, move.tool.cutter(crash_skin), stroke)
  @holder_clamp = @holder_clamp else clamp_hit(job, move.tool.holder(crash_skin), stroke)
}

// `removed` is the volume that the move removed.
pub fn Findings.warnings(self, move: Move, removed: Int) -> List<Warning> {
  claim if move.motion is :rapid and removed > 0 { result.any(warning => warning is :rapid(_)) }
  claim told_by(result) == Findings { ..self, rapid: told_by(result).rapid }

  var warnings = List<Warning>()
  if move.motion is :rapid and removed > 0 {
    warnings.push(:rapid(@rapid else panic("a rapid removed metal that it wasn't seen to meet")))
  }

  if @holder is some(spot) { warnings.push(:holder(spot)) }
  if @gouge is some(spot) { warnings.push(:gouge(spot)) }
  if @cutter_clamp is some(index) { warnings.push(:cutter_on_clamp(index)) }
  if @holder_clamp is some(index) { warnings.push(:holder_on_clamp(index)) }
  warnings
}

// Asks for the depth of a crash at each cell whose metal stands high enough for the sweep to reach.
inline fn keep_deepest(
  edit worst: Spot?,
  sweep: Sweep,
  metal: Surface,
  depth_at: fn(Int, Int, Height) -> Int?,
) {
  for row in sweep.area.rows.first..sweep.area.rows.end {
    columns = sweep.columns_in(row)
    for column in columns.first..columns.end {
      height = metal.at(column, row)
      if height > sweep.lowest
          and depth_at(column, row, height) is some(depth)
          and depth > (worst?.depth else 0) {
        worst = Spot { column, row, depth }
      }
    }
  }
}

// The holder is wider than the cutter, so it gets to a cell first, and leaves it last. It meets the
// cell's whole height until the cutter arrives, and after that only what the cutter leaves.
fn holder_depth(holder: Sweep, cutter: Sweep, column: Int, row: Int, height: Height) -> Int? {
  pass = try holder.pass(column, row)
  (arriving, leaving) = (holder.underside(pass, pass.enter), holder.underside(pass, pass.leave))
  cut = cutter.pass(column, row) else return height - min(arriving, leaving)
  left = min(height, cutter.floor(column, row) else panic("the cutter passes over this cell"))
  max(height - min(arriving, holder.underside(pass, cut.enter)), left - leaving)
}

fn clamp_hit(job: Job, solid: Solid, stroke: Stroke) -> Int? {
  job.clamps.find_where(clamp => clamp.is_hit_by(solid, stroke))
}
