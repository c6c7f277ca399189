// A block, or a rectangle of it, as it is after some of its job's moves.
import ./grid { Area }
import ./job { Job }
import ./move { Move }
import ./surface { Surface, lowered }
import ./units { Height }

// A cell's height after a job's first `count` moves. It depends on nothing but the job.
pub spec fn height_after(job: Job, count: Int, column: Int, row: Int) -> Int {
  claim 0 <= result <= job.grid.top

  move = job.moves.get(count - 1) else return job.grid.top
  before = height_after(job, count - 1, column, row)
  height_after_strokes(before, job.grid, job.tolerance, move, move.stroke_count(), column, row)
}

spec fn height_after_strokes(
  before: Int,
  grid: grid.Grid,
  tolerance: Height,
  move: Move,
  count: Int,
  column: Int,
  row: Int,
) -> Int {
  claim min(before, 0) <= result <= before

  if count <= 0 or count > move.stroke_count() { return before }
  height = height_after_strokes(before, grid, tolerance, move, count - 1, column, row)
  lowered(height, move.removing_sweep(grid, tolerance, count - 1).cut_at(column, row))
}

// A cell's height after `done` moves, and the first `strokes` of the next.
pub spec fn height_partway(job: Job, done: Int, strokes: Int, column: Int, row: Int) -> Int {
  claim 0 <= result <= job.grid.top

  before = height_after(job, done, column, row)
  move = job.moves.get(done) else return before
  height_after_strokes(before, job.grid, job.tolerance, move, strokes, column, row)
}

// Says that a surface is just what the job's first `count` moves leave.
pub spec fn shows(surface: Surface, job: Job, count: Int) -> Bool {
  every column: Int, row: Int {
    if surface.area.has(column, row) {
      surface.at(column, row) == height_after(job, count, column, row)
    }
  }
}

pub type Block {
  pub readonly job: Frozen<Job>,
  pub readonly surface: Surface,
  pub readonly moves_done: Size,
}
  claim @moves_done <= @job.moves.size
  claim shows(@surface, @job.value, @moves_done)

pub fn Block.uncut(take job: Frozen<Job>, area: Area) -> Block {
  claim result.job == job and result.surface.area == area and result.moves_done == 0

  surface = Surface.level(area, job.grid.top)
  Block { job, surface, moves_done: 0 }
}

pub fn Block.crop(self, area: Area) -> Block {
  require @surface.area.contains(area)

  claim result.job == @job and result.surface.area == area and result.moves_done == @moves_done

  Block { job: @job, surface: @surface.crop(area), moves_done: @moves_done }
}

// Makes the next move, and returns the volume that it removed. `before_stroke` is shown each
// stroke's index, and the metal that the stroke is about to meet.
pub fn Block.cut_next(edit self, before_stroke: fn(Int, Surface) = ignore_stroke) -> Int {
  require @moves_done < @job.moves.size

  claim @job == old @job
    and @surface.area == old @surface.area
    and @moves_done == old @moves_done + 1

  // Metal never grows back.
  claim every column: Int, row: Int {
    if @surface.area.has(column, row) { @surface.at(column, row) <= (old @surface).at(column, row) }
  }

  // The amount is exactly what the block lost.
  claim result >= 0 and result == old @surface.volume() - @surface.volume()

  move = @job.moves[@moves_done]
  var removed = 0
  for index in 0..move.stroke_count() {
    invariant @surface.area == old @surface.area
    invariant removed >= 0 and removed == old @surface.volume() - @surface.volume()
    invariant every column: Int, row: Int {
      if @surface.area.has(column, row) {
        @surface.at(column, row) == height_after_strokes(
          (old @surface).at(column, row),
          @job.grid,
          @job.tolerance,
          move,
          index,
          column,
          row,
        )
      }
    }

    before_stroke(index, @surface)
    removed += @surface.cut(move.removing_sweep(@job.grid, @job.tolerance, index))
  }

  @moves_done += 1
  removed
}

pub fn ignore_stroke(_index: Int, _metal: Surface) {}
