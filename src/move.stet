// One move of the tool path, and the straight strokes that it's simulated as.
part solids

import ./arc { Arc }
import ./grid { Grid }
import ./sweep { Position, Stroke, Sweep }
import ./tool { Solid, Tool }
import ./units { Coordinate, Height, Length }

pub data Point { x: Coordinate, y: Coordinate, z: Coordinate }
pub type Motion = rapid | line | arc(center_x: Coordinate, center_y: Coordinate, is_clockwise: Bool)
pub data Move { tool: Tool, from: Point, to: Point, motion: Motion }

fn Point.position(self) -> Position { Position { x: F64(@x), y: F64(@y), z: F64(@z) } }

// Returns none for a straight move.
pub fn Move.arc(self) -> Arc? {
  :arc(center_x, center_y, is_clockwise) = @motion else return none
  Arc(@from.position(), @to.position(), (F64(center_x), F64(center_y)), is_clockwise)
}

pub fn Move.stroke_count(self) -> Size { @arc()?.chord_count() else 1 }

pub fn Move.stroke(self, index: Int) -> Stroke {
  curve = @arc() else return Stroke { from: @from.position(), to: @to.position() }
  count = F64(curve.chord_count())
  Stroke { from: curve.at(F64(index) / count), to: curve.at((F64(index) + 1.0) / count) }
}

// Roughly how many cells it takes to simulate the move, for a part of its tool that's this wide.
pub fn Move.work(self, grid: Grid, diameter: Length) -> Int {
  Stroke { from, to } = @stroke(0)
  width = F64(diameter) / F64(grid.cell)
  length = width + (to.x - from.x).hypot(to.y - from.y) / F64(grid.cell)
  @stroke_count() * (100 + (width * length).to_int_clamped(0, grid.cell_count()))
}
