// A G-code program's lengths are counted in ticks of 0.1 nm, in which a millionth of an inch is a
// whole number. So they add up exactly, and only the points that are handed on are rounded.
import ./move { Point }
import ./units { Coordinate, max_length }
import ./words

pub const ticks_per_micrometer = 10_000

// A word's number is counted in millionths of its unit.
pub const ticks_per_millionth_mm = 1000 * ticks_per_micrometer / 1_000_000
pub const ticks_per_millionth_inch = 25_400 * ticks_per_micrometer / 1_000_000

// No length beyond this could lead from one coordinate to another.
const max_ticks = 4 * max_length * ticks_per_micrometer

pub type Ticks = Int where -max_ticks <= it <= max_ticks

// A point of the block, before it's rounded.
pub data Place { x: Ticks, y: Ticks, z: Ticks }

pub fn Place.at(point: Point) -> Place {
  Place {
    x: point.x * ticks_per_micrometer,
    y: point.y * ticks_per_micrometer,
    z: point.z * ticks_per_micrometer,
  }
}

pub fn Place.rounded(self) -> Point { Point { x: rounded(@x), y: rounded(@y), z: rounded(@z) } }

pub fn Place.rounded_xy(self) -> (Coordinate, Coordinate) { (rounded(@x), rounded(@y)) }

// Returns the nearest micrometer. A half goes upward, even below 0.
pub fn rounded(ticks: Int) -> Coordinate {
  Coordinate.of((ticks + ticks_per_micrometer / 2).floor_div(ticks_per_micrometer))
    else fail words.bad_coordinate()
}

// The same for claims. It has its own figures, so that the code's are checked against them.
pub spec fn rounds_to(ticks: Int, micrometers: Int) -> Bool {
  -5000 <= ticks - 10_000 * micrometers < 5000
}
