import random

const small_grid = Grid { columns: 7, rows: 5, cell: 10, top: 9 }

// The numbers are small, so that a center often lies just on a region's edge.
test "a region covers just the cells whose centers are in it or on its edge" {
  var rng = random.new(each(0..2000)), shape = Shape(small_grid)
  (x, y) = (rng.below(90) - 10, rng.below(70) - 10)
  (width, length, is_disc) = (1 + rng.below(60), 1 + rng.below(60), each(true, false))
  covered = List.filled_by(35, cell => {
    (dx, dy) = (cell % 7 * 10 + 5 - x, cell / 7 * 10 + 5 - y)
    if is_disc {
      4 * (dx * dx + dy * dy) <= width * width
    } else {
      0 <= dx <= width and 0 <= dy <= length
    }
  })

  var is_refused = false
  {
    if is_disc {
      shape.set_disc(x, y, width, 1)
    } else {
      shape.set_box(Rectangle { left: x, front: y, right: x + width, back: y + length }, 1)
    }
  } catch CoversNoCell(_) {
    is_refused = true
  }

  expect List.filled_by(35, cell => shape.at(cell % 7, cell / 7) == 1) == covered
  expect is_refused == not covered.has(true)
}
