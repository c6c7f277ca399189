import math
import ./samples { job_of }
import ./units

fn uncut(text: Str) -> Block {
  job = job_of(text)
  Block.uncut(Frozen.of(job), job.grid.area())
}

fn row_of(block: Block, row: Int) -> Text {
  block.surface.rows[row].map(height => units.mm(height)).join(" ")
}

test "a slot removes its cells once" {
  var block = uncut("""
    block 8 4 5 1
    tool 1 flat 2 10 8
    use 1
    start -2 2 3
    line 10 2 3
    line -2 2 3
    """)
  expect block.cut_next() == 8 * 2 * 2000
  expect row_of(block, 0) == "5 5 5 5 5 5 5 5" and row_of(block, 1) == "3 3 3 3 3 3 3 3"
  expect block.cut_next() == 0
}

test "a drill leaves a cone, and stops removing metal at the block's bottom" {
  var block = uncut("""
    block 7 1 5 1
    tool 1 cone 6 20 8 90
    use 1
    start 3.5 0.5 9
    line 3.5 0.5 1
    line 3.5 0.5 -9
    """)
  expect block.cut_next() == 14_000
  expect row_of(block, 0) == "5 3 2 1 2 3 5"
  expect block.cut_next() == 11_000
  expect row_of(block, 0) == "5 0 0 0 0 0 5"
}

test "an arc cuts on its own side of the center" {
  setup = "block 9 9 5 1\ntool 1 flat 2 10 8\nuse 1\nstart 1.5 4.5 3"
  var over = uncut("{setup}\ncw 7.5 4.5 3 4.5 4.5"), under = uncut("{setup}\nccw 7.5 4.5 3 4.5 4.5")
  expect over.cut_next() == under.cut_next()
  expect row_of(over, 7) == "5 5 3 3 3 3 3 5 5" and row_of(over, 1) == "5 5 5 5 5 5 5 5 5"
  expect under.surface.rows == over.surface.rows.reversed()
}

test "a full circle removes a ring" {
  var block = uncut("block 30 30 5 0.1\ntool 1 flat 4 10 8\nuse 1\nstart 25 15 4\ncw 25 15 4 15 15")
  cubic_mm = F64(block.cut_next()) / 100_000.0
  expect (cubic_mm - math.pi * (12.0 * 12.0 - 8.0 * 8.0)).abs() < 0.5
}
