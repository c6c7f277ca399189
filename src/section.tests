import ./samples { random_job }

test "a position picks the line of cells that contains it" {
  grid = Grid { columns: 4, rows: 2, cell: 1000, top: 1 }
  expect line_at(grid, :x, 1999)?.columns == Span { first: 1, end: 2 }
  expect line_at(grid, :x, 2000)?.columns == Span { first: 2, end: 3 }
  expect line_at(grid, :y, 2000)?.rows == Span { first: 1, end: 2 }
  expect line_at(grid, :y, 2001) is none and line_at(grid, :x, -1) is none
}

test "a section from any checkpoint is that of the whole block" {
  job = Frozen.of(random_job(each(0..10)))
  var block = Block.uncut(job, job.grid.area()), checkpoints: List<Frozen<Block>?> = [none]
  for count in 1..=job.moves.size {
    _ = block.cut_next()
    checkpoints.push(Frozen.of(block))
    row = line_at(job.grid, :y, 5200) else panic("it's in the block")
    column = line_at(job.grid, :x, 7700) else panic("it's in the block")
    for checkpoint in checkpoints {
      expect replay(job, checkpoint, row, count) == [block.surface.rows[10]]
      expect replay(job, checkpoint, column, count).flatten()
        == block.surface.rows.map(cells => cells[15])
    }
  }
}
