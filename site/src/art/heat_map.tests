import ../rules/jobs { jobs }

test "each square of each example is colored once, in its own zone" {
  for job in jobs {
    stack = job.example_stack()
    var colored = List<(Square, Zone)>(), expected = List<(Square, Zone)>()
    for run in runs_of(stack) {
      for i in 0..run.length {
        colored.push((Square { ..run.start, column: run.start.column + i }, run.zone))
      }
    }

    for row in 0..job.work.kiln.height {
      for column in 0..job.work.kiln.width {
        square = Square { column, row }
        expected.push((square, zone_of(heat_at(stack, square))))
      }
    }

    expect colored == expected
  }
}
