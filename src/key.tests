import random
import ./commentary { commentate }
import ./maker { Level }
import ./page_checks { check_names }
import ./race { Course }
import ./reader { rides_on }
import ./svg

test "the key's lines read back as the answer, with the right names, table and winner" {
  var rng = random.new(each(0..3))
  made = maker.make(edit rng, each(Level.all))
  rides = made.puzzle.answer
  grid = Grid.for_race(made.puzzle.course, rides)
  told = commentate(edit rng, made.puzzle, :every_10)
  key = svg.open(draw_key(grid, made, told, "Puzzle"))
  expect rides_on(key) == rides
  check_names(key, told.names, 10)

  // Reading by the axes allows more error than the file's rounding does.
  for rider, line in key.all("polyline", "ride") {
    for mark, spot in grid.along(rides[rider]) {
      expect line.points[mark].apart(svg.Xy { x: spot.x, y: spot.y }) < 0.01
    }
  }
}

test "the names of riders who tie don't overlap" {
  grid = Grid { course: Course { riders: 3, legs: 1, speeds: [0, 2, 5] }, top_km: 10 }
  expect finish_spots(grid, [[0, 2], [0, 5], [0, 2]]).map(spot => spot.y) == [631.0, 490.0, 647.0]
}
