import random
import ./commentary { commentate }
import ./maker { Level }
import ./race { Course }

// Reads the numbers in each of these attributes, in order.
fn numbers_after(svg: Str, opening: Str) -> List<List<F64>> {
  svg.split_text(opening).list()[1..].map(rest => {
    rest.cut('\'').0.split_in(ascii_set(" ,")).map(word => word.to_float() else panic("a number"))
  })
}

test "the key's lines read back as the answer" {
  var rng = random.new(each(0..3))
  made = maker.make(edit rng, each(Level.all))
  grid = Grid.for_race(made.puzzle.course, made.puzzle.answer)
  svg = draw_key(grid, made, commentate(edit rng, made.puzzle), "Puzzle")
  lines = numbers_after(svg, "<polyline class='ride' points='")
  expect lines.size == made.puzzle.answer.size
  for rider, ride in made.puzzle.answer {
    expect lines[rider].size == 2 * ride.size
    for mark, km in ride {
      spot = grid.at(mark * 10, km)
      expect (lines[rider][2 * mark] - spot.x).abs() < 0.01
      expect (lines[rider][2 * mark + 1] - spot.y).abs() < 0.01
    }
  }
}

test "the names of riders who tie don't overlap" {
  grid = Grid { course: Course { riders: 3, legs: 1, speeds: [0, 2, 5] }, top_km: 10 }
  expect finish_spots(grid, [[0, 2], [0, 5], [0, 2]]).map(spot => spot.y) == [631.0, 490.0, 647.0]
}
