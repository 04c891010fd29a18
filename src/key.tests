import random
import ./commentary { commentate }
import ./maker { Level }
import ./race { Course }

// Reads the numbers in each of these attributes, in order.
fn numbers_after(svg: Str, opening: Str) -> List<List<F64>> {
  svg.split_text(opening).list()[1..].map(rest => {
    rest.cut('\'').0.split_in(ascii_set(" ,")).map(word => word.to_float() else panic("a number"))
  })
}

test "the key's lines read back as the answer" {
  var rng = random.new(each(0..3))
  made = maker.make(edit rng, each(Level.all))
  grid = Grid.for_race(made.puzzle.course, made.puzzle.answer)
  svg = draw_key(grid, made, commentate(edit rng, made.puzzle, :every_10), "Puzzle")
  lines = numbers_after(svg, "<polyline class='ride' points='")
  expect lines.size == made.puzzle.answer.size
  for rider, ride in made.puzzle.answer {
    expect lines[rider].size == 2 * ride.size
    for mark, km in ride {
      spot = grid.at(mark, km)
      expect (lines[rider][2 * mark] - spot.x).abs() < 0.01
      expect (lines[rider][2 * mark + 1] - spot.y).abs() < 0.01
    }
  }
}

test "the names of riders who tie don't overlap" {
  grid = Grid { course: Course { riders: 3, legs: 1, speeds: [0, 2, 5] }, top_km: 10 }
  expect finish_spots(grid, [[0, 2], [0, 5], [0, 2]]).map(spot => spot.y) == [631.0, 490.0, 647.0]
}

test "the key names the winner, and gives each rider's distances under the right name" {
  var rng = random.new(each(0..3))
  made = maker.make(edit rng, :medium)
  told = commentate(edit rng, made.puzzle, :every_10)
  svg = draw_key(Grid.for_race(made.puzzle.course, made.puzzle.answer), made, told, "Puzzle")
  for rider, ride in made.puzzle.answer {
    group = svg.split_text("<g class='rider").list()[rider + 1].cut_text("</g>").0
    words = group.split_text("</text>").filter_map(piece => piece.cut_last('>').1)
    expect words[0] == "{told.names[rider]}, {ride[5]} km" and words[1] == told.names[rider]
    expect words[2..8].join(" ") == ride.map(km => "{km} km").join(" ")
    has_won = made.puzzle.answer.all(other => other[5] <= ride[5])
    expect svg.contains("{told.names[rider]} won, covering {ride[5]} km in 50 minutes.") == has_won
  }
}
