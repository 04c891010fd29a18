// Reads the pages as a person does, for tests: by the numbers and words that are printed on them.
// It calls nothing of the program's.
import ./svg { Picture, Shape, Xy }

// Where the lines that are numbered 0 and `minutes`, and 0 and `km`, cross on the page.
pub data Axes { origin: Xy, corner: Xy, minutes: Int, km: Int }

// A place on the graph, in the model's ticks and sixtieths of a kilometre.
pub data Place { tick: Int, position: Int }

fn grid_lines(page: Picture) -> List<Shape> {
  page.shapes.filter(shape => shape.tag == "line" and (shape.is_a("major") or shape.is_a("minor")))
}

fn number_in(text: Shape) -> Int { text.words.to_int() else panic("{text.words} isn't whole") }

// Fails unless there's an even grid, with a numbered line for each kilometre and each marked time.
pub fn axes_of(page: Picture) -> Axes {
  rows = grid_lines(page).filter(line => line.points[0].y == line.points[1].y)
  columns = grid_lines(page).filter(line => line.points[0].x == line.points[1].x)
  expect rows.size + columns.size == grid_lines(page).size

  numbers = page.texts().filter(text => text.words.to_int() is not none)
  posts = numbers.filter(text => text.is_a("km")).map(text => {
    row = rows.first_where(line => (line.at().y - text.middle().y).abs() < 2.0)
      else panic("{text.words} km has no line")
    expect 0.0 < row.at().x - text.at().x < 15.0
    (number_in(text), row.at().y)
  })

  marks = numbers.filter(text => text.is_a("minute")).map(text => {
    column = columns.first_where(line => (line.at().x - text.at().x).abs() < 2.0)
      else panic("minute {text.words} has no line")
    expect 10.0 < text.at().y - column.at().y < 30.0
    (number_in(text), column.at().x)
  })

  expect posts.size > 1 and marks.size > 1
  (km, top) = posts[posts.size - 1]
  (minutes, right) = marks[marks.size - 1]
  axes = Axes {
    origin: Xy { x: marks[0].1, y: posts[0].1 },
    corner: Xy { x: right, y: top },
    minutes,
    km,
  }

  expect axes.origin.x < right and top < axes.origin.y
  for index, (post, y) in posts {
    expect post == index and axes.place(Xy { x: right, y }).position == 60 * post
  }

  for index, (minute, x) in marks {
    expect minute == 10 * index and axes.place(Xy { x, y: top }).tick == 6 * minute
  }

  // An overtaking may be reported halfway between marks, so there's a line every 5 minutes.
  expect rows.size == km + 1 and columns.size == minutes / 5 + 1
  for post, row in rows {
    expect axes.places(row) == [0, 6 * minutes].map(tick => Place { tick, position: 60 * post })
  }

  for step, column in columns {
    expect axes.places(column) == [0, 60 * km].map(position => Place { tick: 30 * step, position })
  }

  expect page.saying("Time (minutes)").at().y > axes.origin.y
  expect page.saying("Distance (km)").at().y < top
  axes
}

// Fails unless the point is on a whole tick and a whole sixtieth, but for the file's rounding.
pub fn Axes.place(self, point: Xy) -> Place {
  Place {
    tick: whole(F64(6 * @minutes) * (point.x - @origin.x) / (@corner.x - @origin.x)),
    position: whole(F64(60 * @km) * (point.y - @origin.y) / (@corner.y - @origin.y)),
  }
}

pub fn Axes.places(self, shape: Shape) -> List<Place> { shape.points.map(point => @place(point)) }

fn whole(value: F64) -> Int {
  expect (value - value.round()).abs() < 0.1
  value.round().to_int() else panic("it's finite")
}

// Returns each line's kilometres at each mark. It fails if a line bends anywhere else, stops short
// or leaves the grid.
pub fn rides_on(key: Picture) -> List<List<Int>> {
  axes = axes_of(key)
  key.all("polyline", "ride").map(line => {
    places = axes.places(line)
    expect places.map(place => place.tick) == List.filled_by(axes.minutes / 10 + 1, n => 60 * n)
    expect places.all(place => place.position % 60 == 0 and 0 <= place.position <= 60 * axes.km)
    places.map(place => place.position / 60)
  })
}
