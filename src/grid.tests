const course = Course { riders: 2, legs: 4, speeds: [0, 2, 5] }

test "the grid reaches past the winner, to a bold line" {
  expect Grid.for_race(course, [[0, 5, 10, 12, 14], [0, 2, 2, 7, 9]]).top_km == 15
  expect Grid.for_race(course, [[0, 2, 2, 7, 9], [0, 5, 10, 10, 15]]).top_km == 20
}

test "time runs to the right, and distance runs up" {
  grid = Grid { course, top_km: 10 }
  expect grid.at(0, 0) == Spot { x: 84.0, y: 720.0 }
  expect grid.at(2, 5) == Spot { x: 320.0, y: 485.0 }
  expect grid.at(4, 10) == Spot { x: 556.0, y: 250.0 }
}

test "a time between marks is placed to the last bit, on which a pin's place may depend" {
  grid = Grid { course: Course { ..course, legs: 5 }, top_km: 10 }
  expect grid.spot(Point { mark: 1, share: 2.0 / 3.0, km: 0.0 }).x == 247.88888888888886
}

test "each slope in the fan is one leg wide, and as high as its speed" {
  (timing, minutes) = each((Timing.every_10, 10), (Timing.every_15, 15), (Timing.every_20, 20))
  fan = Grid { course, top_km: 10 }.draw_fan(timing).into_text()
  expect fan.contains(">{minutes} minutes<")
  expect fan.count("<line") == 3
  for tip_y in [720, 626, 485] {
    expect fan.contains("x1='596' y1='720' x2='714' y2='{tip_y}'")
  }
}
