test "the speeds are a rest and some different riding speeds" (seed: u32) {
  var rng = random.new(seed)
  speeds = invent_speeds(edit rng, 3)
  expect speeds.size == 4
  expect 0 == speeds[0] < speeds[1] < speeds[2] < speeds[3] <= 6
  expect not (speeds.has(5) and (speeds.has(4) or speeds.has(6)))
}

test "an invented race keeps the rules, and has a stop and a winner" (seed: u32) {
  var rng = random.new(seed)
  course = Course { riders: 3, legs: 6, speeds: invent_speeds(edit rng, each(2, 3)) }
  rides = invent_race(edit rng, course)
  expect rides.size == 3
  var stops = 0
  for ride in rides {
    expect ride.size == 7 and ride[0] == 0
    for leg in 0..6 {
      expect course.speeds.any(speed => ride[leg] + speed == ride[leg + 1])
      if ride[leg] == ride[leg + 1] { stops += 1 }
    }
  }

  expect stops > 0
  finish = rides.map(ride => ride[6]).sorted()
  expect finish[2] > finish[1]
}

test "each riding speed is from 1 to 6, and at least a third faster than the last" (seed: u32) {
  var rng = random.new(seed)
  count = each(2, 3)
  speeds = invent_speeds(edit rng, count)
  expect speeds.size == count + 1 and speeds[0] == 0 and speeds[1] >= 1 and speeds[count] <= 6
  for index in 1..count {
    expect 3 * (speeds[index + 1] - speeds[index]) >= speeds[index]
  }
}

test "nobody rests in the first or the last leg" (seed: u32) {
  var rng = random.new(seed)
  legs = each(4, 5, 6)
  course = Course { riders: 3, legs, speeds: invent_speeds(edit rng, each(2, 3)) }
  for ride in invent_race(edit rng, course) { expect ride[1] > 0 and ride[legs] > ride[legs - 1] }
}
