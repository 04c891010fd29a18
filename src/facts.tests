import ./model

fn reports_on(race: [Ride], topic: report.Topic) -> List<Report> {
  facts_of(race).map(fact => fact.report).filter(found => found.topic() == topic)
}

fn tick_of(point: Point) -> Int {
  (point.time() * F64(model.ticks_per_leg)).round().to_int() else panic("it's finite")
}

fn is_on(ride: [Int], point: Point) -> Bool {
  (F64(model.position(ride, tick_of(point))) / 60.0 - point.km).abs() < 1e-9
}

test "in every small race, each fact is true and is placed at the moment it describes" {
  rides = model.all_rides(3, [0, 1, 3, 6])
  for first in rides {
    for second in rides {
      race = [first, second]
      var crossings = Set<Int>()
      for fact in facts_of(race) {
        expect model.is_loosely_true(fact.report, race)
        expect fact.points.map(point => tick_of(point)) == model.ticks_described(fact.report, race)
        match fact.report {
          :solo(rider, _) => expect fact.points.all(point => is_on(race[rider], point))
          :pair(rider, other, :led(_, _)) =>
            expect is_on(race[other], fact.points[0]) and is_on(race[rider], fact.points[1])
          :pair(_, _, _) =>
            expect fact.points.all(point => is_on(first, point) and is_on(second, point))
        }

        if fact.report.topic() == :overtaking { crossings.add(tick_of(fact.points[0])) }
      }

      // No overtaking is missed, and none is made up.
      expect crossings
        == Set.of(model.overtakings(first, second) + model.overtakings(second, first))
    }
  }
}

test "catching up, riding alongside and then pulling ahead isn't overtaking" {
  race: List<Ride> = [[0, 2, 7, 9, 14], [0, 5, 7, 9, 11]]
  expect reports_on(race, :overtaking).is_empty()
  expect reports_on(race, :company) == [:pair(0, 1, :joined(Span { from: 2, to: 3 }))]
}

test "riders who stop together aren't said to ride side by side" {
  expect reports_on([[0, 2, 7, 7], [0, 5, 7, 7]], :company).is_empty()
}

test "a crossing at a fraction of a minute and of a kilometre names neither" {
  // They cross after 13 1/3 minutes, at 2 2/3 km.
  expect reports_on([[0, 1, 6], [0, 2, 4]], :overtaking) == [:pair(0, 1, :overtook_during(1))]
}

test "waits and steady stretches are reported whole" {
  race: List<Ride> = [[0, 2, 4, 6, 6, 6, 11, 13]]
  expect reports_on(race, :wait)
    == [:solo(0, :waited(Span { from: 3, to: 5 })), :solo(0, :waited_at(6, 2))]
  expect reports_on(race, :pace)
    == [:solo(0, :kept_pace(Span { from: 0, to: 3 })), :solo(0, :slowed(6))]
}
