// The sheet and the key, as a person reads them. page_checks.tests says what's checked on each.
import random
import server/scenarios
import ../main { checked_handout, with_tool }
import ../maker { Level }
import ../reader { read_sheet, rides_on }
import ../report { Report }
import ../timing { Timing }

test "the pages are right for the first few seeds, and the key's lines are the maker's answer"
    with scenarios {
  level = each(Level.all)
  seed: u64 = each(0, 1, 2, 3, 7)
  with_tool(() => {
    handout = checked_handout(level, seed)
    var rng = random.new(seed)
    expect rides_on(handout.key) == maker.make(edit rng, level).puzzle.answer
  })
}

test "any puzzle's pages are right, as a person reads them" (
  level: Level,
  seed: u64,
  timing: Timing,
) with scenarios {
  minutes = timing.leg_minutes
  with_tool(() => { _ = checked_handout(level, seed, minutes) })
}

// This has no `else`, so a new kind of report can't be added without a thought for the test below.
table kind_of(said: Report) -> Str {
  :solo(_, :reached(_, _))          => "reached"
  :solo(_, :waited(_))              => "waited"
  :solo(_, :waited_at(_, _))        => "waited at"
  :solo(_, :kept_pace(_))           => "kept pace"
  :solo(_, :sped_up(_))             => "sped up"
  :solo(_, :slowed(_))              => "slowed"
  :pair(_, _, :led(_, _))           => "led"
  :pair(_, _, :overtook_on(_))      => "overtook on"
  :pair(_, _, :overtook_during(_))  => "overtook during"
  :pair(_, _, :overtook_halfway(_)) => "overtook halfway"
  :pair(_, _, :overtook_at(_))      => "overtook at"
  :pair(_, _, :joined(_))           => "joined"
}

test "the pages are right for every kind of report, a tie for second place and a long commentary"
    with scenarios {
  var kinds = Set<Text>(), has_tie = false, most_reports = 0
  chosen: List<(Level, u64)> = [(:medium, 27), (:medium, 553), (:hard, 583)]
  minutes = each(10, 15, 20)
  with_tool(
    () => for (level, seed) in chosen {
      handout = checked_handout(level, seed, minutes)
      reports = read_sheet(handout.sheet).reports
      for said in reports { kinds.add(kind_of(said)) }
      most_reports = max(most_reports, reports.size)
      if Set.of(rides_on(handout.key).map(ride => ride[level.legs])).size < 3 { has_tie = true }
    }
  )

  expect kinds.size == 12 and has_tie and most_reports == 15
}

test "the pages are right where one report's mark is close to another's" with scenarios {
  crowded: List<(Level, u64)> = [
    (:easy, 4),       // A rider is overtaken during a wait.
    (:hard, 35),      // Two who are side by side overtake the third.
    (:hard, 878),     // An overtaking comes just after a gap.
    (:hard, 447),     // Two riders finish 1 km apart.
    (:medium, 14),    // A steady stretch ends side by side.
    (:medium, 336),   // Two overtakings are 20 seconds apart.
    (:easy, 5134),    // Two bands meet end to end, in a straight line.
    (:medium, 3),     // Three bands meet at a dot, and two have the same stretch.
    (:hard, 16),      // A band that bends lies under shorter ones from end to end.
    (:hard, 88),      // Three bands share a leg.
    (:hard, 32),      // Two bands meet just beside a third.
    (:hard, 208),     // Two bands begin at one place, with nearly the same slope.
    (:hard, 2198),    // A band begins under a dot, inside two others.
    (:hard, 550),     // A pin's head has to go round a wide band's end.
    (:hard, 3950),    // A band ends between two dots.
    (:medium, 1161),  // Three dots and three bands' ends are close together.
    (:hard, 152),     // Four bands end at one place.
  ]
  (level, seed) = crowded[each(0..crowded.size)]
  with_tool(() => { _ = checked_handout(level, seed) })
}

test "the pages are right with four speeds, or a seed of 20 digits" with scenarios {
  seed: u64 = each(12, 18446744073709551615)
  minutes = each(10, 15, 20)
  with_tool(() => { _ = checked_handout(:hard, seed, minutes) })
}
