// How long a leg lasts. A puzzle is made and judged in marks and legs, without knowing this, and
// they only become minutes as it's put into words.
import cli

pub table Timing | leg_minutes: Int {
  every_10       | 10
  every_15       | 15
  every_20       | 20
}

pub Timing is cli.Cli { every_10 as "10", every_15 as "15", every_20 as "20" }

// Returns the minute of a mark, which is also the length of that many legs.
pub fn Timing.minute_of(self, mark: Int) -> Int { mark * @leg_minutes }

// Returns the minute that's halfway through a leg, or none if that isn't a whole number.
pub fn Timing.halfway_minute(self, leg: Int) -> Int? {
  // Nothing is rounded, and no whole minute is missed.
  claim every minute: Int {
    (result == minute) == (2 * minute == leg * @leg_minutes + (leg + 1) * @leg_minutes)
  }

  if @leg_minutes % 2 != 0 { return none }
  @minute_of(leg) + @leg_minutes / 2
}

expect Timing.all.map(timing => timing.minute_of(4)) == [40, 60, 80]
expect Timing.all.map(timing => timing.halfway_minute(1)) == [15, none, 30]
