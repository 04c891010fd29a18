// bicycle-race --seed N
import cli
import random
import ./invent
import ./race { Course }

// Invents a bicycle race.
data Options {
  seed: u32,  // the same number gives the same race
}

Options is cli.Cli { seed as "-s --seed N" }

fn main() -> u8 {
  options = cli.read<Options>("bicycle-race") catch e { return cli.report(e) }
  var rng = random.new(options.seed)
  course = Course { riders: 3, legs: 6, speeds: invent.invent_speeds(edit rng, 2) }
  for ride in invent.invent_race(edit rng, course) { Console.print("{ride}") }
  0
}
