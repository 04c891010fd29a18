// bicycle-race --seed N [--level LEVEL]
import cli
import random
import ./commentary { commentate }
import ./maker { Level }

// Makes a puzzle about a bicycle race.
data Options {
  level: Level = :medium,  // how hard the puzzle is
  seed: u32,               // the same number and level give the same puzzle
}

Options is cli.Cli { level as "-l --level", seed as "-s --seed N" }

fn main() -> u8 {
  options = cli.read<Options>("bicycle-race") catch e { return cli.report(e) }
  var rng = random.new(options.seed)
  puzzle = maker.make(edit rng, options.level).puzzle
  Console.print(commentate(edit rng, puzzle).page(puzzle.course).trim_end())
  0
}
