// bicycle-race [--level LEVEL] [--seed N] [--out FOLDER] [--steps]
//
// Makes a puzzle, saves its sheet and its key as SVG, and prints it as text.
import cli
import io
import random
import ./commentary { commentate }
import ./grid { Grid }
import ./key { draw_key }
import ./maker { Level }
import ./sheet { draw_sheet }
import ./steps_page { draw_steps }
import ./tutor { tell_steps, working_text }
import ./working { work_out }

// Makes a puzzle in which a race reporter's words determine each cyclist's graph.
data Options {
  level: Level = :medium,  // how hard the puzzle is
  seed: u64?,              // the puzzle's number, which is random if it's left out
  out: cli.File?,          // where to save the pictures, if not in this folder
  steps: Bool,             // also print the working, leg by leg, and save it as a third page
}

Options is cli.Cli {
  level as "-l --level", seed as "-s --seed N", out as "-o --out FOLDER"
}

// A random seed is short enough to copy from a printed sheet.
const random_seeds = 1_000_000

// Nothing is saved or printed until a puzzle has passed its checks.
claim before io.save(_, _, _) { maker.make returned _ }
claim before io.write_stdout(_) { maker.make returned _ }
claim never uses files except [io.make_folders, io.save]

fn run(level: Level, seed: u64, folder: Path, has_steps: Bool) {
  var rng = random.new(seed)
  made = maker.make(edit rng, level)
  told = commentate(edit rng, made.puzzle)
  grid = Grid.for_race(made.puzzle.course, made.puzzle.answer)
  name = "Puzzle {seed} ({level.name})"

  stem = "race-{level.name}-{seed}"
  io.make_folders(folder)
  io.save("{folder}/{stem}-sheet.svg", draw_sheet(grid, told, name))
  io.save("{folder}/{stem}-key.svg", draw_key(grid, made, told, name))
  var text = "{name}\n\n{told.page(grid.course)}"
  var saved = "{stem}-sheet.svg and {stem}-key.svg"
  if has_steps {
    steps = tell_steps(told, work_out(made.puzzle))
    io.save("{folder}/{stem}-steps.svg", draw_steps(grid.course, steps, told, name))
    text.add("\n{working_text(steps)}")
    saved = "{stem}-sheet.svg, {stem}-key.svg and {stem}-steps.svg"
  }

  io.write_stdout(text)
  io.print_error("Saved {saved}")
}

fn main() -> u8 {
  options = cli.read<Options>("bicycle-race") catch e { return cli.report(e) }
  seed = options.seed else u64(Random.below(random_seeds))
  folder: Path = if options.out is some(out) { out.path() } else { "." }
  run(options.level, seed, folder, options.steps) catch e {
    return io.report(1, "bicycle-race: {e}")
  }

  0
}
