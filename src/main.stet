// bicycle-race [--level LEVEL] [--seed N] [--every N] [--out FOLDER] [--steps]
// bicycle-race [--level LEVEL] --seed N [--every N] --check DRAWING
//
// Makes a puzzle, saves its sheet and its key as SVG, and prints it as text. With --check, it
// prints a verdict on a pupil's drawing of that puzzle instead.
import cli
import io
import system
import ./attempt { Unreadable, read_attempt }
import ./commentary { joined_with_and }
import ./edition { Edition }
import ./handout { Page, handout_for }
import ./maker { Level }
import ./timing { Timing }
import ./tutor { verdict_text }
import ./verdict { judge }

// Makes a puzzle in which a race reporter's words determine each cyclist's graph.
data Options {
  level: Level = :medium,      // how hard the puzzle is
  seed: u64?,                  // the puzzle's number, which is random if it's left out
  timing: Timing = :every_10,  // the minutes from one marked time to the next
  out: cli.File?,              // where to save the pictures, if not in this folder
  steps: Bool,                 // also print the working, leg by leg, and save it as a third page
  // save nothing, but judge each rider's km at the marked times, as in "Lena 0 5 5, Pia 0 3", or
  // give a first hint for "" (needs --seed)
  check: Text?,
}
  where check is none or seed is not none, "--check needs --seed, the number on the pupil's sheet",
    check is none or not steps, "--check can't be used with --steps",
    check is none or out is none, "--check saves nothing, so it can't be used with --out"

Options is cli.Cli {
  level as "-l --level",
  seed as "-s --seed N",
  timing as "--every N",
  out as "-o --out FOLDER",
  check as "--check DRAWING"
}

// A random seed is short enough to copy from a printed sheet.
const random_seeds = 1_000_000

// Nothing is saved or printed until a puzzle has passed its checks.
claim before io.save(_, _, _) { maker.make returned _ }
claim before io.write_stdout(_) { maker.make returned _ }
claim never uses files except [io.make_folders, io.save]

// The folder or a page couldn't be saved, because access was denied. The limits in package.stet
// deny a link that leads out of the current folder, even if the teacher may write there. That fails
// just as a lack of permission does, so every denied save gets the advice about links.
type SaveDenied { cause: io.Error }

fn save_pages(folder: Path, pages: [Page]) {
  {
    io.make_folders(folder)
    for page in pages { io.save("{folder}/{page.file}", page.picture) }
  } catch e {
    if e.reason is :denied { fail SaveDenied { cause: e } }
    fail e
  }
}

fn hand_out(edition: Edition, folder: Path, has_steps: Bool) {
  sections = handout_for(edition, has_steps)
  pages = sections.flat_map(section => section.pages)
  save_pages(folder, pages)
  io.write_stdout(sections.map(section => section.text).join("\n"))
  io.print_error("Saved {joined_with_and(pages.map(page => page.file))}")
}

fn check(edition: Edition, typed: Str) {
  (made, told) = edition.make()
  verdict = judge(made.puzzle, read_attempt(typed, made.puzzle.course, told))
  io.write_stdout("{edition.name()}\n\n{verdict_text(told, verdict)}")
}

fn run(options: Options) {
  // Checking a drawing saves nothing.
  claim if options.check is not none { io.save never called and io.make_folders never called }

  seed = options.seed else u64(Random.below(random_seeds))
  edition = Edition { level: options.level, seed, timing: options.timing }
  if options.check is some(typed) { return check(edition, typed) }
  folder: Path = if options.out is some(out) { out.path() } else { "." }
  hand_out(edition, folder, options.steps)
}

fn main() -> u8 {
  options = cli.read<Options>("bicycle-race") catch e { return cli.report(e) }
  run(options) catch e {
    return match e {
      Unreadable(fault) =>
        io.report(2, "bicycle-race: --check: {system.unquoted_line(fault.message)}")
      SaveDenied(denied) => {
        Log.line("bicycle-race: {denied.cause}")
        io.report(1, "If the folder is reached through a link, give --out the real folder.")
      }
      io.Error(reason) => io.report(1, "bicycle-race: {reason}")
    }
  }

  0
}
