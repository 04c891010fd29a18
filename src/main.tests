// Helpers that run the real main on a simulated machine. The tests that use them are in command/,
// with a file for each subject.
import server/scenarios { read_file, run_command }
import ./page_checks { Handout, check_handout }
import ./svg

pub fn with_tool(files: [(Str, [u8])] = [], scene: fn()) {
  scenarios.run(main, autostart: false, files: files, scene)
}

pub fn saved(path: Str) -> Text { read_file(path) else panic("{path} wasn't saved") }

// How a puzzle is asked for, what it's called, and how its file names begin. This checks
// edition.stet's naming, so it shares no code with it.
pub data Naming { options: Text, name: Text, stem: Text }

pub fn naming(level: Level, seed: u64, minutes: Int) -> Naming {
  options = "--level {level.name} --seed {seed}"
  stem = "race-{level.name}-{seed}"
  if minutes == 10 {
    return Naming { options, name: "Puzzle {seed} ({level.name})", stem }
  }

  Naming {
    options: "{options} --every {minutes}",
    name: "Puzzle {seed} ({level.name}, every {minutes} minutes)",
    stem: "{stem}-every-{minutes}",
  }
}

pub fn make_handout(level: Level, seed: u64, minutes: Int = 10) -> Handout {
  asked = naming(level, seed, minutes)
  result = run_command(asked.options)
  expect result.exit_code == 0
  Handout {
    printed: result.stdout,
    sheet: svg.open(saved("{asked.stem}-sheet.svg")),
    key: svg.open(saved("{asked.stem}-key.svg")),
  }
}

// Makes the puzzle, checks its sheet and its key, and returns them.
pub fn checked_handout(level: Level, seed: u64, minutes: Int = 10) -> Handout {
  handout = make_handout(level, seed, minutes)
  check_handout(handout, level, naming(level, seed, minutes).name, minutes)
  handout
}
