// Every whole puzzle that a test expects to be printed is a file in src/known/. A file's name gives
// its options, so easy-7-every-15-steps.txt is for `--level easy --seed 7 --every 15 --steps`.
import server/scenarios { run_command }
import ../main { with_tool }

const known_outputs = embed "../known/"

pub fn known_output(name: Str) -> Text {
  known = known_outputs.first_where(((file, _)) => file == "{name}.txt")
    else panic("{name} isn't in src/known/")
  known.1.utf8_lossy()
}

// A teacher gets a lost key again from the number on a printed sheet, maybe years later. So if this
// fails, mend the program and not the files. test/run.sh holds many more numbers to their puzzles.
test "a number and a level make the puzzle that they always have, with --steps and --every too"
    with scenarios {
  expect known_outputs.size == 17
  name = known_outputs[each(0..known_outputs.size)].0.trim_suffix(".txt")
  (level, some(rest)) = name.cut('-') else panic("it begins LEVEL-SEED")
  seed_and_options = rest.replace("-every-", " --every ").replace("-steps", " --steps")
  with_tool(() => {
    result = run_command("--level {level} --seed {seed_and_options}")
    expect result.exit_code == 0 and result.stdout == known_output(name)

    stem = "race-{name.trim_suffix("-steps")}"
    expect result.stderr
      == if name.ends_with("-steps") {
        "Saved {stem}-sheet.svg, {stem}-key.svg and {stem}-steps.svg\n"
      } else {
        "Saved {stem}-sheet.svg and {stem}-key.svg\n"
      }
  })
}
