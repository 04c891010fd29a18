// These tests run the real main on a simulated machine.
import server/scenarios { read_file, run_command }
import ./model
import ./pupil { pencil_in }
import ./puzzle { Puzzle }
import ./reader { axes_of, read_sheet, rides_on, sentences_on, slopes_on }
import ./svg { Picture }

fn with_tool(scene: fn()) {
  scenarios.run(main, autostart: false, files: [("taken", "a file")], scene)
}

fn saved(path: Str) -> Text { read_file(path) else panic("{path} wasn't saved") }

test "the sheet has every line of the printed puzzle" with scenarios {
  with_tool(() => {
    result = run_command("--level easy --seed 7 --out class/monday")
    expect result.exit_code == 0 and result.stdout.starts_with("Puzzle 7 (easy)\n")
    svg = saved("class/monday/race-easy-7-sheet.svg").replace("&#39;", "'")
    for line in result.stdout.lines() {
      expect svg.contains(line.trim_chars(ascii_set(" 0123456789.")))
    }
  })
}

test "a random puzzle can be made again from its number" with scenarios {
  with_tool(() => {
    first = run_command("")
    seed = first.stdout.words().get(1) else panic("it has a heading")
    expect run_command("--seed {seed} --out again").stdout == first.stdout
    for name in ["race-medium-{seed}-sheet.svg", "race-medium-{seed}-key.svg"] {
      expect saved("again/{name}") == saved(name)
    }
  })
}

test "a wrong option exits with 2, and a failed save with 1" with scenarios {
  with_tool(() => {
    expect run_command(each("--level fiendish", "--seed=-1", "--seed 1.5", "extra")).exit_code == 2
    failed = run_command("--level easy --out taken")
    expect failed.exit_code == 1 and failed.stdout == "" and failed.stderr.contains("taken")
  })
}

test "the key has a line for each rider and a pin for each report, and the sheet has neither"
    with scenarios {
  with_tool(() => {
    reports = run_command("--seed 7").stdout.lines().count(line => line.get(2) == '.')
    key_svg = saved("race-medium-7-key.svg")
    expect key_svg.count("<polyline class='ride'") == 3
    expect key_svg.count("class='needle'") == reports
    sheet_svg = saved("race-medium-7-sheet.svg")
    expect not sheet_svg.contains("<polyline") and not sheet_svg.contains("class='needle'")
  })
}

// A teacher gets a lost key again from the number on a printed sheet, maybe years later. So if this
// fails, mend the program and not the files. test/run.sh holds many more numbers to their puzzles.
const known_puzzles = embed "known/"

test "a number and a level make the puzzle that they always have" with scenarios {
  with_tool(() => {
    expect known_puzzles.size == Level.all.size
    (file, printed) = known_puzzles[each(0..known_puzzles.size)]
    (level, some(seed)) = file.trim_suffix(".txt").cut('-') else panic("it's named LEVEL-SEED.txt")
    expect run_command("--level {level} --seed {seed}").stdout == printed.utf8_lossy()
  })
}

const readme: [u8] = embed "../README.md"

fn numbered_lines(text: Str) -> List<Str> {
  text.lines().map(line => line.trim()).filter(line => line.cut('.').0.to_int() is not none)
}

test "README.md's command prints README.md's puzzle" with scenarios {
  with_tool(() => {
    text = readme.utf8_lossy()
    arguments = text.lines().filter_map(line => line.strip_prefix("    tmp/bicycle-race "))
    expect arguments.size == 1 and numbered_lines(text).size == 5
    expect numbered_lines(run_command(arguments[0]).stdout) == numbered_lines(text)
  })
}

// All that a teacher gets from one run.
data Handout { printed: Text, sheet: Picture, key: Picture }

fn with_handout(level: Level, seed: u64, look: fn(Handout)) {
  with_tool(() => {
    result = run_command("--level {level.name} --seed {seed}")
    expect result.exit_code == 0
    look(Handout {
      printed: result.stdout,
      sheet: svg.open(saved("race-{level.name}-{seed}-sheet.svg")),
      key: svg.open(saved("race-{level.name}-{seed}-key.svg")),
    })
  })
}

test "both pages have the same grid, and by its numbers the key's lines are the answer"
    with scenarios {
  level = each(Level.all)
  seed = u64(each(0..4))
  with_handout(level, seed, handout => {
    var rng = random.new(seed)
    expect rides_on(handout.key) == maker.make(edit rng, level).puzzle.answer
    expect axes_of(handout.sheet) == axes_of(handout.key)
  })
}

// The words on the sheet lead to the lines on the key, and to no others.
fn check_solution(handout: Handout, level: Level) {
  told = read_sheet(handout.sheet)
  rides = rides_on(handout.key)
  expect told.reports.all(said => model.is_true(said, rides))
  expect Puzzle.of(told.course, told.reports)?.answer == rides
  expect pencil_in(told.course, told.reports, level.foresight) == rides
}

// The sheet, the key and the printed text are about the same puzzle, with the same numbering.
fn check_agreement(handout: Handout, name: Str) {
  sentences = sentences_on(handout.sheet)
  expect sentences_on(handout.key) == sentences
  expect numbered_lines(handout.printed).join("\n")
    == List.filled_by(sentences.size, index => "{index + 1}. {sentences[index]}").join("\n")
  expect axes_of(handout.sheet) == axes_of(handout.key)
  for page in [handout.sheet, handout.key] { _ = page.saying(name) }
}

fn check_sheet(sheet: Picture) {
  course = read_sheet(sheet).course
  axes = axes_of(sheet)
  expect axes.minutes == 10 * course.legs
  expect slopes_on(sheet) == course.speeds.map(speed => Int(speed))

  // Nothing but its own lines is on the grid, or reaches across it.
  for shape in sheet.shapes {
    if shape.tag == "line" and ["major", "minor"].any(class => shape.is_a(class)) { continue }
    expect shape.points.all(point => point.x <= axes.origin.x)
      or shape.points.all(point => point.x > axes.corner.x)
      or shape.points.all(point => point.y >= axes.origin.y)
      or shape.points.all(point => point.y < axes.corner.y)
  }
}

fn check_handout(level: Level, seed: u64) {
  with_handout(level, seed, handout => {
    check_solution(handout, level)
    check_agreement(handout, "Puzzle {seed} ({level.name})")
    check_sheet(handout.sheet)
  })
}

test "any puzzle's pages are right, as a person reads them" (level: Level, seed: u64)
    with scenarios {
  check_handout(level, seed)
}
