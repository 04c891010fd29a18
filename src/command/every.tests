// --every changes the times and the puzzle's name, and nothing else.
import random
import server/scenarios { run_command }
import ../edition { Edition }
import ../main { checked_handout, naming, saved, with_tool }
import ../maker { Level }
import ../model
import ../svg { Picture }
import ./check { verdict_on }
import ./known { known_output }

test "--every 10 is the same as leaving it out" with scenarios {
  with_tool(() => {
    result = run_command("--level easy --seed 7 --every 10")
    expect result.exit_code == 0 and result.stdout == known_output("easy-7")
    expect result.stderr == "Saved race-easy-7-sheet.svg and race-easy-7-key.svg\n"

    expect run_command("--level easy --seed 7 --steps --every 10 --out ten")
      == run_command("--level easy --seed 7 --steps --out plain")
    for page in ["sheet", "key", "steps"] {
      expect saved("ten/race-easy-7-{page}.svg") == saved("plain/race-easy-7-{page}.svg")
    }
  })
}

// Returns a page as it should be with `minutes` between marks. Only its words differ.
fn stretched_page(page: Picture, minutes: Int, old_name: Str, name: Str) -> Picture {
  table_top = page.texts().first_where(text => text.words == "Minute")?.at().y
  var slower = copy page
  for edit shape in slower.shapes {
    if shape.words == old_name {
      shape.words = name
    } else if shape.words.to_int() is some(time)
        and (shape.is_a("minute") or shape.is_a("end") and shape.at().y == table_top) {
      shape.words = "{time * minutes / 10}"
    } else {
      shape.words = model.stretched(shape.words, minutes)
    }
  }

  slower
}

fn check_stretch(level: Level, seed: u64) {
  usual = naming(level, seed, 10)
  printed = run_command("{usual.options} --steps").stdout
  for minutes in [15, 20] {
    slower = naming(level, seed, minutes)
    expect run_command("{slower.options} --steps").stdout
      == model.stretched(printed, minutes).replace(usual.name, slower.name)
    for page in ["sheet", "key", "steps"] {
      before = svg.open(saved("{usual.stem}-{page}.svg"))
      expect svg.open(saved("{slower.stem}-{page}.svg"))
        == stretched_page(before, minutes, usual.name, slower.name)
    }
  }
}

test "--every changes only the times and the name, in print and on every page" (
  level: Level,
  seed: u64,
) with scenarios {
  with_tool(() => check_stretch(level, seed))
}

test "an overtaking that would be at a fraction of a minute is told without one" with scenarios {
  with_tool(() => {
    printed = run_command("--level easy --seed 10 --every 15").stdout
    expect printed.contains(
      " 3. Finn overtook Omar exactly halfway between minute 15 and minute 30!\n"
    )
    check_stretch(:easy, 10)
    _ = checked_handout(:easy, 10, 15)
  })
}

test "a drawing gets the same verdict, with the same reports, whatever --every is" (
  level: Level,
  seed: u64,
) with scenarios {
  (made, told) = Edition { level, seed, timing: :every_10 }.make()
  var rng = random.new(seed)
  var drawn = model.scribble(edit rng, made.puzzle.course, made.puzzle.answer)
  if rng.below(4) == 0 and drawn[0].size > 1 { drawn[0][1] = 7 }  // No speed is this high.
  typed = List
    .filled_by(
      drawn.size,
      rider => "{told.names[rider]} {drawn[rider].map(km => "{km}").join(" ")}",
    )
    .join(", ")
  with_tool(() => {
    verdict = verdict_on(level, seed, typed)
    for minutes in [15, 20] {
      expect verdict_on(level, seed, typed, minutes) == model.stretched(verdict, minutes)
    }
  })
}
