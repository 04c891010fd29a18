// What --steps adds: the printed working, and its page. src/known/ has some workings in full.
import server/scenarios { run_command }
import ../main { naming, saved, with_tool }
import ../maker { Level }
import ../reader { sentences_on, steps_on }
import ../svg { Xy }
import ../timing { Timing }

test "--steps makes no difference to the puzzle, the sheet or the key" (level: Level, seed: u64)
    with scenarios {
  with_tool(() => {
    plain = run_command("--level {level.name} --seed {seed} --out plain")
    worked = run_command("--level {level.name} --seed {seed} --out worked --steps")
    expect worked.stdout.starts_with("{plain.stdout}\nWorking\nStep 1: ")
    for page in ["sheet", "key"] {
      name = "race-{level.name}-{seed}-{page}.svg"
      expect saved("worked/{name}") == saved("plain/{name}")
    }
  })
}

fn check_steps_page(level: Level, seed: u64, minutes: Int) {
  asked = naming(level, seed, minutes)
  printed = run_command("{asked.options} --steps").stdout
  page = svg.open(saved("{asked.stem}-steps.svg"))
  _ = page.saying(asked.name)
  _ = page.saying(
    printed.lines().first_where(line => line.starts_with("The only speeds"))
      else panic("it has speeds")
  )
  expect sentences_on(page) == sentences_on(svg.open(saved("{asked.stem}-sheet.svg")))
  expect steps_on(page).join("\n")
    == printed.lines().filter(line => line.starts_with("Step ")).join("\n")
  expect page.corner == Xy { x: 794.0, y: 1123.0 } or sentences_on(page).size > 14
}

test "any page of steps has the name, the speeds, the reports and the printed steps" (
  level: Level,
  seed: u64,
  timing: Timing,
) with scenarios {
  with_tool(() => check_steps_page(level, seed, timing.leg_minutes))
}

test "the page of steps is right with long reasons, a long commentary or a seed of 20 digits"
    with scenarios {
  seed: u64 = each(2138, 7275, 583, 18446744073709551615)
  minutes = each(10, 15, 20)
  with_tool(() => check_steps_page(:hard, seed, minutes))
}
