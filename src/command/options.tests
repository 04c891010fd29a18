// The options: what --help says, what's refused, and what happens without --seed.
import server/scenarios { read_file, run_command }
import ../main { saved, with_tool }
import ./known { known_output }

test "--help describes --steps, --check and --every" with scenarios {
  with_tool(() => {
    help = run_command("--help").stdout
    expect help.contains("--steps") and help.contains("the working")
    expect help.contains("--check DRAWING") and help.contains("Lena 0 5 5, Pia 0 3")
    expect help.contains("--every N") and help.contains("from one marked time to the next")
    expect help.contains("10, 15, 20") and help.contains("10 by default")
  })
}

test "the seed and the folder have short options" with scenarios {
  with_tool(() => {
    result = run_command("-s 18446744073709551615 -o class/monday")
    expect result.exit_code == 0 and result.stdout == known_output("medium-18446744073709551615")
    key = "race-medium-18446744073709551615-key.svg"
    expect result.stderr.contains(key) and saved("class/monday/{key}").starts_with("<svg ")
  })
}

test "if an option is given twice, the last one counts" with scenarios {
  with_tool(() => {
    expect run_command("--seed 1 --level easy --seed 7 --check 'Lena 0 9' --check ''")
      == run_command("--level easy --seed 7 --check ''")
  })
}

test "a wrong option exits with 2" with scenarios {
  with_tool(() => {
    expect run_command(each("--level fiendish", "--seed=-1", "--seed 1.5", "extra")).exit_code == 2
  })
}

test "an --every other than 10, 15 or 20 exits with 2, names the choices and saves nothing"
    with scenarios {
  value = each(
    "12",
    "0",
    "5",
    "30",
    "-15",
    "015",
    "15.0",
    "15m",
    "ten",
    "every_15",
    "every-15",
    "''",
    "18446744073709551631",
  )
  with_tool(() => {
    result = run_command("--level easy --seed 7 --every {value} --out class")
    expect result.exit_code == 2 and result.stdout == "" and result.stderr.contains("10, 15, 20")
    expect read_file("class/race-easy-7-sheet.svg") is none
  })
}

test "--check exits with 2 and no verdict if it's misused, and says why" with scenarios {
  (arguments, complaint) = each(
    ("--check ''", "--seed"),
    ("--check 'Lena 0 5'", "--seed"),
    ("--seed 7 --check '' --steps", "--steps"),
    ("--seed 7 --check '' --out class", "--out"),
    ("--seed 7 --check 'Lena 0 5, Omar 0 3'", "Lena and Pia"),
    ("--seed 7 --check 'Lena 0 5, lena 0 5'", "twice"),
    ("--seed 7 --check 'Lena 0 9, Pia'", "missing"),
    ("--seed 7 --check 'Lena 5 5'", "begin with 0"),
    ("--seed 7 --check 'Lena 0 5 5 5 8 8'", "5 marked times"),
    ("--seed 7 --check 'Lena 0 100'", "0 to 99"),
    ("--seed 7 --check 'Lena 0 +5'", "+5"),
  )
  with_tool(() => {
    result = run_command("--level easy {arguments}")
    expect result.exit_code == 2 and result.stdout == "" and result.stderr.contains(complaint)
  })
}

test "without a seed, the puzzles differ" with scenarios {
  with_tool(() => {
    expect Set.of(List.filled_by(3, _ => run_command("--level easy").stdout)).size == 3
  })
}

test "a random puzzle can be made again from its number" with scenarios {
  with_tool(() => {
    first = run_command("")
    seed = first.stdout.words().get(1) else panic("it has a heading")
    expect run_command("--seed {seed} --out again").stdout == first.stdout
    for name in ["race-medium-{seed}-sheet.svg", "race-medium-{seed}-key.svg"] {
      expect saved("again/{name}") == saved(name)
    }
  })
}
