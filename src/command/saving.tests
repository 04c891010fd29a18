// Which files are saved and replaced, and what's said when that fails. test/links.sh has the link
// that leads out of the folder, which only the built program refuses.
import server/scenarios { read_file, run_command, write_file }
import ../main { saved, with_tool }
import ./known { known_output }

test "the pages go in the folder that --out gives, which is made if it's missing" with scenarios {
  with_tool(() => {
    result = run_command("--level easy --seed 7 --out class/monday")
    expect result.exit_code == 0 and result.stdout == known_output("easy-7")
    expect run_command("--level easy --seed 7").exit_code == 0
    for name in ["race-easy-7-sheet.svg", "race-easy-7-key.svg"] {
      expect saved("class/monday/{name}") == saved(name)
    }
  })
}

test "making a puzzle again replaces its two files" with scenarios {
  with_tool(() => {
    names = ["race-easy-7-sheet.svg", "race-easy-7-key.svg"]
    expect run_command("--level easy --seed 7").exit_code == 0
    first = names.map(name => saved(name))
    for name in names { write_file(name, "scribbles\n".repeat(5000)) }
    expect run_command("--level easy --seed 7").exit_code == 0
    expect names.map(name => saved(name)) == first
  })
}

test "only --steps saves a page of steps, which it names and replaces" with scenarios {
  with_tool(() => {
    plain = run_command("--level easy --seed 7 --out class")
    expect plain.stderr == "Saved race-easy-7-sheet.svg and race-easy-7-key.svg\n"
    expect read_file("class/race-easy-7-steps.svg") is none

    write_file("class/race-easy-7-steps.svg", "scribbles")
    expect run_command("--level easy --seed 7 --out class").exit_code == 0
    expect saved("class/race-easy-7-steps.svg") == "scribbles"

    worked = run_command("--level easy --seed 7 --out class --steps")
    expect worked.stderr
      == "Saved race-easy-7-sheet.svg, race-easy-7-key.svg and race-easy-7-steps.svg\n"
    expect saved("class/race-easy-7-steps.svg").starts_with("<svg ")
  })
}

test "the pages for 15 and 20 minutes have names of their own, and replace no others"
    with scenarios {
  with_tool(() => {
    pages = ["sheet", "key", "steps"]
    for page in pages { write_file("race-easy-7-{page}.svg", "kept") }
    for minutes in [15, 20] {
      stem = "race-easy-7-every-{minutes}"
      expect run_command("--level easy --seed 7 --every {minutes} --steps").stderr
        == "Saved {stem}-sheet.svg, {stem}-key.svg and {stem}-steps.svg\n"
    }

    for page in pages {
      expect saved("race-easy-7-{page}.svg") == "kept"
      for minutes in [15, 20] {
        name = "Puzzle 7 (easy, every {minutes} minutes)"
        expect saved("race-easy-7-every-{minutes}-{page}.svg").count(name) == 2  // title and label
      }
    }
  })
}

test "if the folder or a page can't be saved, it says which, prints no puzzle and exits with 1"
    with scenarios {
  (options, obstacle) = each(
    ("--out taken", "taken"),
    ("--seed 7 --out taken", "taken"),
    ("--seed 7", "race-easy-7-sheet.svg/inside"),
    ("--seed 7", "race-easy-7-key.svg/inside"),
    ("--seed 7 --steps", "race-easy-7-steps.svg/inside"),
  )
  with_tool(files: [(obstacle, "a file\n")], () => {
    failed = run_command("--level easy {options}")
    expect failed.exit_code == 1 and failed.stdout == ""
    expect failed.stderr.contains(obstacle.trim_suffix("/inside"))
  })
}

const link_advice = "If the folder is reached through a link, give --out the real folder."

test "whichever save is denied, it says which, and ends with the advice about links"
    with scenarios {
  (options, denied) = each(
    ("--out class", "class"),
    ("--out class", "class/race-easy-7-sheet.svg"),
    ("--out class", "class/race-easy-7-key.svg"),
    ("--out class --steps", "class/race-easy-7-steps.svg"),
    ("--every 15", "race-easy-7-every-15-key.svg"),
  )
  with_tool(() => {
    scenarios.main_host().edit_disk(disk => { disk.denied = [denied] })
    failed = run_command("--level easy --seed 7 {options}")
    expect failed.exit_code == 1 and failed.stdout == ""
    expect failed.stderr.ends_with("{denied}\": access is denied\n{link_advice}\n")
  })
}

test "a save that fails for another reason gets no advice about links" with scenarios {
  with_tool(files: [("taken", "a file")], () => {
    scenarios.main_host().edit_disk(disk => { disk.free_bytes = 0 })
    failed = run_command("--level easy --seed 7 --out {each("taken", "class")}")
    expect failed.exit_code == 1 and failed.stderr.lines().size == 1
    expect not failed.stderr.contains(link_advice)
  })
}
