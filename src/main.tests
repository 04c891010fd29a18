// These tests run the real main on a simulated machine.
import server/scenarios { read_file, run_command }

fn with_tool(scene: fn()) {
  scenarios.run(main, autostart: false, files: [("taken", "a file")], scene)
}

fn saved(path: Str) -> Text { read_file(path) else panic("{path} wasn't saved") }

test "the sheet has every line of the printed puzzle" with scenarios {
  with_tool(() => {
    result = run_command("--level easy --seed 7 --out class/monday")
    expect result.exit_code == 0 and result.stdout.starts_with("Puzzle 7 (easy)\n")
    svg = saved("class/monday/race-easy-7-sheet.svg").replace("&#39;", "'")
    for line in result.stdout.lines() {
      expect svg.contains(line.trim_chars(ascii_set(" 0123456789.")))
    }
  })
}

test "a random puzzle can be made again from its number" with scenarios {
  with_tool(() => {
    first = run_command("")
    seed = first.stdout.words().get(1) else panic("it has a heading")
    expect run_command("--seed {seed} --out again").stdout == first.stdout
    for name in ["race-medium-{seed}-sheet.svg", "race-medium-{seed}-key.svg"] {
      expect saved("again/{name}") == saved(name)
    }
  })
}

test "a wrong option exits with 2, and a failed save with 1" with scenarios {
  with_tool(() => {
    expect run_command(each("--level fiendish", "--seed=-1", "--seed 1.5", "extra")).exit_code == 2
    failed = run_command("--level easy --out taken")
    expect failed.exit_code == 1 and failed.stdout == "" and failed.stderr.contains("taken")
  })
}

test "the key has a line for each rider and a pin for each report, and the sheet has neither"
    with scenarios {
  with_tool(() => {
    reports = run_command("--seed 7").stdout.lines().count(line => line.get(2) == '.')
    key_svg = saved("race-medium-7-key.svg")
    expect key_svg.count("<polyline class='ride'") == 3
    expect key_svg.count("class='needle'") == reports
    sheet_svg = saved("race-medium-7-sheet.svg")
    expect not sheet_svg.contains("<polyline") and not sheet_svg.contains("class='needle'")
  })
}
