// README.md's examples run as they're shown.
import server/scenarios { run_command }
import ../main { with_tool }
import ../page_checks { numbered_lines }

const readme: [u8] = embed "../../README.md"

// A command, and the indented lines that README.md shows after it.
data Example { arguments: Text, shown: List<Text> }

fn examples() -> List<Example> {
  var found = List<Example>()
  for line in readme.utf8_lossy().lines() {
    code = line.strip_prefix("    ") else continue
    if code.strip_prefix("tmp/bicycle-race ") is some(arguments) {
      found.push(Example { arguments, shown: [] })
    } else if code != "stet build -o tmp/bicycle-race" {
      found[found.size - 1].shown.push(code)
    }
  }

  found
}

test "README.md's first command prints README.md's puzzle" with scenarios {
  example = examples()[0]
  shown = example.shown.join("\n")
  with_tool(() => {
    expect numbered_lines(shown).size == 5
    expect numbered_lines(run_command(example.arguments).stdout) == numbered_lines(shown)
  })
}

test "each of README.md's commands prints the lines that are shown after it" with scenarios {
  expect examples().size == 4
  example = examples()[each(0..4)]
  with_tool(() => {
    result = run_command(example.arguments)
    expect result.exit_code == 0 and not example.shown.is_empty()
    for line in example.shown { expect result.stdout.lines().has(line) }
  })
}
