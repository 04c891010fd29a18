// README.md's examples run as they're shown.
import server/scenarios { run_command }
import ../main { with_tool }
import ../page_checks { numbered_lines }

const readme: [u8] = embed "../../README.md"

test "README.md's command prints README.md's puzzle" with scenarios {
  with_tool(() => {
    text = readme.utf8_lossy()
    arguments = text.lines().filter_map(line => line.strip_prefix("    tmp/bicycle-race "))
    expect arguments.size == 1 and numbered_lines(text).size == 5
    expect numbered_lines(run_command(arguments[0]).stdout) == numbered_lines(text)
  })
}
