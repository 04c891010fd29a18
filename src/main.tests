// These tests run the real main on a simulated machine.
import server/scenarios { run_command }

test "a seed always gives the same puzzle" with scenarios {
  scenarios.run(main, autostart: false, () => {
    first = run_command("--seed 7")
    expect first.exit_code == 0 and first.stdout.contains("overtook")
    expect run_command("--seed 7") == first
  })
}
