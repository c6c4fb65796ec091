// These tests run the real main on a simulated machine.
import server/scenarios { run_command }

test "each line is read as a letter" with scenarios {
  scenarios.run(main, autostart: false, () => {
    expect run_command("", input: "Two geese.\n").stdout.contains("Two geese.")
    expect run_command("--help").stdout.contains("usage")
    expect run_command("--chaperone").exit_code == 2
  })
}
