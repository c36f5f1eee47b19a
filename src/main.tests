// These tests run the real main on a simulated machine. test/ has those that need a real one.
import server/scenarios { read_file, run_command, write_file }

test "init makes a class, and keeps a list that's already there" with scenarios {
  scenarios.run(main, autostart: false, () => {
    expect run_command("init c").exit_code == 0
    expect read_file("c/assignments.txt") is some(sample) and sample.starts_with("# One assignment")

    write_file("c/assignments.txt", "Essay")
    expect run_command("init c").exit_code == 0
    expect read_file("c/assignments.txt") == "Essay"
  })
}
