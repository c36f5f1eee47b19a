// Making and opening a class. Like those in scenarios/, which has a file for each other subject,
// these tests run the real main on a simulated machine. test/ has those that need a real one.
import server/scenarios { read_file, remove_file, run_command, write_file }
import ./scenarios/classroom { files_in, homework }
import ./scenarios/fixtures { hand_in_and_mark, in_class }

pub fn on_new_machine(scene: fn()) { scenarios.run(main, autostart: false, () => scene()) }

test "init makes a class, and keeps a list that's already there" with scenarios {
  on_new_machine(() => {
    expect run_command("init c").exit_code == 0
    expect read_file("c/assignments.txt") is some(sample) and sample.starts_with("# One assignment")

    write_file("c/assignments.txt", "Essay")
    expect run_command("init c").exit_code == 0
    expect read_file("c/assignments.txt") == "Essay"
  })
}

const attempt_without_pages =
  `{"attempts":[{"pupil":"Ann","assignment":"Essay","number":1,"pages":[]}]}`

test "nothing is done in a folder that isn't a sound class" with scenarios {
  in_class(() => {
    write_file("c/pupils/Ann/essay.txt", "first")
    expect run_command("collect c/pupils").stderr.contains("isn't a class's folder")

    (path, damage, message) = each(
      ("c/assignments.txt", "Essay\nessay", "line 2 of assignments.txt"),
      ("c/.homework/ledger.json", "[", "is damaged"),
      ("c/.homework/ledger.json", attempt_without_pages, "is damaged"),
    )
    write_file(path, damage)
    outcome = run_command("collect c")
    expect outcome.exit_code == 1 and outcome.stderr.contains(message)
    expect files_in("marking").is_empty() and read_file(path) == damage
  })
}

test "if the ledger is lost, the old marks are listed, and neither sent nor overwritten"
    with scenarios {
  in_class(() => {
    hand_in_and_mark()
    remove_file("c/.homework/ledger.json")
    _ = homework("init c")
    expect not homework("return c").contains("returned")
    expect homework("list c").contains("marking/Дроби/Ann #1 - 2.jpg has no attempt's label")
    expect read_file("c/marking/Дроби/Ann #1 - 2.jpg") == "two, marked"
    expect read_file("c/marking/Дроби/Ann #2 - 2.jpg") == "two"
  })
}
