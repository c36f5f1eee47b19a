// These tests run the real main on a simulated machine. test/ has those that need a real one.
import server/scenarios { read_file, remove_file, run_command, wait, write_file }
import ./classroom { files_in, homework, open_class }

fn in_class(story: fn()) {
  scenarios.run(main, autostart: false, () => {
    open_class()
    story()
  })
}

test "init makes a class, and keeps a list that's already there" with scenarios {
  scenarios.run(main, autostart: false, () => {
    expect run_command("init c").exit_code == 0
    expect read_file("c/assignments.txt") is some(sample) and sample.starts_with("# One assignment")

    write_file("c/assignments.txt", "Essay")
    expect run_command("init c").exit_code == 0
    expect read_file("c/assignments.txt") == "Essay"
  })
}

test "work is copied once, into its assignment's folder" with scenarios {
  in_class(() => {
    write_file("c/pupils/Ann/droby/1.jpg", "one")
    write_file("c/pupils/Ann/droby/2.jpg", "two")
    write_file("c/pupils/Bob/my esay.odt", "summer")
    write_file("c/pupils/Bob/essay+fractions.jpg", "both")
    to_place = "to place: pupils/Bob/essay+fractions.jpg (could be Дроби or Essay)\n"
    expect homework("collect c") == """
      collected marking/Дроби/Ann #1 - 1.jpg
      collected marking/Дроби/Ann #1 - 2.jpg
      collected marking/Essay/Bob #1 - my esay.odt
      {to_place}
      """
    expect homework("collect c") == to_place
    expect files_in("marking") == [
      "Essay/Bob #1 - my esay.odt: summer",
      "Дроби/Ann #1 - 1.jpg: one",
      "Дроби/Ann #1 - 2.jpg: two",
    ]
    expect read_file("c/marking/Дроби/Ann #1 comments.txt") == ""
  })
}

test "a new attempt goes beside the copy that's being marked" with scenarios {
  in_class(() => {
    write_file("c/pupils/Ann/essay.txt", "first")
    _ = homework("collect c")
    write_file("c/marking/Essay/Ann #1 - essay.txt", "first, marked")
    write_file("c/pupils/Ann/essay.txt", "again")
    _ = homework("collect c")
    expect files_in("marking/Essay")
      == ["Ann #1 - essay.txt: first, marked", "Ann #2 - essay.txt: again"]
  })
}

test "a copy that's deleted comes back only if it's the newest and unmarked" with scenarios {
  in_class(() => {
    for version in ["first", "again"] {
      write_file("c/pupils/Ann/essay.txt", version)
      _ = homework("collect c")
    }

    for number in [1, 2] { remove_file("c/marking/Essay/Ann #{number} - essay.txt") }
    remove_file("c/pupils/Ann/essay.txt")
    _ = homework("collect c")
    expect files_in("marking/Essay") == ["Ann #2 - essay.txt: again"]
  })
}

test "nothing is done in a folder that isn't a sound class" with scenarios {
  in_class(() => {
    write_file("c/pupils/Ann/essay.txt", "first")
    expect run_command("collect c/pupils").stderr.contains("isn't a class's folder")

    (path, damage, message) = each(
      ("c/assignments.txt", "Essay\nessay", "line 2 of assignments.txt"),
      ("c/.homework/ledger.json", "[", "is damaged"),
    )
    write_file(path, damage)
    outcome = run_command("collect c")
    expect outcome.exit_code == 1 and outcome.stderr.contains(message)
    expect files_in("marking").is_empty() and read_file(path) == damage
  })
}
