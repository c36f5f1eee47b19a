// Collecting and returning by `watch`.
import server/scenarios { read_file, run_command, start_command, wait, write_file }
import ./classroom { contents_of, row_of }
import ./fixtures { in_class }

test "watch collects new work, and returns marks once the teacher has paused" with scenarios {
  in_class(() => {
    watcher = start_command("watch c")
    write_file("c/pupils/Ann/essay.txt", "first")
    write_file("c/pupils/Bob/IMG_1.jpg", "what")
    wait(20s)
    expect row_of("Ann", "Essay") == "unmarked new work not collected yet"
    wait(1m)
    expect row_of("Ann", "Essay") == "unmarked #1 unmarked"

    for marks in ["half marked", "marked"] {
      write_file("c/marking/Essay/Ann #1 - essay.txt", marks)
      wait(9m)
      expect contents_of("pupils/Ann") == ["essay.txt: first"]
    }

    wait(2m)
    expect read_file("c/pupils/Ann/essay (attempt 1, marked).txt") == "marked"
    watcher.signal(:term)
    expect watcher.wait_for_exit(1s) == 0
    expect watcher.stdout() == """
      to place: pupils/Bob/IMG_1.jpg (fits no assignment)
      collected marking/Essay/Ann #1 - essay.txt
      returned pupils/Ann/essay (attempt 1, marked).txt

      """
  })
}

test "watch outlasts a mistake in the list of assignments, and reports it once" with scenarios {
  in_class(() => {
    expect run_command("watch c/pupils").exit_code == 1
    write_file("c/assignments.txt", "a/b")
    write_file("c/pupils/Ann/essay.txt", "first")
    watcher = start_command("watch c")
    wait(5m)
    write_file("c/assignments.txt", "Essay")
    wait(5s)
    expect contents_of("marking") == ["Essay/Ann #1 - essay.txt: first"]
    expect watcher.stdout().count("line 1 of assignments.txt") == 1
    watcher.signal(:int)
    expect watcher.wait_for_exit(1s) == 0
  })
}
