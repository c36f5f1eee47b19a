// What the list says. due_times.tests has what it says about time.
import server/scenarios { main_host, run_command, wait, write_file }
import ./classroom { homework, let_settle, move, row_of, rows_in, set_mode }
import ./fixtures { hand_in_and_mark, in_class }
import ./stories/model { Event, Model }

test "the list has a row for each pupil and assignment" with scenarios {
  in_class(() => {
    hand_in_and_mark()
    write_file("c/pupils/Bob/essay and fractions.jpg", "both")
    write_file("c/pupils/Bob/essay.txt", "")
    write_file("c/pupils/Ann/IMG\u{1b}1.jpg", "what")
    expect homework("list c") == """
      Дроби
        Ann  being marked  #1 marks not returned yet
        Bob  to place      has files to place
      Essay
        Ann  missing   has files to place
        Bob  to place  has files to place
      to place: pupils/Ann/IMG\u{fffd}1.jpg (fits no assignment)
      to place: pupils/Bob/essay and fractions.jpg (could be Дроби or Essay)
      left alone: pupils/Bob/essay.txt is empty

      """
  })
}

test "the list follows work that's resubmitted while it's being marked" with scenarios {
  in_class(() => {
    expect row_of("Ann", "Essay") == "missing"
    write_file("c/pupils/Ann/essay.txt", "first")
    expect row_of("Ann", "Essay") == "unmarked new work not collected yet"
    _ = homework("collect c")
    expect row_of("Ann", "Essay") == "unmarked #1 unmarked"
    write_file("c/marking/Essay/Ann #1 - essay.txt", "first, marked")
    write_file("c/pupils/Ann/essay.txt", "second")
    expect row_of("Ann", "Essay")
      == "resubmitted #1 marks not returned yet, new work not collected yet"
    _ = homework("return c")
    expect row_of("Ann", "Essay") == "resubmitted #1 returned, #2 unmarked"
    write_file("c/marking/Essay/Ann #2 comments.txt", "better")
    _ = homework("return c")
    expect row_of("Ann", "Essay") == "returned #1 returned, #2 returned"

    // A reply to the feedback didn't cross with it.
    write_file("c/pupils/Ann/essay.txt", "third")
    _ = homework("collect c")
    expect row_of("Ann", "Essay") == "unmarked #1 returned, #2 returned, #3 unmarked"
  })
}

test "an assignment that's over is listed only until its marks are returned" with scenarios {
  in_class(() => {
    hand_in_and_mark()
    write_file("c/assignments.txt", "")
    expect homework("list c") == "Дроби\n  Ann  being marked  #1 marks not returned yet\n"
    _ = homework("return c")
    expect homework("list c") == ""
  })
}

test "work isn't called returned while new marks lie in a folder with no such attempt"
    with scenarios {
  in_class(() => {
    hand_in_and_mark()
    _ = homework("return c")
    write_file("c/marking/Дроби/Ann #1 - 2.jpg", "two, marked again")
    move("c/marking/Дроби/Ann #1 - 2.jpg", "c/marking/Essay/Ann #1 - 2.jpg")
    expect rows_in(homework("list c")).has("Дроби: Ann being marked #1 marks not returned yet")
  })
}

test "work isn't called returned while a file of an earlier attempt is held" with scenarios {
  in_class(() => {
    for version in ["first", "again"] {
      write_file("c/pupils/Ann/essay.txt", version)
      _ = homework("collect c")
    }

    for number in [2, 1] {
      write_file("c/marking/Essay/Ann #{number} - essay.txt", "marked")
      _ = homework("return c")
    }

    expect row_of("Ann", "Essay") == "being marked #1 unmarked, #2 returned, has files held back"
  })
}

test "work that can't be read isn't called missing" with scenarios {
  in_class(() => {
    write_file("c/pupils/Ann/essay.txt", "first")
    set_mode("c/pupils/Ann/essay.txt", 0)
    outcome = run_command("list c essay")
    expect outcome.exit_code == 1
    expect rows_in(outcome.stdout)
      == ["Essay: Ann unknown some files weren't read", "Essay: Bob missing"]
  })
}

test "the list is shown even if the disk is full" with scenarios {
  in_class(() => {
    write_file("c/pupils/Ann/essay.txt", "first")
    wait(5s)
    main_host().edit_disk(disk => { disk.free_bytes = 0 })
    outcome = run_command("list c")
    expect outcome.stdout.contains("Ann  unmarked") and outcome.stdout.contains("failed: ")
    expect outcome.exit_code == 1
  })
}

test "whatever fails, the list doesn't wrongly call work missing or returned" with scenarios {
  set_time_limit(300s)
  in_class(() => {
    hand_in_and_mark()
    _ = homework("return c")
    write_file("c/marking/Дроби/Ann #1 - 1.jpg", "one, marked")
    write_file("c/pupils/Bob/essay/1.jpg", "his")
    let_settle()
    rows = rows_in(simulate(() => run_command("list c")).stdout)
    expect not rows.any(
      row => row.starts_with("Дроби: Ann returned") or row == "Essay: Bob missing"
    )
  })
}

// An array, since a generated list is seldom long enough to reach a second attempt.
test "each row of the list says what has happened" (events: [Event; 30]) with scenarios {
  set_time_limit(300s)
  in_class(() => {
    var expected = Model.new()
    opening: List<Event> = [:hand_in(:ann, :essay), :hand_in(:bob, :sums_page), :collect, :mark(1)]
    for event in opening + copy events[..] {
      expected.play(event)
      expected.expect_true_list()
      expected.expect_notes()
      expected.expect_deliveries()
    }
  })
}
