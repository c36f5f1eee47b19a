// Making and opening a class. Like those in scenarios/, which has a file for each other subject,
// these tests run the real main on a simulated machine. test/ has those that need a real one.
import sim
import server/scenarios {
  check_concurrent, main_host, power_loss, read_file, remove_file, run_command, start_command, wait,
  write_file,
}
import ./scenarios/classroom {
  contents_of, files_in, homework, is_folder, let_settle, make_link, most_operations, move,
  paths_in, return_all, row_of, rows_in, set_mode, standing_of, texts_in,
}
import ./scenarios/fixtures {
  hand_in_and_mark, her_comments, his_comments, in_class, in_numbered_class, in_ukrainian_class,
  mark_anns_photo, place_in_both, standings_of,
}
import ./scenarios/stories/model { Event, Model }
import ./scenarios/stories/regrading { Touch }
import ./scenarios/stories/renames { Change, Roll }
import ./scenarios/stories/routine { Story }
import ./scenarios/stories/same_names { Act }

pub fn on_new_machine(scene: fn()) { scenarios.run(main, autostart: false, () => scene()) }

test "init makes a class, and keeps a list that's already there" with scenarios {
  on_new_machine(() => {
    expect run_command("init c").exit_code == 0
    expect read_file("c/assignments.txt") is some(sample) and sample.starts_with("# One assignment")

    write_file("c/assignments.txt", "Essay")
    expect run_command("init c").exit_code == 0
    expect read_file("c/assignments.txt") == "Essay"
  })
}

const attempt_without_pages =
  `{"attempts":[{"pupil":"Ann","assignment":"Essay","number":1,"pages":[]}]}`

test "nothing is done in a folder that isn't a sound class" with scenarios {
  in_class(() => {
    write_file("c/pupils/Ann/essay.txt", "first")
    expect run_command("collect c/pupils").stderr.contains("isn't a class's folder")

    (path, damage, message) = each(
      ("c/assignments.txt", "Essay\nessay", "line 2 of assignments.txt"),
      ("c/.homework/ledger.json", "[", "is damaged"),
      ("c/.homework/ledger.json", attempt_without_pages, "is damaged"),
    )
    write_file(path, damage)
    outcome = run_command("collect c")
    expect outcome.exit_code == 1 and outcome.stderr.contains(message)
    expect files_in("marking").is_empty() and read_file(path) == damage
  })
}

test "marks and comments go back beside their pages, once" with scenarios {
  in_class(() => {
    hand_in_and_mark()
    write_file("c/marking/Дроби/answers.pdf", "the key")
    stray = "left alone: marking/Дроби/answers.pdf has no attempt's label\n"
    expect homework("return c essay") == ""
    expect homework("return c") == """
      returned pupils/Ann/droby/2 (attempt 1, marked).jpg
      returned pupils/Ann/droby/1 (attempt 1, comments).txt
      {stray}
      """
    expect homework("return c") == stray
    expect contents_of("pupils") == [
      "Ann/droby/1 (attempt 1, comments).txt: Молодець",
      "Ann/droby/1.jpg: one",
      "Ann/droby/2 (attempt 1, marked).jpg: two, marked",
      "Ann/droby/2.jpg: two",
    ]
  })
}

test "marks follow a page that has moved, and bring back one that was overwritten" with scenarios {
  in_class(() => {
    hand_in_and_mark()
    remove_file("c/pupils/Ann/droby/1.jpg")
    write_file("c/pupils/Ann/old/first.jpg", "one")
    write_file("c/pupils/Ann/droby/2.jpg", "two, redone")
    _ = homework("return c")
    expect homework("return c") == ""
    expect contents_of("pupils") == [
      "Ann/droby/2 (attempt 1, as handed in).jpg: two",
      "Ann/droby/2 (attempt 1, marked).jpg: two, marked",
      "Ann/droby/2.jpg: two, redone",
      "Ann/old/first (attempt 1, comments).txt: Молодець",
      "Ann/old/first.jpg: one",
    ]
  })
}

test "pages that the pupil calls an attempt keep their own names when they're returned"
    with scenarios {
  in_class(() => {
    for page in [1, 2] {
      write_file("c/pupils/Ann/essay (attempt 1) page {page}.jpg", "{page}")
    }

    _ = homework("collect c")
    write_file("c/marking/Essay/Ann #1 - essay (attempt 1) page 2.jpg", "2, marked")
    expect homework("return c")
      == "returned pupils/Ann/essay (attempt 1) page 2 (attempt 1, marked).jpg\n"
  })
}

test "marks that are filed away and brought back aren't sent again" with scenarios {
  in_class(() => {
    hand_in_and_mark()
    _ = homework("return c")
    (on_top, filed) = ("c/marking/Дроби/Ann #1 - 2.jpg", "c/marking/Дроби/done/Ann #1 - 2.jpg")
    move(on_top, filed)
    write_file(filed, "two, marked again")
    expect homework("return c") == "returned pupils/Ann/droby/2 (attempt 1, marked 2).jpg\n"
    move(filed, on_top)
    expect homework("return c") == ""
  })
}

test "a change back to earlier marks is sent, even if the file has been filed away" with scenarios {
  in_class(() => {
    write_file("c/pupils/Ann/essay.txt", "summer")
    _ = homework("collect c")
    (on_top, filed) =
      ("c/marking/Essay/Ann #1 comments.txt", "c/marking/Essay/done/Ann #1 comments.txt")
    for grade in ["9", "4"] {
      write_file(on_top, grade)
      _ = homework("return c")
    }

    move(on_top, filed)
    write_file(filed, "9")
    expect homework("return c") == "returned pupils/Ann/essay (attempt 1, comments 3).txt\n"
  })
}

test "marks go back once under a free name, even if there are two copies of them" with scenarios {
  in_class(() => {
    hand_in_and_mark()
    write_file("c/marking/Дроби/done/Ann #1 - 2.jpg", "two, marked")
    write_file("c/pupils/Ann/droby/2 (attempt 1, marked).jpg", "her own")
    _ = homework("return c")
    expect contents_of("pupils/Ann/droby").filter(file => file.contains("marked"))
      == ["2 (attempt 1, marked 2).jpg: two, marked", "2 (attempt 1, marked).jpg: her own"]
  })
}

test "nothing of an attempt goes back while the teacher has a file open" with scenarios {
  in_class(() => {
    hand_in_and_mark()
    write_file("c/marking/Дроби/.~lock.Ann #1 - 1.jpg#", "teacher")
    expect homework("return c") == "waiting: marking/Дроби/Ann #1 - 1.jpg is still being edited\n"
  })
}

test "any editor's lock keeps back just its own attempt, until it's gone" with scenarios {
  in_ukrainian_class(() => {
    for pupil in ["Олена", "Тарас"] { write_file("c/pupils/{pupil}/дроби.txt", pupil) }
    _ = homework("collect c")
    write_file(her_comments, "Good")
    write_file(his_comments, "See me")

    name = "Олена #1 - дроби.txt"
    lock = each(".{name}.swp", ".{name}.kate-swp", ".#{name}")
    if lock.starts_with(".#") {
      make_link("nowhere", "c/marking/Дроби/{lock}")
    } else {
      write_file("c/marking/Дроби/{lock}", "teacher")
    }

    expect homework("return c") == """
      returned pupils/Тарас/дроби (attempt 1, comments).txt
      waiting: marking/Дроби/{name} is still being edited

      """
    move("c/marking/Дроби/{lock}", "bin/lock")
    expect homework("return c") == "returned pupils/Олена/дроби (attempt 1, comments).txt\n"
  })
}

test "work isn't called returned while new marks lie in a folder with no such attempt"
    with scenarios {
  in_class(() => {
    hand_in_and_mark()
    _ = homework("return c")
    write_file("c/marking/Дроби/Ann #1 - 2.jpg", "two, marked again")
    move("c/marking/Дроби/Ann #1 - 2.jpg", "c/marking/Essay/Ann #1 - 2.jpg")
    expect rows_in(homework("list c")).has("Дроби: Ann being marked #1 marks not returned yet")
  })
}

test "work isn't called returned while a file of an earlier attempt is held" with scenarios {
  in_class(() => {
    for version in ["first", "again"] {
      write_file("c/pupils/Ann/essay.txt", version)
      _ = homework("collect c")
    }

    for number in [2, 1] {
      write_file("c/marking/Essay/Ann #{number} - essay.txt", "marked")
      _ = homework("return c")
    }

    expect row_of("Ann", "Essay") == "being marked #1 unmarked, #2 returned, has files held back"
  })
}

test "a folder that takes over a pupil's name gets nothing of theirs" with scenarios {
  in_class(() => {
    hand_in_and_mark()
    move("c/pupils/Ann", "c/pupils/Anna")
    move("c/pupils/Bob", "c/pupils/Ann")
    output = homework("return c")
    expect output.contains("pupils/Ann has been renamed")
      and output.contains("pupils/Anna has been")
    expect contents_of("pupils") == ["Anna/droby/1.jpg: one", "Anna/droby/2.jpg: two"]
  })
}

test "a new pupil can't be confirmed under the name that another's folder had" with scenarios {
  in_class(() => {
    hand_in_and_mark()
    move("c/pupils/Ann", "c/pupils/Ann K")
    write_file("c/pupils/Ann/.keep", "")
    _ = homework("confirm c 'Ann K'")
    outcome = run_command("confirm c Ann")
    _ = homework("return c")
    expect files_in("pupils/Ann").is_empty()
    expect outcome.exit_code == 1 and outcome.stderr.contains("pupils/Ann K/.homework of Ann")
  })
}

test "a pupil's folder that's dragged into another's isn't collected as theirs" with scenarios {
  in_class(() => {
    hand_in_and_mark()
    move("c/pupils/Ann", "c/pupils/Bob/Ann")
    output = homework("collect c")
    expect not paths_in("marking").any(path => path.contains("Bob"))
    expect output == "left alone: pupils/Bob/Ann seems to be another pupil's folder\n"

    move("c/pupils/Bob/Ann", "c/pupils/Ann")
    expect homework("return c").count("returned pupils/Ann/") == 2
  })
}

test "a replaced folder gets its feedback once the teacher confirms it" with scenarios {
  in_class(() => {
    hand_in_and_mark()
    remove_file("c/pupils/Ann/.homework of Ann")
    expect not homework("return c").contains("returned")
    expect run_command("confirm c Eve").exit_code == 1
    _ = homework("confirm c c/pupils/Ann/")
    expect homework("return c").count("returned") == 2
  })
}

test "feedback waits while its pupil's folder is out of the class" with scenarios {
  in_ukrainian_class(() => {
    write_file("c/pupils/Олена/дроби.jpg", "hers")
    _ = homework("collect c")
    write_file("c/marking/Дроби/Олена #1 - дроби.jpg", "hers, 7")
    move("c/pupils/Олена", "away/Олена")
    expect homework("return c")
      == "left alone: marking/Дроби/Олена #1 has no pupil's folder to go to\n"
    expect not is_folder("c/pupils/Олена")
    expect standing_of("Олена", "Дроби") == "being marked" and row_of("Олена", "Твір") == "none"

    move("away/Олена", "c/pupils/Олена")
    expect homework("return c") == "returned pupils/Олена/дроби (attempt 1, marked).jpg\n"
  })
}

test "the list has a row for each pupil and assignment" with scenarios {
  in_class(() => {
    hand_in_and_mark()
    write_file("c/pupils/Bob/essay and fractions.jpg", "both")
    write_file("c/pupils/Bob/essay.txt", "")
    write_file("c/pupils/Ann/IMG\u{1b}1.jpg", "what")
    expect homework("list c") == """
      Дроби
        Ann  being marked  #1 marks not returned yet
        Bob  to place      has files to place
      Essay
        Ann  missing   has files to place
        Bob  to place  has files to place
      to place: pupils/Ann/IMG\u{fffd}1.jpg (fits no assignment)
      to place: pupils/Bob/essay and fractions.jpg (could be Дроби or Essay)
      left alone: pupils/Bob/essay.txt is empty

      """
  })
}

test "the list follows work that's resubmitted while it's being marked" with scenarios {
  in_class(() => {
    expect row_of("Ann", "Essay") == "missing"
    write_file("c/pupils/Ann/essay.txt", "first")
    expect row_of("Ann", "Essay") == "unmarked new work not collected yet"
    _ = homework("collect c")
    expect row_of("Ann", "Essay") == "unmarked #1 unmarked"
    write_file("c/marking/Essay/Ann #1 - essay.txt", "first, marked")
    write_file("c/pupils/Ann/essay.txt", "second")
    expect row_of("Ann", "Essay")
      == "resubmitted #1 marks not returned yet, new work not collected yet"
    _ = homework("return c")
    expect row_of("Ann", "Essay") == "resubmitted #1 returned, #2 unmarked"
    write_file("c/marking/Essay/Ann #2 comments.txt", "better")
    _ = homework("return c")
    expect row_of("Ann", "Essay") == "returned #1 returned, #2 returned"

    // A reply to the feedback didn't cross with it.
    write_file("c/pupils/Ann/essay.txt", "third")
    _ = homework("collect c")
    expect row_of("Ann", "Essay") == "unmarked #1 returned, #2 returned, #3 unmarked"
  })
}

test "if the ledger is lost, the old marks are listed, and neither sent nor overwritten"
    with scenarios {
  in_class(() => {
    hand_in_and_mark()
    remove_file("c/.homework/ledger.json")
    _ = homework("init c")
    expect not homework("return c").contains("returned")
    expect homework("list c").contains("marking/Дроби/Ann #1 - 2.jpg has no attempt's label")
    expect read_file("c/marking/Дроби/Ann #1 - 2.jpg") == "two, marked"
    expect read_file("c/marking/Дроби/Ann #2 - 2.jpg") == "two"
  })
}

test "the list is shown even if the disk is full" with scenarios {
  in_class(() => {
    write_file("c/pupils/Ann/essay.txt", "first")
    wait(5s)
    main_host().edit_disk(disk => { disk.free_bytes = 0 })
    outcome = run_command("list c")
    expect outcome.stdout.contains("Ann  unmarked") and outcome.stdout.contains("failed: ")
    expect outcome.exit_code == 1
  })
}

test "work that can't be read isn't called missing" with scenarios {
  in_class(() => {
    write_file("c/pupils/Ann/essay.txt", "first")
    set_mode("c/pupils/Ann/essay.txt", 0)
    outcome = run_command("list c essay")
    expect outcome.exit_code == 1
    expect rows_in(outcome.stdout)
      == ["Essay: Ann unknown some files weren't read", "Essay: Bob missing"]
  })
}

test "an assignment that's over is listed only until its marks are returned" with scenarios {
  in_class(() => {
    hand_in_and_mark()
    write_file("c/assignments.txt", "")
    expect homework("list c") == "Дроби\n  Ann  being marked  #1 marks not returned yet\n"
    _ = homework("return c")
    expect homework("list c") == ""
  })
}

test "feedback on a page that counts for two assignments names its own" with scenarios {
  in_numbered_class(() => {
    place_in_both()
    for number in [5, 6] {
      write_file("c/marking/дз {number}/Ann #1 - дз 5-6.jpg", "{number}")
    }

    expect homework("return c 'дз 6'")
      == "returned pupils/Ann/дз 5-6 (attempt 1, marked, дз 6).jpg\n"
    expect standings_of("Ann") == "being marked, returned"
    expect homework("return c") == "returned pupils/Ann/дз 5-6 (attempt 1, marked, дз 5).jpg\n"
    expect standings_of("Ann") == "returned, returned" and homework("return c") == ""

    write_file("c/marking/дз 5/Ann #1 - дз 5-6.jpg", "5, again")
    expect homework("return c") == "returned pupils/Ann/дз 5-6 (attempt 1, marked 2, дз 5).jpg\n"
    changed = "pupils/Ann/дз 5-6 (attempt 1, marked, дз 6).jpg"
    write_file("c/{changed}", "corrected")
    expect homework("return c") == "to place: {changed} (could be дз 5 or дз 6)\n"
  })
}

test "however a page came to count twice, its feedback can be told apart" with scenarios {
  in_numbered_class(() => {
    write_file("c/pupils/Ann/дз 5.jpg", "photo")
    if each(false, true) { _ = homework("collect c") }
    _ = homework("place c 'дз 6' 'pupils/Ann/дз 5.jpg' --also")
    _ = homework("collect c")
    fate = each("pupils/Ann/дз 5.jpg", "pupils/Ann/old.jpg", "bin/old.jpg")
    move("c/pupils/Ann/дз 5.jpg", "c/{fate}")

    is_same = each(false, true)
    for number in [5, 6] {
      for name in ["- дз 5.jpg", "comments.txt", "voice.ogg"] {
        text = "{name}|{if is_same { 0 } else { number }}"
        write_file("c/marking/дз {number}/Ann #1 {name}", text)
      }
    }

    expect homework("return c").count("put back") == if fate == "bin/old.jpg" { 1 } else { 0 }
    expect homework("return c") == ""
    given = files_in("pupils/Ann")
    for number in [5, 6] {
      for note in ["marked", "comments", "voice"] {
        file = given.first_where(it => it.path.contains("(attempt 1, {note}, дз {number})"))
        expect file is some(found) and found.text.ends_with("|{if is_same { 0 } else { number }}")
      }
    }
  })
}

test "feedback names its assignment after a new title, but not for a second copy of a file"
    with scenarios {
  in_numbered_class(() => {
    mark_anns_photo()
    (path, text, title) =
      each(("pupils/Ann/дз 6.jpg", "photo", ""), ("assignments.txt", "Дроби = дз 5", ", дз 5"))
    write_file("c/{path}", text)
    expect homework("return c").contains("returned pupils/Ann/дз 5 (attempt 1, marked{title}).jpg")
  })
}

test "two assignments' feedback is kept apart when their pages have had one name" with scenarios {
  in_ukrainian_class(() => {
    for title in ["Дроби", "Твір"] {
      write_file("c/pupils/Олена/image.jpg", title)
      _ = homework("place c {title} pupils/Олена/image.jpg")
      write_file("c/marking/{title}/Олена #1 - image.jpg", "{title}, marked")
      write_file("c/marking/{title}/Олена #1 comments.txt", "12")
    }

    write_file("c/pupils/Тарас/droby.jpg", "his")
    _ = homework("collect c")
    write_file("c/marking/Дроби/Тарас #1 - droby.jpg", "his, 2")
    _ = homework("place c Твір pupils/Тарас/droby.jpg")
    write_file("c/marking/Твір/Тарас #1 - droby.jpg", "his, 9")

    expect return_all().gained == [
      "Олена/image (attempt 1, as handed in, Дроби).jpg: Дроби",
      "Олена/image (attempt 1, comments, Дроби).txt: 12",
      "Олена/image (attempt 1, comments, Твір).txt: 12",
      "Олена/image (attempt 1, marked, Дроби).jpg: Дроби, marked",
      "Олена/image (attempt 1, marked, Твір).jpg: Твір, marked",
      "Тарас/droby (attempt 1, marked, Дроби).jpg: his, 2",
      "Тарас/droby (attempt 1, marked, Твір).jpg: his, 9",
    ]
    expect homework("return c") == ""
  })
}

test "what has gone back keeps its name when its page's name is used again" with scenarios {
  in_ukrainian_class(() => {
    title = each("Твір", "Твір (есе) про літо")
    write_file("c/assignments.txt", "Дроби\n{title}")
    write_file("c/pupils/Олена/image.jpg", "sums")
    _ = homework("place c Дроби pupils/Олена/image.jpg")
    write_file(her_comments, "12")
    expect return_all().gained == ["Олена/image (attempt 1, comments).txt: 12"]

    write_file("c/pupils/Олена/image.pdf", "essay")
    _ = homework("place c '{title}' pupils/Олена/image.pdf")
    remove_file("c/pupils/Олена/image.pdf")
    write_file("c/marking/{title}/Олена #1 comments.txt", "12")
    expect return_all().gained == [
      "Олена/image (attempt 1, as handed in, {title}).pdf: essay",
      "Олена/image (attempt 1, comments, {title}).txt: 12",
    ]
    expect homework("return c") == ""
  })
}

test "one file that was placed in both assignments is put back with no title" with scenarios {
  in_ukrainian_class(() => {
    write_file("c/pupils/Олена/дроби.jpg", "hers")
    _ = homework("collect c")
    _ = homework("place c Твір pupils/Олена/дроби.jpg {each("", "--also")}")
    remove_file("c/pupils/Олена/дроби.jpg")
    write_file("c/marking/Твір/Олена #1 comments.txt", "12")
    expect return_all().gained == [
      "Олена/дроби (attempt 1, as handed in).jpg: hers",
      "Олена/дроби (attempt 1, comments, Твір).txt: 12",
    ]
  })
}

test "watch collects new work, and returns marks once the teacher has paused" with scenarios {
  in_class(() => {
    watcher = start_command("watch c")
    write_file("c/pupils/Ann/essay.txt", "first")
    write_file("c/pupils/Bob/IMG_1.jpg", "what")
    wait(20s)
    expect row_of("Ann", "Essay") == "unmarked new work not collected yet"
    wait(1m)
    expect row_of("Ann", "Essay") == "unmarked #1 unmarked"

    for marks in ["half marked", "marked"] {
      write_file("c/marking/Essay/Ann #1 - essay.txt", marks)
      wait(9m)
      expect contents_of("pupils/Ann") == ["essay.txt: first"]
    }

    wait(2m)
    expect read_file("c/pupils/Ann/essay (attempt 1, marked).txt") == "marked"
    watcher.signal(:term)
    expect watcher.wait_for_exit(1s) == 0
    expect watcher.stdout() == """
      to place: pupils/Bob/IMG_1.jpg (fits no assignment)
      collected marking/Essay/Ann #1 - essay.txt
      returned pupils/Ann/essay (attempt 1, marked).txt

      """
  })
}

test "watch outlasts a mistake in the list of assignments, and reports it once" with scenarios {
  in_class(() => {
    expect run_command("watch c/pupils").exit_code == 1
    write_file("c/assignments.txt", "a/b")
    write_file("c/pupils/Ann/essay.txt", "first")
    watcher = start_command("watch c")
    wait(5m)
    write_file("c/assignments.txt", "Essay")
    wait(5s)
    expect contents_of("marking") == ["Essay/Ann #1 - essay.txt: first"]
    expect watcher.stdout().count("line 1 of assignments.txt") == 1
    watcher.signal(:int)
    expect watcher.wait_for_exit(1s) == 0
  })
}

// Leaves work for every command: Ann has marks waiting and has redone a page, and Bob has a new
// essay and a photo to place. All of it has settled, and would survive a power cut.
fn busy_day() {
  hand_in_and_mark()
  write_file("c/pupils/Ann/droby/2.jpg", "two, redone")
  write_file("c/pupils/Bob/essay.txt", "his")
  write_file("c/pupils/Bob/IMG_1.jpg", "his photo")
  let_settle()
}

fn expect_busy_day_done() {
  expect contents_of("marking") == [
    "Essay/Bob #1 - essay.txt: his",
    "Дроби/Ann #1 - 1.jpg: one",
    "Дроби/Ann #1 - 2.jpg: two, marked",
    "Дроби/Ann #1 comments.txt: Молодець",
    "Дроби/Ann #2 - 2.jpg: two, redone",
  ]
  expect contents_of("pupils") == [
    "Ann/droby/1 (attempt 1, comments).txt: Молодець",
    "Ann/droby/1.jpg: one",
    "Ann/droby/2 (attempt 1, as handed in).jpg: two",
    "Ann/droby/2 (attempt 1, marked).jpg: two, marked",
    "Ann/droby/2.jpg: two, redone",
    "Bob/IMG_1.jpg: his photo",
    "Bob/essay.txt: his",
  ]
}

test "whatever fails, the next run finishes the work, and does none of it twice" with scenarios {
  set_time_limit(300s)
  in_class(() => {
    busy_day()
    _ = simulate(() => run_command("return c"))
    _ = homework("return c")
    power_loss()
    expect_busy_day_done()
    expect homework("return c") == "to place: pupils/Bob/IMG_1.jpg (fits no assignment)\n"
    expect homework("list c").contains("resubmitted  #1 returned, #2 unmarked")
  })
}

test "whatever fails, a file is placed once" with scenarios {
  set_time_limit(300s)
  in_class(() => {
    busy_day()
    _ = simulate(() => run_command("place c essay pupils/Bob/IMG_1.jpg"))
    _ = homework("place c essay pupils/Bob/IMG_1.jpg")
    power_loss()
    expect contents_of("marking/Essay") == ["Bob #1 - IMG_1.jpg: his photo"]
    expect not homework("list c").contains("to place")
  })
}

test "whatever fails, the list doesn't wrongly call work missing or returned" with scenarios {
  set_time_limit(300s)
  in_class(() => {
    hand_in_and_mark()
    _ = homework("return c")
    write_file("c/marking/Дроби/Ann #1 - 1.jpg", "one, marked")
    write_file("c/pupils/Bob/essay/1.jpg", "his")
    let_settle()
    rows = rows_in(simulate(() => run_command("list c")).stdout)
    expect not rows.any(
      row => row.starts_with("Дроби: Ann returned") or row == "Essay: Bob missing"
    )
  })
}

test "two commands at once act as if one ran after the other" with scenarios {
  set_time_limit(300s)
  in_class(() => {
    busy_day()
    second = each("return c", "place c essay pupils/Bob/IMG_1.jpg")
    check_concurrent("return c", second, reads: ["list c"])
  })
}

test "people can change their files at any point in a run, and lose nothing" with scenarios {
  set_time_limit(300s)
  in_class(() => {
    busy_day()
    operation = each(1..=most_operations)
    (_, edits) = sim.pause_at_file_operation(
      operation,
      1m,
      () => run_command("return c"),
      _ => {
        write_file("c/marking/Дроби/Ann #1 - 2.jpg", "two, marked again")
        write_file("c/pupils/Bob/essay.txt", "his, redone")
      },
    )

    if operation == most_operations { expect edits is none }
    if edits is none { return }
    _ = homework("return c")
    expect read_file("c/marking/Дроби/Ann #1 - 2.jpg") == "two, marked again"
    expect texts_in("pupils/Ann").count(text => text == "two, marked again") == 1
    expect texts_in("marking/Essay").count(text => text == "his, redone") == 1
    expect contents_of("pupils/Bob") == ["IMG_1.jpg: his photo", "essay.txt: his, redone"]
    expect not paths_in("marking").any(path => path.contains("#3"))
  })
}

test "the rules hold whatever the pupils and the teacher do" (story: Story) with scenarios {
  set_time_limit(300s)
  in_class(() => routine.expect_nothing_lost(story))
}

// An array, since a generated list is seldom long enough to reach a second attempt.
test "each row of the list says what has happened" (events: [Event; 30]) with scenarios {
  set_time_limit(300s)
  in_class(() => {
    var expected = Model.new()
    opening: List<Event> = [:hand_in(:ann, :essay), :hand_in(:bob, :sums_page), :collect, :mark(1)]
    for event in opening + copy events[..] {
      expected.play(event)
      expected.expect_true_list()
      expected.expect_notes()
      expected.expect_deliveries()
    }
  })
}

test "however the folders are renamed and confirmed, no child gets another's work" (
  changes: [Change; 30],
) with scenarios {
  set_time_limit(300s)
  in_class(() => {
    for pupil in ["Ann", "Bob"] { move("c/pupils/{pupil}", "c/{pupil}") }
    var roll = Roll.new()
    opening: List<Change> = [:hand_in(:ann), :give_back, :mark]
    for change in opening + copy changes[..] { roll.play(change) }
  })
}

test "feedback for two assignments never shares a file, or a run of numbers" (acts: [Act; 16])
    with scenarios {
  set_time_limit(300s)
  in_class(() => {
    ending: List<Act> = [:mark_and_return(:sums), :mark_and_return(:essay)]
    same_names.expect_feedback_apart(copy acts[..] + ending)
  })
}

test "a pupil gets each change of their grade once, wherever its file is" (touches: [Touch; 24])
    with scenarios {
  set_time_limit(300s)
  in_class(() => regrading.expect_each_change_once(touches))
}
