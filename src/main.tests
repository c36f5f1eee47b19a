// Making and opening a class. Like those in scenarios/, which has a file for each other subject,
// these tests run the real main on a simulated machine. test/ has those that need a real one.
import io
import sim
import server/scenarios {
  check_concurrent, main_host, power_loss, read_file, remove_file, run_command, start_command, wait,
  write_file,
}
import ./scenarios/classroom {
  contents_of, files_in, homework, is_folder, let_settle, make_hard_link, make_link,
  most_operations, move, paths_in, return_all, row_of, rows_in, set_mode, standing_of, texts_in,
  time_of, write_dated,
}
import ./scenarios/fixtures {
  decimals, expect_nothing_set, hand_in_and_mark, her_comments, his_comments, in_class,
  in_maths_class, in_numbered_class, in_ukrainian_class, mark_anns_photo, place_in_both,
  set_as_past, standings_of,
}
import ./scenarios/stories/model { Event, Model }
import ./scenarios/stories/regrading { Touch }
import ./scenarios/stories/renames { Change, Roll }
import ./scenarios/stories/routine { Story }
import ./scenarios/stories/same_names { Act }

pub fn on_new_machine(scene: fn()) { scenarios.run(main, autostart: false, () => scene()) }

test "init makes a class, and keeps a list that's already there" with scenarios {
  on_new_machine(() => {
    expect run_command("init c").exit_code == 0
    expect read_file("c/assignments.txt") is some(sample) and sample.starts_with("# One assignment")

    write_file("c/assignments.txt", "Essay")
    expect run_command("init c").exit_code == 0
    expect read_file("c/assignments.txt") == "Essay"
  })
}

const attempt_without_pages =
  `{"attempts":[{"pupil":"Ann","assignment":"Essay","number":1,"pages":[]}]}`

test "nothing is done in a folder that isn't a sound class" with scenarios {
  in_class(() => {
    write_file("c/pupils/Ann/essay.txt", "first")
    expect run_command("collect c/pupils").stderr.contains("isn't a class's folder")

    (path, damage, message) = each(
      ("c/assignments.txt", "Essay\nessay", "line 2 of assignments.txt"),
      ("c/.homework/ledger.json", "[", "is damaged"),
      ("c/.homework/ledger.json", attempt_without_pages, "is damaged"),
    )
    write_file(path, damage)
    outcome = run_command("collect c")
    expect outcome.exit_code == 1 and outcome.stderr.contains(message)
    expect files_in("marking").is_empty() and read_file(path) == damage
  })
}

test "marks and comments go back beside their pages, once" with scenarios {
  in_class(() => {
    hand_in_and_mark()
    write_file("c/marking/Дроби/answers.pdf", "the key")
    stray = "left alone: marking/Дроби/answers.pdf has no attempt's label\n"
    expect homework("return c essay") == ""
    expect homework("return c") == """
      returned pupils/Ann/droby/2 (attempt 1, marked).jpg
      returned pupils/Ann/droby/1 (attempt 1, comments).txt
      {stray}
      """
    expect homework("return c") == stray
    expect contents_of("pupils") == [
      "Ann/droby/1 (attempt 1, comments).txt: Молодець",
      "Ann/droby/1.jpg: one",
      "Ann/droby/2 (attempt 1, marked).jpg: two, marked",
      "Ann/droby/2.jpg: two",
    ]
  })
}

test "marks follow a page that has moved, and bring back one that was overwritten" with scenarios {
  in_class(() => {
    hand_in_and_mark()
    remove_file("c/pupils/Ann/droby/1.jpg")
    write_file("c/pupils/Ann/old/first.jpg", "one")
    write_file("c/pupils/Ann/droby/2.jpg", "two, redone")
    _ = homework("return c")
    expect homework("return c") == ""
    expect contents_of("pupils") == [
      "Ann/droby/2 (attempt 1, as handed in).jpg: two",
      "Ann/droby/2 (attempt 1, marked).jpg: two, marked",
      "Ann/droby/2.jpg: two, redone",
      "Ann/old/first (attempt 1, comments).txt: Молодець",
      "Ann/old/first.jpg: one",
    ]
  })
}

test "pages that the pupil calls an attempt keep their own names when they're returned"
    with scenarios {
  in_class(() => {
    for page in [1, 2] {
      write_file("c/pupils/Ann/essay (attempt 1) page {page}.jpg", "{page}")
    }

    _ = homework("collect c")
    write_file("c/marking/Essay/Ann #1 - essay (attempt 1) page 2.jpg", "2, marked")
    expect homework("return c")
      == "returned pupils/Ann/essay (attempt 1) page 2 (attempt 1, marked).jpg\n"
  })
}

test "marks that are filed away and brought back aren't sent again" with scenarios {
  in_class(() => {
    hand_in_and_mark()
    _ = homework("return c")
    (on_top, filed) = ("c/marking/Дроби/Ann #1 - 2.jpg", "c/marking/Дроби/done/Ann #1 - 2.jpg")
    move(on_top, filed)
    write_file(filed, "two, marked again")
    expect homework("return c") == "returned pupils/Ann/droby/2 (attempt 1, marked 2).jpg\n"
    move(filed, on_top)
    expect homework("return c") == ""
  })
}

test "a change back to earlier marks is sent, even if the file has been filed away" with scenarios {
  in_class(() => {
    write_file("c/pupils/Ann/essay.txt", "summer")
    _ = homework("collect c")
    (on_top, filed) =
      ("c/marking/Essay/Ann #1 comments.txt", "c/marking/Essay/done/Ann #1 comments.txt")
    for grade in ["9", "4"] {
      write_file(on_top, grade)
      _ = homework("return c")
    }

    move(on_top, filed)
    write_file(filed, "9")
    expect homework("return c") == "returned pupils/Ann/essay (attempt 1, comments 3).txt\n"
  })
}

test "marks go back once under a free name, even if there are two copies of them" with scenarios {
  in_class(() => {
    hand_in_and_mark()
    write_file("c/marking/Дроби/done/Ann #1 - 2.jpg", "two, marked")
    write_file("c/pupils/Ann/droby/2 (attempt 1, marked).jpg", "her own")
    _ = homework("return c")
    expect contents_of("pupils/Ann/droby").filter(file => file.contains("marked"))
      == ["2 (attempt 1, marked 2).jpg: two, marked", "2 (attempt 1, marked).jpg: her own"]
  })
}

test "nothing of an attempt goes back while the teacher has a file open" with scenarios {
  in_class(() => {
    hand_in_and_mark()
    write_file("c/marking/Дроби/.~lock.Ann #1 - 1.jpg#", "teacher")
    expect homework("return c") == "waiting: marking/Дроби/Ann #1 - 1.jpg is still being edited\n"
  })
}

test "any editor's lock keeps back just its own attempt, until it's gone" with scenarios {
  in_ukrainian_class(() => {
    for pupil in ["Олена", "Тарас"] { write_file("c/pupils/{pupil}/дроби.txt", pupil) }
    _ = homework("collect c")
    write_file(her_comments, "Good")
    write_file(his_comments, "See me")

    name = "Олена #1 - дроби.txt"
    lock = each(".{name}.swp", ".{name}.kate-swp", ".#{name}")
    if lock.starts_with(".#") {
      make_link("nowhere", "c/marking/Дроби/{lock}")
    } else {
      write_file("c/marking/Дроби/{lock}", "teacher")
    }

    expect homework("return c") == """
      returned pupils/Тарас/дроби (attempt 1, comments).txt
      waiting: marking/Дроби/{name} is still being edited

      """
    move("c/marking/Дроби/{lock}", "bin/lock")
    expect homework("return c") == "returned pupils/Олена/дроби (attempt 1, comments).txt\n"
  })
}

test "work isn't called returned while new marks lie in a folder with no such attempt"
    with scenarios {
  in_class(() => {
    hand_in_and_mark()
    _ = homework("return c")
    write_file("c/marking/Дроби/Ann #1 - 2.jpg", "two, marked again")
    move("c/marking/Дроби/Ann #1 - 2.jpg", "c/marking/Essay/Ann #1 - 2.jpg")
    expect rows_in(homework("list c")).has("Дроби: Ann being marked #1 marks not returned yet")
  })
}

test "work isn't called returned while a file of an earlier attempt is held" with scenarios {
  in_class(() => {
    for version in ["first", "again"] {
      write_file("c/pupils/Ann/essay.txt", version)
      _ = homework("collect c")
    }

    for number in [2, 1] {
      write_file("c/marking/Essay/Ann #{number} - essay.txt", "marked")
      _ = homework("return c")
    }

    expect row_of("Ann", "Essay") == "being marked #1 unmarked, #2 returned, has files held back"
  })
}

test "a folder that takes over a pupil's name gets nothing of theirs" with scenarios {
  in_class(() => {
    hand_in_and_mark()
    move("c/pupils/Ann", "c/pupils/Anna")
    move("c/pupils/Bob", "c/pupils/Ann")
    output = homework("return c")
    expect output.contains("pupils/Ann has been renamed")
      and output.contains("pupils/Anna has been")
    expect contents_of("pupils") == ["Anna/droby/1.jpg: one", "Anna/droby/2.jpg: two"]
  })
}

test "a new pupil can't be confirmed under the name that another's folder had" with scenarios {
  in_class(() => {
    hand_in_and_mark()
    move("c/pupils/Ann", "c/pupils/Ann K")
    write_file("c/pupils/Ann/.keep", "")
    _ = homework("confirm c 'Ann K'")
    outcome = run_command("confirm c Ann")
    _ = homework("return c")
    expect files_in("pupils/Ann").is_empty()
    expect outcome.exit_code == 1 and outcome.stderr.contains("pupils/Ann K/.homework of Ann")
  })
}

test "a pupil's folder that's dragged into another's isn't collected as theirs" with scenarios {
  in_class(() => {
    hand_in_and_mark()
    move("c/pupils/Ann", "c/pupils/Bob/Ann")
    output = homework("collect c")
    expect not paths_in("marking").any(path => path.contains("Bob"))
    expect output == "left alone: pupils/Bob/Ann seems to be another pupil's folder\n"

    move("c/pupils/Bob/Ann", "c/pupils/Ann")
    expect homework("return c").count("returned pupils/Ann/") == 2
  })
}

test "a replaced folder gets its feedback once the teacher confirms it" with scenarios {
  in_class(() => {
    hand_in_and_mark()
    remove_file("c/pupils/Ann/.homework of Ann")
    expect not homework("return c").contains("returned")
    expect run_command("confirm c Eve").exit_code == 1
    _ = homework("confirm c c/pupils/Ann/")
    expect homework("return c").count("returned") == 2
  })
}

test "feedback waits while its pupil's folder is out of the class" with scenarios {
  in_ukrainian_class(() => {
    write_file("c/pupils/Олена/дроби.jpg", "hers")
    _ = homework("collect c")
    write_file("c/marking/Дроби/Олена #1 - дроби.jpg", "hers, 7")
    move("c/pupils/Олена", "away/Олена")
    expect homework("return c")
      == "left alone: marking/Дроби/Олена #1 has no pupil's folder to go to\n"
    expect not is_folder("c/pupils/Олена")
    expect standing_of("Олена", "Дроби") == "being marked" and row_of("Олена", "Твір") == "none"

    move("away/Олена", "c/pupils/Олена")
    expect homework("return c") == "returned pupils/Олена/дроби (attempt 1, marked).jpg\n"
  })
}

test "the list has a row for each pupil and assignment" with scenarios {
  in_class(() => {
    hand_in_and_mark()
    write_file("c/pupils/Bob/essay and fractions.jpg", "both")
    write_file("c/pupils/Bob/essay.txt", "")
    write_file("c/pupils/Ann/IMG\u{1b}1.jpg", "what")
    expect homework("list c") == """
      Дроби
        Ann  being marked  #1 marks not returned yet
        Bob  to place      has files to place
      Essay
        Ann  missing   has files to place
        Bob  to place  has files to place
      to place: pupils/Ann/IMG\u{fffd}1.jpg (fits no assignment)
      to place: pupils/Bob/essay and fractions.jpg (could be Дроби or Essay)
      left alone: pupils/Bob/essay.txt is empty

      """
  })
}

test "the list follows work that's resubmitted while it's being marked" with scenarios {
  in_class(() => {
    expect row_of("Ann", "Essay") == "missing"
    write_file("c/pupils/Ann/essay.txt", "first")
    expect row_of("Ann", "Essay") == "unmarked new work not collected yet"
    _ = homework("collect c")
    expect row_of("Ann", "Essay") == "unmarked #1 unmarked"
    write_file("c/marking/Essay/Ann #1 - essay.txt", "first, marked")
    write_file("c/pupils/Ann/essay.txt", "second")
    expect row_of("Ann", "Essay")
      == "resubmitted #1 marks not returned yet, new work not collected yet"
    _ = homework("return c")
    expect row_of("Ann", "Essay") == "resubmitted #1 returned, #2 unmarked"
    write_file("c/marking/Essay/Ann #2 comments.txt", "better")
    _ = homework("return c")
    expect row_of("Ann", "Essay") == "returned #1 returned, #2 returned"

    // A reply to the feedback didn't cross with it.
    write_file("c/pupils/Ann/essay.txt", "third")
    _ = homework("collect c")
    expect row_of("Ann", "Essay") == "unmarked #1 returned, #2 returned, #3 unmarked"
  })
}

test "if the ledger is lost, the old marks are listed, and neither sent nor overwritten"
    with scenarios {
  in_class(() => {
    hand_in_and_mark()
    remove_file("c/.homework/ledger.json")
    _ = homework("init c")
    expect not homework("return c").contains("returned")
    expect homework("list c").contains("marking/Дроби/Ann #1 - 2.jpg has no attempt's label")
    expect read_file("c/marking/Дроби/Ann #1 - 2.jpg") == "two, marked"
    expect read_file("c/marking/Дроби/Ann #2 - 2.jpg") == "two"
  })
}

test "the list is shown even if the disk is full" with scenarios {
  in_class(() => {
    write_file("c/pupils/Ann/essay.txt", "first")
    wait(5s)
    main_host().edit_disk(disk => { disk.free_bytes = 0 })
    outcome = run_command("list c")
    expect outcome.stdout.contains("Ann  unmarked") and outcome.stdout.contains("failed: ")
    expect outcome.exit_code == 1
  })
}

test "work that can't be read isn't called missing" with scenarios {
  in_class(() => {
    write_file("c/pupils/Ann/essay.txt", "first")
    set_mode("c/pupils/Ann/essay.txt", 0)
    outcome = run_command("list c essay")
    expect outcome.exit_code == 1
    expect rows_in(outcome.stdout)
      == ["Essay: Ann unknown some files weren't read", "Essay: Bob missing"]
  })
}

test "an assignment that's over is listed only until its marks are returned" with scenarios {
  in_class(() => {
    hand_in_and_mark()
    write_file("c/assignments.txt", "")
    expect homework("list c") == "Дроби\n  Ann  being marked  #1 marks not returned yet\n"
    _ = homework("return c")
    expect homework("list c") == ""
  })
}

test "feedback on a page that counts for two assignments names its own" with scenarios {
  in_numbered_class(() => {
    place_in_both()
    for number in [5, 6] {
      write_file("c/marking/дз {number}/Ann #1 - дз 5-6.jpg", "{number}")
    }

    expect homework("return c 'дз 6'")
      == "returned pupils/Ann/дз 5-6 (attempt 1, marked, дз 6).jpg\n"
    expect standings_of("Ann") == "being marked, returned"
    expect homework("return c") == "returned pupils/Ann/дз 5-6 (attempt 1, marked, дз 5).jpg\n"
    expect standings_of("Ann") == "returned, returned" and homework("return c") == ""

    write_file("c/marking/дз 5/Ann #1 - дз 5-6.jpg", "5, again")
    expect homework("return c") == "returned pupils/Ann/дз 5-6 (attempt 1, marked 2, дз 5).jpg\n"
    changed = "pupils/Ann/дз 5-6 (attempt 1, marked, дз 6).jpg"
    write_file("c/{changed}", "corrected")
    expect homework("return c") == "to place: {changed} (could be дз 5 or дз 6)\n"
  })
}

test "however a page came to count twice, its feedback can be told apart" with scenarios {
  in_numbered_class(() => {
    write_file("c/pupils/Ann/дз 5.jpg", "photo")
    if each(false, true) { _ = homework("collect c") }
    _ = homework("place c 'дз 6' 'pupils/Ann/дз 5.jpg' --also")
    _ = homework("collect c")
    fate = each("pupils/Ann/дз 5.jpg", "pupils/Ann/old.jpg", "bin/old.jpg")
    move("c/pupils/Ann/дз 5.jpg", "c/{fate}")

    is_same = each(false, true)
    for number in [5, 6] {
      for name in ["- дз 5.jpg", "comments.txt", "voice.ogg"] {
        text = "{name}|{if is_same { 0 } else { number }}"
        write_file("c/marking/дз {number}/Ann #1 {name}", text)
      }
    }

    expect homework("return c").count("put back") == if fate == "bin/old.jpg" { 1 } else { 0 }
    expect homework("return c") == ""
    given = files_in("pupils/Ann")
    for number in [5, 6] {
      for note in ["marked", "comments", "voice"] {
        file = given.first_where(it => it.path.contains("(attempt 1, {note}, дз {number})"))
        expect file is some(found) and found.text.ends_with("|{if is_same { 0 } else { number }}")
      }
    }
  })
}

test "feedback names its assignment after a new title, but not for a second copy of a file"
    with scenarios {
  in_numbered_class(() => {
    mark_anns_photo()
    (path, text, title) =
      each(("pupils/Ann/дз 6.jpg", "photo", ""), ("assignments.txt", "Дроби = дз 5", ", дз 5"))
    write_file("c/{path}", text)
    expect homework("return c").contains("returned pupils/Ann/дз 5 (attempt 1, marked{title}).jpg")
  })
}

test "homework is set for everyone, or just for those who are named" with scenarios {
  in_maths_class(() => {
    expect homework("assign c дроби --to Олена --to c/pupils/Олена/")
      == "made pupils/Олена/Дроби/\n"
    expect rows_in(homework("list c")) == [
      "Дроби: Олена missing",
      "Дроби: Тарас not set",
      "{decimals}: Олена missing",
      "{decimals}: Тарас missing",
    ]

    expect homework("assign c Дроби") == "made pupils/Тарас/Дроби/\n"
    expect is_folder("c/pupils/Тарас/Дроби") and row_of("Тарас", "Дроби") == "missing"
  })
}

test "work is collected from a pupil that it wasn't set for" with scenarios {
  in_maths_class(() => {
    _ = homework("assign c Дроби --to Олена")
    write_file("c/pupils/Тарас/дз 5.jpg", "his")
    _ = homework("collect c")
    expect row_of("Тарас", "Дроби") == "unmarked #1 unmarked"
  })
}

test "nothing is set if the assignment or a pupil is unknown" with scenarios {
  in_maths_class(() => {
    expect_nothing_set(each("Вірш", "Дроби --to Олена --to Нікого", "Дроби --to .."), 1)
  })
}

test "a pupil who can't be served doesn't hold up the others" with scenarios {
  in_maths_class(() => {
    match each("link", "file", "unreadable", "unconfirmed") {
      "link" => make_link("../Олена", "c/pupils/Тарас/Дроби")
      "file" => write_file("c/pupils/Тарас/Дроби", "")
      "unreadable" => set_mode("c/pupils/Тарас", 0)
      else => write_file("c/pupils/Тарас/.homework of Марко", "")
    }

    outcome = run_command("assign c Дроби --to Тарас --to Олена")
    expect outcome.exit_code == 1 and outcome.stdout.starts_with("made pupils/Олена/Дроби/\n")
    expect outcome.stdout.lines().any(line => line.starts_with("failed") and line.contains("Тарас"))
    expect rows_in(run_command("list c Дроби").stdout) is ["Дроби: Олена missing"]
      | ["Дроби: Олена missing", "Дроби: Тарас not set"]
  })
}

const her_sheet = "c/pupils/Олена/Дроби/sheet.txt"

test "a worksheet is only work once it's been changed" with scenarios {
  in_maths_class(() => {
    expect homework("assign c Дроби sheet.txt") == """
      made pupils/Олена/Дроби/
      made pupils/Тарас/Дроби/
      gave pupils/Олена/Дроби/sheet.txt
      gave pupils/Тарас/Дроби/sheet.txt

      """
    expect contents_of("pupils") == ["Олена/Дроби/sheet.txt: blank", "Тарас/Дроби/sheet.txt: blank"]
    expect homework("collect c") == ""
    expect row_of(each("Олена", "Тарас"), "Дроби") == "missing"

    write_file(her_sheet, "her answers")
    move("c/pupils/Тарас/Дроби/sheet.txt", "c/pupils/Тарас/дз 6.txt")
    expect homework("collect c") == "collected marking/Дроби/Олена #1 - sheet.txt\n"
    expect run_command("place c Дроби 'pupils/Тарас/дз 6.txt' {each("", "--also")}").exit_code == 1
    expect row_of("Тарас", "Дроби") == "missing" and row_of("Тарас", decimals) == "missing"

    write_file("c/marking/Дроби/Олена #1 - sheet.txt", "her answers, 7")
    expect homework("return c") == "returned pupils/Олена/Дроби/sheet (attempt 1, marked).txt\n"
  })
}

test "setting it again gives each pupil only the worksheets that they haven't had" with scenarios {
  in_maths_class(() => {
    _ = homework("assign c Дроби sheet.txt")
    write_file(her_sheet, "her answers")
    move("c/pupils/Тарас/Дроби", "bin/Дроби")
    write_file("c/pupils/Марко/.keep", "")
    expect row_of("Марко", "Дроби") == "not set" and row_of("Марко", decimals) == "missing"

    _ = homework("assign c Дроби sheet.txt")
    expect contents_of("pupils")
      == ["Марко/Дроби/sheet.txt: blank", "Олена/Дроби/sheet.txt: her answers"]
    expect is_folder("c/pupils/Тарас/Дроби") and row_of("Марко", "Дроби") == "missing"

    write_file("sheet.txt", "corrected")
    _ = homework("assign c Дроби sheet.txt")
    expect contents_of("pupils") == [
      "Марко/Дроби/sheet (2).txt: corrected",
      "Марко/Дроби/sheet.txt: blank",
      "Олена/Дроби/sheet (2).txt: corrected",
      "Олена/Дроби/sheet.txt: her answers",
      "Тарас/Дроби/sheet.txt: corrected",
    ]
    expect homework("collect c") == "collected marking/Дроби/Олена #1 - sheet.txt\n"
  })
}

test "worksheets with one name get free names, and those with the same bytes go once"
    with scenarios {
  in_maths_class(() => {
    write_file("b/sheet.txt", "second")
    write_file("twin.txt", "blank")
    write_file("c/pupils/Олена/Дроби/.keep", "")
    make_link("nowhere", "c/pupils/Олена/Дроби/sheet.txt")
    write_file("c/pupils/Олена/Дроби/sheet (3).txt", "her own")
    expect homework("assign c Дроби sheet.txt b/sheet.txt twin.txt").count("gave") == 4
    expect contents_of("pupils") == [
      "Олена/Дроби/sheet (2).txt: blank",
      "Олена/Дроби/sheet (3).txt: her own",
      "Олена/Дроби/sheet (4).txt: second",
      "Тарас/Дроби/sheet (2).txt: second",
      "Тарас/Дроби/sheet.txt: blank",
    ]
  })
}

test "a changed worksheet is collected and returned, whatever its name" with scenarios {
  in_maths_class(() => {
    name = each("дз 5-6.txt", "x (attempt 1, marked).txt", "shop.bak", ".profile", "notes~")
    write_file(name, "blank")
    _ = homework("assign c Дроби '{name}'")
    write_file("c/pupils/Олена/Дроби/{name}", "her answers")
    expect homework("collect c") == "collected marking/Дроби/Олена #1 - {name}\n"

    write_file("c/marking/Дроби/Олена #1 - {name}", "her answers, 7")
    [returned] = homework("return c").lines() else panic("one file should go back")
    expect homework("return c") == "" and row_of("Олена", "Дроби") == "returned #1 returned"

    write_file("c/{returned.trim_prefix("returned ")}", "corrected")
    expect homework("collect c") != ""
  })
}

test "a worksheet can't be empty, unreadable, in the class, a page or a marked copy"
    with scenarios {
  in_maths_class(() => {
    write_file("c/pupils/Олена/дз 5.jpg", "hers")
    _ = homework("collect c")
    write_file("c/marking/Дроби/Олена #1 - дз 5.jpg", "hers, 7")
    write_file("c/marking/Дроби/key.txt", "the key")
    for (name, text) in [("page", "hers"), ("marked", "hers, 7"), ("empty", ""), ("locked", "?")] {
      write_file(name, text)
    }

    set_mode("locked", 0)
    make_link("c/pupils/Олена/дз 5.jpg", "link")
    make_link("c/marking/Дроби", "shortcut")
    refused = each(
      "c/pupils/Олена/дз 5.jpg",
      "c/marking/Дроби/Олена #1 - дз 5.jpg",
      "page",
      "marked",
      "link",
      "shortcut/key.txt",
      "c/pupils/../.homework/ledger.json",
      "empty",
      "locked",
      "nothing",
      "c",
    )
    expect_nothing_set("'{decimals}' sheet.txt '{refused}'", 1)
  })
}

test "a worksheet can't be a copy of work that isn't collected yet, unless that's ignored"
    with scenarios {
  in_maths_class(() => {
    path = "pupils/Олена/{each("дз 5", "IMG")}.jpg"
    write_file("c/{path}", "hers")
    wait(each(0s, 1m))
    write_file("model.jpg", "hers")
    wait(1m)
    move("c/{path}", "c/{path}.jpg")
    expect_nothing_set("Дроби model.jpg", 1)

    _ = homework("ignore c '{path}.jpg'")
    expect homework("assign c Дроби model.jpg").count("gave") == 2
  })
}

test "a worksheet can't be a pupil's comments, whether or not they've been sent" with scenarios {
  in_maths_class(() => {
    write_file("c/pupils/Олена/дз 5.jpg", "hers")
    _ = homework("collect c")
    for path in ["c/marking/Дроби/Олена #1 comments.txt", "note.txt"] { write_file(path, "See me") }
    if each(false, true) {
      _ = homework("return c")
      remove_file("c/marking/Дроби/Олена #1 comments.txt")
      remove_file("c/pupils/Олена/дз 5 (attempt 1, comments).txt")
    }

    expect_nothing_set("Дроби note.txt", 1)
  })
}

test "a worksheet can't be a hard link to a pupil's file" with scenarios {
  in_maths_class(() => {
    write_file("c/pupils/Олена/IMG.jpg", "hers")
    make_hard_link("c/pupils/Олена/IMG.jpg", "link")
    expect_nothing_set("Дроби link", 1)
  })
}

test "a worksheet that was first copied by hand can be set, and isn't given twice" with scenarios {
  in_maths_class(() => {
    wait(1m)
    for path in [her_sheet, "c/pupils/Тарас/IMG.txt"] { write_file(path, "blank") }
    expect homework("assign c Дроби sheet.txt")
      == "made pupils/Тарас/Дроби/\ngave pupils/Тарас/Дроби/sheet.txt\n"
    expect homework("collect c") == ""
  })
}

test "a worksheet doesn't go through a link that has the hand-in folder's name" with scenarios {
  in_maths_class(() => {
    make_link("../Олена", "c/pupils/Тарас/Дроби")
    outcome = run_command("assign c Дроби sheet.txt")
    expect outcome.exit_code == 1 and outcome.stdout.contains("failed: c/pupils/Тарас/Дроби")
    expect contents_of("pupils") == ["Олена/Дроби/sheet.txt: blank"]

    move("c/pupils/Тарас/Дроби", "bin/link")
    expect homework("assign c Дроби sheet.txt")
      == "made pupils/Тарас/Дроби/\ngave pupils/Тарас/Дроби/sheet.txt\n"
  })
}

test "a pupil's own file isn't taken for a worksheet that couldn't be given" with scenarios {
  in_maths_class(() => {
    _ = homework("assign c Дроби")
    set_mode("c/pupils/Олена/Дроби", 0o555)
    expect run_command("assign c Дроби sheet.txt").exit_code == 1
    set_mode("c/pupils/Олена/Дроби", 0o755)
    write_file(her_sheet, "her own")
    expect homework("assign c Дроби sheet.txt") == "gave pupils/Олена/Дроби/sheet (2).txt\n"
  })
}

test "whatever fails, each pupil gets a worksheet once, and it isn't collected" with scenarios {
  set_time_limit(300s)
  in_maths_class(() => {
    main_host().run_function(() => io.sync_tree(".") catch e { panic("can't sync: {e}") })
    _ = simulate(() => run_command("assign c Дроби sheet.txt"))
    expect homework("collect c") == ""

    hers = if read_file(her_sheet) is none { "blank" } else { "her answers" }
    if hers != "blank" { write_file(her_sheet, hers) }
    _ = homework("assign c Дроби sheet.txt")
    expect contents_of("pupils")
      == ["Олена/Дроби/sheet.txt: {hers}", "Тарас/Дроби/sheet.txt: blank"]
    power_loss()
    expect read_file("c/pupils/Тарас/Дроби/sheet.txt") == "blank"
      and row_of("Тарас", "Дроби") == "missing"
  })
}

test "setting homework during another command acts as if one ran after the other" with scenarios {
  set_time_limit(300s)
  in_maths_class(() => {
    let_settle()
    second = each("collect c", "assign c Дроби sheet.txt --to Тарас")
    check_concurrent("assign c Дроби sheet.txt", second, reads: ["list c"])
  })
}

fn fractions_rows() -> List<Text> { ["Олена", "Тарас", "Марко"].map(it => row_of(it, "Дроби")) }

test "the list says who's late or overdue, until they get an extension" with scenarios {
  in_maths_class(() => {
    write_file("c/pupils/Марко/.keep", "")
    _ = homework(set_as_past)
    write_dated("c/pupils/Олена/Дроби/IMG_1.jpg", "hers", "2027-01-05 18:00:59")
    write_dated("c/pupils/Тарас/Дроби/IMG_1.jpg", "his", "2027-01-05 18:01:00")
    expect row_of("Олена", "Дроби") == "unmarked new work not collected yet"
    expect row_of("Тарас", "Дроби") == "unmarked new work not collected yet, late"
    _ = homework("collect c")
    expect fractions_rows() == [
      "unmarked #1 unmarked",
      "unmarked #1 unmarked, late",
      "missing overdue since 2027-01-05 18:00",
    ]

    write_file("c/pupils/Олена/Дроби/IMG_1.jpg", "hers, redone")
    _ = homework("collect c")
    hers = "unmarked #1 unmarked, #2 unmarked"
    expect row_of("Олена", "Дроби") == hers

    extended = """
      removed pupils/Тарас/Дроби/due 2027-01-05 18.00 UTC+0000.txt
      removed pupils/Марко/Дроби/due 2027-01-05 18.00 UTC+0000.txt
      gave pupils/Тарас/Дроби/due 2099-01-01 23.59 UTC+0000.txt
      gave pupils/Марко/Дроби/due 2099-01-01 23.59 UTC+0000.txt

      """
    for (options, output) in [("--to Тарас --to Марко --due 2099-01-01", extended), ("", "")] {
      expect homework("assign c Дроби {options}") == output
      expect fractions_rows() == [hers, "unmarked #1 unmarked", "missing due 2099-01-01 23:59"]
    }

    _ = homework("assign c Дроби --due none")
    expect fractions_rows() == [hers, "unmarked #1 unmarked", "missing"]
  })
}

test "nobody is late while a file that was in time is waiting to be placed" with scenarios {
  in_maths_class(() => {
    _ = homework(set_as_past)
    write_dated("c/pupils/Олена/IMG_7.jpg", "early", "2027-01-05 17:00:00")
    expect row_of("Олена", "Дроби") == "missing has files to place"

    write_file("c/pupils/Олена/Дроби/IMG_8.jpg", "today's")
    _ = homework("collect c")
    expect row_of("Олена", "Дроби") == "unmarked #1 unmarked"
    _ = homework("ignore c pupils/Олена/IMG_7.jpg")
    expect row_of("Олена", "Дроби") == "unmarked #1 unmarked, late"
    _ = homework("place c Дроби pupils/Олена/IMG_7.jpg")
    expect row_of("Олена", "Дроби") == "unmarked #1 unmarked, #2 unmarked"
  })
}

test "nobody is late while some of their files can't be read" with scenarios {
  in_maths_class(() => {
    _ = homework(set_as_past)
    write_file("c/pupils/Олена/Дроби/IMG.jpg", "today's")
    _ = homework("collect c")
    for pupil in ["Олена", "Тарас"] {
      write_file("c/pupils/{pupil}/locked.jpg", pupil)
      set_mode("c/pupils/{pupil}/locked.jpg", 0)
    }

    expect rows_in(run_command("list c Дроби").stdout)
      .has("Дроби: Тарас unknown some files weren't read")
    if each(false, true) { set_mode("c/pupils/Олена", 0) }
    expect rows_in(run_command("list c Дроби").stdout).has("Дроби: Олена unmarked #1 unmarked")
  })
}

test "a file that arrives in time isn't late for its own clock" with scenarios {
  in_maths_class(() => {
    _ = homework("assign c Дроби --due 2027-03-01")
    write_dated("c/pupils/Олена/Дроби/IMG.jpg", "hers", "2099-01-01 00:00:00")
    expect row_of("Тарас", "Дроби") == "missing due 2027-03-01 23:59"
    wait(24h)
    _ = homework("collect c")
    expect row_of("Олена", "Дроби") == "unmarked #1 unmarked"
    expect row_of("Тарас", "Дроби") == "missing overdue since 2027-03-01 23:59"
  })
}

test "work that was in time stays so when a later copy of it is the one that's collected"
    with scenarios {
  in_maths_class(() => {
    _ = homework(set_as_past)
    original = "c/pupils/Олена/{each("IMG", "дз 5-6", "дз 5")}.jpg"
    if each(false, true) {
      write_file("c/pupils/Олена/Дроби/IMG.jpg", "photo")
      _ = homework("collect c")
      expect row_of("Олена", "Дроби") == "unmarked #1 unmarked, late"
    }

    write_dated(original, "photo", "2027-01-05 17:00:00")
    write_file("c/pupils/Олена/Дроби/IMG.jpg", "photo")
    _ = homework("collect c")
    remove_file(original)
    expect row_of("Олена", "Дроби") == "unmarked #1 unmarked"
  })
}

test "a file that arrived in time stays so when it's moved into the hand-in folder" with scenarios {
  in_maths_class(() => {
    _ = homework("assign c Дроби --due 2027-03-01")
    write_dated("c/pupils/Олена/IMG.jpg", "hers", "2099-01-01 00:00:00")
    _ = homework("list c")
    wait(24h)
    move("c/pupils/Олена/IMG.jpg", "c/pupils/Олена/Дроби/IMG.jpg")
    _ = homework("collect c")
    expect row_of("Олена", "Дроби") == "unmarked #1 unmarked"
  })
}

test "a due time waits for a pupil who can't be served" with scenarios {
  in_maths_class(() => {
    obstacle = "c/pupils/Тарас/{each("Дроби", ".homework of Марко")}"
    write_file(obstacle, "")
    _ = run_command(set_as_past)
    remove_file(obstacle)
    expect row_of("Тарас", "Дроби") == "not set"
    _ = homework("assign c Дроби")
    expect row_of("Тарас", "Дроби") == "missing overdue since 2027-01-05 18:00"
  })
}

test "a bad due time is a wrong command line" with scenarios {
  in_maths_class(() => {
    expect_nothing_set("Дроби sheet.txt --due 2027-02-30", 2)
    skipped = "TZ=EET-2EEST,M3.5.0/3,M10.5.0/4 assign c Дроби --due '2027-03-28 03:30'"
    expect run_command(skipped).exit_code == 2
  })
}

test "the furthest due times are saved exactly, or else refused" with scenarios {
  in_maths_class(() => {
    (east, west) = ("TZ=AAA-14", "TZ=AAA12")
    (due, fits, overflows) =
      each(("0000-01-01 00:00", west, east), ("9999-12-31 23:59", east, west))
    expect run_command("{overflows} assign c Дроби --due '{due}'").exit_code == 2
    _ = homework("{fits} assign c Дроби --due '{due}'")
    expect homework("{fits} list c").count(due) == 2
  })
}

const kyiv = "TZ=EET-2EEST,M3.5.0/3,M10.5.0/4"
const set_again = "{kyiv} assign c Дроби"
const set_it = "{set_again} --due '2099-01-15 18:00'"
const first_note = "Дроби/due 2099-01-15 18.00 UTC+0200.txt"
const first_line = "Дроби is due 2099-01-15 18:00 UTC+0200\n"

fn paths_of(pupil: Str) -> List<Text> { paths_in("pupils/{pupil}") }

test "each pupil with a due time gets a note of it, once, and it isn't work" with scenarios {
  in_ukrainian_class(() => {
    expect homework(set_it) == """
      made pupils/Олена/Дроби/
      made pupils/Тарас/Дроби/
      gave pupils/Олена/{first_note}
      gave pupils/Тарас/{first_note}

      """
    pupil = each("Олена", "Тарас")
    expect homework("collect c") == ""
    expect rows_in(homework("{kyiv} list c")).has("Дроби: {pupil} missing due 2099-01-15 18:00")

    given = time_of("c/pupils/{pupil}/{first_note}")
    wait(1m)
    expect homework(set_it) == "" and time_of("c/pupils/{pupil}/{first_note}") == given
    _ = homework("{kyiv} assign c Твір")
    expect contents_of("pupils/{pupil}") == ["{first_note}: {first_line}"]
  })
}

test "only assign makes a missing note again, and a newcomer gets none" with scenarios {
  in_ukrainian_class(() => {
    _ = homework(set_it)
    remove_file("c/pupils/Олена/{first_note}")
    write_file("c/pupils/Марко/.keep", "")
    for command in ["collect", "return", "list"] { _ = homework("{kyiv} {command} c") }
    expect contents_of("pupils") == ["Тарас/{first_note}: {first_line}"]

    expect homework(set_again) == "made pupils/Марко/Дроби/\ngave pupils/Олена/{first_note}\n"
    expect paths_of("Олена") == [first_note] and paths_of("Марко").is_empty()
  })
}

test "a note isn't work in anyone's folder or under any name" with scenarios {
  in_ukrainian_class(() => {
    _ = homework("{set_it} --to Олена")
    before = homework("list c")
    path = "pupils/{each("Олена", "Тарас")}/{each("дз 6.txt", "IMG.txt", "Дроби/copy.txt")}"
    write_file("c/{path}", first_line)
    refused = run_command("place c Твір '{path}' {each("", "--also")}")
    expect refused.exit_code == 1 and refused.stderr.contains("is a note of a due time")
    expect homework("collect c") == "" and homework("list c") == before
  })
}

test "a note that's been written in is work, and the next gets a free name" with scenarios {
  in_ukrainian_class(() => {
    _ = homework(set_it)
    write_file("c/pupils/Олена/{first_note}", "{first_line}5/6")
    expect homework(set_again) == "gave pupils/Олена/Дроби/due 2099-01-15 18.00 UTC+0200 (2).txt\n"
    expect homework(set_again) == ""
    _ = homework("collect c")
    expect contents_of("marking")
      == ["Дроби/Олена #1 - due 2099-01-15 18.00 UTC+0200.txt: {first_line}5/6"]
  })
}

test "a page that happens to have a note's bytes makes nobody else's work count" with scenarios {
  in_ukrainian_class(() => {
    write_file("c/pupils/Олена/дз 5.txt", first_line)
    _ = homework("collect c")
    expect homework(set_it).count("gave") == 2 and homework("collect c") == ""
    expect rows_in(homework("{kyiv} list c Дроби"))
      == ["Дроби: Олена unmarked #1 unmarked", "Дроби: Тарас missing due 2099-01-15 18:00"]
  })
}

test "a due time counts even if its note can't be made, and the next run makes it" with scenarios {
  in_ukrainian_class(() => {
    write_file("c/pupils/Олена/Дроби/.keep", "")
    set_mode("c/pupils/Олена/Дроби", 0o555)
    outcome = run_command(set_it)
    expect outcome.exit_code == 1 and outcome.stdout.contains("failed: c/pupils/Олена/Дроби")
    expect contents_of("pupils") == ["Тарас/{first_note}: {first_line}"]
    expect homework("{kyiv} list c").count("due 2099-01-15 18:00") == 2

    set_mode("c/pupils/Олена/Дроби", 0o755)
    expect homework(set_again) == "gave pupils/Олена/{first_note}\n"
  })
}

const put_off = "{set_again} --due 2099-01-16"
const second_note = "Дроби/due 2099-01-16 23.59 UTC+0200.txt"

test "an extension replaces just that pupil's note, with the offset of its own day" with scenarios {
  in_ukrainian_class(() => {
    _ = homework(set_it)
    (first, summer) = ("Тарас/{first_note}", "Тарас/Дроби/due 2099-07-01 23.59 UTC+0300.txt")
    expect homework("{set_again} --to Тарас --due 2099-07-01")
      == "removed pupils/{first}\ngave pupils/{summer}\n"
    expect contents_of("pupils")
      == ["Олена/{first_note}: {first_line}", "{summer}: Дроби is due 2099-07-01 23:59 UTC+0300\n"]

    expect homework(set_it) == "removed pupils/{summer}\ngave pupils/{first}\n"
    expect paths_of("Тарас") == [first_note]
  })
}

test "removing a due time removes its notes, and nothing else" with scenarios {
  in_ukrainian_class(() => {
    _ = homework("{set_it} sheet.txt")
    _ = homework("{kyiv} assign c Твір --due 2099-01-20")
    expect homework("{set_again} --due none")
      == "removed pupils/Олена/{first_note}\nremoved pupils/Тарас/{first_note}\n"
    expect paths_of(each("Олена", "Тарас"))
      == ["Дроби/sheet.txt", "Твір/due 2099-01-20 23.59 UTC+0200.txt"]
  })
}

test "an old note that a pupil has moved or copied stays, and isn't work" with scenarios {
  in_ukrainian_class(() => {
    _ = homework(set_it)
    move("c/pupils/Олена/{first_note}", "c/pupils/Олена/дз 6.txt")
    write_file("c/pupils/Тарас/Дроби/copy.txt", first_line)
    expect homework(put_off) == """
      removed pupils/Тарас/{first_note}
      gave pupils/Олена/{second_note}
      gave pupils/Тарас/{second_note}

      """
    expect paths_of("Олена") == [second_note, "дз 6.txt"]
    expect paths_of("Тарас") == ["Дроби/copy.txt", second_note]

    move("c/pupils/Тарас/Дроби/copy.txt", "c/pupils/Тарас/{first_note}")
    expect homework(set_again) == "" and homework("collect c") == ""
    expect homework("list c").count("missing") == 4
    expect run_command("place c Твір 'pupils/Олена/дз 6.txt'").exit_code == 1
  })
}

test "a time that's past gets a note too, which follows the machine's zone" with scenarios {
  in_ukrainian_class(() => {
    pupil = each("Олена", "Тарас")
    _ = homework("{kyiv} {set_as_past}")
    expect paths_of(pupil) == ["Дроби/due 2027-01-05 18.00 UTC+0200.txt"]
    expect homework("{kyiv} list c").count("overdue since 2027-01-05 18:00") == 2
    _ = homework("TZ=EST5EDT,M3.2.0,M11.1.0 assign c Дроби")
    expect paths_of(pupil) == ["Дроби/due 2027-01-05 11.00 UTC-0500.txt"]
  })
}

test "a due time changes for a pupil whose hand-in folder has become a file" with scenarios {
  in_ukrainian_class(() => {
    _ = homework(set_it)
    move("c/pupils/Тарас/Дроби", "bin/Дроби")
    write_file("c/pupils/Тарас/Дроби", "")
    outcome = run_command(put_off)
    expect outcome.exit_code == 1 and outcome.stdout.contains("failed: c/pupils/Тарас/Дроби")
    expect paths_of("Олена") == [second_note]
    expect homework("{kyiv} list c").count("due 2099-01-16 23:59") == 2

    remove_file("c/pupils/Тарас/Дроби")
    expect homework(set_again) == "made pupils/Тарас/Дроби/\ngave pupils/Тарас/{second_note}\n"
  })
}

test "a note that can't be removed gets no second beside it, until a run can" with scenarios {
  in_ukrainian_class(() => {
    _ = homework(set_it)
    (locked, mode) = each(("Дроби", 0o555), (first_note, 0))
    set_mode("c/pupils/Олена/{locked}", mode)
    outcome = run_command(put_off)
    expect outcome.exit_code == 1 and outcome.stdout.contains("failed: c/pupils/Олена/Дроби")
    expect paths_of("Олена") == [first_note] and paths_of("Тарас") == [second_note]

    set_mode("c/pupils/Олена/{locked}", 0o755)
    expect homework(set_again)
      == "removed pupils/Олена/{first_note}\ngave pupils/Олена/{second_note}\n"
  })
}

test "an old note with a second hard link is only reported as removed" with scenarios {
  in_ukrainian_class(() => {
    _ = homework(set_it)
    make_hard_link("c/pupils/Олена/{first_note}", "link")
    expect homework(put_off) == """
      removed pupils/Олена/{first_note}
      removed pupils/Тарас/{first_note}
      gave pupils/Олена/{second_note}
      gave pupils/Тарас/{second_note}

      """
    expect paths_of("Олена") == [second_note] and paths_of("Тарас") == [second_note]
    expect read_file("link") == first_line
  })
}

test "assign calls a linked file left alone just if it's still there" with scenarios {
  in_ukrainian_class(() => {
    _ = homework(set_it)
    remove_file("c/pupils/Олена/{first_note}")
    paths: List<Text> = [
      first_note,
      "Дроби/due 2099-01-15 18.00 UTC+0200 (being removed).txt",
      "Дроби/copy.txt",
    ]
    var linked = List<Text>()
    for at, path in paths {
      text = each(none, some(first_line), some("her answers")) else continue
      write_file("c/pupils/Олена/{path}", text)
      make_hard_link("c/pupils/Олена/{path}", "link {at}")
      linked.push(path)
    }

    output = run_command("{set_again} {each("", "--due 2099-01-16", "--due none")}").stdout
    for path in linked {
      expect output.contains("left alone: pupils/Олена/{path} ") == paths_of("Олена").has(path)
    }
  })
}

test "a link doesn't lead the removal to another pupil's note" with scenarios {
  in_ukrainian_class(() => {
    _ = homework(set_it)
    move("c/pupils/Тарас/Дроби", "bin/Дроби")
    make_link("../Олена/Дроби", "c/pupils/Тарас/Дроби")
    expect run_command("{put_off} --to Тарас").exit_code == 1
    expect paths_of("Олена") == [first_note]
  })
}

test "a pupil can write in their note at any point in a run, and lose nothing" with scenarios {
  set_time_limit(300s)
  in_ukrainian_class(() => {
    _ = homework(set_it)
    operation = each(1..=most_operations)
    (_, edits) = sim.pause_at_file_operation(
      operation,
      1m,
      () => run_command("{put_off} --to Олена"),
      _ => write_file("c/pupils/Олена/{first_note}", "her answers"),
    )

    if operation == most_operations { expect edits is none }
    if edits is none { return }
    _ = homework(set_again)
    expect paths_of("Олена") == [first_note, second_note]
    expect read_file("c/pupils/Олена/{first_note}") == "her answers"
  })
}

test "whatever fails, a new note has the list's time, and the next run leaves just one"
    with scenarios {
  set_time_limit(300s)
  in_ukrainian_class(() => {
    _ = homework("{set_it} --to Олена")
    let_settle()
    _ = simulate(() => run_command(put_off))
    expect homework("collect c") == ""
    rows = rows_in(homework("{kyiv} list c"))
    for pupil in ["Олена", "Тарас"] {
      if paths_of(pupil).has(second_note) {
        expect paths_of(pupil).size == 1 and rows.has("Дроби: {pupil} missing due 2099-01-16 23:59")
      }
    }

    (command, note) = each((put_off, second_note), (set_it, first_note))
    _ = homework(command)
    power_loss()
    expect paths_of("Олена") == [note] and paths_of("Тарас") == [note]
  })
}

test "changing a due time during another command acts as if one ran after the other"
    with scenarios {
  set_time_limit(300s)
  in_ukrainian_class(() => {
    _ = homework(set_it)
    let_settle()
    check_concurrent(put_off, each("collect c", "assign c Дроби --due none"), reads: ["list c"])
  })
}

test "one pupil's note can't be given to the others as a worksheet" with scenarios {
  in_ukrainian_class(() => {
    _ = homework("{set_it} --to Олена")
    wait(1m)
    write_file("note.txt", first_line)
    expect run_command("{put_off} note.txt").exit_code == 1
    expect contents_of("pupils") == ["Олена/{first_note}: {first_line}"]
  })
}

test "a folder that's left out keeps its note, and the run fails if that's out of date"
    with scenarios {
  in_ukrainian_class(() => {
    _ = homework(set_it)
    write_file("c/pupils/Тарас/.homework of Марко", "")
    _ = homework(set_it)
    outcome = run_command("{set_again} --due {each("2099-01-16", "none")}")
    expect outcome.exit_code == 1 and outcome.stdout.contains("failed: pupils/Тарас")
    expect paths_of("Тарас") == [first_note] and not paths_of("Олена").has(first_note)

    _ = homework("confirm c Тарас")
    _ = homework(set_again)
    expect paths_of("Тарас") == paths_of("Олена")
  })
}

test "an unknown zone holds up the notes, but not the worksheets" with scenarios {
  in_ukrainian_class(() => {
    _ = homework(set_it)
    expect run_command("TZ=No/Where assign c Дроби sheet.txt").exit_code == 1
    expect paths_of("Олена") == [first_note, "Дроби/sheet.txt"]
    expect homework("TZ=No/Where assign c Дроби --due none").count("removed") == 2
  })
}

test "two assignments' feedback is kept apart when their pages have had one name" with scenarios {
  in_ukrainian_class(() => {
    for title in ["Дроби", "Твір"] {
      write_file("c/pupils/Олена/image.jpg", title)
      _ = homework("place c {title} pupils/Олена/image.jpg")
      write_file("c/marking/{title}/Олена #1 - image.jpg", "{title}, marked")
      write_file("c/marking/{title}/Олена #1 comments.txt", "12")
    }

    write_file("c/pupils/Тарас/droby.jpg", "his")
    _ = homework("collect c")
    write_file("c/marking/Дроби/Тарас #1 - droby.jpg", "his, 2")
    _ = homework("place c Твір pupils/Тарас/droby.jpg")
    write_file("c/marking/Твір/Тарас #1 - droby.jpg", "his, 9")

    expect return_all().gained == [
      "Олена/image (attempt 1, as handed in, Дроби).jpg: Дроби",
      "Олена/image (attempt 1, comments, Дроби).txt: 12",
      "Олена/image (attempt 1, comments, Твір).txt: 12",
      "Олена/image (attempt 1, marked, Дроби).jpg: Дроби, marked",
      "Олена/image (attempt 1, marked, Твір).jpg: Твір, marked",
      "Тарас/droby (attempt 1, marked, Дроби).jpg: his, 2",
      "Тарас/droby (attempt 1, marked, Твір).jpg: his, 9",
    ]
    expect homework("return c") == ""
  })
}

test "what has gone back keeps its name when its page's name is used again" with scenarios {
  in_ukrainian_class(() => {
    title = each("Твір", "Твір (есе) про літо")
    write_file("c/assignments.txt", "Дроби\n{title}")
    write_file("c/pupils/Олена/image.jpg", "sums")
    _ = homework("place c Дроби pupils/Олена/image.jpg")
    write_file(her_comments, "12")
    expect return_all().gained == ["Олена/image (attempt 1, comments).txt: 12"]

    write_file("c/pupils/Олена/image.pdf", "essay")
    _ = homework("place c '{title}' pupils/Олена/image.pdf")
    remove_file("c/pupils/Олена/image.pdf")
    write_file("c/marking/{title}/Олена #1 comments.txt", "12")
    expect return_all().gained == [
      "Олена/image (attempt 1, as handed in, {title}).pdf: essay",
      "Олена/image (attempt 1, comments, {title}).txt: 12",
    ]
    expect homework("return c") == ""
  })
}

test "one file that was placed in both assignments is put back with no title" with scenarios {
  in_ukrainian_class(() => {
    write_file("c/pupils/Олена/дроби.jpg", "hers")
    _ = homework("collect c")
    _ = homework("place c Твір pupils/Олена/дроби.jpg {each("", "--also")}")
    remove_file("c/pupils/Олена/дроби.jpg")
    write_file("c/marking/Твір/Олена #1 comments.txt", "12")
    expect return_all().gained == [
      "Олена/дроби (attempt 1, as handed in).jpg: hers",
      "Олена/дроби (attempt 1, comments, Твір).txt: 12",
    ]
  })
}

test "watch collects new work, and returns marks once the teacher has paused" with scenarios {
  in_class(() => {
    watcher = start_command("watch c")
    write_file("c/pupils/Ann/essay.txt", "first")
    write_file("c/pupils/Bob/IMG_1.jpg", "what")
    wait(20s)
    expect row_of("Ann", "Essay") == "unmarked new work not collected yet"
    wait(1m)
    expect row_of("Ann", "Essay") == "unmarked #1 unmarked"

    for marks in ["half marked", "marked"] {
      write_file("c/marking/Essay/Ann #1 - essay.txt", marks)
      wait(9m)
      expect contents_of("pupils/Ann") == ["essay.txt: first"]
    }

    wait(2m)
    expect read_file("c/pupils/Ann/essay (attempt 1, marked).txt") == "marked"
    watcher.signal(:term)
    expect watcher.wait_for_exit(1s) == 0
    expect watcher.stdout() == """
      to place: pupils/Bob/IMG_1.jpg (fits no assignment)
      collected marking/Essay/Ann #1 - essay.txt
      returned pupils/Ann/essay (attempt 1, marked).txt

      """
  })
}

test "watch outlasts a mistake in the list of assignments, and reports it once" with scenarios {
  in_class(() => {
    expect run_command("watch c/pupils").exit_code == 1
    write_file("c/assignments.txt", "a/b")
    write_file("c/pupils/Ann/essay.txt", "first")
    watcher = start_command("watch c")
    wait(5m)
    write_file("c/assignments.txt", "Essay")
    wait(5s)
    expect contents_of("marking") == ["Essay/Ann #1 - essay.txt: first"]
    expect watcher.stdout().count("line 1 of assignments.txt") == 1
    watcher.signal(:int)
    expect watcher.wait_for_exit(1s) == 0
  })
}

// Leaves work for every command: Ann has marks waiting and has redone a page, and Bob has a new
// essay and a photo to place. All of it has settled, and would survive a power cut.
fn busy_day() {
  hand_in_and_mark()
  write_file("c/pupils/Ann/droby/2.jpg", "two, redone")
  write_file("c/pupils/Bob/essay.txt", "his")
  write_file("c/pupils/Bob/IMG_1.jpg", "his photo")
  let_settle()
}

fn expect_busy_day_done() {
  expect contents_of("marking") == [
    "Essay/Bob #1 - essay.txt: his",
    "Дроби/Ann #1 - 1.jpg: one",
    "Дроби/Ann #1 - 2.jpg: two, marked",
    "Дроби/Ann #1 comments.txt: Молодець",
    "Дроби/Ann #2 - 2.jpg: two, redone",
  ]
  expect contents_of("pupils") == [
    "Ann/droby/1 (attempt 1, comments).txt: Молодець",
    "Ann/droby/1.jpg: one",
    "Ann/droby/2 (attempt 1, as handed in).jpg: two",
    "Ann/droby/2 (attempt 1, marked).jpg: two, marked",
    "Ann/droby/2.jpg: two, redone",
    "Bob/IMG_1.jpg: his photo",
    "Bob/essay.txt: his",
  ]
}

test "whatever fails, the next run finishes the work, and does none of it twice" with scenarios {
  set_time_limit(300s)
  in_class(() => {
    busy_day()
    _ = simulate(() => run_command("return c"))
    _ = homework("return c")
    power_loss()
    expect_busy_day_done()
    expect homework("return c") == "to place: pupils/Bob/IMG_1.jpg (fits no assignment)\n"
    expect homework("list c").contains("resubmitted  #1 returned, #2 unmarked")
  })
}

test "whatever fails, a file is placed once" with scenarios {
  set_time_limit(300s)
  in_class(() => {
    busy_day()
    _ = simulate(() => run_command("place c essay pupils/Bob/IMG_1.jpg"))
    _ = homework("place c essay pupils/Bob/IMG_1.jpg")
    power_loss()
    expect contents_of("marking/Essay") == ["Bob #1 - IMG_1.jpg: his photo"]
    expect not homework("list c").contains("to place")
  })
}

test "whatever fails, the list doesn't wrongly call work missing or returned" with scenarios {
  set_time_limit(300s)
  in_class(() => {
    hand_in_and_mark()
    _ = homework("return c")
    write_file("c/marking/Дроби/Ann #1 - 1.jpg", "one, marked")
    write_file("c/pupils/Bob/essay/1.jpg", "his")
    let_settle()
    rows = rows_in(simulate(() => run_command("list c")).stdout)
    expect not rows.any(
      row => row.starts_with("Дроби: Ann returned") or row == "Essay: Bob missing"
    )
  })
}

test "two commands at once act as if one ran after the other" with scenarios {
  set_time_limit(300s)
  in_class(() => {
    busy_day()
    second = each("return c", "place c essay pupils/Bob/IMG_1.jpg")
    check_concurrent("return c", second, reads: ["list c"])
  })
}

test "people can change their files at any point in a run, and lose nothing" with scenarios {
  set_time_limit(300s)
  in_class(() => {
    busy_day()
    operation = each(1..=most_operations)
    (_, edits) = sim.pause_at_file_operation(
      operation,
      1m,
      () => run_command("return c"),
      _ => {
        write_file("c/marking/Дроби/Ann #1 - 2.jpg", "two, marked again")
        write_file("c/pupils/Bob/essay.txt", "his, redone")
      },
    )

    if operation == most_operations { expect edits is none }
    if edits is none { return }
    _ = homework("return c")
    expect read_file("c/marking/Дроби/Ann #1 - 2.jpg") == "two, marked again"
    expect texts_in("pupils/Ann").count(text => text == "two, marked again") == 1
    expect texts_in("marking/Essay").count(text => text == "his, redone") == 1
    expect contents_of("pupils/Bob") == ["IMG_1.jpg: his photo", "essay.txt: his, redone"]
    expect not paths_in("marking").any(path => path.contains("#3"))
  })
}

test "the rules hold whatever the pupils and the teacher do" (story: Story) with scenarios {
  set_time_limit(300s)
  in_class(() => routine.expect_nothing_lost(story))
}

// An array, since a generated list is seldom long enough to reach a second attempt.
test "each row of the list says what has happened" (events: [Event; 30]) with scenarios {
  set_time_limit(300s)
  in_class(() => {
    var expected = Model.new()
    opening: List<Event> = [:hand_in(:ann, :essay), :hand_in(:bob, :sums_page), :collect, :mark(1)]
    for event in opening + copy events[..] {
      expected.play(event)
      expected.expect_true_list()
      expected.expect_notes()
      expected.expect_deliveries()
    }
  })
}

test "each row says what has happened, after a due time has passed" (events: [Event; 20])
    with scenarios {
  set_time_limit(300s)
  in_class(() => {
    var expected = Model.new()
    opening: List<Event> = [:assign(:sums, none, :soon), :assign(:essay, :ann, :soon)]
    for event in opening + copy events[..6] + [:go_away] + copy events[6..] {
      expected.play(event)
      expected.expect_true_list()
      expected.expect_notes()
    }
  })
}

test "however the folders are renamed and confirmed, no child gets another's work" (
  changes: [Change; 30],
) with scenarios {
  set_time_limit(300s)
  in_class(() => {
    for pupil in ["Ann", "Bob"] { move("c/pupils/{pupil}", "c/{pupil}") }
    var roll = Roll.new()
    opening: List<Change> = [:hand_in(:ann), :give_back, :mark]
    for change in opening + copy changes[..] { roll.play(change) }
  })
}

test "feedback for two assignments never shares a file, or a run of numbers" (acts: [Act; 16])
    with scenarios {
  set_time_limit(300s)
  in_class(() => {
    ending: List<Act> = [:mark_and_return(:sums), :mark_and_return(:essay)]
    same_names.expect_feedback_apart(copy acts[..] + ending)
  })
}

test "a pupil gets each change of their grade once, wherever its file is" (touches: [Touch; 24])
    with scenarios {
  set_time_limit(300s)
  in_class(() => regrading.expect_each_change_once(touches))
}
