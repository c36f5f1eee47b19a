// Giving worksheets, refusing them, and when one counts as work.
import io
import server/scenarios {
  main_host, power_loss, read_file, remove_file, run_command, wait, write_file,
}
import ./classroom {
  contents_of, homework, is_folder, make_hard_link, make_link, move, row_of, set_mode,
}
import ./fixtures { decimals, expect_nothing_set, in_maths_class }

const her_worksheet = "c/pupils/Олена/Дроби/sheet.txt"

test "a worksheet is only work once it's been changed" with scenarios {
  in_maths_class(() => {
    expect homework("assign c Дроби sheet.txt") == """
      made pupils/Олена/Дроби/
      made pupils/Тарас/Дроби/
      gave pupils/Олена/Дроби/sheet.txt
      gave pupils/Тарас/Дроби/sheet.txt

      """
    expect contents_of("pupils") == ["Олена/Дроби/sheet.txt: blank", "Тарас/Дроби/sheet.txt: blank"]
    expect homework("collect c") == ""
    expect row_of(each("Олена", "Тарас"), "Дроби") == "missing"

    write_file(her_worksheet, "her answers")
    move("c/pupils/Тарас/Дроби/sheet.txt", "c/pupils/Тарас/дз 6.txt")
    expect homework("collect c") == "collected marking/Дроби/Олена #1 - sheet.txt\n"
    expect run_command("place c Дроби 'pupils/Тарас/дз 6.txt' {each("", "--also")}").exit_code == 1
    expect row_of("Тарас", "Дроби") == "missing" and row_of("Тарас", decimals) == "missing"

    write_file("c/marking/Дроби/Олена #1 - sheet.txt", "her answers, 7")
    expect homework("return c") == "returned pupils/Олена/Дроби/sheet (attempt 1, marked).txt\n"
  })
}

test "a changed worksheet is collected and returned, whatever its name" with scenarios {
  in_maths_class(() => {
    name = each("дз 5-6.txt", "x (attempt 1, marked).txt", "shop.bak", ".profile", "notes~")
    write_file(name, "blank")
    _ = homework("assign c Дроби '{name}'")
    write_file("c/pupils/Олена/Дроби/{name}", "her answers")
    expect homework("collect c") == "collected marking/Дроби/Олена #1 - {name}\n"

    write_file("c/marking/Дроби/Олена #1 - {name}", "her answers, 7")
    [returned] = homework("return c").lines() else panic("one file should go back")
    expect homework("return c") == "" and row_of("Олена", "Дроби") == "returned #1 returned"

    write_file("c/{returned.trim_prefix("returned ")}", "corrected")
    expect homework("collect c") != ""
  })
}

test "setting it again gives each pupil only the worksheets that they haven't had" with scenarios {
  in_maths_class(() => {
    _ = homework("assign c Дроби sheet.txt")
    write_file(her_worksheet, "her answers")
    move("c/pupils/Тарас/Дроби", "bin/Дроби")
    write_file("c/pupils/Марко/.keep", "")
    expect row_of("Марко", "Дроби") == "not set" and row_of("Марко", decimals) == "missing"

    _ = homework("assign c Дроби sheet.txt")
    expect contents_of("pupils")
      == ["Марко/Дроби/sheet.txt: blank", "Олена/Дроби/sheet.txt: her answers"]
    expect is_folder("c/pupils/Тарас/Дроби") and row_of("Марко", "Дроби") == "missing"

    write_file("sheet.txt", "corrected")
    _ = homework("assign c Дроби sheet.txt")
    expect contents_of("pupils") == [
      "Марко/Дроби/sheet (2).txt: corrected",
      "Марко/Дроби/sheet.txt: blank",
      "Олена/Дроби/sheet (2).txt: corrected",
      "Олена/Дроби/sheet.txt: her answers",
      "Тарас/Дроби/sheet.txt: corrected",
    ]
    expect homework("collect c") == "collected marking/Дроби/Олена #1 - sheet.txt\n"
  })
}

test "worksheets with one name get free names, and those with the same bytes go once"
    with scenarios {
  in_maths_class(() => {
    write_file("b/sheet.txt", "second")
    write_file("twin.txt", "blank")
    write_file("c/pupils/Олена/Дроби/.keep", "")
    make_link("nowhere", "c/pupils/Олена/Дроби/sheet.txt")
    write_file("c/pupils/Олена/Дроби/sheet (3).txt", "her own")
    expect homework("assign c Дроби sheet.txt b/sheet.txt twin.txt").count("gave") == 4
    expect contents_of("pupils") == [
      "Олена/Дроби/sheet (2).txt: blank",
      "Олена/Дроби/sheet (3).txt: her own",
      "Олена/Дроби/sheet (4).txt: second",
      "Тарас/Дроби/sheet (2).txt: second",
      "Тарас/Дроби/sheet.txt: blank",
    ]
  })
}

test "a worksheet that was first copied by hand can be set, and isn't given twice" with scenarios {
  in_maths_class(() => {
    wait(1m)
    for path in [her_worksheet, "c/pupils/Тарас/IMG.txt"] { write_file(path, "blank") }
    expect homework("assign c Дроби sheet.txt")
      == "made pupils/Тарас/Дроби/\ngave pupils/Тарас/Дроби/sheet.txt\n"
    expect homework("collect c") == ""
  })
}

test "a worksheet doesn't go through a link that has the hand-in folder's name" with scenarios {
  in_maths_class(() => {
    make_link("../Олена", "c/pupils/Тарас/Дроби")
    outcome = run_command("assign c Дроби sheet.txt")
    expect outcome.exit_code == 1 and outcome.stdout.contains("failed: c/pupils/Тарас/Дроби")
    expect contents_of("pupils") == ["Олена/Дроби/sheet.txt: blank"]

    move("c/pupils/Тарас/Дроби", "bin/link")
    expect homework("assign c Дроби sheet.txt")
      == "made pupils/Тарас/Дроби/\ngave pupils/Тарас/Дроби/sheet.txt\n"
  })
}

test "a pupil's own file isn't taken for a worksheet that couldn't be given" with scenarios {
  in_maths_class(() => {
    _ = homework("assign c Дроби")
    set_mode("c/pupils/Олена/Дроби", 0o555)
    expect run_command("assign c Дроби sheet.txt").exit_code == 1
    set_mode("c/pupils/Олена/Дроби", 0o755)
    write_file(her_worksheet, "her own")
    expect homework("assign c Дроби sheet.txt") == "gave pupils/Олена/Дроби/sheet (2).txt\n"
  })
}

test "whatever fails, each pupil gets a worksheet once, and it isn't collected" with scenarios {
  set_time_limit(300s)
  in_maths_class(() => {
    main_host().run_function(() => io.sync_tree(".") catch e { panic("can't sync: {e}") })
    _ = simulate(() => run_command("assign c Дроби sheet.txt"))
    expect homework("collect c") == ""

    hers = if read_file(her_worksheet) is none { "blank" } else { "her answers" }
    if hers != "blank" { write_file(her_worksheet, hers) }
    _ = homework("assign c Дроби sheet.txt")
    expect contents_of("pupils")
      == ["Олена/Дроби/sheet.txt: {hers}", "Тарас/Дроби/sheet.txt: blank"]
    power_loss()
    expect read_file("c/pupils/Тарас/Дроби/sheet.txt") == "blank"
      and row_of("Тарас", "Дроби") == "missing"
  })
}

test "a worksheet can't be empty, unreadable, in the class, a page or a marked copy"
    with scenarios {
  in_maths_class(() => {
    write_file("c/pupils/Олена/дз 5.jpg", "hers")
    _ = homework("collect c")
    write_file("c/marking/Дроби/Олена #1 - дз 5.jpg", "hers, 7")
    write_file("c/marking/Дроби/key.txt", "the key")
    for (name, text) in [("page", "hers"), ("marked", "hers, 7"), ("empty", ""), ("locked", "?")] {
      write_file(name, text)
    }

    set_mode("locked", 0)
    make_link("c/pupils/Олена/дз 5.jpg", "link")
    make_link("c/marking/Дроби", "shortcut")
    refused = each(
      "c/pupils/Олена/дз 5.jpg",
      "c/marking/Дроби/Олена #1 - дз 5.jpg",
      "page",
      "marked",
      "link",
      "shortcut/key.txt",
      "c/pupils/../.homework/ledger.json",
      "empty",
      "locked",
      "nothing",
      "c",
    )
    expect_nothing_set("'{decimals}' sheet.txt '{refused}'", 1)
  })
}

test "a worksheet can't be a copy of work that isn't collected yet, unless that's ignored"
    with scenarios {
  in_maths_class(() => {
    path = "pupils/Олена/{each("дз 5", "IMG")}.jpg"
    write_file("c/{path}", "hers")
    wait(each(0s, 1m))
    write_file("model.jpg", "hers")
    wait(1m)
    move("c/{path}", "c/{path}.jpg")
    expect_nothing_set("Дроби model.jpg", 1)

    _ = homework("ignore c '{path}.jpg'")
    expect homework("assign c Дроби model.jpg").count("gave") == 2
  })
}

test "a worksheet can't be a pupil's comments, whether or not they've been sent" with scenarios {
  in_maths_class(() => {
    write_file("c/pupils/Олена/дз 5.jpg", "hers")
    _ = homework("collect c")
    for path in ["c/marking/Дроби/Олена #1 comments.txt", "note.txt"] { write_file(path, "See me") }
    if each(false, true) {
      _ = homework("return c")
      remove_file("c/marking/Дроби/Олена #1 comments.txt")
      remove_file("c/pupils/Олена/дз 5 (attempt 1, comments).txt")
    }

    expect_nothing_set("Дроби note.txt", 1)
  })
}

test "a worksheet can't be a hard link to a pupil's file" with scenarios {
  in_maths_class(() => {
    write_file("c/pupils/Олена/IMG.jpg", "hers")
    make_hard_link("c/pupils/Олена/IMG.jpg", "link")
    expect_nothing_set("Дроби link", 1)
  })
}
