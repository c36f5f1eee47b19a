// Holding a file of the teacher's that may be for another pupil, attempt or assignment.
import server/scenarios { read_file, run_command, wait, write_file }
import ./classroom { contents_of, homework, let_settle, move, row_of, rows_in, texts_in }
import ./fixtures { hand_in_and_mark, in_class }
import ./stories/slips { Desk, Slip }

test "a page that's saved under the wrong pupil's label isn't sent" with scenarios {
  in_class(() => {
    write_file("c/pupils/Bob/fractions.jpg", "his")
    hand_in_and_mark()
    write_file("c/marking/Дроби/Bob #1 more.jpg", each("one", "two, marked"))
    expect homework("return c").contains("Bob #1 more.jpg may be Ann's, so it isn't sent to Bob")
    expect contents_of("pupils/Bob") == ["fractions.jpg: his"]
  })
}

test "a page that's pasted before it's collected is held too" with scenarios {
  in_class(() => {
    hand_in_and_mark()
    write_file("c/pupils/Bob/essay.txt", "his")
    write_file("c/marking/Дроби/Ann #1 more.txt", "his")
    wait(5s)
    expect homework("return c").count("Ann #1 more.txt may be Bob's") == 1
    expect not texts_in("pupils/Ann").has("his")
  })
}

test "a pasted page stays held after the copy that it came from has changed" with scenarios {
  in_class(() => {
    for pupil in ["Ann", "Bob"] { write_file("c/pupils/{pupil}/essay.txt", pupil) }
    _ = homework("collect c")
    for pupil in ["Ann", "Bob"] {
      write_file("c/marking/Essay/{pupil} #1 - essay.txt", "Bob, 7")
    }

    expect not homework("return c").contains("returned")

    // Either copy could be the pasted one, so it takes a change and the teacher's word.
    his = "marking/Essay/Bob #1 - essay.txt"
    expect run_command("release c '{his}'").exit_code == 1
    write_file("c/{his}", "Bob, 8")
    expect not homework("return c").contains("returned")
    expect run_command("release c '{his}' marking/Essay/nothing").exit_code == 1
    expect homework("release c 'c/{his}'") == "released {his}\n"
    _ = homework("return c")
    expect contents_of("pupils")
      == ["Ann/essay.txt: Ann", "Bob/essay (attempt 1, marked).txt: Bob, 8", "Bob/essay.txt: Bob"]
  })
}

test "a marked page that's renamed for another pupil is held until it's moved back" with scenarios {
  in_class(() => {
    for pupil in ["Тарас", "Марія"] { write_file("c/pupils/{pupil}/droby.jpg", pupil) }
    _ = homework("collect c")
    (his, hers) = ("c/marking/Дроби/Тарас #1 - droby.jpg", "c/marking/Дроби/Марія #1 - droby.jpg")
    write_file(his, "Тарас, 7")
    _ = homework(each("collect c", "list c", "list c essay", "return c essay"))
    move(his, hers)
    for _ in 0..2 {
      expect homework("return c").count("may be Тарас's, so it isn't sent to Марія") == 1
    }

    move(hers, his)
    _ = homework("return c")
    expect contents_of("pupils") == [
      "Марія/droby.jpg: Марія",
      "Тарас/droby (attempt 1, marked).jpg: Тарас, 7",
      "Тарас/droby.jpg: Тарас",
    ]
    expect read_file(hers) == "Марія"
  })
}

test "a held page stays held if the teacher overlooks the report and marks it" with scenarios {
  in_class(() => {
    for pupil in ["Ann", "Bob"] { write_file("c/pupils/{pupil}/essay.txt", pupil) }
    _ = homework("collect c")
    (hers, his) = ("c/marking/Essay/Ann #1 - essay.txt", "c/marking/Essay/Bob #1 - essay.txt")
    move(hers, his)
    _ = homework("collect c")
    write_file(his, "Ann, 7")
    expect homework("return c").contains("may be Ann's")
    expect contents_of("pupils/Bob") == ["essay.txt: Bob"]
    expect row_of("Ann", "Essay") == "being marked #1 marks not returned yet"

    move(his, hers)
    expect homework("return c").contains("returned pupils/Ann/essay (attempt 1, marked).txt")
  })
}

test "marks on a held page still wait for its own attempt once they've been pasted" with scenarios {
  in_class(() => {
    for path in ["Ann/droby", "Ann/essay", "Bob/essay"] { write_file("c/pupils/{path}/1", path) }
    _ = homework("collect c")
    move("c/marking/Дроби/Ann #1 - 1", "c/marking/Essay/Bob #1 - 1")
    for pupil in ["Bob", "Ann"] {
      _ = homework("list c")
      write_file("c/marking/Essay/{pupil} #1 - 1", "Ann/droby, 7")
    }

    expect not homework("return c").contains("returned")
    expect rows_in(homework("list c")).has("Дроби: Ann being marked #1 marks not returned yet")
    expect row_of("Ann", "Essay") == "unmarked #1 unmarked, has files held back"
  })
}

test "a marked copy that's moved to another assignment is held until it's moved back"
    with scenarios {
  in_class(() => {
    for name in ["droby", "essay"] { write_file("c/pupils/Ann/{name}.jpg", name) }
    _ = homework("collect c")
    (right, wrong) = ("c/marking/Дроби/Ann #1 - droby.jpg", "c/marking/Essay/Ann #1 - droby.jpg")
    write_file(right, "droby, 7")
    move(right, wrong)
    expect homework("return c") == """
      collected marking/Дроби/Ann #1 - droby.jpg
      left alone: {wrong[2..]} is named after a page of Дроби, so move it there or rename it

      """
    expect rows_in(homework("list c")).filter(row => row.contains("Ann")) == [
      "Дроби: Ann being marked #1 marks not returned yet",
      "Essay: Ann unmarked #1 unmarked, has files held back",
    ]

    move(wrong, right)
    expect homework("return c") == "returned pupils/Ann/droby (attempt 1, marked).jpg\n"
    expect row_of("Ann", "Essay") == "unmarked #1 unmarked"
  })
}

test "marks can follow their page to the assignment that it's placed in" with scenarios {
  in_class(() => {
    write_file("c/pupils/Ann/essay.jpg", "sums")
    _ = homework("collect c")
    write_file("c/marking/Essay/Ann #1 - essay.jpg", "sums, 7")
    _ = homework("place c дроби pupils/Ann/essay.jpg")
    move("c/marking/Essay/Ann #1 - essay.jpg", "c/marking/Дроби/Ann #1 - essay.jpg")
    expect homework("return c") == "returned pupils/Ann/essay (attempt 1, marked, Дроби).jpg\n"
  })
}

test "whatever fails, a file that's been moved to another pupil stays held" with scenarios {
  set_time_limit(300s)
  in_class(() => {
    write_file("c/pupils/Bob/droby/2.jpg", "his")
    hand_in_and_mark()
    _ = homework("list c")
    for ending in ["- 2.jpg", "comments.txt"] {
      move("c/marking/Дроби/Ann #1 {ending}", "c/marking/Дроби/Bob #1 {ending}")
    }

    let_settle()
    _ = simulate(() => run_command("return c"))
    _ = homework("return c")
    expect contents_of("pupils/Bob") == ["droby/2.jpg: his"]
  })
}

test "no slip of the teacher's sends a file to the wrong pupil or attempt" (story: [Slip; 24])
    with scenarios {
  set_time_limit(300s)
  in_class(() => {
    var desk = Desk.new()
    for slip in story { desk.play(slip) }
    desk.tidy_up()
  })
}
