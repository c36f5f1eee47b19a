// When marks go back, and where they go.
import server/scenarios { remove_file, write_file }
import ./classroom { contents_of, homework, make_link, move }
import ./fixtures { hand_in_and_mark, her_comments, his_comments, in_class, in_ukrainian_class }
import ./stories/regrading { Touch }
import ./stories/routine { Story }

test "marks and comments go back beside their pages, once" with scenarios {
  in_class(() => {
    hand_in_and_mark()
    write_file("c/marking/Дроби/answers.pdf", "the key")
    stray = "left alone: marking/Дроби/answers.pdf has no attempt's label\n"
    expect homework("return c essay") == ""
    expect homework("return c") == """
      returned pupils/Ann/droby/2 (attempt 1, marked).jpg
      returned pupils/Ann/droby/1 (attempt 1, comments).txt
      {stray}
      """
    expect homework("return c") == stray
    expect contents_of("pupils") == [
      "Ann/droby/1 (attempt 1, comments).txt: Молодець",
      "Ann/droby/1.jpg: one",
      "Ann/droby/2 (attempt 1, marked).jpg: two, marked",
      "Ann/droby/2.jpg: two",
    ]
  })
}

test "marks follow a page that has moved, and bring back one that was overwritten" with scenarios {
  in_class(() => {
    hand_in_and_mark()
    remove_file("c/pupils/Ann/droby/1.jpg")
    write_file("c/pupils/Ann/old/first.jpg", "one")
    write_file("c/pupils/Ann/droby/2.jpg", "two, redone")
    _ = homework("return c")
    expect homework("return c") == ""
    expect contents_of("pupils") == [
      "Ann/droby/2 (attempt 1, as handed in).jpg: two",
      "Ann/droby/2 (attempt 1, marked).jpg: two, marked",
      "Ann/droby/2.jpg: two, redone",
      "Ann/old/first (attempt 1, comments).txt: Молодець",
      "Ann/old/first.jpg: one",
    ]
  })
}

test "nothing of an attempt goes back while the teacher has a file open" with scenarios {
  in_class(() => {
    hand_in_and_mark()
    write_file("c/marking/Дроби/.~lock.Ann #1 - 1.jpg#", "teacher")
    expect homework("return c") == "waiting: marking/Дроби/Ann #1 - 1.jpg is still being edited\n"
  })
}

test "any editor's lock keeps back just its own attempt, until it's gone" with scenarios {
  in_ukrainian_class(() => {
    for pupil in ["Олена", "Тарас"] { write_file("c/pupils/{pupil}/дроби.txt", pupil) }
    _ = homework("collect c")
    write_file(her_comments, "Good")
    write_file(his_comments, "See me")

    name = "Олена #1 - дроби.txt"
    lock = each(".{name}.swp", ".{name}.kate-swp", ".#{name}")
    if lock.starts_with(".#") {
      make_link("nowhere", "c/marking/Дроби/{lock}")
    } else {
      write_file("c/marking/Дроби/{lock}", "teacher")
    }

    expect homework("return c") == """
      returned pupils/Тарас/дроби (attempt 1, comments).txt
      waiting: marking/Дроби/{name} is still being edited

      """
    move("c/marking/Дроби/{lock}", "bin/lock")
    expect homework("return c") == "returned pupils/Олена/дроби (attempt 1, comments).txt\n"
  })
}

test "marks go back once under a free name, even if there are two copies of them" with scenarios {
  in_class(() => {
    hand_in_and_mark()
    write_file("c/marking/Дроби/done/Ann #1 - 2.jpg", "two, marked")
    write_file("c/pupils/Ann/droby/2 (attempt 1, marked).jpg", "her own")
    _ = homework("return c")
    expect contents_of("pupils/Ann/droby").filter(file => file.contains("marked"))
      == ["2 (attempt 1, marked 2).jpg: two, marked", "2 (attempt 1, marked).jpg: her own"]
  })
}

test "marks that are filed away and brought back aren't sent again" with scenarios {
  in_class(() => {
    hand_in_and_mark()
    _ = homework("return c")
    (on_top, filed) = ("c/marking/Дроби/Ann #1 - 2.jpg", "c/marking/Дроби/done/Ann #1 - 2.jpg")
    move(on_top, filed)
    write_file(filed, "two, marked again")
    expect homework("return c") == "returned pupils/Ann/droby/2 (attempt 1, marked 2).jpg\n"
    move(filed, on_top)
    expect homework("return c") == ""
  })
}

test "a change back to earlier marks is sent, even if the file has been filed away" with scenarios {
  in_class(() => {
    write_file("c/pupils/Ann/essay.txt", "summer")
    _ = homework("collect c")
    (on_top, filed) =
      ("c/marking/Essay/Ann #1 comments.txt", "c/marking/Essay/done/Ann #1 comments.txt")
    for grade in ["9", "4"] {
      write_file(on_top, grade)
      _ = homework("return c")
    }

    move(on_top, filed)
    write_file(filed, "9")
    expect homework("return c") == "returned pupils/Ann/essay (attempt 1, comments 3).txt\n"
  })
}

test "a pupil gets each change of their grade once, wherever its file is" (touches: [Touch; 24])
    with scenarios {
  set_time_limit(300s)
  in_class(() => regrading.expect_each_change_once(touches))
}

test "the rules hold whatever the pupils and the teacher do" (story: Story) with scenarios {
  set_time_limit(300s)
  in_class(() => routine.expect_nothing_lost(story))
}
