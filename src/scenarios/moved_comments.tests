// Holding a comment that may have been moved, though many pupils get the same one.
import server/scenarios { run_command, write_file }
import ./classroom { Returned, homework, return_all, row_of }
import ./fixtures { her_comments, his_comments, in_class, in_ukrainian_class }
import ./stories/grades { Sitting }

// Each pupil hands in Дроби, and Тарас his essay too. A run sees this in Олена's comments.
fn grade_her(grade: Str) {
  for path in ["Олена/дроби", "Тарас/дроби", "Тарас/твір"] {
    write_file("c/pupils/{path}.jpg", path)
  }

  _ = homework("collect c")
  write_file(her_comments, grade)
  _ = homework("list c")
}

test "adding to one pupil's grade doesn't hold another's" with scenarios {
  in_ukrainian_class(() => {
    grade_her("12\n")
    added = each("12\nМолодець!\n", "12. Молодець!", "Молодець! 12", "\u{feff}12\r\nМолодець!")
    write_file(her_comments, added)
    write_file(his_comments, "12\n")
    Returned { output, gained } = return_all()
    expect gained == [
      "Олена/дроби (attempt 1, comments).txt: {added}",
      "Тарас/дроби (attempt 1, comments).txt: 12\n",
    ]
    expect not output.contains("left alone")
    expect ["Олена", "Тарас"].all(pupil => row_of(pupil, "Дроби") == "returned #1 returned")
  })
}

test "a grade that another pupil had is released as it is, and holds no more" with scenarios {
  in_ukrainian_class(() => {
    grade_her("12")
    write_file(her_comments, "11")
    write_file(his_comments, "12")
    Returned { output, gained } = return_all()
    expect gained == ["Олена/дроби (attempt 1, comments).txt: 11"]
    expect output.contains("Тарас #1 comments.txt may be Олена's")

    _ = homework("release c '{his_comments}'")
    expect output.contains("use `homework release` on it as it is")
    expect row_of("Олена", "Дроби") == "returned #1 returned"
    write_file("c/marking/Твір/Тарас #1 comments.txt", "12")
    expect homework("return c") == """
      returned pupils/Тарас/дроби (attempt 1, comments).txt
      returned pupils/Тарас/твір (attempt 1, comments).txt

      """
    expect homework("list c").count("returned  #1 returned\n") == 3
  })
}

test "a comment isn't released as it is while it's held for something else too" with scenarios {
  in_ukrainian_class(() => {
    grade_her("12")
    write_file(her_comments, "")
    write_file(his_comments, "12")
    if each(true, false) {
      _ = homework("ignore c pupils/Тарас/дроби.jpg")
    } else {
      write_file("c/marking/Дроби/Олена #1 - дроби.jpg", "12")
    }

    expect not homework("list c").contains("as it is")
    expect run_command("release c '{his_comments}'").exit_code == 1
  })
}

test "however grades are changed, each pupil can be given any of them" (sittings: [Sitting; 8])
    with scenarios {
  set_time_limit(300s)
  in_class(() => grades.expect_grades_arrive(sittings))
}
