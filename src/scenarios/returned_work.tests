// When a file that came back to a pupil counts as new work.
import server/scenarios { read_file, remove_file, write_file }
import ./classroom { homework, move, row_of, write_dated }
import ./fixtures { hand_in_and_mark, in_class, in_ukrainian_class }
import ./stories/reuse { Move }

test "a pupil's corrections to a marked file are kept, and are a new attempt" with scenarios {
  in_class(() => {
    hand_in_and_mark()
    _ = homework("return c")
    write_file("c/pupils/Ann/droby/2 (attempt 1, marked).jpg", "corrected")
    write_file("c/marking/Дроби/Ann #1 - 2.jpg", "two, marked again")
    expect homework("return c") == """
      collected marking/Дроби/Ann #2 - 2 (attempt 1, marked).jpg
      returned pupils/Ann/droby/2 (attempt 1, marked 2).jpg

      """
    expect read_file("c/pupils/Ann/droby/2 (attempt 1, marked).jpg") == "corrected"
  })
}

test "work under a returned file's name counts in another assignment's hand-in folder"
    with scenarios {
  in_ukrainian_class(() => {
    for arguments in ["Дроби", "Твір --due 2027-01-07"] { _ = homework("assign c {arguments}") }
    (hers, his) = ("c/pupils/Олена", "c/pupils/Тарас")
    write_dated("{hers}/Дроби/IMG_1.jpg", "her essay", "2027-01-06 12:00:00")
    write_file("{his}/Дроби/зошит.txt", "sums")
    _ = homework("collect c")
    remove_file("{hers}/Дроби/IMG_1.jpg")
    write_file("c/marking/Дроби/Олена #1 comments.txt", "Wrong folder")
    write_file("c/marking/Дроби/Тарас #1 - зошит.txt", "sums, 7")
    _ = homework("return c")
    expect homework("collect c") == ""

    for name in ["IMG_1 (attempt 1, as handed in).jpg", "IMG_1 (attempt 1, comments).txt"] {
      move("{hers}/Дроби/{name}", "{hers}/Твір/{name}")
    }

    for title in ["Дроби", "Твір"] {
      write_file("{his}/{title}/зошит (attempt 1, marked).txt", "sums, 7, essay")
    }

    expect homework("collect c") == """
      collected marking/Твір/Олена #1 - IMG_1 (attempt 1, as handed in).jpg
      collected marking/Дроби/Тарас #2 - зошит (attempt 1, marked).txt
      collected marking/Твір/Тарас #1 - зошит (attempt 1, marked).txt

      """
    expect row_of("Олена", "Твір") == "unmarked #1 unmarked"
    expect row_of("Тарас", "Твір") == "unmarked #1 unmarked, late"
    expect homework("collect c") == ""
  })
}

test "a page isn't work for the hand-in folder that it's only been put back in" with scenarios {
  in_ukrainian_class(() => {
    _ = homework("assign c Дроби")
    path = "pupils/Олена/Дроби/{each("IMG", "я".repeat(125))}.jpg"
    write_file("c/{path}", "her essay")
    if each(false, true) { _ = homework("collect c") }
    _ = homework("place c Твір '{path}'")
    remove_file("c/{path}")
    write_file("c/marking/Твір/Олена #1 comments.txt", "Good")
    expect homework("return c").contains("put back pupils/Олена/Дроби/")
    expect homework("collect c") == "" and row_of("Олена", "Дроби") == "missing"
  })
}

test "renamed marks aren't work, and a file with a comment's very text is listed" with scenarios {
  in_ukrainian_class(() => {
    _ = homework("assign c Твір")
    write_file("c/pupils/Олена/дроби.jpg", "sums")
    _ = homework("collect c")
    write_file("c/marking/Дроби/Олена #1 - дроби.jpg", "sums, 7")
    write_file("c/marking/Дроби/Олена #1 comments.txt", "12")
    _ = homework("return c")

    write_file("c/pupils/Олена/{each("Твір/1", "твір")}.jpg", "sums, 7")
    expect homework("collect c") == "" and row_of("Олена", "Твір") == "missing"

    answer = "pupils/Олена/Твір/answer.txt"
    write_file("c/{answer}", "12")
    expect homework("collect c") == "to place: {answer} (could be Твір)\n"
    expect homework("place c Твір '{answer}'") == "collected marking/Твір/Олена #1 - answer.txt\n"
  })
}

test "whatever a pupil does with what came back, just her own work counts" (steps: [Move; 8])
    with scenarios {
  set_time_limit(300s)
  in_class(() => reuse.expect_just_her_work_counts(steps))
}
