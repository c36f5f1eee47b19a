// Copying work into the marking folders, and which attempt each page joins.
import server/scenarios { read_file, remove_file, run_command, write_file }
import ./classroom { contents_of, homework, move, return_all, row_of, set_mode }
import ./fixtures { in_class, in_ukrainian_class }

test "work is copied once, into its assignment's folder" with scenarios {
  in_class(() => {
    write_file("c/pupils/Ann/droby/1.jpg", "one")
    write_file("c/pupils/Ann/droby/2.jpg", "two")
    write_file("c/pupils/Bob/my esay.odt", "summer")
    write_file("c/pupils/Bob/essay+fractions.jpg", "both")
    to_place = "to place: pupils/Bob/essay+fractions.jpg (could be Дроби or Essay)\n"
    expect homework("collect c") == """
      collected marking/Дроби/Ann #1 - 1.jpg
      collected marking/Дроби/Ann #1 - 2.jpg
      collected marking/Essay/Bob #1 - my esay.odt
      {to_place}
      """
    expect homework("collect c") == to_place
    expect contents_of("marking") == [
      "Essay/Bob #1 - my esay.odt: summer",
      "Дроби/Ann #1 - 1.jpg: one",
      "Дроби/Ann #1 - 2.jpg: two",
    ]
    expect read_file("c/marking/Дроби/Ann #1 comments.txt") == ""
  })
}

test "a new attempt goes beside the copy that's being marked" with scenarios {
  in_class(() => {
    write_file("c/pupils/Ann/essay.txt", "first")
    _ = homework("collect c")
    write_file("c/marking/Essay/Ann #1 - essay.txt", "first, marked")
    write_file("c/pupils/Ann/essay.txt", "again")
    _ = homework("collect c")
    expect contents_of("marking/Essay")
      == ["Ann #1 - essay.txt: first, marked", "Ann #2 - essay.txt: again"]
  })
}

test "going back to an earlier version isn't a new attempt" with scenarios {
  in_ukrainian_class(() => {
    work = "c/pupils/Олена/дроби.txt"
    for version in ["first", "second"] {
      write_file(work, version)
      _ = homework("collect c")
    }

    write_file(work, "first")
    expect homework("collect c") == ""
    expect row_of("Олена", "Дроби") == "unmarked #1 unmarked, #2 unmarked"

    write_file("c/marking/Дроби/Олена #2 - дроби.txt", "second, 7")
    expect return_all().gained == [
      "Олена/дроби (attempt 2, as handed in).txt: second",
      "Олена/дроби (attempt 2, marked).txt: second, 7",
    ]
    expect read_file(work) == "first"
  })
}

test "a late page doesn't join an attempt whose marks are out of sight" with scenarios {
  in_class(() => {
    write_file("c/pupils/Ann/essay/1.jpg", "one")
    _ = homework("collect c")
    marked = "c/marking/Essay/Ann #1 - 1.jpg"
    write_file(marked, "one, marked")
    is_moved = each(true, false)
    if is_moved {
      _ = homework("list c")
      move(marked, "c/elsewhere/1.jpg")
    } else {
      set_mode(marked, 0)
    }

    write_file("c/pupils/Ann/essay/2.jpg", "two")
    _ = run_command("collect c")
    if is_moved { move("c/elsewhere/1.jpg", marked) } else { set_mode(marked, 0o644) }
    _ = homework("return c")
    expect row_of("Ann", "Essay") == "resubmitted #1 returned, #2 unmarked"
  })
}

test "a copy that's deleted comes back only if it's the newest and unmarked" with scenarios {
  in_class(() => {
    for version in ["first", "again"] {
      write_file("c/pupils/Ann/essay.txt", version)
      _ = homework("collect c")
    }

    for number in [1, 2] { remove_file("c/marking/Essay/Ann #{number} - essay.txt") }
    remove_file("c/pupils/Ann/essay.txt")
    _ = homework("collect c")
    expect contents_of("marking/Essay") == ["Ann #2 - essay.txt: again"]
  })
}
