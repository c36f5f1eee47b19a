// `place`, with or without --also, and `ignore`.
import server/scenarios { remove_file, run_command, write_file }
import ./classroom { contents_of, files_in, homework, move, row_of, rows_in }
import ./fixtures {
  anns_comments, anns_copy, double_page, in_class, in_numbered_class, mark_anns_photo,
  place_in_both, standings_of,
}
import ./stories/duplicates { Deed, Upload }

test "the teacher places a doubtful file, or a folder's worth of them" with scenarios {
  in_class(() => {
    for name in ["essay fractions", "IMG_1", "IMG_2", "droby"] {
      write_file("c/pupils/Ann/{name}.jpg", name)
    }

    _ = homework("place c essay 'c/pupils/Ann/essay fractions.jpg'")
    _ = homework("place c/ Essay pupils/Ann/")
    expect homework("collect c") == "collected marking/Дроби/Ann #1 - droby.jpg\n"
    expect contents_of("marking/Essay") == [
      "Ann #1 - IMG_1.jpg: IMG_1",
      "Ann #1 - IMG_2.jpg: IMG_2",
      "Ann #1 - essay fractions.jpg: essay fractions",
    ]

    // A new file of the same name may be for anything.
    write_file("c/pupils/Ann/IMG_1.jpg", "another")
    expect homework("collect c").starts_with("to place: pupils/Ann/IMG_1.jpg")
  })
}

test "a mistyped name places nothing" with scenarios {
  in_class(() => {
    write_file("c/pupils/Ann/1.jpg", "one")
    arguments = each("Poem pupils/Ann/1.jpg", "Essay pupils/Ann/1.jpg pupils/Bob/../Ann/1.jpg")
    expect run_command("place c {arguments}").exit_code == 1
    expect files_in("marking").is_empty()
  })
}

test "a file that was misnamed stops counting, until it's placed back" with scenarios {
  in_class(() => {
    write_file("c/pupils/Ann/essay.jpg", "sums")
    _ = homework("collect c")
    _ = homework("{each("place c дроби", "ignore c")} pupils/Ann/essay.jpg")
    remove_file("c/marking/Essay/Ann #1 - essay.jpg")
    expect homework("collect c") == "" and row_of("Ann", "Essay") == "missing"

    expect homework("place c essay pupils/Ann/essay.jpg")
      == "collected marking/Essay/Ann #1 - essay.jpg\n"
    expect row_of("Ann", "Essay") == "unmarked #1 unmarked"
  })
}

test "ignoring a spare copy doesn't make the work itself missing" with scenarios {
  in_class(() => {
    spare = each("droby.jpg", "IMG_1.jpg")
    for name in ["essay.jpg", spare] { write_file("c/pupils/Ann/{name}", "summer") }
    _ = homework("collect c")
    _ = homework("ignore c pupils/Ann/{spare}")
    expect rows_in(homework("list c")).filter(row => row.contains("Ann"))
      == ["Дроби: Ann missing", "Essay: Ann unmarked #1 unmarked"]
  })
}

test "a decision follows a file that was moved after it was collected" with scenarios {
  in_class(() => {
    write_file("c/pupils/Ann/essay.jpg", "sums")
    _ = homework("collect c")
    move("c/pupils/Ann/essay.jpg", "c/pupils/Ann/old.jpg")
    for (command, standing) in [
      ("place c дроби", "missing"),
      ("place c essay", "unmarked"),
      ("ignore c", "missing"),
    ] {
      _ = homework("{command} pupils/Ann/old.jpg")
      expect row_of("Ann", "Essay").starts_with("{standing}")
    }
  })
}

test "a file counts for two assignments, until it's placed in one or ignored" with scenarios {
  in_numbered_class(() => {
    place_in_both()
    expect standings_of("Ann") == "unmarked, unmarked"
    expect contents_of("marking")
      == ["дз 5/Ann #1 - дз 5-6.jpg: both", "дз 6/Ann #1 - дз 5-6.jpg: both"]

    (command, standings) = each(
      ("place c 'дз 5' --also", "unmarked, unmarked"),
      ("place c 'дз 6'", "missing, unmarked"),
      ("ignore c", "missing, missing"),
    )
    _ = homework("{command} {double_page}")
    expect standings_of("Ann") == standings
  })
}

test "a spare copy that's placed with --also still counts by its name" with scenarios {
  in_numbered_class(() => {
    for name in ["дз 5 a", "дз 5 b"] { write_file("c/pupils/Ann/{name}.jpg", "photo") }
    _ = homework("place c 'дз 6' 'pupils/Ann/дз 5 b.jpg' --also")
    remove_file("c/pupils/Ann/дз 5 a.jpg")
    expect standings_of("Ann") == "unmarked, unmarked"

    for (name, number) in [("IMG", 5), ("дз 5", 6)] {
      write_file("c/pupils/Bob/{name}.jpg", "his")
      _ = homework("place c 'дз {number}' 'pupils/Bob/{name}.jpg' --also")
    }

    _ = homework("ignore c pupils/Bob/IMG.jpg")
    expect standings_of("Bob") == "to place, unmarked"
  })
}

test "a file is taken off all its assignments, though it was renamed between them" with scenarios {
  in_numbered_class(() => {
    mark_anns_photo()
    move("c/pupils/Ann/дз 5.jpg", "c/pupils/Ann/дз 6.jpg")
    _ = homework(each("place c 'дз 6' 'pupils/Ann/дз 6.jpg' --also", "collect c"))
    expect standings_of("Ann") == "being marked, unmarked"

    _ = homework("ignore c 'pupils/Ann/дз {each(5, 6)}.jpg'")
    for file in [anns_copy, anns_comments] { remove_file("c/{file}") }
    remove_file("c/pupils/Ann/дз 6.jpg")
    expect standings_of("Ann") == "missing, missing"
  })
}

test "a decision about one copy of a file doesn't make another missing" (deeds: [Deed; 20])
    with scenarios {
  set_time_limit(300s)
  in_class(() => {
    duplicates.expect_none_missing(deeds)
    duplicates.expect_all_can_be_ignored(deeds)
  })
}

test "whatever was decided about two copies, ignoring all of them takes the work off"
    with scenarios {
  set_time_limit(300s)
  in_class(() => {
    (first, second) = (each(Upload.all), each(Upload.all))
    before = each(Deed.ignore(first), Deed.place(first, false), Deed.place(first, true))
    in_essay = each(false, true)
    after = each(Deed.place(second, in_essay), Deed.place_also(second, in_essay))
    deeds: List<Deed> = [:upload(first), :collect, :upload(second), before, after]
    duplicates.expect_none_missing(deeds)
    duplicates.expect_all_can_be_ignored(deeds)
  })
}
