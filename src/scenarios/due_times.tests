// Setting due times, and who the list calls late or overdue.
import server/scenarios { remove_file, run_command, wait, write_file }
import ./classroom { homework, move, row_of, rows_in, set_mode, write_dated }
import ./fixtures { expect_nothing_set, in_class, in_maths_class, set_as_past }
import ./stories/model { Event, Model }

fn fractions_rows() -> List<Text> { ["Олена", "Тарас", "Марко"].map(it => row_of(it, "Дроби")) }

test "the list says who's late or overdue, until they get an extension" with scenarios {
  in_maths_class(() => {
    write_file("c/pupils/Марко/.keep", "")
    _ = homework(set_as_past)
    write_dated("c/pupils/Олена/Дроби/IMG_1.jpg", "hers", "2027-01-05 18:00:59")
    write_dated("c/pupils/Тарас/Дроби/IMG_1.jpg", "his", "2027-01-05 18:01:00")
    expect row_of("Олена", "Дроби") == "unmarked new work not collected yet"
    expect row_of("Тарас", "Дроби") == "unmarked new work not collected yet, late"
    _ = homework("collect c")
    expect fractions_rows() == [
      "unmarked #1 unmarked",
      "unmarked #1 unmarked, late",
      "missing overdue since 2027-01-05 18:00",
    ]

    write_file("c/pupils/Олена/Дроби/IMG_1.jpg", "hers, redone")
    _ = homework("collect c")
    hers = "unmarked #1 unmarked, #2 unmarked"
    expect row_of("Олена", "Дроби") == hers

    extended = """
      removed pupils/Тарас/Дроби/due 2027-01-05 18.00 UTC+0000.txt
      removed pupils/Марко/Дроби/due 2027-01-05 18.00 UTC+0000.txt
      gave pupils/Тарас/Дроби/due 2099-01-01 23.59 UTC+0000.txt
      gave pupils/Марко/Дроби/due 2099-01-01 23.59 UTC+0000.txt

      """
    for (options, output) in [("--to Тарас --to Марко --due 2099-01-01", extended), ("", "")] {
      expect homework("assign c Дроби {options}") == output
      expect fractions_rows() == [hers, "unmarked #1 unmarked", "missing due 2099-01-01 23:59"]
    }

    _ = homework("assign c Дроби --due none")
    expect fractions_rows() == [hers, "unmarked #1 unmarked", "missing"]
  })
}

test "nobody is late while a file that was in time is waiting to be placed" with scenarios {
  in_maths_class(() => {
    _ = homework(set_as_past)
    write_dated("c/pupils/Олена/IMG_7.jpg", "early", "2027-01-05 17:00:00")
    expect row_of("Олена", "Дроби") == "missing has files to place"

    write_file("c/pupils/Олена/Дроби/IMG_8.jpg", "today's")
    _ = homework("collect c")
    expect row_of("Олена", "Дроби") == "unmarked #1 unmarked"
    _ = homework("ignore c pupils/Олена/IMG_7.jpg")
    expect row_of("Олена", "Дроби") == "unmarked #1 unmarked, late"
    _ = homework("place c Дроби pupils/Олена/IMG_7.jpg")
    expect row_of("Олена", "Дроби") == "unmarked #1 unmarked, #2 unmarked"
  })
}

test "nobody is late while some of their files can't be read" with scenarios {
  in_maths_class(() => {
    _ = homework(set_as_past)
    write_file("c/pupils/Олена/Дроби/IMG.jpg", "today's")
    _ = homework("collect c")
    for pupil in ["Олена", "Тарас"] {
      write_file("c/pupils/{pupil}/locked.jpg", pupil)
      set_mode("c/pupils/{pupil}/locked.jpg", 0)
    }

    expect rows_in(run_command("list c Дроби").stdout)
      .has("Дроби: Тарас unknown some files weren't read")
    if each(false, true) { set_mode("c/pupils/Олена", 0) }
    expect rows_in(run_command("list c Дроби").stdout).has("Дроби: Олена unmarked #1 unmarked")
  })
}

test "a file that arrives in time isn't late for its own clock" with scenarios {
  in_maths_class(() => {
    _ = homework("assign c Дроби --due 2027-03-01")
    write_dated("c/pupils/Олена/Дроби/IMG.jpg", "hers", "2099-01-01 00:00:00")
    expect row_of("Тарас", "Дроби") == "missing due 2027-03-01 23:59"
    wait(24h)
    _ = homework("collect c")
    expect row_of("Олена", "Дроби") == "unmarked #1 unmarked"
    expect row_of("Тарас", "Дроби") == "missing overdue since 2027-03-01 23:59"
  })
}

test "work that was in time stays so when a later copy of it is the one that's collected"
    with scenarios {
  in_maths_class(() => {
    _ = homework(set_as_past)
    original = "c/pupils/Олена/{each("IMG", "дз 5-6", "дз 5")}.jpg"
    if each(false, true) {
      write_file("c/pupils/Олена/Дроби/IMG.jpg", "photo")
      _ = homework("collect c")
      expect row_of("Олена", "Дроби") == "unmarked #1 unmarked, late"
    }

    write_dated(original, "photo", "2027-01-05 17:00:00")
    write_file("c/pupils/Олена/Дроби/IMG.jpg", "photo")
    _ = homework("collect c")
    remove_file(original)
    expect row_of("Олена", "Дроби") == "unmarked #1 unmarked"
  })
}

test "a file that arrived in time stays so when it's moved into the hand-in folder" with scenarios {
  in_maths_class(() => {
    _ = homework("assign c Дроби --due 2027-03-01")
    write_dated("c/pupils/Олена/IMG.jpg", "hers", "2099-01-01 00:00:00")
    _ = homework("list c")
    wait(24h)
    move("c/pupils/Олена/IMG.jpg", "c/pupils/Олена/Дроби/IMG.jpg")
    _ = homework("collect c")
    expect row_of("Олена", "Дроби") == "unmarked #1 unmarked"
  })
}

test "a due time waits for a pupil who can't be served" with scenarios {
  in_maths_class(() => {
    obstacle = "c/pupils/Тарас/{each("Дроби", ".homework of Марко")}"
    write_file(obstacle, "")
    _ = run_command(set_as_past)
    remove_file(obstacle)
    expect row_of("Тарас", "Дроби") == "not set"
    _ = homework("assign c Дроби")
    expect row_of("Тарас", "Дроби") == "missing overdue since 2027-01-05 18:00"
  })
}

test "a bad due time is a wrong command line" with scenarios {
  in_maths_class(() => {
    expect_nothing_set("Дроби sheet.txt --due 2027-02-30", 2)
    skipped = "TZ=EET-2EEST,M3.5.0/3,M10.5.0/4 assign c Дроби --due '2027-03-28 03:30'"
    expect run_command(skipped).exit_code == 2
  })
}

test "the furthest due times are saved exactly, or else refused" with scenarios {
  in_maths_class(() => {
    (east, west) = ("TZ=AAA-14", "TZ=AAA12")
    (due, fits, overflows) =
      each(("0000-01-01 00:00", west, east), ("9999-12-31 23:59", east, west))
    expect run_command("{overflows} assign c Дроби --due '{due}'").exit_code == 2
    _ = homework("{fits} assign c Дроби --due '{due}'")
    expect homework("{fits} list c").count(due) == 2
  })
}

test "each row says what has happened, after a due time has passed" (events: [Event; 20])
    with scenarios {
  set_time_limit(300s)
  in_class(() => {
    var expected = Model.new()
    opening: List<Event> = [:assign(:sums, none, :soon), :assign(:essay, :ann, :soon)]
    for event in opening + copy events[..6] + [:go_away] + copy events[6..] {
      expected.play(event)
      expected.expect_true_list()
      expected.expect_notes()
    }
  })
}
