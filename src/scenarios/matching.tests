// Which assignment a file is collected for, by its name and by assignments.txt.
import server/scenarios { remove_file, run_command, write_file }
import ./classroom { contents_of, homework, rows_in, standing_of }
import ./fixtures { double_page, in_class, in_ukrainian_class, standings_of }

test "assignments.txt may have a byte order mark, CR LF and comments" with scenarios {
  in_ukrainian_class(() => {
    write_file("c/assignments.txt", "\u{feff}Дроби = дз 5\r\n\r\n# Вірш\r\nТвір\r\n")
    write_file("c/pupils/Олена/дз 5.jpg", "hers")
    write_file("c/pupils/Тарас/твір.jpg", "his")
    _ = homework("collect c")
    expect contents_of("marking")
      == ["Дроби/Олена #1 - дз 5.jpg: hers", "Твір/Тарас #1 - твір.jpg: his"]

    outcome = run_command("list c Вірш")
    expect outcome.exit_code == 1 and outcome.stderr.contains(`assignments.txt doesn't have "Вірш"`)
  })
}

test "a date with a short year or none isn't an assignment's number" with scenarios {
  in_class(() => {
    write_file("c/assignments.txt", "дз 1\nдз 5\nдз 6")
    dates = ["05.01", "5.01", "05.01.27", "6.12"]
    numbers = ["5 06.01", "5.1", "5.6", "5.13"]
    for name in dates { write_file("c/pupils/Ann/дз {name}.jpg", name) }
    for name in numbers { write_file("c/pupils/Ann/дз {name}.jpg", name) }

    output = homework("collect c")
    for name in dates {
      expect output.contains("Ann/дз {name}.jpg (fits no assignment)")
    }

    for name in numbers {
      expect output.contains("collected marking/дз 5/Ann #1 - дз {name}.jpg")
    }
  })
}

test "a number that an assignment's name has isn't a date" with scenarios {
  in_class(() => {
    write_file("c/assignments.txt", "Вправа 12.10\nВправа 12.11")
    for name in ["12.10", "12.10-11"] { write_file("c/pupils/Ann/вправа {name}.jpg", name) }
    expect homework("collect c") == """
      collected marking/Вправа 12.10/Ann #1 - вправа 12.10.jpg
      to place: pupils/Ann/вправа 12.10-11.jpg (could be Вправа 12.10 or Вправа 12.11)

      """
  })
}

const exercises =
  "Вправа 2.3\nВправа 2.4\nВправа 2.5\nВправа 3.1\nдз 5\nдз 6\nТест 15.01\nТест 22.01"

test "a second dotted number or date makes a list, and a letter doesn't end one" with scenarios {
  in_class(() => {
    write_file("c/assignments.txt", exercises)
    lists = [
      ("вправа 2.3 2.4", "Вправа 2.3 or Вправа 2.4"),
      ("вправа_2.3_2.4", "Вправа 2.3 or Вправа 2.4"),
      ("вправа №2.3 №2.4", "Вправа 2.3 or Вправа 2.4"),
      ("вправа 2.4 2.3", "Вправа 2.3 or Вправа 2.4"),
      ("вправа 2.5 3.1", "Вправа 2.5 or Вправа 3.1"),
      ("дз 5б, 6", "дз 5 or дз 6"),
      ("тест 15.01.2027, 22.01.2027", "Тест 15.01 or Тест 22.01"),
    ]
    singles = [
      ("вправа 2.3 2", "Вправа 2.3"),
      ("вправа 2.3 15.01.2027", "Вправа 2.3"),
      ("дз 5б", "дз 5"),
      ("дз 5 (6)", "дз 5"),
      ("дз 5.6", "дз 5"),
      ("дз 5 стор 6", "дз 5"),
      ("дз 6-2", "дз 6"),
      ("тест 15.01.2027", "Тест 15.01"),
    ]
    for (name, _) in lists { write_file("c/pupils/Ann/{name}.jpg", name) }
    for (name, _) in singles { write_file("c/pupils/Bob/{name}.jpg", name) }

    output = homework("collect c")
    for (name, titles) in lists { expect output.contains("Ann/{name}.jpg (could be {titles})") }
    for (name, title) in singles {
      expect output.contains("marking/{title}/Bob #1 - {name}.jpg")
    }

    expect output.count("collected") == singles.size
    expect rows_in(homework("list c")).count(row => row.contains("Ann to place")) == 8
  })
}

test "a list needs its dots and its word, and a letter between spaces ends it" with scenarios {
  in_ukrainian_class(() => {
    write_file("c/assignments.txt", "Вправа 2.3\nВправа 2.4\nдз 5\nдз 6")
    _ = homework("assign c 'дз 5'")
    for name in ["вправа 2_3 2_4", "дз 5 б 6"] { write_file("c/pupils/Олена/{name}.jpg", name) }
    for name in ["5 і 6", "дз 5 і 6"] { write_file("c/pupils/Тарас/дз 5/{name}.jpg", name) }
    expect homework("collect c") == """
      collected marking/Вправа 2.3/Олена #1 - вправа 2_3 2_4.jpg
      collected marking/дз 5/Олена #1 - дз 5 б 6.jpg
      collected marking/дз 5/Тарас #1 - 5 і 6.jpg
      to place: pupils/Тарас/дз 5/дз 5 і 6.jpg (could be дз 5 or дз 6)

      """
  })
}

test "a list of dotted numbers that's already collected still counts, and is listed"
    with scenarios {
  in_class(() => {
    write_file("c/assignments.txt", "Вправа 2.3")
    write_file("c/pupils/Ann/вправа 2.3 2.4.jpg", "both")
    _ = homework("collect c")
    write_file("c/assignments.txt", exercises)
    expect standing_of("Ann", "Вправа 2.3") == "unmarked"
    expect standing_of("Ann", "Вправа 2.4") == "to place"
  })
}

test "a collected file is listed when an assignment in its range is added" with scenarios {
  in_class(() => {
    write_file("c/assignments.txt", "дз 5")
    for pupil in ["Ann", "Bob"] { write_file("c/pupils/{pupil}/дз 5-6.jpg", pupil) }
    _ = homework("collect c")
    if each(false, true) { remove_file("c/pupils/Ann/дз 5-6.jpg") }
    write_file("c/assignments.txt", "дз 5\nдз 6")
    for pupil in ["Ann", "Bob"] {
      expect homework("collect c").contains("pupils/{pupil}/дз 5-6.jpg (could be дз 5 or дз 6)")
      expect standings_of(pupil) == "unmarked, to place"
    }

    _ = homework("place c 'дз 6' {double_page} --also")
    _ = homework("place c 'дз 5' 'pupils/Bob/дз 5-6.jpg'")
    expect homework("list c") == """
      дз 5
        Ann  unmarked  #1 unmarked
        Bob  unmarked  #1 unmarked
      дз 6
        Ann  unmarked  #1 unmarked
        Bob  missing

      """
  })
}

test "a plain decision settles a file that was listed for later assignments" with scenarios {
  in_class(() => {
    write_file("c/assignments.txt", "дз 5")
    write_file("c/pupils/Ann/дз 5-7.jpg", "all three")
    _ = homework("collect c")
    write_file("c/assignments.txt", "дз 5\nдз 6\nдз 7")
    _ = homework("{each("place c 'дз 6'", "ignore c")} pupils/Ann")
    expect homework("collect c") == ""
  })
}

test "with --also, a file stays listed until it counts for all its later assignments"
    with scenarios {
  in_class(() => {
    (name, last) = each(("дз 5-7", "дз 7"), ("дз 5-6 дроби", "Дроби"))
    path = "pupils/Ann/{name}.jpg"
    write_file("c/assignments.txt", "дз 5")
    write_file("c/{path}", "all three")
    _ = homework("collect c")
    if each(false, true) { remove_file("c/{path}") }
    write_file("c/assignments.txt", "дз 5\nдз 6\n{last}")

    _ = homework("place c 'дз 6' '{path}' --also")
    expect homework("collect c") == "to place: {path} (could be дз 5 or дз 6 or {last})\n"
    expect standings_of("Ann") == "unmarked, unmarked" and standing_of("Ann", last) == "to place"

    _ = homework("place c '{last}' '{path}' --also")
    expect homework("collect c") == ""
    expect standings_of("Ann") == "unmarked, unmarked" and standing_of("Ann", last) == "unmarked"
  })
}
