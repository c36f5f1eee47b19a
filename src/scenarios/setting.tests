// Who `assign` sets homework for.
import server/scenarios { check_concurrent, run_command, write_file }
import ./classroom { homework, is_folder, let_settle, make_link, row_of, rows_in, set_mode }
import ./fixtures { decimals, expect_nothing_set, in_maths_class }

test "homework is set for everyone, or just for those who are named" with scenarios {
  in_maths_class(() => {
    expect homework("assign c дроби --to Олена --to c/pupils/Олена/")
      == "made pupils/Олена/Дроби/\n"
    expect rows_in(homework("list c")) == [
      "Дроби: Олена missing",
      "Дроби: Тарас not set",
      "{decimals}: Олена missing",
      "{decimals}: Тарас missing",
    ]

    expect homework("assign c Дроби") == "made pupils/Тарас/Дроби/\n"
    expect is_folder("c/pupils/Тарас/Дроби") and row_of("Тарас", "Дроби") == "missing"
  })
}

test "work is collected from a pupil that it wasn't set for" with scenarios {
  in_maths_class(() => {
    _ = homework("assign c Дроби --to Олена")
    write_file("c/pupils/Тарас/дз 5.jpg", "his")
    _ = homework("collect c")
    expect row_of("Тарас", "Дроби") == "unmarked #1 unmarked"
  })
}

test "nothing is set if the assignment or a pupil is unknown" with scenarios {
  in_maths_class(() => {
    expect_nothing_set(each("Вірш", "Дроби --to Олена --to Нікого", "Дроби --to .."), 1)
  })
}

test "a pupil who can't be served doesn't hold up the others" with scenarios {
  in_maths_class(() => {
    match each("link", "file", "unreadable", "unconfirmed") {
      "link" => make_link("../Олена", "c/pupils/Тарас/Дроби")
      "file" => write_file("c/pupils/Тарас/Дроби", "")
      "unreadable" => set_mode("c/pupils/Тарас", 0)
      else => write_file("c/pupils/Тарас/.homework of Марко", "")
    }

    outcome = run_command("assign c Дроби --to Тарас --to Олена")
    expect outcome.exit_code == 1 and outcome.stdout.starts_with("made pupils/Олена/Дроби/\n")
    expect outcome.stdout.lines().any(line => line.starts_with("failed") and line.contains("Тарас"))
    expect rows_in(run_command("list c Дроби").stdout) is ["Дроби: Олена missing"]
      | ["Дроби: Олена missing", "Дроби: Тарас not set"]
  })
}

test "setting homework during another command acts as if one ran after the other" with scenarios {
  set_time_limit(300s)
  in_maths_class(() => {
    let_settle()
    second = each("collect c", "assign c Дроби sheet.txt --to Тарас")
    check_concurrent("assign c Дроби sheet.txt", second, reads: ["list c"])
  })
}
