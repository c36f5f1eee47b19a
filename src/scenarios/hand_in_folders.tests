// Which assignment a file in a hand-in folder is for.
import server/scenarios { write_file }
import ./classroom { homework }
import ./fixtures { decimals, in_maths_class }

test "a hand-in folder takes any file that doesn't name another assignment" with scenarios {
  in_maths_class(() => {
    write_file("{decimals}.txt", "blank")
    _ = homework("assign c Дроби")
    _ = homework("assign c '{decimals}' '{decimals}.txt'")
    hers = ["{decimals}.txt", "IMG_1.jpg", "фото/IMG_2.jpg", "дз 6.jpg"]
    for path in hers { write_file("c/pupils/Олена/{decimals}/{path}", path) }
    his = ["{decimals}/дз 5.jpg", "{decimals}/дроби.jpg", "Дроби/десяткові.jpg", "Дроби/дз 5-6.jpg"]
    for path in his { write_file("c/pupils/Тарас/{path}", path) }

    output = homework("collect c")
    expect output.count("collected") == 4 and output.count("marking/{decimals}/Олена #1 - ") == 4
    for path in his {
      expect output.contains("to place: pupils/Тарас/{path} (could be Дроби or {decimals})")
    }
  })
}

test "a folder is only a hand-in folder for a pupil that it was set for" with scenarios {
  in_maths_class(() => {
    _ = homework("assign c '{decimals}' --to Олена")
    for pupil in ["Олена", "Тарас"] { write_file("c/pupils/{pupil}/{decimals}/IMG.jpg", pupil) }
    to_place = "to place: pupils/Тарас/{decimals}/IMG.jpg (could be Дроби or {decimals})\n"
    expect homework("collect c") == "collected marking/{decimals}/Олена #1 - IMG.jpg\n{to_place}"
    expect homework("collect c") == to_place

    write_file("c/assignments.txt", "Вірш")
    write_file("c/pupils/Олена/{decimals}/IMG.jpg", "again")
    expect homework("collect c").count("(fits no assignment)") == 2
  })
}

test "a file that was collected before its folder was set is collected for that too"
    with scenarios {
  in_maths_class(() => {
    write_file("c/assignments.txt", "Дроби")
    write_file("c/pupils/Олена/{decimals}/IMG.jpg", "early")
    _ = homework("collect c")
    write_file("c/assignments.txt", "Дроби\n{decimals}")
    _ = homework("assign c '{decimals}'")
    expect homework("collect c") == "collected marking/{decimals}/Олена #1 - IMG.jpg\n"
    expect homework("collect c") == ""
  })
}

test "a collected file in a hand-in folder is listed for its own range, but not for the title's"
    with scenarios {
  in_maths_class(() => {
    write_file("c/assignments.txt", "дз 5-6\nдз 5")
    _ = homework("assign c 'дз 5-6'")
    for name in ["IMG", "дз 7-8"] { write_file("c/pupils/Олена/дз 5-6/{name}.jpg", name) }
    expect homework("collect c").count("collected marking/дз 5-6/") == 2
    write_file("c/assignments.txt", "дз 5-6\nдз 5\nдз 6\nдз 8")
    expect homework("collect c")
      == "to place: pupils/Олена/дз 5-6/дз 7-8.jpg (could be дз 5-6 or дз 8)\n"
  })
}
