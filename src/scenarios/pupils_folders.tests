// Pupils' folders that are renamed, replaced or moved.
import server/scenarios { remove_file, run_command, write_file }
import ./classroom {
  contents_of, files_in, homework, is_folder, move, paths_in, row_of, standing_of,
}
import ./fixtures { hand_in_and_mark, in_class, in_ukrainian_class }
import ./stories/renames { Change, Roll }

test "a folder that takes over a pupil's name gets nothing of theirs" with scenarios {
  in_class(() => {
    hand_in_and_mark()
    move("c/pupils/Ann", "c/pupils/Anna")
    move("c/pupils/Bob", "c/pupils/Ann")
    output = homework("return c")
    expect output.contains("pupils/Ann has been renamed")
      and output.contains("pupils/Anna has been")
    expect contents_of("pupils") == ["Anna/droby/1.jpg: one", "Anna/droby/2.jpg: two"]
  })
}

test "a new pupil can't be confirmed under the name that another's folder had" with scenarios {
  in_class(() => {
    hand_in_and_mark()
    move("c/pupils/Ann", "c/pupils/Ann K")
    write_file("c/pupils/Ann/.keep", "")
    _ = homework("confirm c 'Ann K'")
    outcome = run_command("confirm c Ann")
    _ = homework("return c")
    expect files_in("pupils/Ann").is_empty()
    expect outcome.exit_code == 1 and outcome.stderr.contains("pupils/Ann K/.homework of Ann")
  })
}

test "a pupil's folder that's dragged into another's isn't collected as theirs" with scenarios {
  in_class(() => {
    hand_in_and_mark()
    move("c/pupils/Ann", "c/pupils/Bob/Ann")
    output = homework("collect c")
    expect not paths_in("marking").any(path => path.contains("Bob"))
    expect output == "left alone: pupils/Bob/Ann seems to be another pupil's folder\n"

    move("c/pupils/Bob/Ann", "c/pupils/Ann")
    expect homework("return c").count("returned pupils/Ann/") == 2
  })
}

test "a replaced folder gets its feedback once the teacher confirms it" with scenarios {
  in_class(() => {
    hand_in_and_mark()
    remove_file("c/pupils/Ann/.homework of Ann")
    expect not homework("return c").contains("returned")
    expect run_command("confirm c Eve").exit_code == 1
    _ = homework("confirm c c/pupils/Ann/")
    expect homework("return c").count("returned") == 2
  })
}

test "feedback waits while its pupil's folder is out of the class" with scenarios {
  in_ukrainian_class(() => {
    write_file("c/pupils/Олена/дроби.jpg", "hers")
    _ = homework("collect c")
    write_file("c/marking/Дроби/Олена #1 - дроби.jpg", "hers, 7")
    move("c/pupils/Олена", "away/Олена")
    expect homework("return c")
      == "left alone: marking/Дроби/Олена #1 has no pupil's folder to go to\n"
    expect not is_folder("c/pupils/Олена")
    expect standing_of("Олена", "Дроби") == "being marked" and row_of("Олена", "Твір") == "none"

    move("away/Олена", "c/pupils/Олена")
    expect homework("return c") == "returned pupils/Олена/дроби (attempt 1, marked).jpg\n"
  })
}

test "however the folders are renamed and confirmed, no child gets another's work" (
  changes: [Change; 30],
) with scenarios {
  set_time_limit(300s)
  in_class(() => {
    for pupil in ["Ann", "Bob"] { move("c/pupils/{pupil}", "c/{pupil}") }
    var roll = Roll.new()
    opening: List<Change> = [:hand_in(:ann), :give_back, :mark]
    for change in opening + copy changes[..] { roll.play(change) }
  })
}
