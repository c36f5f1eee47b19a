// The notes that tell pupils their due times.
import sim
import server/scenarios {
  check_concurrent, power_loss, read_file, remove_file, run_command, wait, write_file,
}
import ./classroom {
  contents_of, homework, let_settle, make_hard_link, make_link, most_operations, move, paths_in,
  rows_in, set_mode, time_of,
}
import ./fixtures { in_ukrainian_class, set_as_past }

const kyiv = "TZ=EET-2EEST,M3.5.0/3,M10.5.0/4"
const set_again = "{kyiv} assign c Дроби"
const set_it = "{set_again} --due '2099-01-15 18:00'"
const put_off = "{set_again} --due 2099-01-16"
const first_note = "Дроби/due 2099-01-15 18.00 UTC+0200.txt"
const first_line = "Дроби is due 2099-01-15 18:00 UTC+0200\n"
const second_note = "Дроби/due 2099-01-16 23.59 UTC+0200.txt"

fn paths_of(pupil: Str) -> List<Text> { paths_in("pupils/{pupil}") }

test "each pupil with a due time gets a note of it, once, and it isn't work" with scenarios {
  in_ukrainian_class(() => {
    expect homework(set_it) == """
      made pupils/Олена/Дроби/
      made pupils/Тарас/Дроби/
      gave pupils/Олена/{first_note}
      gave pupils/Тарас/{first_note}

      """
    pupil = each("Олена", "Тарас")
    expect homework("collect c") == ""
    expect rows_in(homework("{kyiv} list c")).has("Дроби: {pupil} missing due 2099-01-15 18:00")

    given = time_of("c/pupils/{pupil}/{first_note}")
    wait(1m)
    expect homework(set_it) == "" and time_of("c/pupils/{pupil}/{first_note}") == given
    _ = homework("{kyiv} assign c Твір")
    expect contents_of("pupils/{pupil}") == ["{first_note}: {first_line}"]
  })
}

test "only assign makes a missing note again, and a newcomer gets none" with scenarios {
  in_ukrainian_class(() => {
    _ = homework(set_it)
    remove_file("c/pupils/Олена/{first_note}")
    write_file("c/pupils/Марко/.keep", "")
    for command in ["collect", "return", "list"] { _ = homework("{kyiv} {command} c") }
    expect contents_of("pupils") == ["Тарас/{first_note}: {first_line}"]

    expect homework(set_again) == "made pupils/Марко/Дроби/\ngave pupils/Олена/{first_note}\n"
    expect paths_of("Олена") == [first_note] and paths_of("Марко").is_empty()
  })
}

test "a note isn't work in anyone's folder or under any name" with scenarios {
  in_ukrainian_class(() => {
    _ = homework("{set_it} --to Олена")
    before = homework("list c")
    path = "pupils/{each("Олена", "Тарас")}/{each("дз 6.txt", "IMG.txt", "Дроби/copy.txt")}"
    write_file("c/{path}", first_line)
    refused = run_command("place c Твір '{path}' {each("", "--also")}")
    expect refused.exit_code == 1 and refused.stderr.contains("is a note of a due time")
    expect homework("collect c") == "" and homework("list c") == before
  })
}

test "a note that's been written in is work, and the next gets a free name" with scenarios {
  in_ukrainian_class(() => {
    _ = homework(set_it)
    write_file("c/pupils/Олена/{first_note}", "{first_line}5/6")
    expect homework(set_again) == "gave pupils/Олена/Дроби/due 2099-01-15 18.00 UTC+0200 (2).txt\n"
    expect homework(set_again) == ""
    _ = homework("collect c")
    expect contents_of("marking")
      == ["Дроби/Олена #1 - due 2099-01-15 18.00 UTC+0200.txt: {first_line}5/6"]
  })
}

test "a page that happens to have a note's bytes makes nobody else's work count" with scenarios {
  in_ukrainian_class(() => {
    write_file("c/pupils/Олена/дз 5.txt", first_line)
    _ = homework("collect c")
    expect homework(set_it).count("gave") == 2 and homework("collect c") == ""
    expect rows_in(homework("{kyiv} list c Дроби"))
      == ["Дроби: Олена unmarked #1 unmarked", "Дроби: Тарас missing due 2099-01-15 18:00"]
  })
}

test "a due time counts even if its note can't be made, and the next run makes it" with scenarios {
  in_ukrainian_class(() => {
    write_file("c/pupils/Олена/Дроби/.keep", "")
    set_mode("c/pupils/Олена/Дроби", 0o555)
    outcome = run_command(set_it)
    expect outcome.exit_code == 1 and outcome.stdout.contains("failed: c/pupils/Олена/Дроби")
    expect contents_of("pupils") == ["Тарас/{first_note}: {first_line}"]
    expect homework("{kyiv} list c").count("due 2099-01-15 18:00") == 2

    set_mode("c/pupils/Олена/Дроби", 0o755)
    expect homework(set_again) == "gave pupils/Олена/{first_note}\n"
  })
}

test "an extension replaces just that pupil's note, with the offset of its own day" with scenarios {
  in_ukrainian_class(() => {
    _ = homework(set_it)
    (first, summer) = ("Тарас/{first_note}", "Тарас/Дроби/due 2099-07-01 23.59 UTC+0300.txt")
    expect homework("{set_again} --to Тарас --due 2099-07-01")
      == "removed pupils/{first}\ngave pupils/{summer}\n"
    expect contents_of("pupils")
      == ["Олена/{first_note}: {first_line}", "{summer}: Дроби is due 2099-07-01 23:59 UTC+0300\n"]

    expect homework(set_it) == "removed pupils/{summer}\ngave pupils/{first}\n"
    expect paths_of("Тарас") == [first_note]
  })
}

test "removing a due time removes its notes, and nothing else" with scenarios {
  in_ukrainian_class(() => {
    _ = homework("{set_it} sheet.txt")
    _ = homework("{kyiv} assign c Твір --due 2099-01-20")
    expect homework("{set_again} --due none")
      == "removed pupils/Олена/{first_note}\nremoved pupils/Тарас/{first_note}\n"
    expect paths_of(each("Олена", "Тарас"))
      == ["Дроби/sheet.txt", "Твір/due 2099-01-20 23.59 UTC+0200.txt"]
  })
}

test "an old note that a pupil has moved or copied stays, and isn't work" with scenarios {
  in_ukrainian_class(() => {
    _ = homework(set_it)
    move("c/pupils/Олена/{first_note}", "c/pupils/Олена/дз 6.txt")
    write_file("c/pupils/Тарас/Дроби/copy.txt", first_line)
    expect homework(put_off) == """
      removed pupils/Тарас/{first_note}
      gave pupils/Олена/{second_note}
      gave pupils/Тарас/{second_note}

      """
    expect paths_of("Олена") == [second_note, "дз 6.txt"]
    expect paths_of("Тарас") == ["Дроби/copy.txt", second_note]

    move("c/pupils/Тарас/Дроби/copy.txt", "c/pupils/Тарас/{first_note}")
    expect homework(set_again) == "" and homework("collect c") == ""
    expect homework("list c").count("missing") == 4
    expect run_command("place c Твір 'pupils/Олена/дз 6.txt'").exit_code == 1
  })
}

test "a time that's past gets a note too, which follows the machine's zone" with scenarios {
  in_ukrainian_class(() => {
    pupil = each("Олена", "Тарас")
    _ = homework("{kyiv} {set_as_past}")
    expect paths_of(pupil) == ["Дроби/due 2027-01-05 18.00 UTC+0200.txt"]
    expect homework("{kyiv} list c").count("overdue since 2027-01-05 18:00") == 2
    _ = homework("TZ=EST5EDT,M3.2.0,M11.1.0 assign c Дроби")
    expect paths_of(pupil) == ["Дроби/due 2027-01-05 11.00 UTC-0500.txt"]
  })
}

test "a due time changes for a pupil whose hand-in folder has become a file" with scenarios {
  in_ukrainian_class(() => {
    _ = homework(set_it)
    move("c/pupils/Тарас/Дроби", "bin/Дроби")
    write_file("c/pupils/Тарас/Дроби", "")
    outcome = run_command(put_off)
    expect outcome.exit_code == 1 and outcome.stdout.contains("failed: c/pupils/Тарас/Дроби")
    expect paths_of("Олена") == [second_note]
    expect homework("{kyiv} list c").count("due 2099-01-16 23:59") == 2

    remove_file("c/pupils/Тарас/Дроби")
    expect homework(set_again) == "made pupils/Тарас/Дроби/\ngave pupils/Тарас/{second_note}\n"
  })
}

test "a note that can't be removed gets no second beside it, until a run can" with scenarios {
  in_ukrainian_class(() => {
    _ = homework(set_it)
    (locked, mode) = each(("Дроби", 0o555), (first_note, 0))
    set_mode("c/pupils/Олена/{locked}", mode)
    outcome = run_command(put_off)
    expect outcome.exit_code == 1 and outcome.stdout.contains("failed: c/pupils/Олена/Дроби")
    expect paths_of("Олена") == [first_note] and paths_of("Тарас") == [second_note]

    set_mode("c/pupils/Олена/{locked}", 0o755)
    expect homework(set_again)
      == "removed pupils/Олена/{first_note}\ngave pupils/Олена/{second_note}\n"
  })
}

test "an old note with a second hard link is only reported as removed" with scenarios {
  in_ukrainian_class(() => {
    _ = homework(set_it)
    make_hard_link("c/pupils/Олена/{first_note}", "link")
    expect homework(put_off) == """
      removed pupils/Олена/{first_note}
      removed pupils/Тарас/{first_note}
      gave pupils/Олена/{second_note}
      gave pupils/Тарас/{second_note}

      """
    expect paths_of("Олена") == [second_note] and paths_of("Тарас") == [second_note]
    expect read_file("link") == first_line
  })
}

test "assign calls a linked file left alone just if it's still there" with scenarios {
  in_ukrainian_class(() => {
    _ = homework(set_it)
    remove_file("c/pupils/Олена/{first_note}")
    paths: List<Text> = [
      first_note,
      "Дроби/due 2099-01-15 18.00 UTC+0200 (being removed).txt",
      "Дроби/copy.txt",
    ]
    var linked = List<Text>()
    for at, path in paths {
      text = each(none, some(first_line), some("her answers")) else continue
      write_file("c/pupils/Олена/{path}", text)
      make_hard_link("c/pupils/Олена/{path}", "link {at}")
      linked.push(path)
    }

    output = run_command("{set_again} {each("", "--due 2099-01-16", "--due none")}").stdout
    for path in linked {
      expect output.contains("left alone: pupils/Олена/{path} ") == paths_of("Олена").has(path)
    }
  })
}

test "a link doesn't lead the removal to another pupil's note" with scenarios {
  in_ukrainian_class(() => {
    _ = homework(set_it)
    move("c/pupils/Тарас/Дроби", "bin/Дроби")
    make_link("../Олена/Дроби", "c/pupils/Тарас/Дроби")
    expect run_command("{put_off} --to Тарас").exit_code == 1
    expect paths_of("Олена") == [first_note]
  })
}

test "one pupil's note can't be given to the others as a worksheet" with scenarios {
  in_ukrainian_class(() => {
    _ = homework("{set_it} --to Олена")
    wait(1m)
    write_file("note.txt", first_line)
    expect run_command("{put_off} note.txt").exit_code == 1
    expect contents_of("pupils") == ["Олена/{first_note}: {first_line}"]
  })
}

test "a folder that's left out keeps its note, and the run fails if that's out of date"
    with scenarios {
  in_ukrainian_class(() => {
    _ = homework(set_it)
    write_file("c/pupils/Тарас/.homework of Марко", "")
    _ = homework(set_it)
    outcome = run_command("{set_again} --due {each("2099-01-16", "none")}")
    expect outcome.exit_code == 1 and outcome.stdout.contains("failed: pupils/Тарас")
    expect paths_of("Тарас") == [first_note] and not paths_of("Олена").has(first_note)

    _ = homework("confirm c Тарас")
    _ = homework(set_again)
    expect paths_of("Тарас") == paths_of("Олена")
  })
}

test "an unknown zone holds up the notes, but not the worksheets" with scenarios {
  in_ukrainian_class(() => {
    _ = homework(set_it)
    expect run_command("TZ=No/Where assign c Дроби sheet.txt").exit_code == 1
    expect paths_of("Олена") == [first_note, "Дроби/sheet.txt"]
    expect homework("TZ=No/Where assign c Дроби --due none").count("removed") == 2
  })
}

test "a pupil can write in their note at any point in a run, and lose nothing" with scenarios {
  set_time_limit(300s)
  in_ukrainian_class(() => {
    _ = homework(set_it)
    operation = each(1..=most_operations)
    (_, edits) = sim.pause_at_file_operation(
      operation,
      1m,
      () => run_command("{put_off} --to Олена"),
      _ => write_file("c/pupils/Олена/{first_note}", "her answers"),
    )

    if operation == most_operations { expect edits is none }
    if edits is none { return }
    _ = homework(set_again)
    expect paths_of("Олена") == [first_note, second_note]
    expect read_file("c/pupils/Олена/{first_note}") == "her answers"
  })
}

test "whatever fails, a new note has the list's time, and the next run leaves just one"
    with scenarios {
  set_time_limit(300s)
  in_ukrainian_class(() => {
    _ = homework("{set_it} --to Олена")
    let_settle()
    _ = simulate(() => run_command(put_off))
    expect homework("collect c") == ""
    rows = rows_in(homework("{kyiv} list c"))
    for pupil in ["Олена", "Тарас"] {
      if paths_of(pupil).has(second_note) {
        expect paths_of(pupil).size == 1 and rows.has("Дроби: {pupil} missing due 2099-01-16 23:59")
      }
    }

    (command, note) = each((put_off, second_note), (set_it, first_note))
    _ = homework(command)
    power_loss()
    expect paths_of("Олена") == [note] and paths_of("Тарас") == [note]
  })
}

test "changing a due time during another command acts as if one ran after the other"
    with scenarios {
  set_time_limit(300s)
  in_ukrainian_class(() => {
    _ = homework(set_it)
    let_settle()
    check_concurrent(put_off, each("collect c", "assign c Дроби --due none"), reads: ["list c"])
  })
}
