// A page that turns out to be another pupil's, and releasing the files that are held for one.
import server/scenarios { read_file, remove_file, run_command, wait, write_file }
import ./classroom {
  Returned, contents_of, homework, move, return_all, rows_in, set_mode, standing_of,
}
import ./fixtures {
  anns_comments, anns_copy, hand_in_and_mark, in_class, in_numbered_class, in_ukrainian_class,
  mark_anns_photo,
}
import ./stories/siblings { Turn }

// Ann and Bob share a phone, and his photo has gone into her folder.
test "a page that isn't the pupil's own isn't put back in their folder" with scenarios {
  in_class(() => {
    write_file("c/pupils/Ann/droby/0.jpg", "his")
    hand_in_and_mark()
    if each(true, false) {
      _ = homework("ignore c pupils/Ann/droby/0.jpg")
      remove_file("c/pupils/Ann/droby/0.jpg")
    } else {
      move("c/pupils/Ann/droby/0.jpg", "c/pupils/Bob/{each("droby", "IMG")}.jpg")
    }

    _ = homework("return c")
    expect contents_of("pupils/Ann/droby") == [
      "1 (attempt 1, comments).txt: Молодець",
      "1.jpg: one",
      "2 (attempt 1, marked).jpg: two, marked",
      "2.jpg: two",
    ]
  })
}

// Ann's marked photo was Bob's, and he moves it to his own folder.
fn bob_takes_his_photo() {
  mark_anns_photo()
  move("c/pupils/Ann/дз 5.jpg", "c/pupils/Bob/дз 5.jpg")
  output = homework("return c")
  expect contents_of("pupils") == ["Bob/дз 5.jpg: photo"]

  why = "is held, since pupils/Ann/дз 5.jpg is gone and Bob has handed it in"
  advice = "If it's Ann's work, use `homework release`. Otherwise delete this file"
    + ", and use `homework ignore` on that page"
  expect output == """
    collected marking/дз 5/Bob #1 - дз 5.jpg
    left alone: {anns_copy} {why}. {advice}
    left alone: {anns_comments} {why}. {advice}

    """
}

test "feedback on a page that has moved to another pupil is held until it's released"
    with scenarios {
  in_numbered_class(() => {
    bob_takes_his_photo()
    for (file, name) in [(anns_copy, "marked).jpg"), (anns_comments, "comments).txt")] {
      _ = homework("release c '{file}'")
      sent = homework("return c").lines().filter(line => line.starts_with("returned")).join("\n")
      expect sent == "returned pupils/Ann/дз 5 (attempt 1, {name}"
    }

    write_file("c/{anns_copy}", "photo, 8")
    expect homework("return c") == "returned pupils/Ann/дз 5 (attempt 1, marked 2).jpg\n"
    expect contents_of("pupils/Bob") == ["дз 5.jpg: photo"]
  })
}

test "a page that has left its folder is ignored or placed by its old path" with scenarios {
  in_numbered_class(() => {
    bob_takes_his_photo()
    _ = homework("ignore c 'pupils/Ann/дз 5.jpg'")
    for file in [anns_copy, anns_comments] { remove_file("c/{file}") }
    expect homework("return c") == ""
    expect standing_of("Ann", "дз 5") == "missing" and standing_of("Bob", "дз 5") == "unmarked"

    expect homework("place c 'дз 6' 'pupils/Ann/дз 5.jpg'")
      == "collected marking/дз 6/Ann #1 - дз 5.jpg\n"
    expect contents_of("marking/дз 6") == ["Ann #1 - дз 5.jpg: photo"]
  })
}

test "an old path stands for the last file that had it" with scenarios {
  in_numbered_class(() => {
    bob_takes_his_photo()
    path = "c/pupils/Ann/дз 5.jpg"
    write_file(path, "her own")
    output = homework("return c")
    expect output.count("since an earlier pupils/Ann/") == 2 and not output.contains("ignore")

    set_mode(path, 0)
    expect run_command("ignore c '{path}'").stderr.contains("there's no pupil's work")
    remove_file(path)
    _ = homework("ignore c '{path}'")
    expect rows_in(homework("list c"))
      .has("дз 5: Ann being marked #1 marks not returned yet, has files held back")
  })
}

test "two pupils who hand in the same bytes, and keep them, get their own marks" with scenarios {
  in_numbered_class(() => {
    for pupil in ["Ann", "Bob"] { write_file("c/pupils/{pupil}/дз 5.jpg", "4") }
    _ = homework("collect c")
    for pupil in ["Ann", "Bob"] { write_file("c/marking/дз 5/{pupil} #1 - дз 5.jpg", pupil) }
    expect not homework("return c").contains("held")
    for pupil in ["Ann", "Bob"] {
      expect read_file("c/pupils/{pupil}/дз 5 (attempt 1, marked).jpg") == pupil
    }
  })
}

test "a sibling's page isn't sent under a name that's like the pupil's own page" with scenarios {
  in_ukrainian_class(() => {
    write_file("c/pupils/Олена/дроби.jpg", "hers")
    wait(1s)
    write_file("c/pupils/Олена/дроби.pdf", "his")
    _ = homework("collect c")
    if each(true, false) { _ = homework("ignore c pupils/Олена/дроби.pdf") }
    move("c/pupils/Олена/дроби.pdf", "c/pupils/Тарас/дроби.pdf")

    annotated = "marking/Дроби/Олена #1 - дроби-annotated.pdf"
    write_file("c/{annotated}", "his, 7")
    write_file("c/marking/Дроби/Олена #1 - дроби.jpg", "hers, 9")
    write_file("c/marking/Дроби/Олена #1 comments.txt", "Good")
    Returned { output, gained } = return_all()
    expect gained == [
      "Олена/дроби (attempt 1, comments).txt: Good",
      "Олена/дроби (attempt 1, marked).jpg: hers, 9",
    ]
    expect output.contains("{annotated} is held")
      and standing_of("Олена", "Дроби") == "being marked"

    remove_file("c/{annotated}")
    expect homework("return c") == "" and standing_of("Олена", "Дроби") == "returned"
  })
}

test "a new file waits to be released, just in an attempt with an ignored page" with scenarios {
  in_ukrainian_class(() => {
    for pupil in ["Олена", "Тарас"] {
      for page in [1, 2] {
        write_file("c/pupils/{pupil}/дроби {page}.jpg", "{pupil} {page}")
      }
    }

    _ = homework("collect c")
    _ = homework("ignore c 'pupils/Олена/дроби 2.jpg'")
    for pupil in ["Олена", "Тарас"] { write_file("c/marking/Дроби/{pupil} #1 notes.jpg", pupil) }
    hers = "marking/Дроби/Олена #1 notes.jpg"
    Returned { output, gained } = return_all()
    expect gained == ["Тарас/дроби 1 (attempt 1, notes).jpg: Тарас"]
    expect output.contains("{hers} is held")

    _ = homework("release c '{hers}'")
    expect return_all().gained == ["Олена/дроби 1 (attempt 1, notes).jpg: Олена"]
    expect homework("return c") == ""
  })
}

test "a release is for that file, and for the pages that were in doubt then" with scenarios {
  in_ukrainian_class(() => {
    for page in [1, 2, 3] { write_file("c/pupils/Олена/дроби {page}.jpg", "{page}") }
    _ = homework("collect c")
    _ = homework("ignore c 'pupils/Олена/дроби 2.jpg'")
    notes = "c/marking/Дроби/Олена #1 notes.jpg"
    write_file(notes, "first")
    _ = homework("release c '{notes}'")
    write_file(notes, "changed")
    expect return_all().gained == ["Олена/дроби 1 (attempt 1, notes).jpg: changed"]

    if each(true, false) {
      remove_file(notes)
    } else {
      _ = homework("ignore c 'pupils/Олена/дроби 3.jpg'")
    }

    _ = homework("list c")
    write_file(notes, "another")
    expect return_all().gained.is_empty()
  })
}

const third_copy = "c/marking/Дроби/Олена #1 - дроби 3.jpg"
const her_notes = "c/marking/Дроби/Олена #1 notes.jpg"

// Олена's second page is ignored, and her third has moved to Тарас. Of the teacher's four files,
// the third page's copy and the notes are released.
fn release_two_of_four() {
  for page in [1, 2, 3] {
    write_file("c/pupils/Олена/дроби {page}.jpg", "{page}")
    wait(1m)
  }

  _ = homework("collect c")
  _ = homework("ignore c 'pupils/Олена/дроби 2.jpg'")
  move("c/pupils/Олена/дроби 3.jpg", "c/pupils/Тарас/дроби 3.jpg")
  for name in ["- дроби 2.jpg", "- дроби 3.jpg", "notes.jpg", "voice.ogg"] {
    write_file("c/marking/Дроби/Олена #1 {name}", "marks in {name}")
  }

  _ = homework("release c '{third_copy}' '{her_notes}'")
}

// What `release_two_of_four` left, in a build that saved an attempt's `released` and `waivers`.
const ledger_with_waivers: [u8] = embed "ledger_with_waivers.json"

test "a moved page's release outlasts its file, and another file's doesn't" with scenarios {
  in_ukrainian_class(() => {
    release_two_of_four()
    if each(false, true) { write_file("c/.homework/ledger.json", ledger_with_waivers) }
    Returned { output, gained } = return_all()
    expect gained == [
      "Олена/дроби 1 (attempt 1, notes).jpg: marks in notes.jpg",
      "Олена/дроби 3 (attempt 1, marked).jpg: marks in - дроби 3.jpg",
    ]
    expect output.contains("#1 - дроби 2.jpg is held") and output.contains("#1 voice.ogg is held")

    for path in [third_copy, her_notes] { remove_file(path) }
    _ = homework("list c")
    write_file(third_copy, "new marks")
    write_file(her_notes, "new notes")
    next = return_all()
    expect next.gained == ["Олена/дроби 3 (attempt 1, marked 2).jpg: new marks"]
    expect next.output.contains("#1 notes.jpg is held")
  })
}

test "wherever a sibling's photos go, just the right marks are held" (turns: [Turn; 24])
    with scenarios {
  set_time_limit(300s)
  in_class(() => siblings.expect_right_holds(turns))
}
