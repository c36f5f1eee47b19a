// A page that the teacher has ignored, and the marks that are held for it.
import server/scenarios { read_file, remove_file, run_command, write_file }
import ./classroom { contents_of, homework, move, standing_of, texts_in }
import ./fixtures { anns_comments, anns_copy, in_numbered_class, mark_anns_photo }

const copy_of_b = "marking/дз 5/Ann #1 - дз 5 b.jpg"

// Ann has the pages a and b. The teacher marks both, writes a comment and ignores b.
fn mark_two_and_ignore_one() {
  for page in ["a", "b"] { write_file("c/pupils/Ann/дз 5 {page}.jpg", page) }
  _ = homework("collect c")
  for page in ["a", "b"] {
    write_file("c/marking/дз 5/Ann #1 - дз 5 {page}.jpg", "{page}, 7")
  }

  write_file("c/{anns_comments}", "See me")
  _ = homework("ignore c 'pupils/Ann/дз 5 b.jpg'")
}

test "marks on an ignored page are held, and the rest of its attempt goes back" with scenarios {
  in_numbered_class(() => {
    mark_two_and_ignore_one()
    why = "is held, since you've ignored pupils/Ann/дз 5 b.jpg"
    expect homework("return c") == """
      returned pupils/Ann/дз 5 a (attempt 1, marked).jpg
      returned pupils/Ann/дз 5 a (attempt 1, comments).txt
      left alone: {copy_of_b} {why}. Delete this file, or use `homework place` on that page

      """
    expect standing_of("Ann", "дз 5") == "being marked"

    remove_file("c/{copy_of_b}")
    expect homework("return c") == "" and read_file("c/{copy_of_b}") is none
    expect standing_of("Ann", "дз 5") == "returned"
  })
}

test "an ignored page stays held when its marked copy is renamed and changed" with scenarios {
  in_numbered_class(() => {
    mark_two_and_ignore_one()
    var path = "c/{copy_of_b}"
    for grade, name in [each("Ann #1 more.jpg", "Ann #1 - дз 5 a.jpg"), "done/Ann #1.jpg"] {
      move(path, "c/marking/дз 5/{name}")
      path = "c/marking/дз 5/{name}"
      _ = homework("return c")
      write_file(path, "b, {grade}")
      expect run_command("release c '{path}'").exit_code == 1
      _ = homework("return c")
    }

    expect not texts_in("pupils").any(text => text.starts_with("b, "))
  })
}

test "an ignored page that's renamed for another assignment has to be placed" with scenarios {
  in_numbered_class(() => {
    mark_two_and_ignore_one()
    move("c/pupils/Ann/дз 5 b.jpg", "c/pupils/Ann/дз 6.jpg")
    expect homework("collect c").starts_with("to place: pupils/Ann/дз 6.jpg (could be дз 6)")
  })
}

test "all feedback on an ignored attempt is held until its page is placed" with scenarios {
  in_numbered_class(() => {
    mark_anns_photo()
    for command in ["ignore c 'pupils/Ann/дз 5.jpg'", "return c"] {
      expect homework(command).count("is held, since you've ignored") == 2
    }

    for (file, change) in [(anns_copy, "photo, 8"), (anns_comments, "Good")] {
      expect run_command("release c '{file}'").exit_code == 1
      write_file("c/{file}", change)
      expect run_command("release c '{file}'").exit_code == 1
    }

    _ = homework("return c")
    expect contents_of("pupils") == ["Ann/дз 5.jpg: photo"]

    (number, title) = each((5, ""), (6, ", дз 5"))
    expect not homework("place c 'дз {number}' 'pupils/Ann/дз 5.jpg'").contains("held")
    for _ in 0..2 { _ = homework("return c") }
    expect contents_of("pupils") == [
      "Ann/дз 5 (attempt 1, comments{title}).txt: Good",
      "Ann/дз 5 (attempt 1, marked{title}).jpg: photo, 8",
      "Ann/дз 5.jpg: photo",
    ]
  })
}

test "a page that was placed again through a second copy is ignored with that copy" with scenarios {
  in_numbered_class(() => {
    mark_anns_photo()
    write_file("c/pupils/Ann/IMG.jpg", "photo")
    _ = homework("ignore c 'pupils/Ann/дз 5.jpg'")
    for command in ["place c 'дз 5' {each("", "--also")}", "ignore c"] {
      _ = homework("{command} pupils/Ann/IMG.jpg")
    }

    expect not homework("return c").contains("returned")
  })
}

test "marks on a page that's placed elsewhere go back, unless it's then ignored" with scenarios {
  in_numbered_class(() => {
    mark_anns_photo()
    path = each("c/pupils/Ann/дз 5.jpg", "c/pupils/Ann/moved.jpg")
    move("c/pupils/Ann/дз 5.jpg", path)
    _ = homework("place c 'дз 6' '{path}'")
    is_ignored = each(false, true)
    if is_ignored { _ = homework("ignore c '{path}'") }
    expect homework("return c").count("returned") == if is_ignored { 0 } else { 2 }
  })
}

test "a ledger that only says withdrawn still tells an ignored page from a placed one"
    with scenarios {
  in_numbered_class(() => {
    mark_anns_photo()
    (command, sent) = each(("ignore c", 0), ("place c 'дз 6'", 2))
    _ = homework("{command} 'pupils/Ann/дз 5.jpg'")
    saved = read_file("c/.homework/ledger.json") else panic("no ledger")
    expect saved.contains(`,"is_ignored":true`) == (sent == 0)
    write_file("c/.homework/ledger.json", saved.replace(`,"is_ignored":true`, ""))
    expect homework("return c").count("returned") == sent
  })
}
