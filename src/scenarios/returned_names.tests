// What a returned file is called, and when it names its assignment.
import server/scenarios { remove_file, write_file }
import ./classroom { files_in, homework, move, return_all }
import ./fixtures {
  her_comments, in_class, in_numbered_class, in_ukrainian_class, mark_anns_photo, place_in_both,
  standings_of,
}
import ./stories/same_names { Act }

test "pages that the pupil calls an attempt keep their own names when they're returned"
    with scenarios {
  in_class(() => {
    for page in [1, 2] {
      write_file("c/pupils/Ann/essay (attempt 1) page {page}.jpg", "{page}")
    }

    _ = homework("collect c")
    write_file("c/marking/Essay/Ann #1 - essay (attempt 1) page 2.jpg", "2, marked")
    expect homework("return c")
      == "returned pupils/Ann/essay (attempt 1) page 2 (attempt 1, marked).jpg\n"
  })
}

test "feedback on a page that counts for two assignments names its own" with scenarios {
  in_numbered_class(() => {
    place_in_both()
    for number in [5, 6] {
      write_file("c/marking/дз {number}/Ann #1 - дз 5-6.jpg", "{number}")
    }

    expect homework("return c 'дз 6'")
      == "returned pupils/Ann/дз 5-6 (attempt 1, marked, дз 6).jpg\n"
    expect standings_of("Ann") == "being marked, returned"
    expect homework("return c") == "returned pupils/Ann/дз 5-6 (attempt 1, marked, дз 5).jpg\n"
    expect standings_of("Ann") == "returned, returned" and homework("return c") == ""

    write_file("c/marking/дз 5/Ann #1 - дз 5-6.jpg", "5, again")
    expect homework("return c") == "returned pupils/Ann/дз 5-6 (attempt 1, marked 2, дз 5).jpg\n"
    changed = "pupils/Ann/дз 5-6 (attempt 1, marked, дз 6).jpg"
    write_file("c/{changed}", "corrected")
    expect homework("return c") == "to place: {changed} (could be дз 5 or дз 6)\n"
  })
}

test "however a page came to count twice, its feedback can be told apart" with scenarios {
  in_numbered_class(() => {
    write_file("c/pupils/Ann/дз 5.jpg", "photo")
    if each(false, true) { _ = homework("collect c") }
    _ = homework("place c 'дз 6' 'pupils/Ann/дз 5.jpg' --also")
    _ = homework("collect c")
    fate = each("pupils/Ann/дз 5.jpg", "pupils/Ann/old.jpg", "bin/old.jpg")
    move("c/pupils/Ann/дз 5.jpg", "c/{fate}")

    is_same = each(false, true)
    for number in [5, 6] {
      for name in ["- дз 5.jpg", "comments.txt", "voice.ogg"] {
        text = "{name}|{if is_same { 0 } else { number }}"
        write_file("c/marking/дз {number}/Ann #1 {name}", text)
      }
    }

    expect homework("return c").count("put back") == if fate == "bin/old.jpg" { 1 } else { 0 }
    expect homework("return c") == ""
    given = files_in("pupils/Ann")
    for number in [5, 6] {
      for caption in ["marked", "comments", "voice"] {
        file = given.first_where(it => it.path.contains("(attempt 1, {caption}, дз {number})"))
        expect file is some(found) and found.text.ends_with("|{if is_same { 0 } else { number }}")
      }
    }
  })
}

test "feedback names its assignment after a new title, but not for a second copy of a file"
    with scenarios {
  in_numbered_class(() => {
    mark_anns_photo()
    (path, text, title) =
      each(("pupils/Ann/дз 6.jpg", "photo", ""), ("assignments.txt", "Дроби = дз 5", ", дз 5"))
    write_file("c/{path}", text)
    expect homework("return c").contains("returned pupils/Ann/дз 5 (attempt 1, marked{title}).jpg")
  })
}

test "two assignments' feedback is kept apart when their pages have had one name" with scenarios {
  in_ukrainian_class(() => {
    for title in ["Дроби", "Твір"] {
      write_file("c/pupils/Олена/image.jpg", title)
      _ = homework("place c {title} pupils/Олена/image.jpg")
      write_file("c/marking/{title}/Олена #1 - image.jpg", "{title}, marked")
      write_file("c/marking/{title}/Олена #1 comments.txt", "12")
    }

    write_file("c/pupils/Тарас/droby.jpg", "his")
    _ = homework("collect c")
    write_file("c/marking/Дроби/Тарас #1 - droby.jpg", "his, 2")
    _ = homework("place c Твір pupils/Тарас/droby.jpg")
    write_file("c/marking/Твір/Тарас #1 - droby.jpg", "his, 9")

    expect return_all().gained == [
      "Олена/image (attempt 1, as handed in, Дроби).jpg: Дроби",
      "Олена/image (attempt 1, comments, Дроби).txt: 12",
      "Олена/image (attempt 1, comments, Твір).txt: 12",
      "Олена/image (attempt 1, marked, Дроби).jpg: Дроби, marked",
      "Олена/image (attempt 1, marked, Твір).jpg: Твір, marked",
      "Тарас/droby (attempt 1, marked, Дроби).jpg: his, 2",
      "Тарас/droby (attempt 1, marked, Твір).jpg: his, 9",
    ]
    expect homework("return c") == ""
  })
}

test "what has gone back keeps its name when its page's name is used again" with scenarios {
  in_ukrainian_class(() => {
    title = each("Твір", "Твір (есе) про літо")
    write_file("c/assignments.txt", "Дроби\n{title}")
    write_file("c/pupils/Олена/image.jpg", "sums")
    _ = homework("place c Дроби pupils/Олена/image.jpg")
    write_file(her_comments, "12")
    expect return_all().gained == ["Олена/image (attempt 1, comments).txt: 12"]

    write_file("c/pupils/Олена/image.pdf", "essay")
    _ = homework("place c '{title}' pupils/Олена/image.pdf")
    remove_file("c/pupils/Олена/image.pdf")
    write_file("c/marking/{title}/Олена #1 comments.txt", "12")
    expect return_all().gained == [
      "Олена/image (attempt 1, as handed in, {title}).pdf: essay",
      "Олена/image (attempt 1, comments, {title}).txt: 12",
    ]
    expect homework("return c") == ""
  })
}

test "one file that was placed in both assignments is put back with no title" with scenarios {
  in_ukrainian_class(() => {
    write_file("c/pupils/Олена/дроби.jpg", "hers")
    _ = homework("collect c")
    _ = homework("place c Твір pupils/Олена/дроби.jpg {each("", "--also")}")
    remove_file("c/pupils/Олена/дроби.jpg")
    write_file("c/marking/Твір/Олена #1 comments.txt", "12")
    expect return_all().gained == [
      "Олена/дроби (attempt 1, as handed in).jpg: hers",
      "Олена/дроби (attempt 1, comments, Твір).txt: 12",
    ]
  })
}

test "feedback for two assignments never shares a file, or a run of numbers" (acts: [Act; 16])
    with scenarios {
  set_time_limit(300s)
  in_class(() => {
    ending: List<Act> = [:mark_and_return(:sums), :mark_and_return(:essay)]
    same_names.expect_feedback_apart(copy acts[..] + ending)
  })
}
