// Collecting, placing and returning while the machine fails, another command runs or files change.
import sim
import server/scenarios { check_concurrent, power_loss, read_file, run_command, write_file }
import ./classroom { contents_of, homework, let_settle, most_operations, paths_in, texts_in }
import ./fixtures { hand_in_and_mark, in_class }

// Leaves work for every command: Ann has marks waiting and has redone a page, and Bob has a new
// essay and a photo to place. All of it has settled, and would survive a power cut.
fn busy_day() {
  hand_in_and_mark()
  write_file("c/pupils/Ann/droby/2.jpg", "two, redone")
  write_file("c/pupils/Bob/essay.txt", "his")
  write_file("c/pupils/Bob/IMG_1.jpg", "his photo")
  let_settle()
}

fn expect_busy_day_done() {
  expect contents_of("marking") == [
    "Essay/Bob #1 - essay.txt: his",
    "Дроби/Ann #1 - 1.jpg: one",
    "Дроби/Ann #1 - 2.jpg: two, marked",
    "Дроби/Ann #1 comments.txt: Молодець",
    "Дроби/Ann #2 - 2.jpg: two, redone",
  ]
  expect contents_of("pupils") == [
    "Ann/droby/1 (attempt 1, comments).txt: Молодець",
    "Ann/droby/1.jpg: one",
    "Ann/droby/2 (attempt 1, as handed in).jpg: two",
    "Ann/droby/2 (attempt 1, marked).jpg: two, marked",
    "Ann/droby/2.jpg: two, redone",
    "Bob/IMG_1.jpg: his photo",
    "Bob/essay.txt: his",
  ]
}

test "whatever fails, the next run finishes the work, and does none of it twice" with scenarios {
  set_time_limit(300s)
  in_class(() => {
    busy_day()
    _ = simulate(() => run_command("return c"))
    _ = homework("return c")
    power_loss()
    expect_busy_day_done()
    expect homework("return c") == "to place: pupils/Bob/IMG_1.jpg (fits no assignment)\n"
    expect homework("list c").contains("resubmitted  #1 returned, #2 unmarked")
  })
}

test "whatever fails, a file is placed once" with scenarios {
  set_time_limit(300s)
  in_class(() => {
    busy_day()
    _ = simulate(() => run_command("place c essay pupils/Bob/IMG_1.jpg"))
    _ = homework("place c essay pupils/Bob/IMG_1.jpg")
    power_loss()
    expect contents_of("marking/Essay") == ["Bob #1 - IMG_1.jpg: his photo"]
    expect not homework("list c").contains("to place")
  })
}

test "two commands at once act as if one ran after the other" with scenarios {
  set_time_limit(300s)
  in_class(() => {
    busy_day()
    second = each("return c", "place c essay pupils/Bob/IMG_1.jpg")
    check_concurrent("return c", second, reads: ["list c"])
  })
}

test "people can change their files at any point in a run, and lose nothing" with scenarios {
  set_time_limit(300s)
  in_class(() => {
    busy_day()
    operation = each(1..=most_operations)
    (_, edits) = sim.pause_at_file_operation(
      operation,
      1m,
      () => run_command("return c"),
      _ => {
        write_file("c/marking/Дроби/Ann #1 - 2.jpg", "two, marked again")
        write_file("c/pupils/Bob/essay.txt", "his, redone")
      },
    )

    if operation == most_operations { expect edits is none }
    if edits is none { return }
    _ = homework("return c")
    expect read_file("c/marking/Дроби/Ann #1 - 2.jpg") == "two, marked again"
    expect texts_in("pupils/Ann").count(text => text == "two, marked again") == 1
    expect texts_in("marking/Essay").count(text => text == "his, redone") == 1
    expect contents_of("pupils/Bob") == ["IMG_1.jpg: his photo", "essay.txt: his, redone"]
    expect not paths_in("marking").any(path => path.contains("#3"))
  })
}
