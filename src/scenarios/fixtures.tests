// The classes that scenarios start from, and the steps that several subjects share.
import server/scenarios { run_command, write_file }
import ../main { on_new_machine }
import ./classroom { files_in, homework, is_folder, standing_of }

fn in_class_of(pupils: [Str], assignments: Str, story: fn()) {
  on_new_machine(() => {
    _ = homework("init c")
    write_file("c/assignments.txt", assignments)
    for pupil in pupils { write_file("c/pupils/{pupil}/.keep", "") }
    story()
  })
}

pub fn in_class(story: fn()) {
  in_class_of(["Ann", "Bob"], "Дроби = fractions\nEssay\n", story)
}

pub fn in_numbered_class(story: fn()) { in_class_of(["Ann", "Bob"], "дз 5\nдз 6\n", story) }

pub const decimals = "Десяткові дроби"

// In this class and the next, the teacher has a worksheet to give out.
pub fn in_ukrainian_class(story: fn()) {
  in_class_of(["Олена", "Тарас"], "Дроби = дз 5\nТвір = дз 6\n", () => {
    write_file("sheet.txt", "blank")
    story()
  })
}

// A class in which one title has the other in it.
pub fn in_maths_class(story: fn()) {
  in_ukrainian_class(() => {
    write_file("c/assignments.txt", "Дроби = дз 5\n{decimals} = дз 6\n")
    story()
  })
}

// Ann hands in two pages, and the teacher marks the second and writes a comment.
pub fn hand_in_and_mark() {
  write_file("c/pupils/Ann/droby/1.jpg", "one")
  write_file("c/pupils/Ann/droby/2.jpg", "two")
  _ = homework("collect c")
  write_file("c/marking/Дроби/Ann #1 - 2.jpg", "two, marked")
  write_file("c/marking/Дроби/Ann #1 comments.txt", "Молодець")
}

pub const anns_copy = "marking/дз 5/Ann #1 - дз 5.jpg"
pub const anns_comments = "marking/дз 5/Ann #1 comments.txt"

// Ann has one photo, which the teacher marks and comments on.
pub fn mark_anns_photo() {
  write_file("c/pupils/Ann/дз 5.jpg", "photo")
  _ = homework("collect c")
  write_file("c/{anns_copy}", "photo, 7")
  write_file("c/{anns_comments}", "See me")
}

pub const double_page = "'pupils/Ann/дз 5-6.jpg'"

pub fn place_in_both() {
  write_file("c/pupils/Ann/дз 5-6.jpg", "both")
  _ = homework("place c 'дз 5' {double_page}")
  _ = homework("place c 'дз 6' {double_page} --also")
}

pub fn standings_of(pupil: Str) -> Text {
  "{standing_of(pupil, "дз 5")}, {standing_of(pupil, "дз 6")}"
}

pub fn expect_nothing_set(arguments: Str, exit_code: Int) {
  before = files_in("pupils")
  expect run_command("assign c {arguments}").exit_code == exit_code
  expect files_in("pupils") == before and not run_command("list c").stdout.contains("not set")
  for title in ["Дроби", decimals] {
    expect not ["Олена", "Тарас"].any(pupil => is_folder("c/pupils/{pupil}/{title}"))
  }
}

pub const her_comments = "c/marking/Дроби/Олена #1 comments.txt"
pub const his_comments = "c/marking/Дроби/Тарас #1 comments.txt"

// The simulated machine is in UTC, and starts on 1 March 2027.
pub const set_as_past = "assign c Дроби --due '2027-01-05 18:00'"
