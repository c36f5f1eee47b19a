// Two pupils with similar names hand in and delete their work, which is marked and returned.
import server/scenarios { read_file, remove_file, wait, write_file }
import ../classroom { File, files_in, homework, texts_in }

pub table Pupil | folder: Str {
  ann           | "Ann"
  ann_k         | "Ann K"
}

pub table FileName | path: Str             | assignment: Str? {
  essay            | "essay.txt"           | "Essay"
  page             | "essay/1.jpg"         | "Essay"
  sums             | "droby/1.jpg"         | "Дроби"
  both             | "essay fractions.jpg" | none
}

pub type Step =
  | hand_in(Pupil, FileName)
  | delete(Pupil, FileName)
  | mark(which: u8)
  | collect
  | give_back
  | go_away

pub type Story = List<Step> where it.size <= 16

// What a story has to leave in the marking folders, by each text's assignment, and what the teacher
// last wrote in each copy. A pupil's texts begin with their name and a bar, and no two are the
// same.
data Expected {
  handed_in: Map<Text, Text> = Map(),
  collected: Map<Text, Text> = Map(),
  marked: Map<Text, Text> = Map(),
}

// The pupils have lost nothing, and each new marked file is in a folder with the text that it
// marks.
fn expect_only_marks_added(before: [File], after: [File]) {
  expect before.all(file => after.has(file))
  for file in after {
    if before.has(file) { continue }
    (page, folder) = (file.text.cut('+').0, file.path.cut_last('/').0)
    expect after.any(other => other.text == page and other.path.cut_last('/').0 == folder)
  }
}

fn play(step: Step, number: Int, edit expected: Expected) {
  match step {
    :hand_in(pupil, name) => {
      path = "c/pupils/{pupil.folder}/{name.path}"
      write_file(path, "{pupil.folder}|{name.name} {number}")
      if name.assignment is some(title) { expected.handed_in[path] = title }
    }
    :delete(pupil, name) => remove_file("c/pupils/{pupil.folder}/{name.path}")
    :mark(which) => {
      copies = files_in("marking")
      if copies.is_empty() { return }
      File { path, text } = copies[Int(which) % copies.size]
      expected.marked[path] = "{text}+{number}"
      write_file("c/marking/{path}", "{text}+{number}")
    }
    :collect | :give_back => {
      for path, title in expected.handed_in {
        if read_file(path) is some(text) { expected.collected[text] = title }
      }

      before = files_in("pupils")
      _ = homework(if step is :collect { "collect c" } else { "return c" })
      expect_only_marks_added(before, files_in("pupils"))
    }
    :go_away => wait(2h)
  }
}

// Nobody loses anything that they wrote, or gets anything of another pupil's.
pub fn expect_nothing_lost(story: Story) {
  var expected = Expected {}
  opening: List<Step> = [:hand_in(:ann, :essay), :hand_in(:ann_k, :essay), :collect]
  for number, step in opening + story + [:give_back] { play(step, number, edit expected) }

  // Each piece of work has one copy, under its assignment. So no doubtful file has one.
  copies = files_in("marking")
  expect copies.size == expected.collected.size
  for text, title in expected.collected {
    expect copies.any(file => file.path.starts_with("{title}/") and file.text.cut('+').0 == text)
  }

  for pupil in Pupil.all {
    expect texts_in("pupils/{pupil.folder}").all(text => text.starts_with("{pupil.folder}|"))
  }

  // The marks are untouched, and the pupil has them once.
  given = files_in("pupils")
  for path, marks in expected.marked {
    expect read_file("c/marking/{path}") == marks
    expect given.count(file => file.text == marks) == 1
  }

  expect not homework("list c").contains("not returned")
}
