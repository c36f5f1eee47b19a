// Ann moves, copies, renames and writes in whatever is in her folder, including what came back. A
// text is hers if she wrote the end of it.
import server/scenarios { remove_file, wait, write_file }
import ../classroom { File, files_in, homework, rows_in }

pub table Folder | title: Str {
  sums           | "Дроби"
  essay          | "Essay"
}

// A `which` picks one of her files.
pub type Move =
  | carry(which: u8, to: Folder, is_renamed: Bool, is_copy: Bool)
  | write_in(which: u8)
  | delete(which: u8)
  | give_back

fn pick(which: u8) -> File? {
  files = files_in("pupils/Ann")
  if files.is_empty() { none } else { files[Int(which) % files.size] }
}

fn play(step: Move, number: Int) {
  match step {
    :carry(which, to, is_renamed, is_copy) => if pick(which) is some(File { path, text }) {
      if not is_copy { remove_file("c/pupils/Ann/{path}") }
      name = if is_renamed { "IMG_{number}.jpg" } else { "{path.cut('/').1 else path}" }
      write_file("c/pupils/Ann/{to.title}/{name}", text)
    }
    :write_in(which) => if pick(which) is some(File { path, text }) {
      write_file("c/pupils/Ann/{path}", "{text}, {number} by Ann")
    }
    :delete(which) => if pick(which) is some(file) { remove_file("c/pupils/Ann/{file.path}") }
    :give_back => {
      for File { path, text } in files_in("marking") {
        if text.ends_with("Ann") { write_file("c/marking/{path}", "{text}, marked for {path}") }
      }

      _ = homework("return c")
    }
  }

  wait(5s)
}

// Her work in a hand-in folder is never missing, and the teacher's is never collected.
pub fn expect_just_her_work_counts(steps: [Move]) {
  for folder in Folder.all { _ = homework("assign c {folder.title}") }
  write_file("c/pupils/Ann/Дроби/IMG.jpg", "by Ann")
  _ = homework("collect c")
  remove_file("c/pupils/Ann/Дроби/IMG.jpg")
  write_file("c/marking/Дроби/Ann #1 comments.txt", "Wrong folder")
  play(:give_back, 0)

  for number, step in steps {
    play(step, number)
    before = files_in("marking")
    _ = homework("collect c")
    expect files_in("marking").all(file => before.has(file) or file.text.ends_with("Ann"))

    rows = rows_in(homework("list c"))
    for File { path, text } in files_in("pupils/Ann") {
      if not text.ends_with("Ann") { continue }
      expect not rows.any(row => row.starts_with("{path.cut('/').0}: Ann missing"))
    }
  }
}
