// Helpers for tests that run the real main on a simulated machine, whose class is in the folder c.
import file_details
import io
import system { FileTime }
import time
import server/scenarios { main_host, read_file, run_command, write_file }

// Sets up a class with two assignments, and two pupils who have handed in nothing.
pub fn open_class() {
  expect run_command("init c").exit_code == 0
  write_file("c/assignments.txt", "Дроби = fractions\nEssay\n")
  for pupil in ["Ann", "Bob"] { write_file("c/pupils/{pupil}/.keep", "") }
}

// Runs a command that has to succeed, and returns what it printed.
pub fn homework(arguments: Str) -> Text {
  outcome = run_command(arguments)
  expect outcome.stderr == "" and outcome.exit_code == 0
  outcome.stdout
}

// Returns each file below a folder that's neither hidden nor empty, as "path: contents", sorted.
pub fn files_in(folder: Str) -> List<Text> {
  paths = main_host().edit_disk(disk => disk.files.keys())
  var files = List<Text>()
  for path in paths {
    below = path.strip_prefix("c/{folder}/") else continue
    contents = read_file(path) else panic("{path} has no text")
    if not "/{below}".contains("/.") and contents != "" { files.push("{below}: {contents}") }
  }

  files.sorted()
}

// Returns the rows of a list with single spaces, each after its title, as in "Essay: Ann missing".
pub fn rows_in(list: Str) -> List<Text> {
  var rows = List<Text>(), title = ""
  for line in list.lines() {
    if line.starts_with("  ") {
      rows.push("{title}: {line.words().list().join(" ")}")
    } else {
      title = line
    }
  }

  rows
}

// Renames a file or a folder of the class, as `mv` does. It makes the new name's folder if need be.
pub fn move(from: Str, to: Str) {
  top: Path = "."
  (some(old_path), some(new_path)) = (top.inside(from), top.inside(to)) else panic("a bad path")
  folder = top.inside(to.cut_last('/').0) else panic("a bad folder")
  main_host().run_function(() => {
    io.make_folders(folder) catch e { panic("can't make the folder: {e}") }
    io.rename(old_path, new_path) catch e { panic("can't rename: {e}") }
  })
}

pub fn set_mode(file: Str, mode: Int) {
  top: Path = "."
  path = top.inside(file) else panic("a bad path")
  main_host().run_function(() => {
    file_details.chmod(path, mode) catch e { panic("can't chmod: {e}") }
  })
}

// Returns a pupil's standing in one assignment, such as "being marked".
pub fn standing_of(pupil: Str, title: Str) -> Text {
  list = homework("list c '{title}'")
  row = list.lines().filter_map(line => line.strip_prefix("  {pupil} ")).first() else "none"
  row.trim().cut_text("  ").0
}

pub fn is_folder(folder: Str) -> Bool { main_host().edit_disk(disk => disk.is_folder(folder)) }

// Returns a pupil's whole row for one assignment, such as "unmarked #1 unmarked".
pub fn row_of(pupil: Str, title: Str) -> Text {
  rows = rows_in(run_command("list c '{title}'").stdout)
  rows.filter_map(row => row.strip_prefix("{title}: {pupil} ")).first() else "none"
}

pub fn make_link(target: Path, at: Path) {
  main_host().run_function(() => {
    file_details.make_symlink(target, at) catch e { panic("can't link: {e}") }
  })
}

pub fn make_hard_link(file: Str, at: Str) {
  top: Path = "."
  (some(path), some(link)) = (top.inside(file), top.inside(at)) else panic("a bad path")
  main_host().run_function(() => {
    file_details.make_hard_link(path, link) catch e { panic("can't link: {e}") }
  })
}

// Writes a file that arrives now, but has a time in UTC from elsewhere, as "2027-01-05 18:00:00".
pub fn write_dated(file: Str, text: Str, date: Str) {
  write_file(file, text)
  set_time(file, time.parse("{date.replace(" ", "T")}Z") else panic("a bad time"))
}

pub fn set_time(file: Str, moment: Moment) {
  top: Path = "."
  path = top.inside(file) else panic("a bad path")
  main_host().run_function(() => {
    file_details.set_times(path, FileTime.of(moment), FileTime.of(moment)) catch e {
      panic("can't set the time: {e}")
    }
  })
}

pub fn time_of(file: Str) -> Moment {
  top: Path = "."
  path = top.inside(file) else panic("a bad path")
  main_host().run_function(() => {
    details = file_details.metadata(path, follow: false) catch e {
      panic("can't read the time: {e}")
    }

    (details else panic("no such file")).modified.moment()
  })
}
