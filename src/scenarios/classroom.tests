// Helpers for tests that run the real main on a simulated machine, whose class is in the folder c.
import file_details
import io
import system { FileTime }
import time
import server/scenarios { main_host, read_file, run_command, wait, write_file }

// Runs a command that has to succeed, and returns what it printed.
pub fn homework(arguments: Str) -> Text {
  outcome = run_command(arguments)
  expect outcome.stderr == "" and outcome.exit_code == 0
  outcome.stdout
}

pub data File { path: Text, text: Text }

// Returns the files below a folder of the class that are neither hidden nor empty, sorted by path.
pub fn files_in(folder: Str) -> List<File> {
  paths = main_host().edit_disk(disk => disk.files.keys())
  var files = List<File>()
  for path in paths.sorted() {
    below = path.strip_prefix("c/{folder}/") else continue
    text = read_file(path) else panic("{path} has no text")
    if not "/{below}".contains("/.") and text != "" { files.push(File { path: below, text }) }
  }

  files
}

pub fn paths_in(folder: Str) -> List<Text> { files_in(folder).map(file => file.path) }

pub fn texts_in(folder: Str) -> List<Text> { files_in(folder).map(file => file.text) }

// Writes each file as "path: text", to be compared with a list that's written out.
pub fn spelled_out(files: [File]) -> List<Text> { files.map(file => "{file.path}: {file.text}") }

pub fn contents_of(folder: Str) -> List<Text> { spelled_out(files_in(folder)) }

// Returns the pupils' files that weren't among those `before`.
pub fn gained_since(before: [File]) -> List<File> {
  files_in("pupils").filter(file => not before.has(file))
}

// What a `return` printed, and the files that the pupils gained.
pub data Returned { output: Text, gained: List<Text> }

pub fn return_all() -> Returned {
  before = files_in("pupils")
  output = homework("return c")
  Returned { output, gained: spelled_out(gained_since(before)) }
}

// A row of the list. Its `details` are all that follows its standing, and may be empty.
data Row { title: Text, pupil: Text, standing: Text, details: Text }

fn Row.summary(self) -> Text { "{"{@standing} {@details}".trim()}" }

fn parse_list(list: Str) -> List<Row> {
  var rows = List<Row>(), title = ""
  for line in list.lines() {
    if not line.starts_with("  ") {
      title = line
      continue
    }

    (pupil, some(rest)) = line.trim().cut_text("  ") else panic("a row has no standing")
    (standing, details) = rest.trim().cut_text("  ")
    rows.push(Row { title, pupil, standing, details: (details else "").trim() })
  }

  rows
}

// Returns the rows that `list` printed, as in "Essay: Ann unmarked #1 unmarked".
pub fn rows_in(list: Str) -> List<Text> {
  parse_list(list).map(row => "{row.title}: {row.pupil} {row.summary()}")
}

fn find_row(pupil: Str, title: Str) -> Row? {
  rows = parse_list(homework("list c '{title}'"))
  rows.first_where(row => row.title == title and row.pupil == pupil)
}

// Returns a pupil's whole row for one assignment, such as "unmarked #1 unmarked", or "none".
pub fn row_of(pupil: Str, title: Str) -> Text { find_row(pupil, title)?.summary() else "none" }

// Returns just its standing, such as "being marked".
pub fn standing_of(pupil: Str, title: Str) -> Text { find_row(pupil, title)?.standing else "none" }

fn path_of(file: Str) -> Path {
  top: Path = "."
  top.inside(file) else panic("{file} isn't a path")
}

// Renames a file or a folder of the class, as `mv` does. It makes the new name's folder if need be.
pub fn move(from: Str, to: Str) {
  (old_path, new_path, folder) = (path_of(from), path_of(to), path_of(to.cut_last('/').0))
  main_host().run_function(() => {
    io.make_folders(folder) catch e { panic("can't make the folder: {e}") }
    io.rename(old_path, new_path) catch e { panic("can't rename: {e}") }
  })
}

pub fn set_mode(file: Str, mode: Int) {
  path = path_of(file)
  main_host().run_function(() => {
    file_details.chmod(path, mode) catch e { panic("can't chmod: {e}") }
  })
}

pub fn is_folder(folder: Str) -> Bool { main_host().edit_disk(disk => disk.is_folder(folder)) }

pub fn make_link(target: Path, at: Path) {
  main_host().run_function(() => {
    file_details.make_symlink(target, at) catch e { panic("can't link: {e}") }
  })
}

pub fn make_hard_link(file: Str, at: Str) {
  (path, link) = (path_of(file), path_of(at))
  main_host().run_function(() => {
    file_details.make_hard_link(path, link) catch e { panic("can't link: {e}") }
  })
}

// Writes a file that arrives now, but has a time in UTC from elsewhere, as "2027-01-05 18:00:00".
pub fn write_dated(file: Str, text: Str, date: Str) {
  write_file(file, text)
  set_time(file, time.parse("{date.replace(" ", "T")}Z") else panic("a bad time"))
}

pub fn set_time(file: Str, moment: Moment) {
  path = path_of(file)
  main_host().run_function(() => {
    file_details.set_times(path, FileTime.of(moment), FileTime.of(moment)) catch e {
      panic("can't set the time: {e}")
    }
  })
}

pub fn time_of(file: Str) -> Moment {
  path = path_of(file)
  main_host().run_function(() => {
    details = file_details.metadata(path, follow: false) catch e {
      panic("can't read the time: {e}")
    }

    (details else panic("no such file")).modified.moment()
  })
}

// Waits until the class's files count as complete, and would survive a power cut.
pub fn let_settle() {
  main_host().run_function(() => io.sync_tree("c") catch e { panic("can't sync: {e}") })
  wait(5s)
}

// For a test that pauses a run at each of its file operations in turn. Each such test checks that
// its run makes fewer than this.
pub const most_operations = 400
