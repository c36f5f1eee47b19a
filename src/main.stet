// homework COMMAND CLASS
//
// Gathers pupils' work into marking folders, and returns what the teacher has marked.
import cli
import file_changes
import io
import sockets
import tasks
import ./class { Class }
import ./collecting
import ./due_times
import ./folders
import ./listing
import ./names
import ./placing
import ./releasing
import ./report { Report }
import ./returning
import ./setting
import ./visit { Visit }
import ./watching
import ./worksheets
import ./due_notes

// Nothing that a person wrote is ever overwritten or removed. The program can only make folders,
// make files under names that are free, replace its own two records, and remove its own notes.
claim never uses files except [
  files.read,
  io.Folder.open_to_edit,
  io.Folder.open_or_create,
  io.Folder.lock,
  io.Folder.sync,
  io.Folder.make_folders,
  io.Folder.save_new,
  io.Folder.save,
  io.Folder.rename_new,
  io.Folder.remove,
  file_changes.save_many,
  file_changes.SaveBatch.stage,
]

claim before file_changes.SaveBatch.stage(_, _, _, options) { options.overwrite is :nothing }
claim before io.Folder.save(_, path) { path is ".homework/ledger.json" | ".homework/digests.json" }
claim never uses io.Folder.rename_new except [class.Class.remove_note]
claim never uses io.Folder.remove except [class.Class.remove_note]
claim never uses class.Class.remove_note except [due_notes.prepare]
claim never uses class.Class.give_note except [due_notes.give]

// A copy only reaches a pupil as one of their own pages, as feedback that's been cleared for them,
// or as a worksheet that's been checked.
claim never uses class.Class.give except [
  class.Class.give_original,
  class.Class.give_feedback,
  class.Class.give_worksheet,
]

claim never uses class.Class.give_original except [returning.find_or_restore]

// Collects homework from pupils' folders, and returns it once it's marked.
type Command =
  | init(class: cli.File)  // make a folder for a class
  // set homework, with a hand-in folder and any worksheets
  | assign(class: cli.File, assignment: Text, files: List<cli.File>, setting.Options)
  | collect(class: cli.File)                       // copy new work into the marking folders
  | give_back(class: cli.File, assignment: Text?)  // collect, and then return what's been marked
  | list(class: cli.File, assignment: Text?)       // show where each pupil stands
  // say which assignment some files are for
  | place(class: cli.File, assignment: Text, files: Files, placing.Options)
  | ignore(class: cli.File, files: Files)    // say that some files aren't homework
  | release(class: cli.File, files: Files)   // say that some held files have the right labels
  | watch(class: cli.File, watching.Delays)  // collect and return until it's stopped
  | confirm(class: cli.File, pupil: Text)    // say whose a renamed or replaced folder is

Command is cli.Cli { give_back as "return" }

type Files = List<Text> where it.size > 0

// How long a file has to be left alone before a command takes it for complete.
const settle = 3s

// If some files have only just changed, lets them settle and does the work once more.
fn visit_patiently<E>(
  folder: Path,
  edit report: Report,
  work: fn(edit Visit, edit Report) fails E,
) {
  for is_last in [false, true] {
    var visit = Visit.begin(folder, edit report)
    work(edit visit, edit report)
    if is_last or not report.has(:waiting) or tasks.sleep(settle) is not :woke { return }
    report.keep_only(:done)
  }
}

fn init(folder: Path) {
  class.create(folder)
  Console.print("List the assignments in assignments.txt, and give each pupil a folder in pupils/.")
}

fn assign(
  folder: Path,
  assignment: Str,
  files: [cli.File],
  options: setting.Options,
  edit report: Report,
) {
  due = due_times.change_from(options.due)
  var visit = Visit.begin(folder, edit report)
  title = visit.title_of(assignment)
  worksheets = worksheets.check_all(visit, folder, files)
  setting.assign(edit visit, title, worksheets, options.to, due, edit report)
}

fn collect(folder: Path, edit report: Report) {
  visit_patiently(folder, edit report, (edit visit, edit so_far) => {
    collecting.collect(edit visit, settle, edit so_far)
  })
}

fn give_back(folder: Path, assignment: Text?, edit report: Report) {
  visit_patiently(folder, edit report, (edit visit, edit so_far) => {
    only = visit.chosen(assignment)

    // Collecting comes first, so that the teacher has any newer attempt to look at.
    collecting.collect(edit visit, settle, edit so_far)
    returning.return_marked(edit visit, only, settle, edit so_far)
  })
}

fn list(folder: Path, assignment: Text?, edit report: Report) {
  visit = Visit.begin(folder, edit report)
  listing.add_rows(visit, visit.chosen(assignment), edit report)
}

fn place(
  folder: Path,
  assignment: Str,
  files: [Text],
  options: placing.Options,
  edit report: Report,
) {
  visit_patiently(folder, edit report, (edit visit, edit so_far) => {
    placing.place(edit visit, visit.title_of(assignment), files, options, settle, edit so_far)
  })
}

// A file may be named as the list shows it, or with the class's folder first, as a shell completes
// it.
fn below_class(folder: cli.File, files: [Text]) -> List<Text> {
  prefix = "{folder.text().trim_suffix("/")}/"
  files.map(file => "{(file.strip_prefix(prefix) else file).trim_suffix("/")}")
}

fn run(command: Command, edit report: Report) {
  match command {
    :init(folder) => init(folder.path())
    :assign(folder, assignment, files, options) => {
      assign(folder.path(), assignment, files, options, edit report)
    }
    :collect(folder) => collect(folder.path(), edit report)
    :give_back(folder, assignment) => give_back(folder.path(), assignment, edit report)
    :list(folder, assignment) => list(folder.path(), assignment, edit report)
    :place(folder, assignment, files, options) => {
      place(folder.path(), assignment, below_class(folder, files), options, edit report)
    }
    :ignore(folder, files) => {
      var visit = Visit.begin(folder.path(), edit report)
      placing.ignore(edit visit, below_class(folder, files), edit report)
    }
    :release(folder, files) => {
      var visit = Visit.begin(folder.path(), edit report)
      releasing.release(edit visit, below_class(folder, files), edit report)
    }
    :watch(folder, delays) => {
      _ = sockets.until_signal(
        [:int, :term, :hup],
        10s,
        () => watching.watch(folder.path(), delays),
      )
    }
    :confirm(folder, pupil) => {
      folders.confirm(Class.open(folder.path()), names.file_name(pupil.trim_suffix("/")))
    }
  }
}

fn main() -> u8 {
  command = cli.read<Command>("homework") catch e { return cli.report(e) }
  var report = Report.new()
  run(command, edit report) catch e {
    if e is due_times.BadTime(bad) { return cli.report(cli.invalid("homework", bad.message)) }
    report.print()
    return io.report(1, "homework: {e}")
  }

  report.print()
  if report.has(:failed) { 1 } else { 0 }
}
