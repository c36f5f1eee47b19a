// Sorts the files in the pupils' folders into new work, work that's been seen before, and files
// that the teacher has to place.
import ./assignments { Assignment, Clues }
import ./histories { History }
import ./ledger { Decision, Ledger, Tasks }
import ./names
import ./survey { Seen, Survey }
import ./whereabouts
import ./returned_names

pub data Arrival { pupil: Text, assignment: Text, file: Seen, is_placed: Bool = false }
pub data Unplaced { pupil: Text, file: Seen, could_be: List<Text> }

// The arrivals are in the order that each pupil made them.
pub data Intake { arrivals: List<Arrival> = [], unplaced: List<Unplaced> = [] }

type Verdict = nothing_new | collect(assignment: Text) | ask(could_be: List<Text>)

pub fn sort_out(found: Survey, listed: [Assignment], book: Ledger) -> Intake {
  // Work is only collected for the pupil whose folder has it, and if its name leaves no doubt.
  claim every arrival in result.arrivals {
    found.pupils.get(arrival.pupil) is some(files)
      and files.has(arrival.file)
      and match_path(arrival.file.path, listed, book.tasks_of(arrival.pupil)) is :sure(title)
      and title == arrival.assignment
  }

  // An untouched worksheet isn't even waiting to be collected, and nor is a note.
  claim every arrival in result.arrivals { not book.worksheets.has(arrival.file.digest) }
  claim every arrival in result.arrivals { not book.due_notes.has(arrival.file.digest) }

  var intake = Intake {}
  for pupil, files in found.pupils {
    tasks = book.tasks_of(pupil)
    var by_digest = histories.of_pupil(pupil, book)
    for file in files.sorted_by(each => each.modified) {
      // A sync program may make an empty file first, and fill it later.
      if file.is_empty { continue }
      if book.is_worksheet_or_note(file.digest) { continue }
      if book.decisions.has(Decision { pupil, path: file.path, digest: file.digest }) { continue }
      edit history = by_digest.get_or_insert(file.digest, History.new())
      match judge(file.path, history, listed, tasks) {
        :nothing_new => {}
        :ask(could_be) => intake.unplaced.push(Unplaced { pupil, file, could_be })
        :collect(assignment) => {
          history.add_arrival(assignment, file.path)
          intake.arrivals.push(Arrival { pupil, assignment, file })
        }
      }
    }

    // A page that's gone from the folder is still work that was handed in.
    for file in whereabouts.departed(book, pupil, files) {
      if files.any(each => each.digest == file.digest) { continue }
      if book.decisions.has(Decision { pupil, path: file.path, digest: file.digest }) { continue }
      if judge_collected(file.path, by_digest[file.digest], listed, tasks) is some(:ask(could_be)) {
        intake.unplaced.push(Unplaced { pupil, file, could_be })
      }
    }
  }

  intake
}

fn clues_in(path: Str, listed: [Assignment]) -> Clues {
  Clues.new(names.without_extension(path), listed)
}

// Returns the title of the hand-in folder that the path is in, and the rest of the path.
fn hand_in_folder(path: Str, listed: [Assignment], tasks: Tasks) -> (Str, Str)? {
  (top, some(rest)) = path.cut('/') else return none
  task = try tasks.get(top)
  if (task.is_set or task.gave_at(path)) and listed.any(each => each.title == top) {
    (top, rest)
  } else {
    none
  }
}

fn match_path(path: Str, listed: [Assignment], tasks: Tasks) -> assignments.Match {
  if hand_in_folder(path, listed, tasks) is some((title, rest)) {
    // The teacher chose a worksheet's name too.
    if tasks[title].gave_at(path) { return :sure(title) }
    (whole, folder) = (clues_in(path, listed), Clues.new(title, listed))
    return assignments.match_handed_in(listed, title, whole, folder, clues_in(rest, listed))
  }

  assignments.match_file(listed, clues_in(path, listed))
}

fn judge(path: Str, history: History, listed: [Assignment], tasks: Tasks) -> Verdict {
  claim if result is :collect(title) { match_path(path, listed, tasks) == :sure(title) }

  // Bytes that the pupil has never had before are either collected or listed.
  claim if history.is_empty() { result is not :nothing_new }

  if judge_collected(path, history, listed, tasks) is some(verdict) { return verdict }
  if is_from_teacher(path, history, listed, tasks) { return :nothing_new }

  matched = match_path(path, listed, tasks)
  titles = matched.titles()
  if history.accounts_for(titles) { return :nothing_new }
  if matched is :sure(title) and not history.needs_placing_in(title) { return :collect(title) }
  :ask(titles)
}

// Whether the file is only what came back to the pupil. A file with a returned name is work once
// the pupil has changed it, or has handed it in for something else. It stays work when it's placed.
fn is_from_teacher(path: Str, history: History, listed: [Assignment], tasks: Tasks) -> Bool {
  if history.is_only_marks() { return true }
  if not (returned_names.is_returned(path) and history.has_more_than_placing(path)) { return false }
  (title, _) = hand_in_folder(path, listed, tasks) else return true
  history.belongs_to(title) or history.may_have_come_back(path)
}

// A file stays where its name had it collected, even if it would fit an assignment that came later.
// If its list or range has that one, the teacher is asked until it counts for all that it could be.
// Returns none for any other file, or if its folder has become another assignment's hand-in folder.
fn judge_collected(path: Str, history: History, listed: [Assignment], tasks: Tasks) -> Verdict? {
  folder = hand_in_folder(path, listed, tasks)?.0
  home = try listed.first_where(each => {
    (folder is none or folder == each.title) and history.counts_by_name(each.title, path)
  })

  if not has_two_numbers(path) { return :nothing_new }

  clues = clues_in(path, listed)
  if listed.any(each => each.title != home.title and each.is_listed_with(home, clues))
      and match_path(path, listed, tasks) is :unsure(titles)
      and not history.accounts_for(titles) {
    return :ask(titles)
  }

  :nothing_new
}

// A list needs two numbers in one name, so most collected files needn't be matched on every run.
fn has_two_numbers(path: Str) -> Bool {
  path.split('/')
    .any(name => name.bytes.chunks_by(c => c.is_digit()).count(run => run[0].is_digit()) > 1)
}

pub fn Unplaced.description(self) -> Text {
  guess = if @could_be.is_empty() {
    "fits no assignment"
  } else {
    "could be {@could_be.join(" or ")}"
  }

  "pupils/{@pupil}/{@file.path} ({guess})"
}
