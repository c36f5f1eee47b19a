// Sorts the files in the pupils' folders into new work, work that's been seen before, and files
// that the teacher has to place.
import ./assignments { Assignment, Clues }
import ./ledger { Decision, Digest, Ledger, Page, Tasks }
import ./names
import ./survey { Seen, Survey }
import ./whereabouts

pub data Arrival { pupil: Text, assignment: Text, file: Seen, is_placed: Bool = false }
pub data Unplaced { pupil: Text, file: Seen, could_be: List<Text> }

// The arrivals are in the order that each pupil made them.
pub data Intake { arrivals: List<Arrival> = [], unplaced: List<Unplaced> = [] }

type Content = work | marks | comment

// Where the same bytes have been before, in the same pupil's folder. Feedback has no path.
data Sighting {
  assignment: Text,
  content: Content = :work,
  path: Text = "",
  first_path: Text = "",  // where it would be put back, even if another file was placed for it
  is_withdrawn: Bool = false,
  is_placed: Bool = false,
}

type Verdict = nothing_new | collect(assignment: Text) | ask(could_be: List<Text>)

pub fn sort_out(found: Survey, listed: [Assignment], book: Ledger) -> Intake {
  // Work is only collected for the pupil whose folder has it, and if its name leaves no doubt.
  claim every arrival in result.arrivals {
    found.pupils.get(arrival.pupil) is some(files)
      and files.has(arrival.file)
      and match_path(arrival.file.path, listed, book.tasks_of(arrival.pupil)) is :sure(title)
      and title == arrival.assignment
  }

  // An untouched worksheet isn't even waiting to be collected, and nor is a note.
  claim every arrival in result.arrivals { not book.worksheets.has(arrival.file.digest) }
  claim every arrival in result.arrivals { not book.due_notes.has(arrival.file.digest) }

  var intake = Intake {}
  for pupil, files in found.pupils {
    tasks = book.tasks_of(pupil)
    var history = history_of(pupil, book)
    for file in files.sorted_by(each => each.modified) {
      // A sync program may make an empty file first, and fill it later.
      if file.is_empty { continue }
      if book.worksheets.has(file.digest) or book.due_notes.has(file.digest) { continue }
      if book.decisions.has(Decision { pupil, path: file.path, digest: file.digest }) { continue }
      edit earlier = history.get_or_insert(file.digest, [])
      match judge(file.path, earlier, listed, tasks) {
        :nothing_new => {}
        :ask(could_be) => intake.unplaced.push(Unplaced { pupil, file, could_be })
        :collect(assignment) => {
          earlier.push(Sighting { assignment, path: file.path })
          intake.arrivals.push(Arrival { pupil, assignment, file })
        }
      }
    }

    // A page that's gone from the folder is still work that was handed in.
    for file in whereabouts.departed(book, pupil, files) {
      if files.any(each => each.digest == file.digest) { continue }
      if book.decisions.has(Decision { pupil, path: file.path, digest: file.digest }) { continue }
      if judge_collected(file.path, history[file.digest], listed, tasks) is some(:ask(could_be)) {
        intake.unplaced.push(Unplaced { pupil, file, could_be })
      }
    }
  }

  intake
}

fn history_of(pupil: Str, book: Ledger) -> Map<Digest, List<Sighting>> {
  var history = Map<Digest, List<Sighting>>()
  for attempt in book.attempts {
    if attempt.pupil != pupil { continue }
    for page in attempt.pages {
      history.get_or_insert(page.digest, []).push(Sighting {
        assignment: attempt.assignment,
        path: page.source(),
        first_path: page.path,
        is_withdrawn: page.is_withdrawn,
        is_placed: page.is_placed(),
      })
    }

    for digest in attempt.announced {
      content: Content = if attempt.marked.any(it => it.digest == digest) {
        :marks
      } else {
        :comment
      }

      history.get_or_insert(digest, []).push(Sighting { assignment: attempt.assignment, content })
    }
  }

  history
}

fn clues_in(path: Str, listed: [Assignment]) -> Clues {
  Clues.new(names.without_extension(path), listed)
}

// Returns the title of the hand-in folder that the path is in, and the rest of the path.
fn hand_in_folder(path: Str, listed: [Assignment], tasks: Tasks) -> (Str, Str)? {
  (top, some(rest)) = path.cut('/') else return none
  task = try tasks.get(top)
  if (task.is_set or task.gave_at(path)) and listed.any(each => each.title == top) {
    (top, rest)
  } else {
    none
  }
}

fn match_path(path: Str, listed: [Assignment], tasks: Tasks) -> assignments.Match {
  if hand_in_folder(path, listed, tasks) is some((title, rest)) {
    // The teacher chose a worksheet's name too.
    if tasks[title].gave_at(path) { return :sure(title) }
    (whole, folder) = (clues_in(path, listed), Clues.new(title, listed))
    return assignments.match_handed_in(listed, title, whole, folder, clues_in(rest, listed))
  }

  assignments.match_file(listed, clues_in(path, listed))
}

fn judge(path: Str, earlier: [Sighting], listed: [Assignment], tasks: Tasks) -> Verdict {
  claim if result is :collect(title) { match_path(path, listed, tasks) == :sure(title) }

  // Bytes that the pupil has never had before are either collected or listed.
  claim if earlier.is_empty() { result is not :nothing_new }

  if judge_collected(path, earlier, listed, tasks) is some(verdict) { return verdict }

  // A returned file only becomes work once the pupil has changed it, or has handed it in for
  // something else. It stays work when it's placed.
  counted = earlier.filter(was => not was.is_withdrawn)
  if names.is_returned(path) and earlier.any(was => not was.is_placed or was.path != path) {
    (folder, _) = hand_in_folder(path, listed, tasks) else return :nothing_new
    if has_it(folder, counted) or earlier.any(was => is_as_given(path, was)) { return :nothing_new }
  }

  is_teachers = not earlier.is_empty() and earlier.all(was => was.content is not :work)
  if is_teachers and earlier.any(was => was.content is :marks) { return :nothing_new }

  match match_path(path, listed, tasks) {
    :sure(title) if has_it(title, counted) => :nothing_new

    // A renamed comment can't be told from an answer of the pupil's own, if both just say "12".
    :sure(title) if is_teachers => :ask([title])

    // The teacher took these bytes off this assignment, or off all, but under another name.
    :sure(title) if has_it(title, earlier) => :ask([title])
    :sure(title) if counted.is_empty() and not earlier.is_empty() => :ask([title])
    :sure(title) => :collect(title)
    :unsure(titles) => {
      is_known = not earlier.is_empty() and titles.all(title => has_it(title, counted))
      if is_known { :nothing_new } else { :ask(titles) }
    }
  }
}

// Whether a file with a returned file's name is only what the pupil was given. A page may have been
// put back in any folder, since it goes where it was found.
fn is_as_given(path: Str, was: Sighting) -> Bool {
  was.content is not :work or names.is_put_back(path, was.first_path)
}

// A file stays where its name had it collected, even if it would fit an assignment that came later.
// If its list or range has that one, the teacher is asked until it counts for all that it could be.
// Returns none for any other file, or if its folder has become another assignment's hand-in folder.
fn judge_collected(path: Str, earlier: [Sighting], listed: [Assignment], tasks: Tasks) -> Verdict? {
  folder = hand_in_folder(path, listed, tasks)?.0
  home = try listed.first_where(each => {
    (folder is none or folder == each.title) and earlier.any(was => {
      was.assignment == each.title and was.path == path and not (was.is_withdrawn or was.is_placed)
    })
  })

  if not has_two_numbers(path) { return :nothing_new }

  counted = earlier.filter(was => not was.is_withdrawn)
  clues = clues_in(path, listed)
  if listed.any(each => each.title != home.title and each.is_listed_with(home, clues))
      and match_path(path, listed, tasks) is :unsure(titles)
      and not titles.all(title => has_it(title, counted)) {
    return :ask(titles)
  }

  :nothing_new
}

// A list needs two numbers in one name, so most collected files needn't be matched on every run.
fn has_two_numbers(path: Str) -> Bool {
  path.split('/')
    .any(name => name.bytes.chunks_by(c => c.is_digit()).count(run => run[0].is_digit()) > 1)
}

fn has_it(assignment: Str, earlier: [Sighting]) -> Bool {
  earlier.any(was => was.assignment == assignment)
}

pub fn Unplaced.description(self) -> Text {
  guess = if @could_be.is_empty() {
    "fits no assignment"
  } else {
    "could be {@could_be.join(" or ")}"
  }

  "pupils/{@pupil}/{@file.path} ({guess})"
}
