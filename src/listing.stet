// The teacher's list: a row for each pupil under each assignment.
import unicode
import ./intake { Intake }
import ./labels
import ./ledger { Attempt }
import ./marks
import ./names
import ./report { Report }
import ./standing { Facts, Stage, Standing }
import ./visit { Visit }
import ./survey { Seen }

data Row { standing: Standing, details: List<Text> }

pub fn add_rows(visit: Visit, only: Text?, edit report: Report) {
  sorted = intake.sort_out(visit.found, visit.listed, visit.book)
  for unplaced in sorted.unplaced { report.add(:to_place, unplaced.description()) }
  visit.report_strays(only, edit report)

  var titles = Set.of(visit.listed.map(assignment => assignment.title))
  var pupils = Set.of(visit.found.pupils.keys())
  for attempt in visit.book.attempts {
    titles.add(attempt.assignment)
    pupils.add(attempt.pupil)
  }

  for title in titles {
    if only is some(wanted) and title != wanted { continue }
    var cells = List<List<Text>>()
    for pupil in pupils {
      row = row_for(visit, sorted, pupil, title)

      // A pupil who has left, or an assignment that's over, only shows while there's work to do.
      is_current = visit.is_listed(title) and visit.found.pupils.has(pupil)
      if is_current or row.standing is not (:missing | :to_place | :returned) {
        cells.push(["  {pupil}", row.standing.words, row.details.join(", ")])
      }
    }

    if cells.is_empty() { continue }
    report.add(:row, title)
    for line in unicode.format_table(cells, []).lines() { report.add(:row, line.trim_end()) }
  }
}

fn row_for(visit: Visit, sorted: Intake, pupil: Str, title: Str) -> Row {
  attempts = visit.book.attempts.filter(each => each.pupil == pupil and each.assignment == title)
  var stages = List<Stage>(), details = List<Text>(), last_arrival: Moment? = none
  for attempt in attempts {
    stage = stage_of(visit, attempt)
    if stage is not :being_marked and is_withdrawn(attempt) { continue }
    stages.push(stage)
    details.push("#{attempt.number} {stage.words}")
    last_arrival = attempt.pages.first()?.arrived
  }

  new_work = sorted.arrivals.last_where(each => each.pupil == pupil and each.assignment == title)
  if new_work is some(new) {
    stages.push(:uncollected)
    details.push("new work {Stage.uncollected.words}")
    last_arrival = new.file.arrived
  }

  has_crossed = last_arrival is some(arrived)
    and attempts.any(each => each.returned.any(feedback => feedback.sent >= arrived))

  has_unplaced = sorted.unplaced.any(each => each.pupil == pupil and each.could_be.has(title))
  has_nameless = sorted.unplaced.any(each => each.pupil == pupil and each.could_be.is_empty())
  if has_unplaced or (has_nameless and stages.is_empty()) { details.push("has files to place") }
  if visit.held.any(held => attempts.has(visit.book.attempts[held.at])) {
    details.push("has files held back")
  }

  Row { standing: standing.of(Facts { stages, has_unplaced, has_crossed }), details }
}

fn is_withdrawn(attempt: Attempt) -> Bool { attempt.pages.all(page => page.is_withdrawn) }

fn stage_of(visit: Visit, attempt: Attempt) -> Stage {
  if has_misplaced_marks(visit, attempt) { return :being_marked }

  // Another attempt's file doesn't make this one marked. But the doubt may be mistaken, so it does
  // keep a finished attempt open.
  is_finished = not attempt.returned.is_empty() or is_withdrawn(attempt)
  files = marks.files_of(attempt, visit.found)
  if files.any(
    file => marks.is_unsent(attempt, file) and (is_finished or not is_held(visit, attempt, file))
  ) {
    return :being_marked
  }

  if not attempt.returned.is_empty() { return :returned }
  if files.any(file => file.is_open) { :being_marked } else { :unmarked }
}

fn is_held(visit: Visit, attempt: Attempt, file: Seen) -> Bool {
  visit.held.any(held => held.file == file and visit.book.attempts[held.at] == attempt)
}

// Whether a file that's held or has no label, wherever it is, has marks that this attempt is owed.
fn has_misplaced_marks(visit: Visit, attempt: Attempt) -> Bool {
  for held in visit.held {
    is_named = labels.is_named_for(attempt, visit.book.attempts[held.at], held.file.path)
    if is_owed(attempt, held.file, is_named) { return true }
  }

  label = labels.label_of(attempt)
  visit.strays.any(stray => {
    name = names.file_name(stray.file.path)
    is_owed(attempt, stray.file, name.starts_with(label) and labels.likeness(attempt, name) > 0)
  })
}

fn is_owed(attempt: Attempt, file: Seen, is_named: Bool) -> Bool {
  was_seen =
    attempt.marked.any(marked => marked.digest == file.digest) or attempt.comments.has(file.digest)
  (is_named or was_seen) and marks.is_unsent(attempt, file)
}
