// The teacher's list: a row for each pupil under each assignment.
import unicode
import ./intake { Intake }
import ./labels
import ./ledger { Attempt }
import ./marks
import ./report { Report }
import ./standing { Facts, Stage, Standing }
import ./survey { Seen }
import ./visit { Visit }

data Row { standing: Standing, details: List<Text> }

pub fn add_rows(visit: Visit, only: Text?, edit report: Report) {
  sorted = intake.sort_out(visit.found, visit.listed, visit.book)
  for unplaced in sorted.unplaced { report.add(:to_place, unplaced.description()) }
  visit.report_strays(only, edit report)

  var titles = Set.of(visit.listed.map(assignment => assignment.title))
  var pupils = Set.of(visit.found.pupils.keys())
  for attempt in visit.book.attempts {
    titles.add(attempt.assignment)
    pupils.add(attempt.pupil)
  }

  for title in titles {
    if only is some(wanted) and title != wanted { continue }
    var cells = List<List<Text>>()
    for pupil in pupils {
      row = row_for(visit, sorted, pupil, title)

      // A pupil who has left, or an assignment that's over, only shows while there's work to do.
      is_current = visit.is_listed(title) and visit.found.pupils.has(pupil)
      if is_current or row.standing is not (:missing | :to_place | :returned) {
        cells.push(["  {pupil}", row.standing.words, row.details.join(", ")])
      }
    }

    if cells.is_empty() { continue }
    report.add(:row, title)
    for line in unicode.format_table(cells, []).lines() { report.add(:row, line.trim_end()) }
  }
}

fn row_for(visit: Visit, sorted: Intake, pupil: Str, title: Str) -> Row {
  attempts = visit.book.attempts.filter(each => each.pupil == pupil and each.assignment == title)
  var stages = List<Stage>(), details = List<Text>(), last_arrival: Moment? = none
  for attempt in attempts {
    stage = stage_of(attempt, visit.found.marking_files(title))
    if stage is not :being_marked and attempt.pages.all(page => page.is_withdrawn) { continue }
    stages.push(stage)
    details.push("#{attempt.number} {stage.words}")
    last_arrival = attempt.pages.first()?.arrived
  }

  new_work = sorted.arrivals.last_where(each => each.pupil == pupil and each.assignment == title)
  if new_work is some(new) {
    stages.push(:uncollected)
    details.push("new work {Stage.uncollected.words}")
    last_arrival = new.file.arrived
  }

  has_crossed = last_arrival is some(arrived)
    and attempts.any(each => each.returned.any(feedback => feedback.sent >= arrived))

  has_unplaced = sorted.unplaced.any(each => each.pupil == pupil and each.could_be.has(title))
  has_nameless = sorted.unplaced.any(each => each.pupil == pupil and each.could_be.is_empty())
  if has_unplaced or (has_nameless and stages.is_empty()) { details.push("has files to place") }
  Row { standing: standing.of(Facts { stages, has_unplaced, has_crossed }), details }
}

fn stage_of(attempt: Attempt, folder: [Seen]) -> Stage {
  files = marks.files_labeled(labels.label_of(attempt), folder)
  if files.any(file => marks.is_unsent(attempt, file)) { return :being_marked }
  if not attempt.returned.is_empty() { return :returned }
  if files.any(file => file.is_open) { :being_marked } else { :unmarked }
}
