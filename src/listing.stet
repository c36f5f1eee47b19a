// The teacher's list: a row for each pupil under each assignment.
import unicode
import zone { Zone }
import ./due_times
import ./intake { Intake }
import ./labels
import ./lateness
import ./ledger { Attempt, Ledger }
import ./marks
import ./names
import ./report { Report }
import ./standing { Facts, Stage, Standing }
import ./visit { Visit }
import ./survey { Seen }

data Row { standing: Standing, details: List<Text> }

pub fn add_rows(visit: Visit, only: Text?, edit report: Report) {
  sorted = intake.sort_out(visit.found, visit.listed, visit.book)
  for unplaced in sorted.unplaced { report.add(:to_place, unplaced.description()) }
  visit.report_strays(only, edit report)

  var titles = Set.of(visit.listed.map(assignment => assignment.title))
  var pupils = Set.of(visit.found.pupils.keys())
  for attempt in visit.book.attempts {
    titles.add(attempt.assignment)
    pupils.add(attempt.pupil)
  }

  here = if visit.book.has_due_times() { due_times.local_zone() } else { Zone.new_utc() }
  for title in titles {
    if only is some(wanted) and title != wanted { continue }
    var cells = List<List<Text>>()
    for pupil in pupils {
      row = row_for(visit, sorted, pupil, title)

      // A pupil who has left, or an assignment that's over, only shows while there's work to do.
      is_current = visit.is_listed(title) and visit.found.pupils.has(pupil)
      if is_current or row.standing is not (:missing | :to_place | :returned | :unknown) {
        shown = with_task(row, visit, sorted, pupil, title, here)
        cells.push(["  {pupil}", shown.standing.words, shown.details.join(", ")])
      }
    }

    if cells.is_empty() { continue }
    report.add(:row, title)
    for line in unicode.format_table(cells, []).lines() { report.add(:row, line.trim_end()) }
  }
}

// Adds what depends on how the assignment was set.
fn with_task(
  take row: Row,
  visit: Visit,
  sorted: Intake,
  pupil: Str,
  title: Str,
  here: Zone,
) -> Row {
  is_missing = row.standing is :missing
  if is_missing and visit.book.is_left_out(pupil, title) { row.standing = :not_set }
  remark = lateness.remark(visit.book, visit.found, sorted, pupil, title, is_missing, Clock.now())
  if remark is some(said) { row.details.push(said.words(here)) }
  row
}

// Whether a file under the attempt's label has bytes that were neither handed in nor sent back.
spec fn has_new_bytes(attempt: Attempt, files: [Seen]) -> Bool {
  any file in files {
    not file.is_empty
      and attempt.pages.all(page => page.digest != file.digest)
      and attempt.returned.all(sent => sent.digest != file.digest)
  }
}

fn row_for(visit: Visit, sorted: Intake, pupil: Str, title: Str) -> Row {
  // Work isn't missing if it's about to be collected, or was collected and still counts.
  claim if result.standing is :missing {
    sorted.arrivals.all(each => each.pupil != pupil or each.assignment != title)
      and sorted.unplaced.all(each => each.pupil != pupil or not each.could_be.has(title))
      and every attempt in visit.book.attempts {
        if attempt.pupil == pupil and attempt.assignment == title {
          attempt.pages.all(page => page.is_withdrawn)
        }
      }
  }

  // Work is only returned if something has gone back for it, and no attempt has new marks.
  claim if result.standing is :returned {
    any attempt in visit.book.attempts {
      attempt.pupil == pupil and attempt.assignment == title and not attempt.returned.is_empty()
    }
  }

  claim every attempt in visit.book.attempts {
    if result.standing is :returned and attempt.pupil == pupil and attempt.assignment == title {
      not has_new_bytes(attempt, marks.files_of(attempt, visit.found))
    }
  }

  // Neither is said on the strength of a folder that wasn't all read.
  claim if result.standing is :missing { not visit.found.incomplete.has(:pupil(pupil)) }
  claim if result.standing is :returned { not visit.found.incomplete.has(:marking(title)) }

  attempts = visit.book.attempts.filter(each => each.pupil == pupil and each.assignment == title)
  var stages = List<Stage>(), details = List<Text>(), last_arrival: Moment? = none, has_held = false
  for at, attempt in attempts {
    invariant if stages.is_empty() { attempts[..at].all(each => is_withdrawn(each)) }
    invariant if stages.has(:returned) { attempts.any(each => not each.returned.is_empty()) }
    invariant every each in attempts[..at] {
      if has_new_bytes(each, marks.files_of(each, visit.found)) {
        stages.has(:being_marked) or has_held
      }
    }

    held = held_files(visit, attempt)
    if not held.is_empty() { has_held = true }
    var stage = stage_of(attempt, marks.files_of(attempt, visit.found), held)
    if has_misplaced_marks(visit, attempt) { stage = :being_marked }
    if stage is not :being_marked and is_withdrawn(attempt) { continue }
    stages.push(stage)
    details.push("#{attempt.number} {stage.words}")
    last_arrival = attempt.pages.first()?.arrived
  }

  new_work = sorted.arrivals.last_where(each => each.pupil == pupil and each.assignment == title)
  if new_work is some(new) {
    stages.push(:uncollected)
    details.push("new work {Stage.uncollected.words}")
    last_arrival = new.file.arrived
  }

  has_crossed = last_arrival is some(arrived)
    and attempts.any(each => each.returned.any(feedback => feedback.sent >= arrived))

  has_unplaced = sorted.unplaced.any(each => each.pupil == pupil and each.could_be.has(title))
  has_nameless = sorted.unplaced.any(each => each.pupil == pupil and each.could_be.is_empty())
  if has_unplaced or (has_nameless and stages.is_empty()) { details.push("has files to place") }
  if has_held { details.push("has files held back") }

  apparent = standing.of(Facts { stages, has_unplaced, has_crossed, has_held })
  if (apparent is :missing and visit.found.incomplete.has(:pupil(pupil)))
      or (apparent is :returned and visit.found.incomplete.has(:marking(title))) {
    return Row { standing: :unknown, details: details + ["some files weren't read"] }
  }

  Row { standing: apparent, details }
}

fn is_withdrawn(attempt: Attempt) -> Bool { attempt.pages.all(page => page.is_withdrawn) }

// `files` are under the attempt's label. Those that are `held` don't make it marked, since they may
// be another attempt's.
fn stage_of(attempt: Attempt, files: [Seen], held: [Seen]) -> Stage {
  claim if has_new_bytes(attempt, files) and held.is_empty() { result is :being_marked }
  claim if result is :returned { not attempt.returned.is_empty() }

  for file in files {
    if marks.is_unsent(attempt, file) and not held.has(file) { return :being_marked }
  }

  if not attempt.returned.is_empty() { return :returned }
  if files.any(file => file.is_open) { :being_marked } else { :unmarked }
}

fn held_files(visit: Visit, attempt: Attempt) -> List<Seen> {
  visit.held.filter(held => visit.book.attempts[held.at] == attempt).map(held => held.file)
}

// Whether a file that's held or has no label, wherever it is, has marks that this attempt is owed.
fn has_misplaced_marks(visit: Visit, attempt: Attempt) -> Bool {
  for held in visit.held {
    is_named = labels.is_named_for(attempt, visit.book.attempts[held.at], held.file.path)
    if is_owed(visit.book, attempt, held.file, is_named) { return true }
  }

  label = labels.label_of(attempt)
  visit.strays.any(stray => {
    name = names.file_name(stray.file.path)
    is_named = name.starts_with(label) and labels.likeness(attempt, name) > 0
    is_owed(visit.book, attempt, stray.file, is_named)
  })
}

fn is_owed(book: Ledger, attempt: Attempt, file: Seen, is_named: Bool) -> Bool {
  was_seen = attempt.marked.any(marked => marked.digest == file.digest)
    or attempt.comments.has(file.digest)
    or book.suspects.any(each => each.digest == file.digest and each.homes.has(attempt.id()))
  was_sent = attempt.returned.any(sent => sent.digest == file.digest)
  (is_named or (was_seen and not was_sent)) and marks.is_unsent(attempt, file)
}
