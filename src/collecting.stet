// Takes new work into the marking folders. It keeps each original, then saves the ledger, and only
// then makes the teacher's copies. So whenever a run is cut short, the next one can finish its
// work.
import ./grouping
import ./intake { Arrival }
import ./labels
import ./ledger { Attempt, Page, TrackedFile }
import ./marks
import ./names
import ./report { Report }
import ./survey { Seen }
import ./visit { Visit }
import ./whereabouts

// Leaves for later any file that has changed in the last `settle`.
pub fn collect(edit visit: Visit, settle: Duration, edit report: Report) {
  sorted = intake.sort_out(visit.found, visit.listed, visit.book)
  for unplaced in sorted.unplaced { report.add(:to_place, unplaced.description()) }
  for arrival in sorted.arrivals {
    if arrival.file.is_settled(settle) {
      take_in(edit visit, arrival, edit report)
    } else {
      report.add(:waiting, "pupils/{arrival.pupil}/{arrival.file.path} is still arriving")
    }
  }

  if sorted.arrivals.any(arrival => arrival.file.is_settled(settle)) { visit.save() }
  make_copies(edit visit, edit report)
}

// Keeps the original and adds it to an attempt. The caller has to save the ledger.
pub fn take_in(edit visit: Visit, arrival: Arrival, edit report: Report) {
  proved require not arrival.file.is_open
  proved require not visit.book.is_worksheet_or_note(arrival.file.digest)

  Arrival { pupil, assignment, file, is_placed } = arrival
  {
    if not visit.book.knows(pupil) { visit.class.tag_folder(pupil) }
    visit.class.keep_original(pupil, file.path, file.digest)
  } catch e {
    return report.add_failure(e)
  }

  paths = whereabouts.collected_as(visit.book, pupil, file, visit.found.pupil_files(pupil))
  page = Page {
    path: file.path,
    digest: file.digest,
    modified: file.modified,
    arrived: file.arrived,
    placed_as: if is_placed { file.path } else { none },
    moved_from: paths.filter(path => path != file.path),
  }

  folder = visit.found.marking_files(assignment)
  is_all_read = not visit.found.incomplete.has(:marking(assignment))
  grouping.add(edit visit.book, pupil, assignment, page, folder, is_all_read)
}

pub fn make_copies(edit visit: Visit, edit report: Report) {
  var has_news = false
  for at in 0..visit.book.attempts.size {
    attempt = visit.book.attempts[at]
    folder = visit.found.marking_files(attempt.assignment)
    files = marks.files_labeled(labels.label_of(attempt), folder)

    // The teacher may clear away old attempts, but work that's waiting for marks mustn't get lost.
    is_awaited = visit.is_listed(attempt.assignment)
      and not marks.is_started(attempt, files)
      and visit.book.newest(attempt.pupil, attempt.assignment) == at
    wanted = attempt.pages.filter(page => {
      is_due = not page.is_copied or (is_awaited and not page.is_withdrawn)
      is_due and not has_copy(attempt, page, files)
    })

    made = {
      copy_pages(visit, attempt, wanted, edit report)
      newly_made(visit, attempt, wanted, files)
    } catch e {
      report.add_failure(e)
      continue
    }

    if not made.is_empty() {
      visit.book.set_tracked(at, attempt.tracked + made)
      has_news = true
    }

    if attempt.pages.any(page => not page.is_copied) {
      visit.book.record_copied(at)
      has_news = true
    }
  }

  if has_news { visit.save() }
}

fn has_copy(attempt: Attempt, page: Page, files: [Seen]) -> Bool {
  name = labels.copy_name(attempt, page)
  files.any(file => file.digest == page.digest or names.file_name(file.path) == name)
}

fn copy_pages(visit: Visit, attempt: Attempt, pages: [Page], edit report: Report) {
  // A copy that's there before the ledger says so was left by a run that may not have synced it.
  if attempt.pages.any(page => not page.is_copied and not pages.has(page)) {
    visit.class.sync_marking(attempt.assignment)
  }

  if pages.is_empty() { return }
  visit.class.add_blank_for_marking(attempt.assignment, labels.comments_name(attempt))
  for page in pages {
    name = labels.copy_name(attempt, page)
    visit.class.copy_for_marking(page.digest, attempt.assignment, name)
    report.add(:done, "collected marking/{attempt.assignment}/{name}")
  }
}

// Identifies the files that were just made, since the teacher may move one before the next run.
// `earlier` has the attempt's files that were there already.
fn newly_made(visit: Visit, attempt: Attempt, pages: [Page], earlier: [Seen]) -> List<TrackedFile> {
  if pages.is_empty() { return [] }
  var tracked = List<TrackedFile>()
  for name in pages.map(page => labels.copy_name(attempt, page)) + [labels.comments_name(attempt)] {
    identity = visit.class.identity_in_marking(attempt.assignment, name) else continue
    if earlier.any(file => file.identity == identity) { continue }
    tracked.push(TrackedFile { identity, answers: labels.page_answered(attempt, name)?.digest })
  }

  tracked
}
