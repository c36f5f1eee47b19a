// Carries the teacher's files back to the pupils.
import ./class
import ./holds { Held }
import ./labels
import ./ledger { Attempt, Digest, Feedback, Ledger, Page }
import ./marks
import ./naming { Namer }
import ./owners { Owners }
import ./privacy { Cleared }
import ./report { Report }
import ./survey { Seen }
import ./visit { Visit }
import ./whereabouts
import ./returned_names { ReturnedName }

// The files to send for the attempt at this position in the ledger.
data Parcel { at: Int, files: List<Cleared> }

// The path of each of an attempt's pages that's in its pupil's folder.
type Present = Map<Digest, Text>

// Leaves an attempt for later if any of its feedback has changed in the last `settle`.
pub fn return_marked(edit visit: Visit, only: Text?, settle: Duration, edit report: Report) {
  known = Owners.new(visit.book, visit.found)
  var parcels = List<Parcel>(), has_new_holds = false
  for at in 0..visit.book.attempts.size {
    attempt = visit.book.attempts[at]
    if only is some(title) and attempt.assignment != title { continue }

    var files = List<Cleared>()
    for file in ready_to_send(visit, attempt, settle, edit report) {
      match privacy.clear(visit.book, visit.found, known, attempt, file) {
        :cleared(pass) => files.push(pass)
        :held(hold) => {
          if visit.hold(Held { at, file, hold }, edit report) { has_new_holds = true }
        }
      }
    }

    if not files.is_empty() { parcels.push(Parcel { at, files }) }
  }

  visit.report_strays(only, edit report)
  if parcels.is_empty() and not has_new_holds { return }

  // This is saved first, or a crash could leave feedback that would pass for the pupil's new work.
  for parcel in parcels {
    for pass in parcel.files { visit.book.announce(parcel.at, pass.file.digest) }
  }

  visit.save()
  for parcel in parcels {
    send(edit visit, parcel, edit report) catch e { report.add_failure(e) }
  }

  visit.save()
}

fn ready_to_send(
  visit: Visit,
  attempt: Attempt,
  settle: Duration,
  edit report: Report,
) -> List<Seen> {
  files = marks.files_of(attempt, visit.found)
  unsent = files.filter(file => marks.is_unsent(attempt, file))
  if unsent.is_empty() { return [] }

  folder = "marking/{attempt.assignment}"
  if not visit.found.pupils.has(attempt.pupil) {
    report.add(:left_alone, "{folder}/{labels.label_of(attempt)} has no pupil's folder to go to")
    return []
  }

  busy = files.first_where(file => file.is_open)
    else unsent.first_where(file => not file.is_settled(settle))
  if busy is some(file) {
    report.add(:waiting, "{folder}/{file.path} is still being edited")
    return []
  }

  unsent
}

fn send(edit visit: Visit, parcel: Parcel, edit report: Report) {
  attempt = visit.book.attempts[parcel.at]
  namer = Namer.new(visit.book, attempt, visit.found.pupil_files(attempt.pupil))
  present = restore_pages(edit visit, attempt, namer, edit report)
  files = marks.files_of(attempt, visit.found)
  for pass in parcel.files {
    // It may be a duplicate of the file before it.
    if not marks.is_unsent(visit.book.attempts[parcel.at], pass.file) { continue }

    answered = labels.page_answered(attempt, pass.file.path)
    page = answered else page_for_comments(visit.book, attempt, present)
    name =
      namer.for_feedback(visit.book, pass.file, answered is not none, path_to_follow(page, present))
    path = give_under_free_name(visit.book, attempt.pupil, name, path => {
      visit.class.give_feedback(pass, path)
    })

    report.add(:done, "returned pupils/{attempt.pupil}/{path}")
    record(edit visit.book, parcel.at, pass.file, answered?.digest, path, files)
  }
}

// Records that `file`, which is one of its attempt's `files`, has gone to this `path`.
fn record(edit book: Ledger, at: Int, file: Seen, answers: Digest?, path: Str, files: [Seen]) {
  replaces = marks.version_replaced(book.attempts[at], file, files)
  book.record_returned(at, Feedback {
    source: file.path,
    path,
    digest: file.digest,
    answers,
    sent: Clock.now(),
    replaces,
  })
}

// A comment goes beside the first page that still counts, or else one that isn't ignored.
fn page_for_comments(book: Ledger, attempt: Attempt, present: Present) -> Page {
  attempt.pages.first_where(page => present.has(page.digest) and not page.is_withdrawn)
    else attempt.pages.first_where(page => not book.is_ignored(attempt.pupil, page))
    else panic("nothing is cleared if every page is ignored")
}

// Returns the path that the page's feedback is named after. That's never a put-back name, whose
// title could have brackets of its own, which would hide the tag.
fn path_to_follow(page: Page, present: Present) -> Text {
  now = present.get(page.digest) else return page.path
  if returned_names.is_put_back(now, page.path) { page.path } else { now }
}

// Puts back those of the attempt's pages that are gone, unless they have to stay out.
fn restore_pages(
  edit visit: Visit,
  attempt: Attempt,
  namer: Namer,
  edit report: Report,
) -> Present {
  var present = Present()
  for page in attempt.pages {
    path = find_or_restore(visit, attempt, page, namer, edit report) else continue
    present[page.digest] = path

    // The page's other assignment may be returned in this run too, and mustn't put it back again.
    visit.found.add_pupil_file(attempt.pupil, whereabouts.as_file(page, path))
  }

  present
}

// Returns where the page is now in its pupil's folder, after putting it back if it's nowhere.
// Returns none if it has to stay out.
fn find_or_restore(
  visit: Visit,
  attempt: Attempt,
  page: Page,
  namer: Namer,
  edit report: Report,
) -> Text? {
  proved require attempt.pages.has(page)

  // A page that the teacher has withdrawn, or that may be another pupil's, is never put back.
  claim before class.Class.give_original(_, _, given, _) {
    not given.is_withdrawn and every other in visit.book.attempts {
      other.pupil == attempt.pupil or other.pages.all(each => each.digest != given.digest)
    }
  }

  files = visit.found.pupils.get(attempt.pupil) else panic("a parcel's pupil has a folder")
  if whereabouts.path_now(page, files) is some(path) { return path }

  // The survey leaves out a file that it couldn't read, which doesn't mean that it's gone.
  if visit.class.pupil_has(attempt.pupil, page.path, page.digest) { return page.path }
  other = whereabouts.other_pupil(visit.book, visit.found, attempt.pupil, page.digest)
  if page.is_withdrawn or other is not none { return none }

  name = namer.for_page(visit.book, page, files)
  restored = give_under_free_name(visit.book, attempt.pupil, name, path => {
    visit.class.give_original(attempt, page, path)
  })

  report.add(:done, "put back pupils/{attempt.pupil}/{restored}")
  restored
}

// Tries "marked", "marked 2" and so on, until `give` returns true. A name that's been used is never
// used again, so the highest number is always the latest.
fn give_under_free_name<E>(
  book: Ledger,
  pupil: Str,
  name: ReturnedName,
  give: fn(Str) -> Bool fails E,
) -> Text {
  // A name is never used if it's on record for any of the pupil's feedback.
  claim if succeeds {
    every other in book.attempts {
      other.pupil != pupil or other.returned.all(sent => sent.path != result)
    }
  }

  var version = 1
  loop {
    path = name.path(version)
    is_used = book.attempts.any(other => {
      other.pupil == pupil and other.returned.any(sent => sent.path == path)
    })

    if not is_used and give(path) { return path }
    version += 1
  }
}
