// What a row of the list says about time.
import zone { Zone }
import ./due_times
import ./intake { Intake }
import ./ledger { Ledger }
import ./survey { Survey }

pub type Remark = due(Moment) | overdue(Moment) | late

pub fn Remark.words(self, here: Zone) -> Text {
  match self {
    :due(due) => "due {due_times.show(due, here)}"
    :overdue(due) => "overdue since {due_times.show(due, here)}"
    :late => "late"
  }
}

// Of two files with the same bytes, only one is collected or listed, and it may be the later. So
// every visit records the earliest time of the bytes, for the pupils who have been set homework.
pub fn record_times(edit book: Ledger, found: Survey) {
  for pupil in book.tasks.keys() {
    for page in book.pages_of(pupil, _ => true) {
      book.record_time(pupil, page.digest, page.time())
    }

    for file in found.pupil_files(pupil) {
      if file.is_empty or file.is_open { continue }
      if book.is_worksheet_or_note(file.digest) { continue }
      book.record_time(pupil, file.digest, file.time())
    }
  }
}

// Whether both of a file's times are past the whole of the due minute.
spec fn is_after(modified: Moment, arrived: Moment, due: Moment) -> Bool {
  modified - due >= 60s and arrived - due >= 60s
}

// `is_missing` says that the row is "missing".
pub fn remark(
  book: Ledger,
  found: Survey,
  sorted: Intake,
  pupil: Str,
  title: Str,
  is_missing: Bool,
  now: Moment,
) -> Remark? {
  // Nobody is late or overdue while work that may have been in time is unread or has to be placed.
  claim if result is some(:late | :overdue(_)) {
    book.due(pupil, title) is some(limit)
      and not found.incomplete.has(:pupil(pupil))
      and every each in sorted.unplaced {
        if each.pupil == pupil and (each.could_be.is_empty() or each.could_be.has(title)) {
          is_after(each.file.modified, each.file.arrived, limit)
        }
      }
  }

  // One page that was in time and still counts is enough, whatever else has been handed in.
  claim if result is some(:late) and book.due(pupil, title) is some(limit) {
    every attempt in book.attempts {
      if attempt.pupil == pupil and attempt.assignment == title {
        every page in attempt.pages {
          page.is_withdrawn or is_after(page.modified, page.arrived, limit)
        }
      }
    }
  }

  claim if result is some(:late) and book.due(pupil, title) is some(limit) {
    every each in sorted.arrivals {
      if each.pupil == pupil and each.assignment == title {
        is_after(each.file.modified, each.file.arrived, limit)
      }
    }
  }

  // Only missing work is overdue, and not until the minute is over.
  claim if result is some(:overdue(since)) {
    is_missing and book.due(pupil, title) == since and is_after(now, now, since)
  }

  due = try book.due(pupil, title)
  if is_missing and due_times.is_in_time(now, due) { return :due(due) }

  may_be_in_time = found.incomplete.has(:pupil(pupil)) or sorted.unplaced.any(each => {
    each.pupil == pupil
      and (each.could_be.is_empty() or each.could_be.has(title))
      and due_times.is_in_time(book.time_of(pupil, each.file.digest, each.file.time()), due)
  })

  if may_be_in_time { return none }
  if is_missing { return :overdue(due) }

  times = times_of_work(book, sorted, pupil, title)
  if times.is_empty() or times.any(time => due_times.is_in_time(time, due)) { none } else { :late }
}

// Returns the time of each page that counts, whether it's collected or waiting to be.
fn times_of_work(book: Ledger, sorted: Intake, pupil: Str, title: Str) -> List<Moment> {
  collected = book.attempts.flat_map(attempt => {
    if attempt.pupil != pupil or attempt.assignment != title { return [] }
    attempt.pages
      .filter(page => not page.is_withdrawn)
      .map(page => book.time_of(pupil, page.digest, page.time()))
  })

  waiting = sorted.arrivals.filter(each => each.pupil == pupil and each.assignment == title)
  collected + waiting.map(each => book.time_of(pupil, each.file.digest, each.file.time()))
}
