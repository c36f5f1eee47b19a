// Follows the teacher's files from one run to the next, since a file that has been renamed no
// longer says whose it was. Every visit to a class does this first.
import ./holds { Held, Hold }
import ./labels
import ./ledger { Attempt, Digest, Ledger, TrackedFile }
import ./marks
import ./names
import ./owners { Owner, Owners }
import ./privacy
import ./survey { Seen, Survey }
import ./suspects

// Feedback that's no longer under the label of the attempt at `from` in the ledger.
data Departure { from: Int, digest: Digest, answers: Digest? = none }

// Records whose the teacher's files are, and returns those that are held back. `text_of` reads a
// file in an assignment's marking folder, if it's text.
pub fn update<E>(
  edit book: Ledger,
  found: Survey,
  text_of: fn(Str, Seen) -> List<u8>? fails E,
) -> List<Held> {
  var departures = departed_files(book, found)
  for each in departed_comments(book, found) {
    if not was_added_to(book.attempts[each.from], each.digest, found, text_of) {
      departures.push(each)
    }
  }

  hold_arrivals(edit book, found, departures)
  for each in departures { book.record_feedback(each.from, each.answers, each.digest) }

  suspects.follow(edit book, found)
  known = Owners.new(book, found)
  held = held_files(book, found, known)
  for at in 0..book.attempts.size {
    record_feedback(edit book, at, found, known, held)
    track_files(edit book, at, found, held)
  }

  // A comment that's held somewhere else, or has no label, is still owed to the attempt it left.
  if not departures.is_empty() {
    adrift = held.map(it => it.file.digest) + marks.strays(book, found).map(it => it.file.digest)
    for each in departures {
      if adrift.has(each.digest) { book.record_feedback(each.from, each.answers, each.digest) }
    }
  }

  // This comes last, since it looks up where each held file's bytes have been.
  for each in held { each.record(edit book) }
  held
}

// These are noticed even if no run saw the marks before they were moved.
fn departed_files(book: Ledger, found: Survey) -> List<Departure> {
  var homes = Map<Text, (Int, Digest?)>()
  for at, attempt in book.attempts {
    for known in attempt.tracked { homes[known.identity] = (at, known.answers) }
  }

  var departures = List<Departure>()
  for title, folder in found.marking {
    for file in folder {
      (from, answers) = homes.get(file.identity else continue) else continue
      attempt = book.attempts[from]
      is_at_home = title == attempt.assignment
        and labels.has_label(names.file_name(file.path), labels.label_of(attempt))
      if not is_at_home and marks.is_feedback(attempt, file) {
        departures.push(Departure { from, digest: file.digest, answers })
      }
    }
  }

  departures
}

// Many pupils get the same comment, so its bytes only show that it was moved if they leave one
// attempt unsent just as they appear in another.
fn departed_comments(book: Ledger, found: Survey) -> List<Departure> {
  var departures = List<Departure>()
  for from, attempt in book.attempts {
    for digest in attempt.comments {
      if attempt.returned.any(sent => sent.digest == digest) { continue }
      if marks.files_of(attempt, found).any(file => file.digest == digest) { continue }
      departures.push(Departure { from, digest })
    }
  }

  departures
}

// Whether one of the attempt's comments still has the text that had this digest. The ledger doesn't
// keep that text, but it only matters if some other file has it now.
fn was_added_to<E>(
  attempt: Attempt,
  digest: Digest,
  found: Survey,
  text_of: fn(Str, Seen) -> List<u8>? fails E,
) -> Bool {
  for title, folder in found.marking {
    twin = folder.first_where(file => file.digest == digest) else continue
    earlier = plain(text_of(title, twin) else return false)
    for file in marks.files_of(attempt, found) {
      is_comment =
        marks.is_feedback(attempt, file) and labels.page_answered(attempt, file.path) is none
      if not is_comment { continue }
      if text_of(attempt.assignment, file) is some(now) and plain(now).contains(earlier) {
        return true
      }
    }

    break
  }

  false
}

// Leaves out what an editor may add or change by itself.
fn plain(text: [u8]) -> List<u8> {
  (text.strip_prefix("\u{feff}") else text).trim().replace("\r", "")
}

fn hold_arrivals(edit book: Ledger, found: Survey, departures: [Departure]) {
  if departures.is_empty() { return }
  for at in 0..book.attempts.size {
    attempt = book.attempts[at]
    for file in marks.unsent(attempt, found) {
      if attempt.comments.has(file.digest) { continue }
      departure = departures.first_where(each => {
        each.digest == file.digest and not is_same_work(book.attempts[each.from], attempt)
      }) else continue

      book.hold(at, file.digest, book.attempts[departure.from].pupil)
    }
  }
}

// A page that the teacher has placed in another assignment is in two attempts.
fn is_same_work(a: Attempt, b: Attempt) -> Bool {
  a.pupil == b.pupil and a.pages.any(page => b.pages.any(other => other.digest == page.digest))
}

fn held_files(book: Ledger, found: Survey, known: Owners) -> List<Held> {
  proved require known.covers(book)

  var held = List<Held>()
  for at, attempt in book.attempts {
    for file in marks.unsent(attempt, found) {
      if privacy.clear(book, found, known, attempt, file) is :held(hold) {
        held.push(Held { at, file, hold })
      }
    }
  }

  held
}

fn record_feedback(edit book: Ledger, at: Int, found: Survey, known: Owners, held: [Held]) {
  attempt = book.attempts[at]

  // A file that wasn't read may be one of these, under another label.
  if found.has_all_marks() { book.forget_comments(at) }
  for file in marks.unsent(attempt, found) {
    hold = hold_on(at, file, held)
    page = if hold is some(:shows(doubt)) {
      doubt.page.digest
    } else {
      labels.page_answered(attempt, file.path)?.digest
    }

    is_its_own = match hold {
      none | some(:shows(_) | :all_in_doubt(_) | :may_show(_)) => true
      some(:moved_comment(_) | :named_for(_) | :was_misplaced(_)) => false

      // Bytes stay with the attempt that had them first, so that they can be moved back. If they
      // appeared in two copies at once, they could be either's, unless we know where they're from.
      some(:misplaced(_)) => {
        page is not none
          and is_new_twin(known.of(file.digest))
          and book.suspect_at(attempt.assignment, file.path) is none
      }
    }

    if is_its_own { book.record_feedback(at, page, file.digest) }
  }
}

fn is_new_twin(versions: [Owner]) -> Bool {
  versions.size > 1 and versions.all(each => each.is_new)
}

// A file that's held for its label is left out, since it isn't known to be this attempt's.
fn track_files(edit book: Ledger, at: Int, found: Survey, held: [Held]) {
  attempt = book.attempts[at]
  files = marks.files_of(attempt, found)
  var tracked = files.filter_map(file => {
    if hold_on(at, file, held) is some(hold) and not hold.is_about_page() { return none }
    answers =
      attempt.page_tracked_as(file.identity) else labels.page_answered(attempt, file.path)?.digest
    TrackedFile { identity: try file.identity, answers }
  })

  if found.has_all_marks() {
    holds.forget_deleted(edit book, at, files)
  } else {
    for known in attempt.tracked {
      if not held.any(each => each.file.identity == known.identity) { tracked.push_unique(known) }
    }
  }

  book.set_tracked(at, tracked)
}

fn hold_on(at: Int, file: Seen, held: [Held]) -> Hold? {
  held.first_where(each => each.at == at and each.file == file)?.hold
}
