// Decides which attempt a new page is part of.
import unicode
import ./labels
import ./ledger { Attempt, Ledger, Page }
import ./marks
import ./survey { Seen }

// The longest pause between two pages of one attempt. It's measured between the files' own times,
// so pages that were photographed together stay together, however slowly they arrive.
const longest_pause = 1h

fn is_same_sitting(attempt: Attempt, page: Page) -> Bool {
  attempt.pages.any(other => {
    other.modified - longest_pause <= page.modified <= other.modified + longest_pause
  })
}

// A page with an earlier one's name is a new version of it, and its copy would need the same name.
fn repeats_a_name(attempt: Attempt, page: Page) -> Bool {
  key = unicode.name_key(labels.copy_name(attempt, page))
  attempt.pages.any(other => unicode.name_key(labels.copy_name(attempt, other)) == key)
}

// The teacher's marks may be in a file that's been moved away, or that couldn't be read.
fn may_have_unseen_marks(attempt: Attempt, is_all_read: Bool) -> Bool {
  not attempt.marked.is_empty()
    or not attempt.comments.is_empty()
    or (not is_all_read and attempt.pages.any(page => page.is_copied))
}

fn may_join(attempt: Attempt, page: Page, folder: [Seen], is_all_read: Bool) -> Bool {
  is_same_sitting(attempt, page)
    and not repeats_a_name(attempt, page)
    and not marks.is_started(attempt, folder)
    and not may_have_unseen_marks(attempt, is_all_read)
}

// Skips a label that a stray file has, since that file would pass for feedback on the new attempt.
fn free_number(pupil: Str, after: Int, folder: [Seen]) -> Int {
  var number = after + 1
  while not marks.files_labeled(labels.label(pupil, number), folder).is_empty() { number += 1 }
  number
}

// Adds the page to the pupil's newest attempt, or to a new one. `folder` has the files in the
// assignment's marking folder, and `is_all_read` says that it has no others.
pub fn add(
  edit book: Ledger,
  pupil: Str,
  assignment: Str,
  take page: Page,
  folder: [Seen],
  is_all_read: Bool,
) {
  proved require not book.is_worksheet_or_note(page.digest)

  // The page ends up in an attempt of this pupil's, at this assignment.
  claim any attempt in book.attempts {
    attempt.pupil == pupil and attempt.assignment == assignment and attempt.pages.has(old page)
  }

  // Nobody else's attempt changes, and nor does one that the teacher has started marking.
  claim book.attempts.size >= old book.attempts.size
  claim every at, was in old book.attempts {
    if was.pupil != pupil or marks.is_started(was, folder) { book.attempts[at] == was }
  }

  // Nor does one with marks on record, or one whose copies may not all have been read.
  claim every at, was in old book.attempts {
    if was.marked.size + was.comments.size + was.returned.size > 0 { book.attempts[at] == was }
  }

  claim every at, was in old book.attempts {
    if not is_all_read and was.pages.any(each => each.is_copied) { book.attempts[at] == was }
  }

  var last_number = 0
  if book.newest(pupil, assignment) is some(at) {
    if may_join(book.attempts[at], page, folder, is_all_read) { return book.add_page(at, page) }
    last_number = book.attempts[at].number
  }

  book.start_attempt(pupil, assignment, free_number(pupil, last_number, folder), page)
}
