// Finds what the teacher has done in a marking folder.
import ./labels
import ./ledger { Attempt, Ledger }
import ./names
import ./survey { Seen }

// Returns the files in an assignment's marking folder that have this label.
pub fn files_labeled(label: Str, folder: [Seen]) -> List<Seen> {
  folder.filter(file => labels.has_label(names.file_name(file.path), label))
}

// Whether the file has anything of the teacher's in it. Only opening or renaming a copy adds
// nothing.
pub fn is_feedback(attempt: Attempt, file: Seen) -> Bool {
  not file.is_empty and not attempt.pages.any(page => page.digest == file.digest)
}

pub fn is_started(attempt: Attempt, folder: [Seen]) -> Bool {
  files = files_labeled(labels.label_of(attempt), folder)
  not attempt.returned.is_empty() or files.any(file => file.is_open or is_feedback(attempt, file))
}

// Whether the pupil has yet to get this file as it is now. A change that's undone counts, since the
// pupil would otherwise take the changed version for the last word.
pub fn is_unsent(attempt: Attempt, file: Seen) -> Bool {
  if not is_feedback(attempt, file) { return false }
  if attempt.returned.last_where(sent => sent.source == file.path) is some(latest) {
    return latest.digest != file.digest
  }

  answers = labels.page_answered(attempt, file.path)?.digest
  not attempt.returned.any(sent => sent.digest == file.digest and sent.answers == answers)
}

// Returns the files that have no attempt's label, such as an answer key. They're never sent.
pub fn strays(book: Ledger, assignment: Str, folder: [Seen]) -> List<Seen> {
  known = book.attempts.filter_map(each => {
    if each.assignment == assignment { labels.label_of(each) } else { none }
  })

  folder.filter(file => not known.any(label => labels.has_label(names.file_name(file.path), label)))
}
