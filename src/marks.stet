// Finds what the teacher has done in a marking folder.
import ./labels
import ./ledger { Attempt, Digest, Ledger }
import ./names
import ./survey { Seen, Survey }

// Returns the files in an assignment's marking folder that have this label.
pub fn files_labeled(label: Str, folder: [Seen]) -> List<Seen> {
  folder.filter(file => labels.has_label(names.file_name(file.path), label))
}

// Whether the file has anything of the teacher's in it. Only opening or renaming a copy adds
// nothing.
pub fn is_feedback(attempt: Attempt, file: Seen) -> Bool {
  not file.is_empty and not attempt.pages.any(page => page.digest == file.digest)
}

pub fn is_started(attempt: Attempt, folder: [Seen]) -> Bool {
  files = files_labeled(labels.label_of(attempt), folder)
  not attempt.returned.is_empty() or files.any(file => file.is_open or is_feedback(attempt, file))
}

// Whether the pupil has yet to get this file as it is now. A change that's undone counts, since the
// pupil would otherwise take the changed version for the last word.
pub fn is_unsent(attempt: Attempt, file: Seen) -> Bool {
  // Marks that were never sent are waiting.
  claim if is_feedback(attempt, file) and attempt.returned.all(sent => sent.digest != file.digest) {
    result
  }

  // The marks that were sent last aren't sent again, wherever their file has been moved.
  claim if attempt.returned.last() is some(sent)
      and sent.digest == file.digest
      and sent.answers == labels.page_answered(attempt, file.path)?.digest {
    not result
  }

  if not is_feedback(attempt, file) { return false }
  answers = labels.page_answered(attempt, file.path)?.digest
  at = attempt.returned.find_last_where(sent => {
    sent.digest == file.digest and (sent.source == file.path or sent.answers == answers)
  }) else return true

  attempt.returned[at + 1..].any(
    later => later.source == file.path or later.replaces == file.digest
  )
}

// Returns the last version that was sent under this file's name and is no longer among the
// attempt's `files`.
pub fn version_replaced(attempt: Attempt, file: Seen, files: [Seen]) -> Digest? {
  attempt.returned.last_where(sent => {
    names.file_name(sent.source) == names.file_name(file.path)
      and not files.any(each => each.digest == sent.digest)
  })?.digest
}

pub fn files_of(attempt: Attempt, found: Survey) -> List<Seen> {
  files_labeled(labels.label_of(attempt), found.marking_files(attempt.assignment))
}

pub fn unsent(attempt: Attempt, found: Survey) -> List<Seen> {
  files_of(attempt, found).filter(file => is_unsent(attempt, file))
}

// A file that has no attempt's label, such as an answer key. It's never sent.
pub data Stray { assignment: Text, file: Seen }

pub fn strays(book: Ledger, found: Survey) -> List<Stray> {
  var unlabeled = List<Stray>()
  for assignment, folder in found.marking {
    known = book.attempts.filter_map(each => {
      if each.assignment == assignment { labels.label_of(each) } else { none }
    })

    for file in folder {
      name = names.file_name(file.path)
      if known.any(label => labels.has_label(name, label)) { continue }
      unlabeled.push(Stray { assignment, file })
    }
  }

  unlabeled
}
