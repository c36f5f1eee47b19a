// Finds what the teacher has done in a marking folder.
import ./labels
import ./ledger { Attempt }
import ./names
import ./survey { Seen }

// Returns the files in an assignment's marking folder that have this label.
pub fn files_labeled(label: Str, folder: [Seen]) -> List<Seen> {
  folder.filter(file => labels.has_label(names.file_name(file.path), label))
}

// Whether the file has anything of the teacher's in it. Only opening or renaming a copy adds
// nothing.
pub fn is_feedback(attempt: Attempt, file: Seen) -> Bool {
  not file.is_empty and not attempt.pages.any(page => page.digest == file.digest)
}

pub fn is_started(attempt: Attempt, folder: [Seen]) -> Bool {
  files = files_labeled(labels.label_of(attempt), folder)
  files.any(file => file.is_open or is_feedback(attempt, file))
}
