// Keeps a held file in doubt while the teacher changes it. New marks on the wrong pupil's page give
// it new bytes, but it's still the wrong page.
import ./labels
import ./ledger { Attempt, AttemptId, Digest, Ledger, Suspect }
import ./marks
import ./names
import ./survey { Seen, Survey }

// Returns the attempts that these bytes are on record for.
fn homes_of(book: Ledger, digest: Digest) -> List<AttemptId> {
  book.attempts.filter_map(attempt => {
    is_home = attempt.pages.any(page => page.digest == digest)
      or attempt.marked.any(marked => marked.digest == digest)
      or attempt.comments.has(digest)
    if is_home { attempt.id() } else { none }
  })
}

fn is_only_home(attempt: Attempt, homes: [AttemptId]) -> Bool {
  homes is [only] and only == attempt.id()
}

// Starts to follow a file that's been held under this attempt's label, since it may be `pupil`'s.
pub fn add(edit book: Ledger, attempt: Attempt, file: Seen, pupil: Str) {
  // The file that a paste came from is held too, but it's where it belongs.
  var homes = homes_of(book, file.digest)
  if is_only_home(attempt, homes) { return }
  if book.suspect_at(attempt.assignment, file.path) is some(was) {
    for home in was.homes { homes.push_unique(home) }
  }

  book.add_suspect(Suspect {
    assignment: attempt.assignment,
    path: file.path,
    digest: file.digest,
    identity: file.identity,
    pupil,
    homes,
  })
}

// Finds each suspect as it is now, and forgets those that are gone or back where they came from.
pub fn follow(edit book: Ledger, found: Survey) {
  if book.suspects.is_empty() { return }
  var followed = List<Suspect>()
  for assignment, folder in found.marking {
    attempts = book.attempts.filter(attempt => attempt.assignment == assignment)
    for file in folder {
      name = names.file_name(file.path)
      attempt = attempts.first_where(each => labels.has_label(name, labels.label_of(each)))
      was = earlier_version(book, assignment, attempt, file) else continue

      // Another known file may have been put in its place.
      known = homes_of(book, file.digest)
      homes = if file.digest == was.digest or known.is_empty() { was.homes } else { known }
      if attempt is some(here) and is_only_home(here, homes) { continue }

      Seen { path, digest, identity, .. } = file
      followed.push(Suspect { ..was, assignment, path, digest, identity, homes })
    }
  }

  // One that wasn't found may only have been unreadable.
  if found.has_all_marks() { book.forget_suspects() }
  for suspect in followed { book.add_suspect(suspect) }
}

// Returns the suspect that this file is, or is a copy of. It has the label of `attempt`, or none.
fn earlier_version(book: Ledger, assignment: Str, attempt: Attempt?, file: Seen) -> Suspect? {
  if not file.is_empty and book.suspects.first_where(it => it.digest == file.digest) is some(was) {
    // Another pupil may already have had the same comment.
    if attempt is not some(here) { return was }
    if marks.is_unsent(here, file) and not homes_of(book, file.digest).has(here.id()) { return was }
  }

  book.suspects.first_where(it => it.identity is not none and it.identity == file.identity)
    else book.suspect_at(assignment, file.path)
}
