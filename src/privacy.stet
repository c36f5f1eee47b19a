// Catches the teacher's slips that would send one pupil's file to another, such as a page that was
// pasted or saved under the wrong label.
import ./labels
import ./ledger { Attempt, Digest, Ledger }
import ./names
import ./survey { Seen, Survey }

// A file in this assignment's marking folder that may go to this pupil. Only `clear` makes one, and
// feedback can't be sent without it.
pub type Cleared {
  pub readonly pupil: Text,
  pub readonly assignment: Text,
  pub readonly file: Seen,
}

pub type Verdict = cleared(Cleared) | may_be_for(pupil: Text)

pub fn clear(book: Ledger, found: Survey, attempt: Attempt, file: Seen) -> Verdict {
  proved require names.file_name(file.path).starts_with(labels.label_of(attempt))

  // A file isn't cleared if it's somebody else's page, or if it has somebody else's label too.
  claim if result is :cleared(pass) {
    pass.pupil == attempt.pupil
      and pass.assignment == attempt.assignment
      and pass.file == file
      and every other in book.attempts {
        other.pupil == pass.pupil
          or not (other.pages.any(page => page.digest == file.digest)
            or (other.assignment == pass.assignment and has_label_of(other, file)))
      }
  }

  if other_owner(book, found, attempt, file) is some(other) { return :may_be_for(other) }
  :cleared(Cleared { pupil: attempt.pupil, assignment: attempt.assignment, file })
}

fn other_owner(book: Ledger, found: Survey, attempt: Attempt, file: Seen) -> Text? {
  // A pasted page is still somebody else's after the copy that it came from has changed.
  if attempt.held.get(file.digest) is some(other) { return other }

  twins = twins_of(file, found)
  book.attempts.first_where(other => {
    other.pupil != attempt.pupil
      and (other.pages.any(page => page.digest == file.digest)
        or (other.assignment == attempt.assignment and has_label_of(other, file))
        or pages_marked_as(file.digest, other, twins).any(page => not has_page(attempt, page)))
  })?.pupil
}

fn has_label_of(attempt: Attempt, file: Seen) -> Bool {
  labels.has_label(names.file_name(file.path), labels.label_of(attempt))
}

// Two pupils who hand in the same thing may rightly get the same marks.
fn has_page(attempt: Attempt, digest: Digest) -> Bool {
  attempt.pages.any(page => page.digest == digest)
}

// The paths of the files that have the same bytes, in each assignment's marking folder.
type Twins = Map<Text, List<Text>>

fn twins_of(file: Seen, found: Survey) -> Twins {
  var twins = Map<Text, List<Text>>()
  for assignment, folder in found.marking {
    for other in folder {
      if other.digest == file.digest { twins.get_or_insert(assignment, []).push(other.path) }
    }
  }

  twins
}

// Returns the attempt's pages that have, or had, a marked copy with these bytes. Comments don't
// count, since many pupils get the same "Well done!".
fn pages_marked_as(digest: Digest, attempt: Attempt, twins: Twins) -> List<Digest> {
  var pages = List<Digest>()
  for sent in attempt.returned {
    if sent.digest == digest and sent.answers is some(page) { pages.push(page) }
  }

  paths = twins.get(attempt.assignment) else return pages
  label = labels.label_of(attempt)
  for path in paths {
    if not labels.has_label(names.file_name(path), label) { continue }
    if labels.page_answered(attempt, path) is some(page) { pages.push(page.digest) }
  }

  pages
}
