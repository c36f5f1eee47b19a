// Catches the teacher's slips that would send one pupil's file to another, such as a page that was
// pasted or saved under the wrong label.
import ./labels
import ./ledger { Attempt, Digest, Ledger }
import ./names
import ./survey { Seen, Survey }

// Returns another pupil whose file this could be. It's in the marking folder, with `attempt`'s
// label.
pub fn other_owner(book: Ledger, found: Survey, attempt: Attempt, file: Seen) -> Text? {
  // A file isn't cleared if it's somebody else's page, or if it has somebody else's label too.
  claim if result is none {
    every other in book.attempts {
      other.pupil == attempt.pupil
        or not (other.pages.any(page => page.digest == file.digest)
          or (other.assignment == attempt.assignment and has_label_of(other, file)))
    }
  }

  twins = twins_of(file, found)
  book.attempts.first_where(other => {
    other.pupil != attempt.pupil
      and (other.pages.any(page => page.digest == file.digest)
        or (other.assignment == attempt.assignment and has_label_of(other, file))
        or pages_marked_as(file.digest, other, twins).any(page => not has_page(attempt, page)))
  })?.pupil
}

fn has_label_of(attempt: Attempt, file: Seen) -> Bool {
  labels.has_label(names.file_name(file.path), labels.label_of(attempt))
}

// Two pupils who hand in the same thing may rightly get the same marks.
fn has_page(attempt: Attempt, digest: Digest) -> Bool {
  attempt.pages.any(page => page.digest == digest)
}

data Twin { assignment: Text, file: Seen }

// Returns the files in any marking folder that have the same bytes.
fn twins_of(file: Seen, found: Survey) -> List<Twin> {
  var twins = List<Twin>()
  for assignment, folder in found.marking {
    for other in folder {
      if other.digest == file.digest { twins.push(Twin { assignment, file: other }) }
    }
  }

  twins
}

// Returns the attempt's pages that have, or had, a marked copy with these bytes. Comments don't
// count, since many pupils get the same "Well done!".
fn pages_marked_as(digest: Digest, attempt: Attempt, twins: [Twin]) -> List<Digest> {
  var pages = List<Digest>()
  for sent in attempt.returned {
    if sent.digest == digest and sent.answers is some(page) { pages.push(page) }
  }

  for twin in twins {
    if twin.assignment != attempt.assignment or not has_label_of(attempt, twin.file) { continue }
    if labels.page_answered(attempt, twin.file.path) is some(page) { pages.push(page.digest) }
  }

  pages
}
