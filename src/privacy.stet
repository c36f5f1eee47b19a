// Catches the teacher's slips that would send one pupil's file to another, or beside the wrong
// attempt, such as a page that was pasted or saved under the wrong label.
import ./labels
import ./ledger { Attempt, Digest, Ledger }
import ./names
import ./owners { Owners }
import ./survey { Seen }

// A file in this assignment's marking folder that may go to this pupil. Only `clear` makes one, and
// feedback can't be sent without it.
pub type Cleared {
  pub readonly pupil: Text,
  pub readonly assignment: Text,
  pub readonly file: Seen,
}

// The pupil may be the attempt's own, if the file seems to be for another of their attempts.
pub type Verdict = cleared(Cleared) | may_be_for(pupil: Text)

// A file that wasn't cleared for the attempt at this position in the ledger.
pub data Held { at: Int, file: Seen, other: Text }

pub fn Held.description(self, book: Ledger) -> Text {
  attempt = book.attempts[@at]
  reason = if @other == attempt.pupil {
    "may be for another of {@other}'s attempts, so it isn't sent from here unless you change it"
  } else {
    "may be {@other}'s, so it isn't sent to {attempt.pupil} unless you change it"
  }

  "marking/{attempt.assignment}/{@file.path} {reason}"
}

pub fn clear(book: Ledger, known: Owners, attempt: Attempt, file: Seen) -> Verdict {
  proved require known.covers(book)
  proved require names.file_name(file.path).starts_with(labels.label_of(attempt))

  // A file isn't cleared if it's somebody else's page, or if it has somebody else's label too.
  claim if result is :cleared(pass) {
    pass.pupil == attempt.pupil
      and pass.assignment == attempt.assignment
      and pass.file == file
      and every other in book.attempts {
        other.pupil == pass.pupil
          or not (other.pages.any(page => page.digest == file.digest)
            or (other.assignment == pass.assignment and has_label_of(other, file)))
      }
  }

  // A page or a marked copy that's on record is only cleared for an attempt that has that page.
  claim if result is :cleared(_) {
    every other in book.attempts {
      every page: Digest {
        if owners.is_on_record(other, page, file.digest) {
          attempt.pages.any(own => own.digest == page)
        }
      }
    }
  }

  if other_owner(book, known, attempt, file) is some(other) { return :may_be_for(other) }
  :cleared(Cleared { pupil: attempt.pupil, assignment: attempt.assignment, file })
}

fn other_owner(book: Ledger, known: Owners, attempt: Attempt, file: Seen) -> Text? {
  // A pasted page is still somebody else's after the copy that it came from has changed.
  if attempt.held.get(file.digest) is some(other) { return other }

  for owner in known.of(file.digest) {
    is_others_page = owner.pupil != attempt.pupil and owner.page == file.digest
    if is_others_page or not has_page(attempt, owner.page) { return owner.pupil }
  }

  book.attempts.first_where(other => {
    other.assignment == attempt.assignment
      and other.pupil != attempt.pupil
      and has_label_of(other, file)
  })?.pupil
}

fn has_label_of(attempt: Attempt, file: Seen) -> Bool {
  labels.has_label(names.file_name(file.path), labels.label_of(attempt))
}

// Two pupils who hand in the same thing may rightly get the same marks.
fn has_page(attempt: Attempt, digest: Digest) -> Bool {
  attempt.pages.any(page => page.digest == digest)
}
