// Catches the teacher's slips that would send one pupil's file to another, or beside the wrong
// attempt, such as a page that was pasted or saved under the wrong label.
import ./holds { Hold }
import ./labels
import ./ledger { Attempt, Digest, Ledger }
import ./names
import ./owners { Owners }
import ./survey { Seen, Survey }
import ./withholding

// A file in this assignment's marking folder that may go to this pupil. Only `clear` makes one, and
// feedback can't be sent without it.
pub type Cleared {
  pub readonly pupil: Text,
  pub readonly assignment: Text,
  pub readonly file: Seen,
}

pub type Verdict = cleared(Cleared) | held(Hold)

pub fn clear(book: Ledger, found: Survey, known: Owners, attempt: Attempt, file: Seen) -> Verdict {
  proved require known.covers(book)
  proved require names.file_name(file.path).starts_with(labels.label_of(attempt))

  // A file isn't cleared if it's somebody else's page, or if it has somebody else's label too.
  claim if result is :cleared(pass) {
    pass.pupil == attempt.pupil
      and pass.assignment == attempt.assignment
      and pass.file == file
      and every other in book.attempts {
        other.pupil == pass.pupil
          or not (other.pages.any(page => page.digest == file.digest)
            or (other.assignment == pass.assignment and has_label_of(other, file)))
      }
  }

  // A page or a marked copy that's on record is only cleared for an attempt that has that page.
  claim if result is :cleared(_) {
    every other in book.attempts {
      every page: Digest {
        if owners.is_on_record(other, page, file.digest) {
          attempt.pages.any(own => own.digest == page)
        }
      }
    }
  }

  // A copy that's been moved from the pupil's other assignment isn't cleared, even if no run has
  // seen it, unless there's a page of the same name in this one.
  claim if result is :cleared(_) {
    every other in book.attempts {
      if other.pupil == attempt.pupil
          and other.number == attempt.number
          and has_copy_named(other, file) {
        has_copy_named(attempt, file)
      }
    }
  }

  // A file that's on record as held isn't cleared, whatever its bytes are now.
  claim if result is :cleared(_) {
    book.suspects.all(each => each.assignment != attempt.assignment or each.path != file.path)
  }

  // Nor is feedback on a page that's ignored, or has moved to another pupil.
  claim if result is :cleared(_) { withholding.may_go(book, found, attempt, file) }

  // Where there's such a page, nothing is cleared on a guess about which page it shows.
  claim if result is :cleared(_) { withholding.is_no_guess(book, found, attempt, file) }

  // A page or a marked copy that's on record never passes for a comment, which is easier to
  // release.
  claim if result is :held(:moved_comment(_)) {
    every other in book.attempts {
      every page: Digest { not owners.is_on_record(other, page, file.digest) }
    }
  }

  if first_hold(book, found, known, attempt, file) is some(hold) { return :held(hold) }

  // Without this step, the first claim takes a long search.
  prove every other in book.attempts {
    other.pupil == attempt.pupil or not owners.is_on_record(other, file.digest, file.digest)
  }

  :cleared(Cleared { pupil: attempt.pupil, assignment: attempt.assignment, file })
}

// Returns the hold that the teacher has to deal with first.
fn first_hold(book: Ledger, found: Survey, known: Owners, attempt: Attempt, file: Seen) -> Hold? {
  proved require known.covers(book)
  claim if result is some(:moved_comment(_)) { known.of(file.digest).is_empty() }

  owner = other_owner(known, attempt, file)
  if owner is some(pupil) and not is_comment(known, attempt, file) { return :misplaced(pupil) }

  var others = List<Hold>()
  if second_label(book, attempt, file) is some(pupil) { others.push(:misplaced(pupil)) }
  if named_assignment(book, attempt, file) is some(title) { others.push(:named_for(title)) }
  if book.suspect_at(attempt.assignment, file.path) is some(suspect) {
    others.push(:was_misplaced(suspect.pupil))
  }

  if withholding.judge(book, found, known, attempt, file) is some(hold) { others.push(hold) }

  // A comment can only be released as it is if that would end its other holds too.
  pupil = owner else return others.first()
  is_releasable = others.all(hold => hold is :was_misplaced(_) | :may_show(_))
  if is_releasable { :moved_comment(pupil) } else { :misplaced(pupil) }
}

// Returns whose the file may be by its bytes, if they may not be this attempt's.
fn other_owner(known: Owners, attempt: Attempt, file: Seen) -> Text? {
  // A pasted page is still somebody else's after the copy that it came from has changed.
  if attempt.held.get(file.digest) is some(other) { return other }

  for owner in known.of(file.digest) {
    is_others_page = owner.pupil != attempt.pupil and owner.page == file.digest
    if is_others_page or not has_page(attempt, owner.page) { return owner.pupil }
  }

  none
}

// Whether neither its bytes nor its name make the file a page or a copy of one.
fn is_comment(known: Owners, attempt: Attempt, file: Seen) -> Bool {
  known.of(file.digest).is_empty() and labels.page_answered(attempt, file.path) is none
}

// Returns another pupil whose label the file has too.
fn second_label(book: Ledger, attempt: Attempt, file: Seen) -> Text? {
  book.attempts.first_where(other => {
    other.assignment == attempt.assignment
      and other.pupil != attempt.pupil
      and has_label_of(other, file)
  })?.pupil
}

fn named_assignment(book: Ledger, attempt: Attempt, file: Seen) -> Text? {
  if has_copy_named(attempt, file) { return none }
  book.attempts.first_where(other => labels.is_named_for(other, attempt, file.path))?.assignment
}

fn has_copy_named(attempt: Attempt, file: Seen) -> Bool {
  attempt.pages.any(page => labels.copy_name(attempt, page) == names.file_name(file.path))
}

fn has_label_of(attempt: Attempt, file: Seen) -> Bool {
  labels.has_label(names.file_name(file.path), labels.label_of(attempt))
}

// Two pupils who hand in the same thing may rightly get the same marks.
fn has_page(attempt: Attempt, digest: Digest) -> Bool {
  attempt.pages.any(page => page.digest == digest)
}
