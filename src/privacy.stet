// Catches the teacher's slips that would send one pupil's file to another, or beside the wrong
// attempt, such as a page that was pasted or saved under the wrong label.
import ./labels
import ./ledger { Attempt, Digest, Ledger }
import ./names
import ./owners { Owners }
import ./survey { Seen, Survey }
import ./suspects
import ./withholding { Withheld }

// A file in this assignment's marking folder that may go to this pupil. Only `clear` makes one, and
// feedback can't be sent without it.
pub type Cleared {
  pub readonly pupil: Text,
  pub readonly assignment: Text,
  pub readonly file: Seen,
}

pub type Doubt =
  | may_be_for(pupil: Text)          // who may be the same pupil, at another attempt
  | may_be_comment_for(pupil: Text)  // the same, but it's only a comment, which many may get
  | named_for(assignment: Text)
  | was_held(pupil: Text)  // it may have been theirs, and has been changed since
  | withheld(Withheld)

pub type Verdict = cleared(Cleared) | doubted(Doubt)

// A file that wasn't cleared for the attempt at this position in the ledger.
pub data Held { at: Int, file: Seen, doubt: Doubt }

pub fn Held.path(self, book: Ledger) -> Text {
  "marking/{book.attempts[@at].assignment}/{@file.path}"
}

pub fn Held.description(self, book: Ledger, found: Survey) -> Text {
  attempt = book.attempts[@at]
  reason = match @doubt {
    :may_be_for(other) => "{misplaced(attempt, other)}, or change it and use `homework release`"
    :may_be_comment_for(other) => {
      "{misplaced(attempt, other)}, or use `homework release` on it as it is"
    }
    :was_held(pupil) => {
      whose = if pupil == attempt.pupil { "for another attempt" } else { "{pupil}'s" }
      "has changed, but still may be {whose}. If it's in the right place, use `homework release`"
    }
    :named_for(title) => "is named after a page of {title}, so move it there or rename it"
    :withheld(why) => why.description(book, found, attempt.pupil)
  }

  "{@path(book)} {reason}"
}

fn misplaced(attempt: Attempt, other: Str) -> Text {
  if other == attempt.pupil {
    "may be for another of {other}'s attempts, so it isn't sent from here. Move it back"
  } else {
    "may be {other}'s, so it isn't sent to {attempt.pupil}. Move it back"
  }
}

// A doubt about the bytes has to outlast what caused it. One about the name ends with the name.
pub fn Held.record(self, edit book: Ledger) {
  if @doubt is :withheld(why) and why.tie is :shows {
    book.withhold(@at, @file.path, why.page.digest)
  }

  if @doubt is not (:may_be_for(other) | :may_be_comment_for(other)) { return }
  book.hold(@at, @file.digest, other)
  suspects.add(edit book, book.attempts[@at], @file, other)
}

pub fn clear(book: Ledger, found: Survey, known: Owners, attempt: Attempt, file: Seen) -> Verdict {
  proved require known.covers(book)
  proved require names.file_name(file.path).starts_with(labels.label_of(attempt))

  // A file isn't cleared if it's somebody else's page, or if it has somebody else's label too.
  claim if result is :cleared(pass) {
    pass.pupil == attempt.pupil
      and pass.assignment == attempt.assignment
      and pass.file == file
      and every other in book.attempts {
        other.pupil == pass.pupil
          or not (other.pages.any(page => page.digest == file.digest)
            or (other.assignment == pass.assignment and has_label_of(other, file)))
      }
  }

  // A page or a marked copy that's on record is only cleared for an attempt that has that page.
  claim if result is :cleared(_) {
    every other in book.attempts {
      every page: Digest {
        if owners.is_on_record(other, page, file.digest) {
          attempt.pages.any(own => own.digest == page)
        }
      }
    }
  }

  // A copy that's been moved from the pupil's other assignment isn't cleared, even if no run has
  // seen it, unless there's a page of the same name in this one.
  claim if result is :cleared(_) {
    every other in book.attempts {
      if other.pupil == attempt.pupil
          and other.number == attempt.number
          and has_copy_named(other, file) {
        has_copy_named(attempt, file)
      }
    }
  }

  // A file that's on record as held isn't cleared, whatever its bytes are now.
  claim if result is :cleared(_) {
    book.suspects.all(each => each.assignment != attempt.assignment or each.path != file.path)
  }

  // Nor is feedback on a page that's ignored, or has moved to another pupil.
  claim if result is :cleared(_) { withholding.may_go(book, found, attempt, file) }

  // Where there's such a page, nothing is cleared on a guess about which page it shows.
  claim if result is :cleared(_) { withholding.is_no_guess(book, found, attempt, file) }

  // A page or a marked copy that's on record never passes for a comment, which is easier to
  // release.
  claim if result is :doubted(:may_be_comment_for(_)) {
    every other in book.attempts {
      every page: Digest { not owners.is_on_record(other, page, file.digest) }
    }
  }

  if other_owner(book, known, attempt, file) is some(other) {
    is_comment = is_just_a_comment(book, found, known, attempt, file)
    return :doubted(if is_comment { :may_be_comment_for(other) } else { :may_be_for(other) })
  }

  // Without this step, the first claim takes a long search.
  prove every other in book.attempts {
    other.pupil == attempt.pupil or not owners.is_on_record(other, file.digest, file.digest)
  }

  if named_assignment(book, attempt, file) is some(title) { return :doubted(:named_for(title)) }
  if book.suspect_at(attempt.assignment, file.path) is some(suspect) {
    return :doubted(:was_held(suspect.pupil))
  }

  if withholding.judge(book, found, known, attempt, file) is some(why) {
    return :doubted(:withheld(why))
  }

  :cleared(Cleared { pupil: attempt.pupil, assignment: attempt.assignment, file })
}

fn other_owner(book: Ledger, known: Owners, attempt: Attempt, file: Seen) -> Text? {
  // A pasted page is still somebody else's after the copy that it came from has changed.
  if attempt.held.get(file.digest) is some(other) { return other }

  for owner in known.of(file.digest) {
    is_others_page = owner.pupil != attempt.pupil and owner.page == file.digest
    if is_others_page or not has_page(attempt, owner.page) { return owner.pupil }
  }

  second_label(book, attempt, file)
}

// Whether it's a comment that nothing but its text stands in the way of, once it's released.
fn is_just_a_comment(
  book: Ledger,
  found: Survey,
  known: Owners,
  attempt: Attempt,
  file: Seen,
) -> Bool {
  proved require known.covers(book)

  known.of(file.digest).is_empty()
    and labels.page_answered(attempt, file.path) is none
    and second_label(book, attempt, file) is none
    and named_assignment(book, attempt, file) is none
    and withholding.judge(book, found, known, attempt, file)?.tie is none | some(:may_show)
}

// Returns another pupil whose label the file has too.
fn second_label(book: Ledger, attempt: Attempt, file: Seen) -> Text? {
  book.attempts.first_where(other => {
    other.assignment == attempt.assignment
      and other.pupil != attempt.pupil
      and has_label_of(other, file)
  })?.pupil
}

fn named_assignment(book: Ledger, attempt: Attempt, file: Seen) -> Text? {
  if has_copy_named(attempt, file) { return none }
  book.attempts.first_where(other => labels.is_named_for(other, attempt, file.path))?.assignment
}

fn has_copy_named(attempt: Attempt, file: Seen) -> Bool {
  attempt.pages.any(page => labels.copy_name(attempt, page) == names.file_name(file.path))
}

fn has_label_of(attempt: Attempt, file: Seen) -> Bool {
  labels.has_label(names.file_name(file.path), labels.label_of(attempt))
}

// Two pupils who hand in the same thing may rightly get the same marks.
fn has_page(attempt: Attempt, digest: Digest) -> Bool {
  attempt.pages.any(page => page.digest == digest)
}
