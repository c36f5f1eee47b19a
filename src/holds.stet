// Why one of the teacher's files is held back, and what ends each kind of hold.
//
// `privacy.clear` judges each unsent file afresh on every run. So a hold ends when its cause does,
// or when the file is deleted. Only what this module puts in the ledger lasts longer than that.
import error
import ./labels
import ./ledger { Ledger, Release }
import ./names
import ./survey { Seen, Survey }
import ./suspects
import ./whereabouts
import ./withholding { Doubt }

pub type Hold =
  // Its bytes or its label may be another pupil's, or another attempt's of the same pupil. It can't
  // be released. Moving it back ends the hold, and changing it leaves `was_misplaced`.
  | misplaced(pupil: Text)
  // It was misplaced, and has been changed since. Moving it back or releasing it ends the hold.
  | was_misplaced(pupil: Text)
  // It's only a comment, whose text has left another attempt unsent. Moving it back ends the hold.
  // So does releasing it, which frees every comment with that text.
  | moved_comment(pupil: Text)
  // It's named after a page of the pupil's other assignment. It can't be released. Moving or
  // renaming it ends the hold.
  | named_for(assignment: Text)
  // It's a copy of a page that's in doubt. If that page is ignored, only placing it ends the hold.
  // If it has moved, releasing the file does, for good and for any later file of that name.
  | shows(Doubt)
  // Every page of its attempt is in doubt. It ends as `shows` does.
  | all_in_doubt(Doubt)
  // The teacher named it, so it could show a page that's in doubt. Releasing it ends the hold, but
  // only until a run finds the file gone, or a new doubt arises.
  | may_show(Doubt)

// Whether the file is under the right label, so that only a page is in question.
pub fn Hold.is_about_page(self) -> Bool { self is :shows(_) | :all_in_doubt(_) | :may_show(_) }

// A file that's held under the label of the attempt at this position in the ledger.
pub data Held { at: Int, file: Seen, hold: Hold }

pub fn Held.path(self, book: Ledger) -> Text {
  "marking/{book.attempts[@at].assignment}/{@file.path}"
}

// Records what a later run could no longer see, once this file or the one it came from has changed.
pub fn Held.record(self, edit book: Ledger) {
  match @hold {
    :misplaced(pupil) | :moved_comment(pupil) => {
      book.hold(@at, @file.digest, pupil)
      suspects.add(edit book, book.attempts[@at], @file, pupil)
    }
    :shows(doubt) => book.withhold(@at, @file.path, doubt.page.digest)
    :was_misplaced(_) | :named_for(_) | :all_in_doubt(_) | :may_show(_) => {}
  }
}

// Takes the teacher's word that the file is for the pupil whose label it has, or fails if that
// isn't enough.
pub fn Held.release(self, edit book: Ledger, found: Survey) {
  match @hold {
    :misplaced(_) | :named_for(_) => fail error.other("{@path(book)} can't be released as it is")
    :was_misplaced(_) => {
      attempt = book.attempts[@at]
      answers = labels.page_answered(attempt, @file.path)?.digest
      book.forget_suspect(attempt.assignment, @file.path)
      book.record_feedback(@at, answers, @file.digest)
      @waive_doubts(edit book, found)
    }
    :moved_comment(_) => {
      book.release_comment(@file.digest)
      @waive_doubts(edit book, found)
    }
    :shows(doubt) | :all_in_doubt(doubt) if doubt.is_ignored() => {
      fail error.other("{@path(book)} can't be released while its page is ignored")
    }
    :shows(_) | :all_in_doubt(_) => {
      book.add_release(@at, Release { name: names.file_name(@file.path), despite: :any_move })
      @waive_doubts(edit book, found)
    }
    :may_show(_) => @waive_doubts(edit book, found)
  }
}

// Rules out `may_show` for the pages that are in doubt now. Every release does this, or the teacher
// would have to release some files twice.
fn Held.waive_doubts(self, edit book: Ledger, found: Survey) {
  (attempt, name) = (book.attempts[@at], names.file_name(@file.path))
  for doubt in withholding.doubts(book, found, attempt, attempt.pages, name) {
    book.add_release(@at, doubt.release_for(name))
  }
}

// Forgets what only lasts as long as its file. `files` are all that the attempt at `at` has left.
pub fn forget_deleted(edit book: Ledger, at: Int, files: [Seen]) {
  book.keep_withheld(at, path => files.any(file => file.path == path))
  book.keep_releases(at, release => match release.despite {
    :any_move => true
    :one_doubt(_, _) => files.any(file => names.file_name(file.path) == release.name)
  })
}

// Says why the file is held, and what the teacher can do about it.
pub fn Held.description(self, book: Ledger, found: Survey) -> Text {
  pupil = book.attempts[@at].pupil
  reason = match @hold {
    :misplaced(other) => "{move_it_back(pupil, other)}, or change it and use `homework release`"
    :was_misplaced(other) => {
      whose = if other == pupil { "for another attempt" } else { "{other}'s" }
      "has changed, but still may be {whose}. If it's in the right place, use `homework release`"
    }
    :moved_comment(other) => {
      "{move_it_back(pupil, other)}, or use `homework release` on it as it is"
    }
    :named_for(title) => "is named after a page of {title}, so move it there or rename it"
    :shows(doubt) | :all_in_doubt(doubt) => {
      path = path_to_type(book, found, pupil, doubt)
      "is held, since {cause(doubt, pupil, path)}. {advice(doubt, pupil, path)}"
    }
    :may_show(doubt) => {
      why = cause(doubt, pupil, path_to_type(book, found, pupil, doubt))
      way_out = "If it's for {pupil}, use `homework release`. Otherwise delete this file"
      "is held, since {why}, and this file may show that page. {way_out}"
    }
  }

  "{@path(book)} {reason}"
}

fn move_it_back(pupil: Str, other: Str) -> Text {
  if other == pupil {
    "may be for another of {other}'s attempts, so it isn't sent from here. Move it back"
  } else {
    "may be {other}'s, so it isn't sent to {pupil}. Move it back"
  }
}

// Returns how to name the page to `place` or `ignore`, or none if a newer file has taken its path.
fn path_to_type(book: Ledger, found: Survey, pupil: Str, doubt: Doubt) -> Text? {
  files = found.pupil_files(pupil)
  whereabouts.path_now(doubt.page, files)
    else whereabouts.path_now(doubt.page, whereabouts.departed(book, pupil, files))
}

fn cause(doubt: Doubt, pupil: Str, path: Text?) -> Text {
  page = "{if path is none { "an earlier " } else { "" }}pupils/{pupil}/{path else doubt.page.path}"
  match doubt.reason {
    :ignored => "you've ignored {page}"
    :moved_to(other) => "{page} is gone and {other} has handed it in"
  }
}

fn advice(doubt: Doubt, pupil: Str, path: Text?) -> Text {
  (for_file, for_page) = match doubt.reason {
    :ignored => ("Delete this file", ", or use `homework place` on that page")
    :moved_to(_) => (
      "If it's {pupil}'s work, use `homework release`. Otherwise delete this file",
      ", and use `homework ignore` on that page",
    )
  }

  "{for_file}{if path is none { "" } else { for_page }}"
}
