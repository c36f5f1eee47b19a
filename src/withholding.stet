// Keeps back feedback on a page that may not be its pupil's work, such as a sibling's photo. The
// file has the right label, so the doubt is about the page.
import ./labels
import ./ledger { Attempt, Digest, Ledger, Page, Waiver }
import ./names
import ./owners { Owners }
import ./survey { Seen, Survey }
import ./whereabouts

pub type Reason = ignored | moved_to(pupil: Text)

// What the file has to do with the page.
pub type Tie =
  | shows       // it's that page with marks
  | only_label  // its attempt has no page that's any better
  | may_show    // the teacher named it, so it could show any page

pub data Withheld { reason: Reason, page: Page, tie: Tie }

// Whether the file is the teacher's copy of this page, by its name or by the ledger.
spec fn is_copy_of(book: Ledger, attempt: Attempt, page: Page, file: Seen) -> Bool {
  labels.page_answered(attempt, file.path) == page
    or any other in book.attempts { owners.is_on_record(other, page.digest, file.digest) }
}

spec fn was_ignored(book: Ledger, pupil: Str, page: Page) -> Bool {
  page.is_ignored
    or (page.is_withdrawn and every attempt in book.attempts {
      attempt.pupil != pupil or attempt.pages.all(it => it.digest != page.digest or it.is_withdrawn)
    })
}

spec fn has_moved(book: Ledger, found: Survey, pupil: Str, page: Page) -> Bool {
  own = found.pupils.get(pupil) else return false
  is_collected = any other in book.attempts {
    other.pupil != pupil and other.pages.any(it => it.digest == page.digest)
  }

  is_found = any other, files in found.pupils {
    other != pupil and files.any(it => it.digest == page.digest)
  }

  own.all(it => it.digest != page.digest) and (is_collected or is_found)
}

// Releasing a file only makes up for a page that has moved.
spec fn is_barred(book: Ledger, found: Survey, attempt: Attempt, page: Page, file: Seen) -> Bool {
  was_ignored(book, attempt.pupil, page)
    or (has_moved(book, found, attempt.pupil, page)
      and not attempt.released.has(names.file_name(file.path)))
}

// The file isn't a copy of a barred page, and its attempt has a page that isn't barred.
pub spec fn may_go(book: Ledger, found: Survey, attempt: Attempt, file: Seen) -> Bool {
  every page in attempt.pages {
    if is_barred(book, found, attempt, page, file) {
      not is_copy_of(book, attempt, page, file)
        and any other in attempt.pages { not is_barred(book, found, attempt, other, file) }
    }
  }
}

// Either the program gave the file its name, as the comments or as the copy of a page that isn't
// barred, or the teacher has released it in spite of each page that is.
pub spec fn is_no_guess(book: Ledger, found: Survey, attempt: Attempt, file: Seen) -> Bool {
  name = names.file_name(file.path)
  is_own_copy = any page in attempt.pages {
    name == labels.copy_name(attempt, page) and not is_barred(book, found, attempt, page, file)
  }

  name == labels.comments_name(attempt) or is_own_copy or every page in attempt.pages {
    if is_barred(book, found, attempt, page, file) {
      attempt.waivers.any(waiver => waiver.name == name and waiver.page == page.digest)
    }
  }
}

pub fn judge(
  book: Ledger,
  found: Survey,
  known: Owners,
  attempt: Attempt,
  file: Seen,
) -> Withheld? {
  proved require known.covers(book)
  claim if result is none { may_go(book, found, attempt, file) }
  claim if result is none { is_no_guess(book, found, attempt, file) }

  // Nothing is held unless one of the attempt's pages is barred.
  claim if result is not none {
    any page in attempt.pages { is_barred(book, found, attempt, page, file) }
  }

  if judge_pages(book, found, known, attempt, file) is some(why) { return why }
  name = names.file_name(file.path)
  if labels.is_collected_name(attempt, name) { return none }
  for page in attempt.pages {
    reason = doubt_about(book, found, attempt, page, name) else continue
    if not attempt.waivers.has(waiver(name, page, reason)) {
      return Withheld { reason, page, tie: :may_show }
    }
  }

  none
}

// Returns why the page stands in the way of the file with this name, if it does.
fn doubt_about(book: Ledger, found: Survey, attempt: Attempt, page: Page, name: Str) -> Reason? {
  if book.is_ignored(attempt.pupil, page) { return :ignored }
  if attempt.released.has(name) { return none }
  :moved_to(try whereabouts.moved_to(book, found, attempt.pupil, page))
}

fn waiver(name: Str, page: Page, reason: Reason) -> Waiver {
  Waiver { name, page: page.digest, is_ignored: reason is :ignored }
}

// Lets the file of this name go, in spite of the pages that are now in doubt in the attempt at
// `at`.
pub fn waive(edit book: Ledger, found: Survey, at: Int, name: Str) {
  attempt = book.attempts[at]
  for page in attempt.pages {
    reason = doubt_about(book, found, attempt, page, name) else continue
    book.add_waiver(at, waiver(name, page, reason))
  }
}

// A file is held for a page that it's a copy of, or if every page of its attempt is in doubt. An
// ignored page is looked for first, since `release` mustn't end that hold.
fn judge_pages(
  book: Ledger,
  found: Survey,
  known: Owners,
  attempt: Attempt,
  file: Seen,
) -> Withheld? {
  proved require known.covers(book)
  claim if result is none { may_go(book, found, attempt, file) }
  claim if result is not none {
    any page in attempt.pages { is_barred(book, found, attempt, page, file) }
  }

  copied = pages_copied(known, attempt, file)
  prove every page in attempt.pages {
    if is_copy_of(book, attempt, page, file) { copied.has(page) }
  }

  prove every page in attempt.pages {
    was_ignored(book, attempt.pupil, page) == book.is_ignored(attempt.pupil, page)
  }

  prove every page in attempt.pages {
    has_moved(book, found, attempt.pupil, page)
      == (whereabouts.moved_to(book, found, attempt.pupil, page) is not none)
  }

  if copied.first_where(page => book.is_ignored(attempt.pupil, page)) is some(page) {
    return Withheld { reason: :ignored, page, tie: :shows }
  }

  kept = attempt.pages.filter(page => not book.is_ignored(attempt.pupil, page))
  first = kept.first()
    else return Withheld { reason: :ignored, page: try attempt.pages.first(), tie: :only_label }

  if attempt.released.has(names.file_name(file.path)) { return none }
  for page in copied {
    other = whereabouts.moved_to(book, found, attempt.pupil, page) else continue
    return Withheld { reason: :moved_to(other), page, tie: :shows }
  }

  if kept.any(page => whereabouts.moved_to(book, found, attempt.pupil, page) is none) {
    return none
  }

  other = try whereabouts.moved_to(book, found, attempt.pupil, first)
  Withheld { reason: :moved_to(other), page: first, tie: :only_label }
}

// Returns the pages that the file may be a copy of. Its name isn't all that counts, since the
// teacher may have changed that.
fn pages_copied(known: Owners, attempt: Attempt, file: Seen) -> List<Page> {
  claim every page in result { attempt.pages.has(page) }
  claim every page in attempt.pages {
    if labels.page_answered(attempt, file.path) == page
        or known.of(file.digest).any(owner => owner.page == page.digest) {
      result.has(page)
    }
  }

  clues: List<Digest?> = [
    labels.page_answered(attempt, file.path)?.digest,
    attempt.page_of_sheet(file.identity),
    attempt.withheld.get(file.path),
  ]

  attempt.pages.filter(page => {
    clues.has(page.digest) or known.of(file.digest).any(owner => owner.page == page.digest)
  })
}

pub fn Withheld.description(self, book: Ledger, found: Survey, pupil: Str) -> Text {
  path = path_to_type(book, pupil, @page, found.pupil_files(pupil))
  page = "{if path is none { "an earlier " } else { "" }}pupils/{pupil}/{path else @page.path}"
  (why, advice, further) = match @reason {
    :ignored =>
      ("you've ignored {page}", "Delete this file", ", or use `homework place` on that page")
    :moved_to(other) => (
      "{page} is gone and {other} has handed it in",
      "If it's {pupil}'s work, use `homework release`. Otherwise delete this file",
      ", and use `homework ignore` on that page",
    )
  }

  if @tie is :may_show {
    way_out = "If it's for {pupil}, use `homework release`. Otherwise delete this file"
    return "is held, since {why}, and this file may show that page. {way_out}"
  }

  "is held, since {why}. {advice}{if path is none { "" } else { further }}"
}

// Returns how to name the page to `place` or `ignore`, or none if a newer file has taken its path.
fn path_to_type(book: Ledger, pupil: Str, page: Page, files: [Seen]) -> Text? {
  whereabouts.path_now(page, files)
    else whereabouts.path_now(page, whereabouts.departed(book, pupil, files))
}
