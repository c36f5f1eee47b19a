// Keeps back feedback on a page that may not be its pupil's work, such as a sibling's photo. The
// file has the right label, so the doubt is about the page.
import ./labels
import ./ledger { Attempt, Digest, Ledger, Page }
import ./names
import ./owners { Owners }
import ./survey { Seen, Survey }
import ./whereabouts

pub type Reason = ignored | moved_to(pupil: Text)

pub data Withheld {
  reason: Reason,
  page: Page,
  is_copy: Bool,  // the file is that page with marks, and not just under the same label
}

// A file is held for a page that it's a copy of, or if every page of its attempt is in doubt. An
// ignored page is looked for first, since `release` mustn't end that hold.
pub fn judge(
  book: Ledger,
  found: Survey,
  known: Owners,
  attempt: Attempt,
  file: Seen,
) -> Withheld? {
  copied = pages_copied(known, attempt, file)
  if copied.first_where(page => book.is_ignored(attempt.pupil, page)) is some(page) {
    return Withheld { reason: :ignored, page, is_copy: true }
  }

  kept = attempt.pages.filter(page => not book.is_ignored(attempt.pupil, page))
  first = kept.first()
    else return Withheld { reason: :ignored, page: try attempt.pages.first(), is_copy: false }

  if attempt.released.has(names.file_name(file.path)) { return none }
  for page in copied {
    other = whereabouts.moved_to(book, found, attempt.pupil, page) else continue
    return Withheld { reason: :moved_to(other), page, is_copy: true }
  }

  if kept.any(page => whereabouts.moved_to(book, found, attempt.pupil, page) is none) {
    return none
  }

  other = try whereabouts.moved_to(book, found, attempt.pupil, first)
  Withheld { reason: :moved_to(other), page: first, is_copy: false }
}

// Returns the pages that the file may be a copy of. Its name isn't all that counts, since the
// teacher may have changed that.
fn pages_copied(known: Owners, attempt: Attempt, file: Seen) -> List<Page> {
  clues: List<Digest?> = [
    labels.page_answered(attempt, file.path)?.digest,
    attempt.page_of_sheet(file.identity),
    attempt.withheld.get(file.path),
  ]

  attempt.pages.filter(page => {
    clues.has(page.digest) or known.of(file.digest).any(owner => owner.page == page.digest)
  })
}

pub fn Withheld.description(self, book: Ledger, found: Survey, pupil: Str) -> Text {
  path = path_to_type(book, pupil, @page, found.pupil_files(pupil))
  page = "{if path is none { "an earlier " } else { "" }}pupils/{pupil}/{path else @page.path}"
  (why, advice, further) = match @reason {
    :ignored =>
      ("you've ignored {page}", "Delete this file", ", or use `homework place` on that page")
    :moved_to(other) => (
      "{page} is gone and {other} has handed it in",
      "If it's {pupil}'s work, use `homework release`. Otherwise delete this file",
      ", and use `homework ignore` on that page",
    )
  }

  "is held, since {why}. {advice}{if path is none { "" } else { further }}"
}

// Returns how to name the page to `place` or `ignore`, or none if a newer file has taken its path.
fn path_to_type(book: Ledger, pupil: Str, page: Page, files: [Seen]) -> Text? {
  whereabouts.path_now(page, files)
    else whereabouts.path_now(page, whereabouts.departed(book, pupil, files))
}
