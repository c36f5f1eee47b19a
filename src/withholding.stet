// Keeps back feedback on a page that may not be its pupil's work, such as a sibling's photo. The
// file has the right label, so the doubt is about the page.
import ./labels
import ./ledger { Attempt, Digest, Ledger, Page }
import ./owners { Owners }
import ./survey { Seen, Survey }
import ./whereabouts

pub data Withheld {
  page: Page,
  is_copy: Bool,  // the file is that page with marks, and not just under the same label
}

pub fn judge(book: Ledger, known: Owners, attempt: Attempt, file: Seen) -> Withheld? {
  copied = pages_copied(known, attempt, file)
  if copied.first_where(page => book.is_ignored(attempt.pupil, page)) is some(page) {
    return Withheld { page, is_copy: true }
  }

  if not attempt.pages.all(page => book.is_ignored(attempt.pupil, page)) { return none }
  Withheld { page: try attempt.pages.first(), is_copy: false }
}

// Returns the pages that the file may be a copy of. Its name isn't all that counts, since the
// teacher may have changed that.
fn pages_copied(known: Owners, attempt: Attempt, file: Seen) -> List<Page> {
  clues: List<Digest?> = [
    labels.page_answered(attempt, file.path)?.digest,
    attempt.page_of_sheet(file.identity),
    attempt.withheld.get(file.path),
  ]

  attempt.pages.filter(page => {
    clues.has(page.digest) or known.of(file.digest).any(owner => owner.page == page.digest)
  })
}

pub fn Withheld.description(self, found: Survey, pupil: Str) -> Text {
  path = whereabouts.path_now(@page, found.pupil_files(pupil)) else @page.path
  advice = "Delete this file, or use `homework place` on that page"
  "is held, since you've ignored pupils/{pupil}/{path}. {advice}"
}
