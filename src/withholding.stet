// Finds the holds that are about a page, which may not be its pupil's work but a sibling's.
import ./holds { Hold }
import ./labels
import ./ledger { Attempt, Digest, Ledger, Page, Release }
import ./names
import ./owners { Owners }
import ./survey { Seen, Survey }
import ./whereabouts

pub type Reason = ignored | moved_to(pupil: Text)

// A page that may not be its pupil's work.
pub data Doubt { page: Page, reason: Reason }

pub fn Doubt.is_ignored(self) -> Bool { @reason is :ignored }

// Returns the release that the file of this name needs, if it may show the page.
pub fn Doubt.release_for(self, name: Str) -> Release {
  Release { name, despite: :one_doubt(@page.digest, @is_ignored()) }
}

// Whether the file is the teacher's copy of this page, by its name or by the ledger.
spec fn is_copy_of(book: Ledger, attempt: Attempt, page: Page, file: Seen) -> Bool {
  labels.page_answered(attempt, file.path) == page
    or any other in book.attempts { owners.is_on_record(other, page.digest, file.digest) }
}

spec fn was_ignored(book: Ledger, pupil: Str, page: Page) -> Bool {
  page.is_ignored
    or (page.is_withdrawn and every attempt in book.attempts {
      attempt.pupil != pupil or attempt.pages.all(it => it.digest != page.digest or it.is_withdrawn)
    })
}

spec fn has_moved(book: Ledger, found: Survey, pupil: Str, page: Page) -> Bool {
  own = found.pupils.get(pupil) else return false
  is_collected = any other in book.attempts {
    other.pupil != pupil and other.pages.any(it => it.digest == page.digest)
  }

  is_found = any other, files in found.pupils {
    other != pupil and files.any(it => it.digest == page.digest)
  }

  own.all(it => it.digest != page.digest) and (is_collected or is_found)
}

// Releasing a file only makes up for a page that has moved.
spec fn is_barred(book: Ledger, found: Survey, attempt: Attempt, page: Page, name: Str) -> Bool {
  was_ignored(book, attempt.pupil, page)
    or (has_moved(book, found, attempt.pupil, page)
      and not attempt.releases.has(Release { name, despite: :any_move }))
}

// The file isn't a copy of a barred page, and its attempt has a page that isn't barred.
pub spec fn may_go(book: Ledger, found: Survey, attempt: Attempt, file: Seen) -> Bool {
  name = names.file_name(file.path)
  every page in attempt.pages {
    if is_barred(book, found, attempt, page, name) {
      not is_copy_of(book, attempt, page, file)
        and any other in attempt.pages { not is_barred(book, found, attempt, other, name) }
    }
  }
}

spec fn is_released(attempt: Attempt, page: Page, name: Str) -> Bool {
  attempt.releases.has(Release { name, despite: :one_doubt(page.digest, true) })
    or attempt.releases.has(Release { name, despite: :one_doubt(page.digest, false) })
}

// Either the program gave the file its name, as the comments or as the copy of a page that isn't
// barred, or the teacher has released it in spite of each page that is.
pub spec fn is_no_guess(book: Ledger, found: Survey, attempt: Attempt, file: Seen) -> Bool {
  name = names.file_name(file.path)
  is_own_copy = any page in attempt.pages {
    name == labels.copy_name(attempt, page) and not is_barred(book, found, attempt, page, name)
  }

  name == labels.comments_name(attempt) or is_own_copy or every page in attempt.pages {
    if is_barred(book, found, attempt, page, name) { is_released(attempt, page, name) }
  }
}

pub fn judge(book: Ledger, found: Survey, known: Owners, attempt: Attempt, file: Seen) -> Hold? {
  proved require known.covers(book)
  claim if result is none { may_go(book, found, attempt, file) }
  claim if result is none { is_no_guess(book, found, attempt, file) }
  claim if result is some(hold) { hold.is_about_page() }

  // Nothing is held unless one of the attempt's pages is barred.
  claim if result is not none {
    any page in attempt.pages {
      is_barred(book, found, attempt, page, names.file_name(file.path))
    }
  }

  name = names.file_name(file.path)
  copied = pages_copied(known, attempt, file)
  prove every page in attempt.pages {
    if is_copy_of(book, attempt, page, file) { copied.has(page) }
  }

  // An ignored page comes first, since `release` mustn't end that hold.
  shown = doubts(book, found, attempt, copied, name)
  if (shown.first_where(each => each.is_ignored()) else shown.first()) is some(doubt) {
    return :shows(doubt)
  }

  if attempt.pages.all(page => doubt_about(book, found, attempt, page, name) is not none) {
    // Here it comes last, since the file can be released if any page has only moved.
    all = doubts(book, found, attempt, attempt.pages, name)
    return :all_in_doubt(all.first_where(each => not each.is_ignored()) else try all.first())
  }

  if labels.is_collected_name(attempt, name) { return none }
  :may_show(try unreleased_doubt(book, found, attempt, name))
}

// Returns the first doubt that the file of this name hasn't been released in spite of.
fn unreleased_doubt(book: Ledger, found: Survey, attempt: Attempt, name: Str) -> Doubt? {
  claim if result is some(doubt) {
    attempt.pages.has(doubt.page) and is_barred(book, found, attempt, doubt.page, name)
  }

  claim every page in attempt.pages {
    if result is none and is_barred(book, found, attempt, page, name) {
      is_released(attempt, page, name)
    }
  }

  for page in attempt.pages {
    doubt = doubt_about(book, found, attempt, page, name) else continue
    if not attempt.releases.has(doubt.release_for(name)) { return doubt }
  }

  none
}

// Returns those of the attempt's `pages` that stand in the way of the file with this name.
pub fn doubts(
  book: Ledger,
  found: Survey,
  attempt: Attempt,
  pages: [Page],
  name: Str,
) -> List<Doubt> {
  claim every doubt in result {
    pages.has(doubt.page) and is_barred(book, found, attempt, doubt.page, name)
  }

  claim every page in pages {
    if is_barred(book, found, attempt, page, name) { result.any(doubt => doubt.page == page) }
  }

  pages.filter_map(page => doubt_about(book, found, attempt, page, name))
}

fn doubt_about(book: Ledger, found: Survey, attempt: Attempt, page: Page, name: Str) -> Doubt? {
  claim (result is not none) == is_barred(book, found, attempt, page, name)
  claim if result is some(doubt) { doubt.page == page }

  prove has_moved(book, found, attempt.pupil, page)
    == (whereabouts.moved_to(book, found, attempt.pupil, page) is not none)

  if book.is_ignored(attempt.pupil, page) { return Doubt { page, reason: :ignored } }
  if attempt.releases.any(each => each.despite is :any_move and each.name == name) { return none }
  Doubt { page, reason: :moved_to(try whereabouts.moved_to(book, found, attempt.pupil, page)) }
}

// Returns the pages that the file may be a copy of. Its name isn't all that counts, since the
// teacher may have changed that.
fn pages_copied(known: Owners, attempt: Attempt, file: Seen) -> List<Page> {
  claim every page in result { attempt.pages.has(page) }
  claim every page in attempt.pages {
    if labels.page_answered(attempt, file.path) == page
        or known.of(file.digest).any(owner => owner.page == page.digest) {
      result.has(page)
    }
  }

  clues: List<Digest?> = [
    labels.page_answered(attempt, file.path)?.digest,
    attempt.page_tracked_as(file.identity),
    attempt.withheld.get(file.path),
  ]

  attempt.pages.filter(page => {
    clues.has(page.digest) or known.of(file.digest).any(owner => owner.page == page.digest)
  })
}
