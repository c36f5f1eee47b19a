// Returned files are named after their pages, and a pupil may use one name for two assignments.
// This decides when a returned file has to name its assignment too.
import ./ledger { Attempt, Ledger, Page }
import ./names
import ./survey { Seen }
import ./whereabouts

// Returns the pupil's other assignments that have had a page of this one's name, going by where
// each was found and where it is now. `files` is what the pupil's folder has.
fn others_with_name(book: Ledger, attempt: Attempt, page: Page, files: [Seen]) -> List<Text> {
  paths: List<Text> = [page.path, whereabouts.path_now(page, files) else page.path]
  stems = paths.map(path => "{names.stem_of(path)}")
  alike = files.filter(file => has_any_stem(file.path, stems)).map(file => file.digest)
  book.attempts.filter_map(other => {
    is_namesake = is_other_work(other, attempt) and other.pages.any(each => {
      if has_any_stem(each.path, stems) { return true }
      if each.digest != page.digest and not alike.has(each.digest) { return false }

      // If both are gone, the one that's put back serves for the two.
      has_any_stem(whereabouts.path_now(each, files) else return true, stems)
    })

    if is_namesake { other.assignment } else { none }
  })
}

fn is_other_work(other: Attempt, attempt: Attempt) -> Bool {
  other.pupil == attempt.pupil and other.assignment != attempt.assignment
}

fn has_any_stem(path: Str, stems: [Text]) -> Bool { stems.any(stem => names.has_stem(path, stem)) }

// Whether all of the attempt's feedback has to name its assignment.
pub fn has_namesake(book: Ledger, attempt: Attempt, files: [Seen]) -> Bool {
  attempt.pages.any(page => not others_with_name(book, attempt, page, files).is_empty())
}

// Whether the page has to name its assignment when it's put back. One file that was placed in both
// is only put back once, so it needn't.
pub fn is_ambiguous(book: Ledger, attempt: Attempt, page: Page, files: [Seen]) -> Bool {
  others_with_name(book, attempt, page, files).any(title => {
    not book.attempts.any(other => {
      other.pupil == attempt.pupil
        and other.assignment == title
        and other.pages.any(each => each.digest == page.digest)
    })
  })
}

// Whether another assignment's feedback has gone back under a name like this one. Its page may have
// moved on since, or two long names may have been shortened alike.
pub fn is_used_elsewhere(book: Ledger, attempt: Attempt, path: Str) -> Bool {
  stem = names.stem_of(path)
  book.attempts.any(other => {
    is_other_work(other, attempt) and other.returned.any(sent => names.has_stem(sent.path, stem))
  })
}
