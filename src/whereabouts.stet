// Where the pages that were collected are now. `files` is always what their pupil's folder has.
import ./ledger { Digest, Ledger, Page }
import ./survey { Seen, Survey }

// Returns the page's path, which is another if it has been moved, or none if it's gone.
pub fn path_now(page: Page, files: [Seen]) -> Text? {
  same = files.filter(file => file.digest == page.digest)
  (same.first_where(file => file.path == page.path) else same.first())?.path
}

pub fn as_file(page: Page, path: Str) -> Seen {
  Page { digest, modified, arrived, .. } = page
  Seen { path, digest, modified, arrived, still_for: forever }
}

// Returns the last page that was collected from each path that has no file now. It can stand in for
// that file, since its original is kept.
pub fn departed(book: Ledger, pupil: Str, files: [Seen]) -> List<Seen> {
  taken = Set.of(files.map(file => file.path))
  var latest = Map<Text, Seen>()
  pages = book.pages_of(pupil, page => not taken.has(page.path))
  for page in pages.sorted_by(each => each.arrived) { latest[page.path] = as_file(page, page.path) }
  latest.values()
}

// Returns another pupil who has handed in these bytes, whether or not they've been collected.
pub fn other_pupil(book: Ledger, found: Survey, pupil: Str, digest: Digest) -> Text? {
  for other in book.attempts {
    if other.pupil != pupil and other.pages.any(page => page.digest == digest) {
      return other.pupil
    }
  }

  for other, files in found.pupils {
    if other != pupil and files.any(file => file.digest == digest) { return other }
  }

  none
}

// Returns the pupil that a page may have been moved to, if it's gone from its own pupil's folder.
pub fn moved_to(book: Ledger, found: Survey, pupil: Str, page: Page) -> Text? {
  files = try found.pupils.get(pupil)
  if files.any(file => file.digest == page.digest) { return none }
  other_pupil(book, found, pupil, page.digest)
}

// Returns the paths that this very file was collected under, since it may have been moved. The same
// bytes in a second file may be work for something else.
pub fn collected_as(book: Ledger, pupil: Str, file: Seen, files: [Seen]) -> List<Text> {
  pages = book.pages_of(pupil, page => page.digest == file.digest)
  counted = pages.filter(page => not page.is_withdrawn).map(page => page.source())
  earlier = pages.filter(page => page.source() == file.path).flat_map(page => page.moved_from)
  paths = earlier + pages.filter_map(page => {
    // Two paths that both count were two files, unless one was gone when the other was collected.
    is_second =
      counted.has(file.path) and counted.has(page.source()) and not page.moved_from.has(file.path)
    if is_second { none } else { page.source() }
  })

  gone = paths.filter(path => not files.any(it => it.path == path and it.digest == file.digest))
  gone + [file.path]
}
