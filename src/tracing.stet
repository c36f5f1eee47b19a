// Follows the teacher's files from one run to the next, since a file that has been renamed no
// longer says whose it was. Every command does this first.
import ./labels
import ./ledger { Ledger, Marked }
import ./marks
import ./owners { Owners }
import ./privacy { Held }
import ./survey { Survey }

// Records whose each new marked copy is, and returns the files that are held back.
pub fn update(edit book: Ledger, found: Survey) -> List<Held> {
  known = Owners.new(book, found)
  var held = List<Held>(), seen = List<(Int, Marked)>()
  for at, attempt in book.attempts {
    for file in marks.unsent(attempt, found) {
      if privacy.clear(book, known, attempt, file) is :doubted(doubt) {
        held.push(Held { at, file, doubt })

        // Bytes stay with the attempt that had them first, so that they can be moved back. If they
        // appeared under two labels at once, they could be either's.
        if doubt is :named_for(_) or known.of(file.digest).any(owner => not owner.is_new) {
          continue
        }
      }

      page = labels.page_answered(attempt, file.path) else continue
      seen.push((at, Marked { page: page.digest, digest: file.digest }))
    }
  }

  for (at, marked) in seen { book.note_marked(at, marked) }
  for each in held { each.record(edit book) }
  held
}
