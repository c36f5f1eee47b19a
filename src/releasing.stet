// The teacher's own say that a held file may go back. holds.stet says which holds that ends.
import error
import ./report { Report }
import ./visit { Visit }

// Each of `paths` begins with marking/. If one can't be released, none is.
pub fn release(edit visit: Visit, paths: [Text], edit report: Report) {
  for path in paths {
    held = visit.held.first_where(each => each.path(visit.book) == path)
      else fail error.other("there's no held file at {path}")
    held.release(edit visit.book, visit.found)
  }

  visit.update_holds(edit report)
  visit.save()
  report.keep_only(:failed)
  for path in paths { report.add(:done, "released {path}") }
}
