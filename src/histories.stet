// Where some bytes in a pupil's folder have been before, as that pupil's pages or feedback.
import ./ledger { Digest, Ledger }
import ./returned_names

// A page with these bytes, which may still be waiting to be collected.
data AsPage {
  assignment: Text,
  source: Text,  // the path of the file that it stands for
  collected_from: Text? = none,
  is_withdrawn: Bool = false,
  is_placed: Bool = false,
}

// Feedback with these bytes, which is a marked copy or else a comment.
data AsFeedback { assignment: Text, is_marked_copy: Bool }

pub type History { pages: List<AsPage> = [], feedback: List<AsFeedback> = [] }

pub fn History.new() -> History { History {} }

pub fn of_pupil(pupil: Str, book: Ledger) -> Map<Digest, History> {
  var all = Map<Digest, History>()
  for attempt in book.attempts {
    if attempt.pupil != pupil { continue }
    for page in attempt.pages {
      all.get_or_insert(page.digest, History.new()).pages.push(AsPage {
        assignment: attempt.assignment,
        source: page.source(),
        collected_from: page.path,
        is_withdrawn: page.is_withdrawn,
        is_placed: page.is_placed(),
      })
    }

    for digest in attempt.announced {
      all.get_or_insert(digest, History.new()).feedback.push(AsFeedback {
        assignment: attempt.assignment,
        is_marked_copy: attempt.marked.any(marked => marked.digest == digest),
      })
    }
  }

  all
}

// Adds a file that's about to be collected, so that a second copy of it isn't.
pub fn History.add_arrival(edit self, assignment: Str, path: Str) {
  @pages.push(AsPage { assignment, source: path })
}

pub fn History.is_empty(self) -> Bool { @pages.is_empty() and @feedback.is_empty() }

fn History.is_only_feedback(self) -> Bool { @pages.is_empty() and not @feedback.is_empty() }

// Whether the bytes are the teacher's marks on a page, and have never been a page themselves.
pub fn History.is_only_marks(self) -> Bool {
  @is_only_feedback() and @feedback.any(sent => sent.is_marked_copy)
}

// Whether the file at this path was collected for the assignment by its name, and still counts.
pub fn History.counts_by_name(self, title: Str, path: Str) -> Bool {
  @pages.any(page => {
    page.assignment == title and page.source == path and not (page.is_withdrawn or page.is_placed)
  })
}

// Whether the bytes count as a page of this assignment, or were sent as feedback on it.
pub fn History.belongs_to(self, title: Str) -> Bool {
  @pages.any(page => page.assignment == title and not page.is_withdrawn)
    or @feedback.any(sent => sent.assignment == title)
}

// Whether the bytes have been seen before, and would add nothing to any of these assignments.
pub fn History.accounts_for(self, titles: [Text]) -> Bool {
  not @is_empty() and titles.all(title => @belongs_to(title))
}

// Whether there's more to know of the bytes than that the teacher placed the file at this path.
pub fn History.has_more_than_placing(self, path: Str) -> Bool {
  not @feedback.is_empty() or @pages.any(page => not page.is_placed or page.source != path)
}

// Whether the program may have made the file at this path: as feedback, wherever that is now, or as
// a page that was put back just there.
pub fn History.may_have_come_back(self, path: Str) -> Bool {
  not @feedback.is_empty()
    or @pages.any(
      page => page.collected_from is some(first) and returned_names.is_put_back(path, first)
    )
}

// Whether it takes the teacher to say that a file with these bytes is work for this assignment,
// however it's named.
pub fn History.needs_placing_in(self, title: Str) -> Bool {
  was_taken_off = @pages.any(page => page.assignment == title and page.is_withdrawn)
  belongs_nowhere = @feedback.is_empty() and @pages.all(page => page.is_withdrawn)

  // A renamed comment can't be told from an answer of the pupil's own, if both just say "12".
  was_taken_off or (belongs_nowhere and not @is_empty()) or @is_only_feedback()
}
