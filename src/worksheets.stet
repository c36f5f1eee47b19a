// The files that the teacher gives out. Each is checked first, since everyone will get its bytes.
import cli
import error
import file_details
import io
import system
import ./class
import ./labels
import ./ledger { Decision, Digest, Ledger }
import ./marks
import ./names
import ./owners { Owners }
import ./visit { Visit }

// Only `check` makes one, and a file can't be given out without it.
pub type Worksheet {
  pub readonly source: Path,
  pub readonly name: Text,
  pub readonly digest: Digest,
}

// Fails if any of the files can't be a worksheet for the class at `top`.
pub fn check_all(visit: Visit, top: Path, files: [cli.File]) -> List<Worksheet> {
  // Nobody's page is given out, even if it's ignored, and nor is a marked copy that's on record.
  claim if succeeds {
    every worksheet in result { not visit.book.has_page(worksheet.digest) }
  }

  claim if succeeds {
    every worksheet in result { is_nobodys(visit.book, worksheet.digest) }
  }

  claim if succeeds {
    every worksheet in result { not visit.book.due_notes.has(worksheet.digest) }
  }

  known = Owners.new(visit.book, visit.found)
  files.map(file => check(visit, known, top, file))
}

spec fn is_nobodys(book: Ledger, digest: Digest) -> Bool {
  every attempt in book.attempts {
    every page: Digest { not owners.is_on_record(attempt, page, digest) }
  }
}

fn check(visit: Visit, known: Owners, top: Path, typed: cli.File) -> Worksheet {
  proved require known.covers(visit.book)
  claim if succeeds { is_nobodys(visit.book, result.digest) }
  claim if succeeds { not visit.book.has_page(result.digest) }
  claim if succeeds { not visit.book.due_notes.has(result.digest) }

  source = typed.path()
  for folder in ["pupils", "marking", ".homework"] {
    if io.is_within(source, "{top}/{folder}") { fail refusal(typed, "it's inside {folder}/") }
  }

  file = file_details.open_regular_file(source)
  digest = class.digest_of(file)
  details = file_details.metadata_of(file)
  if details.size == 0 { fail refusal(typed, "it's empty") }
  if known.of(digest).first() is some(owner) {
    fail refusal(typed, "it's a page of {owner.pupil}'s, or a marked copy of one")
  }

  // Others would get a time that may not be theirs.
  if visit.book.due_notes.has(digest) { fail refusal(typed, "it's a note of a due time") }

  // Bytes that were checked before are in the pupils' folders by now.
  if not visit.book.worksheets.has(digest) {
    if feedback_for(visit, digest) is some(pupil) {
      fail refusal(typed, "it's feedback for {pupil}")
    }

    if uncollected(visit, digest, details.changed.moment()) is some(path) {
      fail refusal(typed, "it may be a copy of {path}. If that isn't work, use `homework ignore`")
    }

    // The survey doesn't read a file that has two names.
    if details.links > 1 and not visit.found.incomplete.is_empty() {
      fail refusal(typed, "it has a second hard link, which may be in the class")
    }
  }

  Worksheet { source, name: names.file_name(typed.text()), digest }
}

// Returns the pupil that these bytes were sent to, or are under the label of.
fn feedback_for(visit: Visit, digest: Digest) -> Text? {
  visit.book.attempts.first_where(attempt => {
    attempt.announced.has(digest)
      or marks.files_of(attempt, visit.found).any(file => file.digest == digest)
  })?.pupil
}

// Returns the path of a pupil's file that the teacher's may have been copied from. One that was
// made after the teacher's last `changed` is a copy that was handed out by hand.
fn uncollected(visit: Visit, digest: Digest, changed: Moment) -> Text? {
  for pupil, files in visit.found.pupils {
    for file in files {
      if file.digest != digest or file.time() > changed { continue }
      if visit.book.decisions.has(Decision { pupil, path: file.path, digest }) { continue }
      return "pupils/{pupil}/{file.path}"
    }
  }

  none
}

fn refusal(typed: cli.File, why: Str) -> error.Error {
  error.other(system.unquoted_line("{typed.text()} can't be a worksheet, since {why}"))
}

// A worksheet such as "shop.bak" would be passed over for its name. Returns the paths of such
// worksheets, and of the copies and feedback that are named after them.
pub fn oddly_named(book: Ledger) -> Set<Text> {
  var paths = Set<Text>()
  for pupil, tasks in book.tasks {
    for _, task in tasks {
      for handout in task.handouts {
        if names.is_scratch(handout.path) { paths.add("pupils/{pupil}/{handout.path}") }
      }
    }
  }

  for attempt in book.attempts {
    for page in attempt.pages {
      if not names.is_scratch(page.path) { continue }
      paths.add("marking/{attempt.assignment}/{labels.copy_name(attempt, page)}")
      for sent in attempt.returned { paths.add("pupils/{attempt.pupil}/{sent.path}") }
    }
  }

  paths
}
