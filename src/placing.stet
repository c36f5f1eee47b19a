// The teacher's own say about which assignment a file is for, which overrules its name.
import cli
import error
import ./collecting
import ./intake { Arrival }
import ./ledger { Decision }
import ./report { Report }
import ./survey { Seen }
import ./visit { Visit }
import ./whereabouts

pub data Options {
  also: Bool,  // don't take the files off any other assignment
}

pub Options is cli.Cli

data Chosen { pupil: Text, file: Seen }

// Each of `paths` begins with pupils/. A folder stands for the files in it that have to be placed.
fn choose(visit: Visit, paths: [Text]) -> List<Chosen> {
  unplaced = intake.sort_out(visit.found, visit.listed, visit.book).unplaced
  var chosen = List<Chosen>()
  for path in paths {
    before = chosen.size
    for pupil, _ in visit.found.pupils {
      below = path.strip_prefix("pupils/{pupil}/") else continue
      file = work_at(visit, pupil, below) else continue
      chosen.push(Chosen { pupil, file })
    }

    for each in unplaced {
      if "pupils/{each.pupil}/{each.file.path}".starts_with("{path}/") {
        chosen.push(Chosen { pupil: each.pupil, file: each.file })
      }
    }

    if chosen.size == before {
      fail error.other("there's no pupil's work to place at {path}")
    }
  }

  chosen.sorted_by(each => each.file.modified)
}

// Returns the file at this path in a pupil's folder, or the page that has left it.
fn work_at(visit: Visit, pupil: Str, path: Str) -> Seen? {
  files = visit.found.pupil_files(pupil)
  if files.first_where(it => it.path == path and not it.is_empty) is some(file) { return file }
  page = try whereabouts.departed(visit.book, pupil, files).first_where(it => it.path == path)

  // The survey leaves out a file that it couldn't read, which may be a newer version.
  if visit.class.top.stat("pupils/{pupil}/{path}") is not none { return none }

  moved = files.first_where(it => {
    it.digest == page.digest and whereabouts.collected_as(visit.book, pupil, it, files).has(path)
  })

  moved else page
}

fn Chosen.is_in(self, visit: Visit, title: Str) -> Bool {
  visit.book.attempts.any(attempt => {
    attempt.pupil == @pupil
      and attempt.assignment == title
      and attempt.pages.any(page => page.digest == @file.digest)
  })
}

fn Chosen.decision(self) -> Decision {
  Decision { pupil: @pupil, path: @file.path, digest: @file.digest }
}

fn Chosen.collected_as(self, visit: Visit) -> List<Text> {
  whereabouts.collected_as(visit.book, @pupil, @file, visit.found.pupil_files(@pupil))
}

// Places none of the files if one has changed in the last `settle`, so it can just be run again.
pub fn place(
  edit visit: Visit,
  title: Str,
  paths: [Text],
  options: Options,
  settle: Duration,
  edit report: Report,
) {
  chosen = choose(visit, paths)
  if chosen.first_where(each => visit.book.worksheets.has(each.file.digest)) is some(blank) {
    path = "pupils/{blank.pupil}/{blank.file.path}"
    fail error.other("{path} is an untouched worksheet, so nothing was placed")
  }

  if chosen.first_where(each => visit.book.due_notes.has(each.file.digest)) is some(note) {
    path = "pupils/{note.pupil}/{note.file.path}"
    fail error.other("{path} is a note of a due time, so nothing was placed")
  }

  if chosen.first_where(each => not each.file.is_settled(settle)) is some(busy) {
    path = "pupils/{busy.pupil}/{busy.file.path}"
    return report.add(:waiting, "{path} is still arriving, so nothing was placed")
  }

  for each in chosen {
    collected_as = each.collected_as(visit)
    if not each.is_in(visit, title) {
      arrival = Arrival { pupil: each.pupil, assignment: title, file: each.file, is_placed: true }
      collecting.take_in(edit visit, arrival, edit report)
    }

    // A file that couldn't be read is still for the teacher to place.
    if not each.is_in(visit, title) { continue }
    if options.also {
      // The file keeps what its name says too, or that assignment would be missing.
      visit.book.count_also(each.decision(), collected_as, title)
    } else {
      visit.book.decide(each.decision(), collected_as, "{title}")
    }
  }

  visit.update_holds(edit report)
  visit.save()
  collecting.make_copies(edit visit, edit report)
}

pub fn ignore(edit visit: Visit, paths: [Text], edit report: Report) {
  chosen = choose(visit, paths)
  for each in chosen {
    visit.book.decide(each.decision(), each.collected_as(visit), none)
  }

  visit.update_holds(edit report)
  visit.save()
  for each in chosen {
    report.add(:done, "ignored pupils/{each.pupil}/{each.file.path}")
  }
}
