// Tells each pupil their due time, by a note in their hand-in folder. A note is on record before
// it's made, so that a run that's cut short leaves none that passes for work.
import zone { Zone }
import ./class
import ./due_times
import ./ledger { Digest, Ledger, Posted, Task }
import ./names
import ./report { Report }
import ./visit { Visit }

// Only `note_for` makes one, and a note can't be given without it.
pub type DueNote {
  pub readonly pupil: Text,
  pub readonly name: Text,
  pub readonly text: Text,
  pub readonly digest: Digest,
}
  claim @digest == class.digest_of_text(@text)

// Whether the note has the time that the list goes by, for the pupil who gets it.
spec fn DueNote.is_true(self, book: Ledger, title: Str, here: Zone) -> Bool {
  book.due(@pupil, title) is some(due)
    and @text == "{title} is due {due_times.show_with_offset(due, here)}\n"
}

fn note_for(book: Ledger, pupil: Str, title: Str, here: Zone) -> DueNote? {
  claim (result is none) == (book.due(pupil, title) is none)
  claim if result is some(note) { note.pupil == pupil and note.is_true(book, title, here) }

  time = due_times.show_with_offset(try book.due(pupil, title), here)
  text = "{title} is due {time}\n"
  name = "due {time.replace(":", ".")}.txt"
  DueNote { pupil, name, text, digest: class.digest_of_text(text) }
}

// A note that has to be made at this path in its pupil's folder.
data Owed { note: DueNote, path: Text }

// Brings these pupils' notes up to date. Their due times have to have been saved.
pub fn update(edit visit: Visit, title: Str, pupils: [Text], edit report: Report) {
  has_times = pupils.any(pupil => visit.book.due(pupil, title) is not none)
  here = if has_times { due_times.local_zone() } else { Zone.new_utc() }

  var owed = List<Owed>(), has_news = false
  for pupil in pupils {
    invariant every each in owed { each.note.is_true(visit.book, title, here) }
    invariant every each in owed { visit.book.due_notes.has(each.note.digest) }

    wanted = note_for(visit.book, pupil, title, here)
    var task: Task = visit.book.task(pupil, title) else panic("assign has recorded it")
    if not visit.found.pupils.has(pupil) {
      if task.note?.digest != wanted?.digest {
        report.add(
          :failed,
          "pupils/{pupil} is unreadable or unconfirmed, so its note is out of date",
        )
      }

      continue
    }

    {
      if prepare(visit, pupil, title, wanted, edit task, edit report) is some(new) {
        owed.push(new)
      }
    } catch e {
      report.add_failure(e)
    }

    if visit.book.task(pupil, title) != task { has_news = true }
    visit.book.set_task(pupil, title, task)
  }

  if has_news { visit.save() }
  for each in owed { give(visit, title, here, each, edit report) }
}

// Removes the pupil's note unless it's the one that's wanted, and records that in its place.
// Returns the new note if it has to be made.
fn prepare(
  visit: Visit,
  pupil: Str,
  title: Str,
  wanted: DueNote?,
  edit task: Task,
  edit report: Report,
) -> Owed? {
  proved require visit.book.task(pupil, title) == task
  claim before class.Class.remove_note(_, owner, gone) {
    visit.book.task(owner, title)?.note == gone
  }

  if task.note is some(had) {
    if had.digest == wanted?.digest and visit.class.pupil_has(pupil, had.path, had.digest) {
      return none
    }

    removed = visit.class.remove_note(pupil, had)
    if not removed.is_empty() { report.add(:done, "removed pupils/{pupil}/{had.path}") }

    // The survey passes over a file with a second hard link, and has said so.
    for path in removed { report.take_back(path) }
    task.note = none
  }

  note = try wanted
  var path = "{title}/{note.name}", version = 1
  is_there = visit.class.pupil_has(pupil, path, note.digest)
  while not is_there and visit.class.top.exists("pupils/{pupil}/{path}") {
    version += 1
    path = "{title}/{names.numbered(note.name, version)}"
  }

  task.note = Posted { path, digest: note.digest }
  if is_there { none } else { Owed { note, path } }
}

fn give(visit: Visit, title: Str, here: Zone, owed: Owed, edit report: Report) {
  proved require owed.note.is_true(visit.book, title, here)
  proved require visit.book.due_notes.has(owed.note.digest)

  visit.class.give_note(owed.note, owed.path) catch e { return report.add_failure(e) }
  report.add(:done, "gave pupils/{owed.note.pupil}/{owed.path}")
}
