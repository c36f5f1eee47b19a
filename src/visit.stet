// One turn at a class: its folder, locked, and all that was in it when the turn began.
import error
import ./assignments { Assignment }
import ./class { Class }
import ./folders
import ./holds { Held }
import ./lateness
import ./ledger { Ledger }
import ./marks { Stray }
import ./report { Report }
import ./survey { Survey }
import ./tracing
import ./worksheets

pub data Visit {
  class: Class,
  listed: List<Assignment>,
  book: Ledger,
  found: Survey,
  held: List<Held>,
  strays: List<Stray>,
}

pub fn Visit.begin(path: Path, edit report: Report) -> Visit {
  opened = Class.open(path)
  listed = opened.read_assignments()
  saved = opened.read_ledger()
  var found = survey.look_at(opened, worksheets.oddly_named(saved), edit report)
  known = known_pupils(opened, saved, found.pupils.keys(), edit report)
  for pupil in found.pupils.keys() {
    if not known.has(pupil) { found.incomplete.add(:pupil(pupil)) }
  }

  found.pupils.retain((pupil, _) => known.has(pupil))

  strays = marks.strays(saved, found)
  var visit = Visit { class: opened, listed, book: saved, found, held: [], strays }
  visit.update_holds(edit report)
  lateness.record_times(edit visit.book, visit.found)

  // The list is still worth showing if the disk is full.
  if visit.book != saved {
    visit.save() catch e { report.add_failure(e) }
  }

  visit
}

// Works out what's held, and reports that in place of what was. The caller has to save the ledger.
pub fn Visit.update_holds(edit self, edit report: Report) {
  @held = tracing.update(edit @book, @found, (title, file) => @class.read_comment(title, file))
  report.remove(:held)
  for each in @held { report.add(:held, each.description(@book, @found)) }
}

// Holds a file that work collected in this turn has put in doubt. Returns false if it was already
// held. The caller has to save the ledger.
pub fn Visit.hold(edit self, take new: Held, edit report: Report) -> Bool {
  if @held.any(each => each.at == new.at and each.file == new.file) { return false }
  new.record(edit @book)
  report.add(:held, new.description(@book, @found))
  @held.push(new)
  true
}

// A folder that's been renamed or replaced is left out of everything until the teacher confirms it.
fn known_pupils(opened: Class, book: Ledger, pupils: [Text], edit report: Report) -> Set<Text> {
  var tags = Map<Text, List<Text>>(), known = Set<Text>()
  for pupil in pupils {
    tags[pupil] = opened.read_tags(pupil) catch e {
      report.add_failure(e)
      continue
    }
  }

  for pupil, _ in tags {
    match folders.doubt(tags, book, pupil) {
      some(reason) => report.add(:left_alone, reason)
      none => known.add(pupil)
    }
  }

  known
}

pub fn Visit.is_listed(self, title: Str) -> Bool { @listed.any(each => each.title == title) }

// Returns the title of the assignment that the teacher typed.
pub fn Visit.title_of(self, typed: Str) -> Text {
  assignments.find(@listed, typed) else fail error.other("assignments.txt doesn't have {typed}")
}

// The same, for a command that takes every assignment unless one is named.
pub fn Visit.chosen(self, typed: Text?) -> Text? { @title_of(try typed) }

// A file with no label may be feedback that the teacher saved under the wrong name.
pub fn Visit.report_strays(self, only: Text?, edit report: Report) {
  for stray in @strays {
    if only is some(wanted) and stray.assignment != wanted { continue }
    report.add(:left_alone, "marking/{stray.assignment}/{stray.file.path} has no attempt's label")
  }
}

pub fn Visit.save(self) { @class.save_ledger(@book) }
