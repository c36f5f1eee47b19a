// One turn at a class: its folder, locked, and all that was in it when the turn began.
import error
import ./assignments { Assignment }
import ./class { Class }
import ./ledger { Ledger }
import ./report { Report }
import ./survey { Survey }

pub data Visit { class: Class, listed: List<Assignment>, book: Ledger, found: Survey }

pub fn Visit.begin(path: Path, edit report: Report) -> Visit {
  opened = Class.open(path)
  listed = opened.read_assignments()
  book = opened.read_ledger()
  found = survey.look_at(opened, edit report)
  Visit { class: opened, listed, book, found }
}

pub fn Visit.is_listed(self, title: Str) -> Bool { @listed.any(each => each.title == title) }

// Returns the title of the assignment that the teacher typed.
pub fn Visit.title_of(self, typed: Str) -> Text {
  assignments.find(@listed, typed) else fail error.other("assignments.txt doesn't have {typed}")
}

pub fn Visit.save(self) { @class.save_ledger(@book) }
