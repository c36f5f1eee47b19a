// A class's folder. Every write that the program makes is in this module.
//
//     assignments.txt        the teacher's list
//     pupils/PUPIL/          shared with that pupil
//     marking/ASSIGNMENT/    the teacher's copies
//     .homework/             the program's own files
//
// It's all reached through open folders, which follow no links, so a link that a pupil plants can't
// lead a read or a write into someone else's folder.
import error
import io
import json
import ./assignments { Assignment }
import ./ledger { Ledger }

const assignments_file = "assignments.txt"
const own_folder = ".homework"
const ledger_file = ".homework/ledger.json"
const digests_file = ".homework/digests.json"

const sample_assignments = """
  # One assignment on each line. After an = sign, list what else pupils may call it:
  #
  # Дроби = fractions, дз 5

  """

// Other runs wait for as long as a Class is open.
pub type Class { pub readonly top: io.Folder, lock: io.Lock }

// Makes whatever a class's folder lacks, and leaves alone what it has.
pub fn create(path: Path) {
  top = io.Folder.open_or_create(path)
  top.make_folders("pupils")

  // Pupils may have accounts on this machine, and these two hold everybody's work.
  top.make_folders("marking", mode: 0o700)
  top.make_folders(own_folder, mode: 0o700)

  _lock = top.subfolder(own_folder).lock()
  add_text(top, assignments_file, sample_assignments)
  add_text(top, ledger_file, json.encode(Ledger.new()))
}

// Does nothing if the name is taken.
fn add_text(folder: io.Folder, path: Str, text: Str) {
  if not folder.exists(path) { folder.save_new(path, text) }
  folder.sync(path)
}

pub fn Class.open(path: Path) -> Class {
  top = io.Folder.open_to_edit(path)
  if not top.exists(ledger_file) {
    fail error.other("{top.name} isn't a class's folder. `homework init` makes it one")
  }

  lock = top.subfolder(own_folder).lock()
  Class { top, lock }
}

pub fn Class.read_assignments(self) -> List<Assignment> {
  assignments.parse(@top.read_text(assignments_file))
}

pub fn Class.read_ledger(self) -> Ledger {
  json.decode_saved<Ledger>(@top.read(ledger_file)) catch json.Error(reason) {
    fail error.other("{@top.name_of(ledger_file)} is damaged: {reason}")
  }
}

pub fn Class.read_digests(self) -> List<u8> {
  @top.read(digests_file) catch io.Error { reason: :missing, .. } { [] }
}

pub fn Class.save_digests(self, saved: Str) { @top.save(digests_file, saved, durable: false) }
