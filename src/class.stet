// A class's folder. Every write that the program makes is in this module.
//
//     assignments.txt        the teacher's list
//     pupils/PUPIL/          shared with that pupil
//       ASSIGNMENT/          their hand-in folder, once it's been set
//     marking/ASSIGNMENT/    the teacher's copies
//     .homework/             the program's own files
//
// It's all reached through open folders, which follow no links, so a link that a pupil plants can't
// lead a read or a write into someone else's folder.
import codec
import error
import file_changes
import file_details
import io
import json
import sha256 { Sha256 }
import unix { FileInfo }
import ./assignments { Assignment }
import ./due_notes { DueNote }
import ./ledger { Attempt, Digest, Ledger, Page, Posted }
import ./names
import ./privacy { Cleared }
import ./survey { Seen }
import ./worksheets { Worksheet }

const assignments_file = "assignments.txt"
const own_folder = ".homework"
const ledger_file = ".homework/ledger.json"
const digests_file = ".homework/digests.json"

// Each page as it was handed in, named by its digest. The pupil and the teacher may both change
// theirs.
const originals_folder = ".homework/originals"

const sample_assignments = """
  # One assignment on each line. After an = sign, list what else pupils may call it:
  #
  # Дроби = fractions, дз 5

  """

// Other runs wait for as long as a Class is open.
pub type Class { pub readonly top: io.Folder, lock: io.Lock }

// Makes whatever a class's folder lacks, and leaves alone what it has.
pub fn create(path: Path) {
  top = io.Folder.open_or_create(path)
  top.make_folders("pupils")

  // Pupils may have accounts on this machine, and these two hold everybody's work.
  top.make_folders("marking", mode: 0o700)
  top.make_folders(own_folder, mode: 0o700)
  top.make_folders(originals_folder)

  _lock = top.subfolder(own_folder).lock()
  add_text(top, assignments_file, sample_assignments)
  add_text(top, ledger_file, json.encode(Ledger.new()))
}

// Does nothing if the name is taken.
fn add_text(folder: io.Folder, path: Str, text: Str) {
  if folder.exists(path) {
    // The run that made it may have been killed before it could sync the name.
    folder.sync(names.folder_of(path))
  } else {
    folder.save_new(path, text)
  }
}

pub fn Class.open(path: Path) -> Class {
  top = io.Folder.open_to_edit(path)
  if not top.exists(ledger_file) {
    fail error.other("{top.name} isn't a class's folder. `homework init` makes it one")
  }

  lock = top.subfolder(own_folder).lock()

  // The last run may have stopped before its ledger was durable, and this one will build on it.
  top.sync(own_folder)
  Class { top, lock }
}

pub fn Class.read_assignments(self) -> List<Assignment> {
  assignments.parse(@top.read_text(assignments_file))
}

pub fn Class.read_ledger(self) -> Ledger {
  json.decode_saved<Ledger>(@top.read(ledger_file)) catch json.Error(reason) {
    fail error.other("{@top.name_of(ledger_file)} is damaged: {reason}")
  }
}

pub fn Class.save_ledger(self, book: Ledger) { @top.save(ledger_file, json.encode(book)) }

pub fn Class.read_digests(self) -> List<u8> {
  @top.read(digests_file) catch io.Error { reason: :missing, .. } { [] }
}

pub fn Class.save_digests(self, saved: Str) { @top.save(digests_file, saved, durable: false) }

pub fn digest_of(file: io.File) -> Digest {
  var hash = Sha256.new()
  file.read_with(chunk => hash.add(chunk))
  codec.hex(hash.digest())
}

pub fn digest_of_text(text: Str) -> Digest { codec.hex(sha256.sha256(text)) }

// An inode's number is soon reused, so it only identifies a file together with its time of birth.
// Returns none on a disk that doesn't keep that.
pub fn identity_of(file: io.File, inode: Int) -> Text? {
  :ok(details) = FileInfo.id_of(file.handle) else return none
  "{inode} {try details.created}"
}

pub fn Class.identity_in_marking(self, assignment: Str, name: Str) -> Text? {
  file = @top.open("marking/{assignment}/{name}")
  identity_of(file, file_details.metadata_of(file).inode)
}

// Makes a new file, which appears whole or not at all. It fails with `exists` if the name is taken,
// and with `changed` if `source` doesn't have the bytes that the caller decided to copy.
fn add_copy(source: io.File, digest: Digest, folder: io.Folder, name: Str) {
  options = file_changes.SaveOptions { mode: 0o666, overwrite: :nothing }
  file_changes.save_many((edit batch) => batch.stage(folder, name, options, add => {
    var hash = Sha256.new()
    source.read_with(chunk => {
      hash.add(chunk)
      add(chunk)
    })

    if codec.hex(hash.digest()) != digest { fail source.error(:changed) }
  }))
}

pub fn Class.keep_original(self, pupil: Str, path: Str, digest: Digest) {
  originals = @top.subfolder(originals_folder)
  if originals.exists(digest) { return originals.sync() }
  add_copy(@top.open("pupils/{pupil}/{path}"), digest, originals, digest)
}

// Makes an assignment's marking folder if need be, with an empty file in it for the teacher to
// fill.
pub fn Class.add_blank_for_marking(self, assignment: Str, name: Str) {
  @top.make_folders("marking/{assignment}")
  add_text(@top, "marking/{assignment}/{name}", "")
}

pub fn Class.sync_marking(self, assignment: Str) { @top.sync("marking/{assignment}") }

pub fn Class.copy_for_marking(self, digest: Digest, assignment: Str, name: Str) {
  original = @top.open("{originals_folder}/{digest}")
  add_copy(original, digest, @top.subfolder("marking/{assignment}"), name)
}

type NotText {}

// Returns none if it isn't text, so that a recording isn't read whole. It fails with `changed` if
// the file no longer has the bytes that were seen.
pub fn Class.read_comment(self, assignment: Str, seen: Seen) -> List<u8>? {
  file = @top.open("marking/{assignment}/{seen.path}")
  var text = List<u8>()
  file.read_with(chunk => {
    if chunk.has(0) { fail NotText {} }
    text.extend(chunk)
  }) catch NotText(_) {
    return none
  }

  if codec.hex(sha256.sha256(text)) != seen.digest { fail file.error(:changed) }
  text
}

pub fn Class.pupil_has(self, pupil: Str, path: Str, digest: Digest) -> Bool {
  has_bytes(@top, "pupils/{pupil}/{path}", digest)
}

fn has_bytes(top: io.Folder, path: Str, digest: Digest) -> Bool {
  top.stat(path)?.kind == :file and digest_of(top.open(path)) == digest
}

// Returns false if it was there already.
pub fn Class.make_hand_in_folder(self, pupil: Str, assignment: Str) -> Bool {
  home = @top.subfolder("pupils/{pupil}")
  is_new = not home.exists(assignment)
  home.make_folders(assignment)

  // A run that was cut short may have left a file there, which this one will take for given.
  if not is_new { home.sync(assignment) }
  is_new
}

// Puts one of an attempt's pages back in its pupil's folder. Returns false if `path` is taken.
pub fn Class.give_original(self, attempt: Attempt, page: Page, path: Str) -> Bool {
  proved require attempt.pages.has(page)
  claim before Class.give(_, _, digest, pupil) { digest == page.digest and pupil == attempt.pupil }

  @give(@top.open("{originals_folder}/{page.digest}"), page.digest, attempt.pupil, path)
}

// Copies a file from a marking folder to its pupil's. Returns false if `path` is taken.
pub fn Class.give_feedback(self, pass: Cleared, path: Str) -> Bool {
  claim before Class.give(_, _, digest, pupil) {
    digest == pass.file.digest and pupil == pass.pupil
  }

  source = @top.open("marking/{pass.assignment}/{pass.file.path}")
  @give(source, pass.file.digest, pass.pupil, path)
}

// Returns false if `path` is taken.
pub fn Class.give_worksheet(self, worksheet: Worksheet, pupil: Str, path: Str) -> Bool {
  claim before Class.give(_, _, digest) { digest == worksheet.digest }

  @give(file_details.open_regular_file(worksheet.source), worksheet.digest, pupil, path)
}

fn Class.give(self, source: io.File, digest: Digest, pupil: Str, path: Str) -> Bool {
  // If the pupil's own folder is gone, this fails, and doesn't make one that nobody shares.
  home = @top.subfolder("pupils/{pupil}")
  below = names.folder_of(path)
  if home.exists(path) {
    // The same bytes are there if a run was cut short just after it had written them.
    if not @pupil_has(pupil, path, digest) { return false }
    home.sync(below)
    return true
  }

  if not below.is_empty() { home.make_folders(below) }
  home.with_parent(path, (folder, name) => add_copy(source, digest, folder, name))
  true
}

pub fn Class.give_note(self, note: DueNote, path: Str) {
  claim before io.Folder.save_new(_, file, bytes) {
    file == "pupils/{note.pupil}/{path}" and bytes == note.text.bytes
  }

  @top.save_new("pupils/{note.pupil}/{path}", note.text)
}

// Returns the paths that it was removed from, which are none if the pupil has moved, deleted or
// changed it.
pub fn Class.remove_note(self, pupil: Str, note: Posted) -> List<Text> {
  claim before io.Folder.remove(_, gone) { last has_bytes(_, gone, note.digest) returned true }

  path = "pupils/{pupil}/{note.path}"
  aside = names.being_removed(path)
  left_over: List<Text> = if remove_untouched(@top, aside, note.digest) { [aside] } else { [] }
  if not has_bytes(@top, path, note.digest) { return left_over }
  if @top.is_open_for_writing(path) == true { fail @top.error(path, :busy) }

  // Checking and removing are two steps, and the pupil's own version could arrive between them. So
  // both are done under a name that nobody writes to.
  @top.rename_new(path, aside, durable: false)
  if remove_untouched(@top, aside, note.digest) { return left_over + [path] }
  @top.rename_new(aside, path)
  fail @top.error(path, :busy)
}

fn remove_untouched(top: io.Folder, path: Str, digest: Digest) -> Bool {
  if top.is_open_for_writing(path) == true or not has_bytes(top, path, digest) { return false }
  top.remove(path)
  true
}

// A pupil's folder gets an empty file with their name, so that we notice if another folder is later
// given that name. It never says whose a folder is by itself, since the pupil could forge it.
const tag_prefix = ".homework of "

pub fn tag_name(pupil: Str) -> Text { names.fitted("{tag_prefix}{pupil}", "") }

pub fn is_tag(name: Str) -> Bool { name.starts_with(tag_prefix) }

pub fn Class.read_tags(self, pupil: Str) -> List<Text> {
  @top.list_names("pupils/{pupil}").filter(is_tag)
}

pub fn Class.tag_folder(self, pupil: Str) {
  add_text(@top.subfolder("pupils/{pupil}"), tag_name(pupil), "")
}
