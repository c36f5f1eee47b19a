// Looks at every file in the pupils' folders and the marking folders. It changes none of them.
import file_details
import io
import json { Json }
import ./class { Class }
import ./ledger { Digest }
import ./names
import ./report { Report }

// `path` is below a pupil's folder or an assignment's marking folder. A sync program keeps the
// `modified` that a file had elsewhere, so `arrived` and `still_for` go by its last change on this
// machine.
pub data Seen {
  path: Text,
  digest: Digest,
  modified: Moment,
  arrived: Moment,
  still_for: Duration,
  is_empty: Bool = false,
  is_open: Bool = false,
  identity: Text? = none,
}

// A file that's open or has only just changed may be half written.
pub fn Seen.is_settled(self, settle: Duration) -> Bool { not @is_open and @still_for >= settle }

// A slow sync makes a file arrive late, and a fast clock makes it seem to be modified late.
pub fn Seen.time(self) -> Moment { min(@modified, @arrived) }

// A pupil's folder, or an assignment's marking folder.
pub type Root = pupil(name: Text) | marking(title: Text)

fn Root.path(self) -> Text {
  match self {
    :pupil(name) => "pupils/{name}"
    :marking(title) => "marking/{title}"
  }
}

// The files of each pupil, and the files in each assignment's marking folder. The folders in
// `incomplete` have files that weren't read, or were left out altogether.
pub data Survey {
  pupils: Map<Text, List<Seen>>,
  marking: Map<Text, List<Seen>>,
  incomplete: Set<Root> = Set(),
}

pub fn Survey.has_all_marks(self) -> Bool { not @incomplete.any(root => root is :marking(_)) }

pub fn Survey.pupil_files(self, pupil: Str) -> [Seen] {
  if @pupils.get(pupil) is some(files) { files } else { [] }
}

// Does nothing if the pupil was found to have a file at that path.
pub fn Survey.add_pupil_file(edit self, pupil: Str, take file: Seen) {
  edit files = @pupils[pupil]
  if not files.any(each => each.path == file.path) { files.push(file) }
}

pub fn Survey.marking_files(self, assignment: Str) -> [Seen] {
  if @marking.get(assignment) is some(files) { files } else { [] }
}

// A file is only read again if its `stamp` has changed. That includes the kernel's change time,
// which no program can set back.
data Remembered { stamp: Text, digest: Digest }
data Digests { by_path: Map<Text, Remembered> = Map() }

Digests is Json

// On the coarsest disks, a file can change twice in this time and keep its stamp.
const clock_tick = 2s

type Surveyor {
  earlier: Digests,
  wanted: Set<Text>,
  current: Digests = Digests {},
  incomplete: Set<Root> = Set(),
}

// The `wanted` paths are looked at even if they're named like an editor's own files.
pub fn look_at(opened: Class, take wanted: Set<Text>, edit report: Report) -> Survey {
  // These can all be worked out again, so a damaged file is as good as none.
  saved = opened.read_digests()
  earlier = json.decode<Digests>(saved) catch _ { Digests {} }
  var surveyor = Surveyor { earlier, wanted }, survey = Survey { pupils: Map(), marking: Map() }

  for pupil in folders_in(opened.top, "pupils", edit report) {
    survey.pupils[pupil] = surveyor.scan(opened.top, :pupil(pupil), edit report) catch e {
      surveyor.incomplete.add(:pupil(pupil))
      report.add_failure(e)
      continue
    }
  }

  // Here a failure ends the run, since a folder that seemed empty would hide the teacher's marks.
  for title in folders_in(opened.top, "marking", edit report) {
    survey.marking[title] = surveyor.scan(opened.top, :marking(title), edit report)
  }

  if surveyor.current != surveyor.earlier {
    opened.save_digests(json.encode(surveyor.current)) catch e { report.add_failure(e) }
  }

  survey.incomplete = surveyor.incomplete
  survey
}

fn folders_in(top: io.Folder, path: Str, edit report: Report) -> List<Text> {
  var folders = List<Text>()
  for entry in top.list(path) {
    if entry.stat.kind is :folder {
      if not names.is_hidden(entry.name) { folders.push(entry.name) }
    } else if not names.is_scratch(entry.name) {
      report.add(:left_alone, "{path}/{entry.name} is a file or a link, and not a folder")
    }
  }

  folders
}

fn Surveyor.scan(edit self, top: io.Folder, root: Root, edit report: Report) -> List<Seen> {
  root_path = root.path()
  folder = top.subfolder(root_path)
  entries = folder.walk(enter: below => not names.is_hidden(below), on_failure: (_, failure) => {
    @incomplete.add(root)
    report.add_failure(copy failure)
  })

  hidden = Set.of(entries.map(entry => entry.name).filter(path => names.is_hidden(path)))
  is_marking = root is :marking(_)
  foreign = if root is :pupil(pupil) { others_folders(pupil, hidden) } else { [] }

  for below in foreign {
    @incomplete.add(root)
    report.add(:left_alone, "{root_path}/{below} seems to be another pupil's folder")
  }

  var files = List<Seen>()
  for entry in entries {
    if entry.stat.kind is :folder { continue }
    if names.is_scratch(entry.name) and not @wanted.has("{root_path}/{entry.name}") { continue }
    if foreign.any(below => entry.name.starts_with("{below}/")) { continue }
    found = @look(folder, root_path, entry) catch e {
      @incomplete.add(root)
      if e.reason is not :missing { report.add_failure(e) }
      continue
    }

    var file = found else {
      if entry.stat.kind is :file { @incomplete.add(root) }
      report.pass_over("{root_path}/{entry.name}", "is a link, or isn't an ordinary file")
      continue
    }

    if file.is_empty and not is_marking {
      report.add(:left_alone, "{root_path}/{file.path} is empty")
    }

    // A lock in a pupil's folder came from another machine, and may never be removed.
    if is_marking and names.editor_locks(file.path).any(lock => hidden.has(lock)) {
      file.is_open = true
    }

    files.push(file)
  }

  files
}

// Returns the subfolders of a pupil's folder that have somebody else's tag among the `hidden`
// files.
fn others_folders(pupil: Str, hidden: Set<Text>) -> List<Text> {
  var folders = List<Text>()
  for path in hidden {
    (below, name) = (names.folder_of(path), names.file_name(path))
    if not below.is_empty() and class.is_tag(name) and name != class.tag_name(pupil) {
      folders.push_unique(below)
    }
  }

  folders
}

// Returns none unless it's a regular file with one name. A second name could be in anyone's folder.
fn Surveyor.look(edit self, folder: io.Folder, root: Str, entry: io.Entry) -> Seen? {
  if entry.stat.kind is not :file { return none }
  is_open = folder.is_open_for_writing(entry.name) == true
  file = folder.open(entry.name)
  details = file_details.metadata_of(file)
  if details.links > 1 { return none }

  // A file server's clock may be ahead of ours, and its files can't wait until we catch up.
  (now, changed) = (Clock.now(), details.changed.moment())
  still_for = if changed <= now { now - changed } else { changed - now }

  key = "{root}/{entry.name}"
  stamp = "{details.inode} {details.size} {details.modified} {details.changed}"
  digest = if @earlier.by_path.get(key) is some(known) and known.stamp == stamp {
    known.digest
  } else {
    class.digest_of(file)
  }

  if still_for >= clock_tick and not is_open {
    @current.by_path[key] = Remembered { stamp, digest }
  }

  modified = details.modified.moment()
  Seen {
    path: entry.name,
    digest,
    modified,
    arrived: min(changed, now),
    still_for,
    is_empty: details.size == 0,
    is_open,
    identity: class.identity_of(file, details.inode),
  }
}
