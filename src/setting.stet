// Sets homework: gives each pupil a hand-in folder, with copies of the worksheets. It saves the
// ledger before it makes a copy, so that a run that's cut short leaves none that passes for work.
import cli
import error
import io
import ./due_notes
import ./due_times
import ./ledger { Handout, Task }
import ./names
import ./report { Report }
import ./survey { Seen }
import ./visit { Visit }
import ./worksheets { Worksheet }

pub data Options {
  due: Text?,      // when it's due, as in '2027-01-15 18:00' or 2027-01-15, or none
  to: List<Text>,  // set it only for this pupil
}

pub Options is cli.Cli { due as "--due TIME", to as "--to PUPIL" }

pub fn assign(
  edit visit: Visit,
  title: Str,
  worksheets: [Worksheet],
  named: [Text],
  due: due_times.Change,
  edit report: Report,
) {
  proved require every worksheet in worksheets { not visit.book.has_page(worksheet.digest) }

  var ready = List<Text>(), left_out = List<Text>()
  for pupil in choose(visit, named, edit report) {
    var task = visit.book.task(pupil, title) else Task {}
    if due is :replace(time) { task.due = time }
    if visit.found.pupils.has(pupil) {
      {
        prepare(visit, pupil, title, worksheets, edit task, edit report)
        ready.push(pupil)
      } catch e {
        report.add_failure(e)
      }
    } else {
      left_out.push(pupil)
    }

    visit.book.set_task(pupil, title, task)
  }

  for worksheet in worksheets { visit.book.add_worksheet(worksheet.digest) }
  visit.save()

  for pupil in ready {
    var task: Task = visit.book.task(pupil, title) else panic("it was just recorded")
    hand_out(visit, pupil, worksheets, edit task, edit report) catch e { report.add_failure(e) }
    visit.book.set_task(pupil, title, task)
  }

  visit.save()

  // This comes last, since the list only goes by a due time once its pupil has been served.
  due_notes.update(edit visit, title, ready + left_out, edit report)
}

// Returns the pupils that are `named`, or all of them if none is. That includes those whose folders
// are left out for now, since an extension has to reach them too.
fn choose(visit: Visit, named: [Text], edit report: Report) -> Set<Text> {
  var all = Set.of(visit.found.pupils.keys())
  for root in visit.found.incomplete {
    if root is :pupil(pupil) { all.add(pupil) }
  }

  if named.is_empty() { return all }
  var chosen = Set<Text>()
  for typed in named {
    pupil = names.file_name(typed.trim_suffix("/"))
    if not all.has(pupil) { fail error.other("there's no pupil called {typed}") }
    if chosen.add(pupil) and not visit.found.pupils.has(pupil) {
      report.add(:failed, "pupils/{pupil} is unreadable or unconfirmed, so nothing was put there")
    }
  }

  chosen
}

// Makes the hand-in folder, and chooses a path for each worksheet that the pupil hasn't had.
fn prepare(
  visit: Visit,
  pupil: Str,
  title: Str,
  worksheets: [Worksheet],
  edit task: Task,
  edit report: Report,
) {
  if visit.class.make_hand_in_folder(pupil, title) {
    report.add(:done, "made pupils/{pupil}/{title}/")
  }

  // If a run was cut short, the pupil may already have written in a copy that it made, or moved it.
  (home, files) = (visit.class.top.subfolder("pupils/{pupil}"), visit.found.pupil_files(pupil))
  for edit handout in task.handouts {
    if handout.is_made { continue }
    handout.is_made = home.exists(handout.path) or files.any(file => file.digest == handout.digest)
  }

  task.handouts.retain(handout => handout.is_made)

  var had = Set.of(task.handouts.map(handout => handout.digest)), planned = List<Handout>()
  for worksheet in worksheets {
    if not had.add(worksheet.digest) { continue }
    planned.push(choose_path(home, files, title, worksheet, planned))
  }

  task.handouts.append(planned)
}

// Tries "sheet.txt", "sheet (2).txt" and so on. A file with the worksheet's bytes will do as the
// copy.
fn choose_path(
  home: io.Folder,
  files: [Seen],
  title: Str,
  worksheet: Worksheet,
  planned: [Handout],
) -> Handout {
  var version = 1
  loop {
    path = "{title}/{names.numbered(worksheet.name, version)}"
    is_made = files.any(file => file.path == path and file.digest == worksheet.digest)
    if is_made or not (planned.any(other => other.path == path) or home.exists(path)) {
      return Handout { path, digest: worksheet.digest, is_made }
    }

    version += 1
  }
}

// Makes the copies that `prepare` chose paths for.
fn hand_out(
  visit: Visit,
  pupil: Str,
  worksheets: [Worksheet],
  edit task: Task,
  edit report: Report,
) {
  planned = task.handouts.filter(handout => not handout.is_made)
  task.handouts.retain(handout => handout.is_made)
  for Handout { path, digest, .. } in planned {
    worksheet =
      worksheets.first_where(each => each.digest == digest) else panic("it was just planned")
    is_made = visit.class.give_worksheet(worksheet, pupil, path) catch e {
      // The copy may be there all the same. If that can't be told, the next run will look.
      may_be_made = visit.class.pupil_has(pupil, path, digest) catch _ { true }
      if may_be_made { task.handouts.push(Handout { path, digest }) }
      fail e
    }

    if not is_made { fail visit.class.top.error("pupils/{pupil}/{path}", :exists) }
    task.handouts.push(Handout { path, digest, is_made })
    report.add(:done, "gave pupils/{pupil}/{path}")
  }

  task.is_set = true
}
