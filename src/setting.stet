// Sets homework: gives each pupil a folder to hand it in by.
import cli
import error
import ./names
import ./report { Report }
import ./visit { Visit }

pub data Options {
  to: List<Text>,  // set it only for this pupil
}

pub Options is cli.Cli { to as "--to PUPIL" }

pub fn assign(edit visit: Visit, title: Str, options: Options, edit report: Report) {
  for pupil in choose(visit, options.to, edit report) {
    serve(edit visit, pupil, title, edit report) catch e { report.add_failure(e) }
  }

  visit.save()
}

// Returns the pupils that are `named`, or all of them if none is.
fn choose(visit: Visit, named: [Text], edit report: Report) -> List<Text> {
  if named.is_empty() { return visit.found.pupils.keys() }
  var chosen = List<Text>()
  for typed in named {
    pupil = names.file_name(typed.trim_suffix("/"))
    if visit.found.pupils.has(pupil) {
      chosen.push_unique(pupil)
    } else if visit.found.incomplete.has("pupils/{pupil}") {
      report.add(:failed, "pupils/{pupil} is unreadable or unconfirmed, so nothing was set there")
    } else {
      fail error.other("there's no pupil called {typed}")
    }
  }

  chosen
}

fn serve(edit visit: Visit, pupil: Str, title: Str, edit report: Report) {
  if visit.class.make_hand_in_folder(pupil, title) {
    report.add(:done, "made pupils/{pupil}/{title}/")
  }

  visit.book.note_set(pupil, title)
}
