// A pupil who has one photo, and uploads it again and again under different names.
import server/scenarios { read_file, remove_file, wait, write_file }
import ../classroom { homework, rows_in, standing_of }

pub table Upload | path: Str       | title: Str? {
  essay          | "essay.jpg"     | "Essay"
  old_essay      | "old/essay.jpg" | "Essay"
  sums           | "droby.jpg"     | "Дроби"
  nameless       | "IMG.jpg"       | none
}

pub type Deed =
  | upload(Upload)
  | delete(Upload)
  | ignore(Upload)
  | place(Upload, in_essay: Bool)
  | place_also(Upload, in_essay: Bool)
  | collect

// Work is never missing while a file has its name, unless the teacher has overruled that very file.
pub fn expect_none_missing(deeds: [Deed]) {
  var overruled = Set<Upload>()
  for deed in deeds {
    match deed {
      :upload(file) => write_file(file.full_path(), "the photo")
      :delete(file) => remove_file(file.full_path())
      :ignore(file) => decide("ignore c", file, edit overruled)
      :place(file, in_essay) => {
        decide("place c {if in_essay { "Essay" } else { "Дроби" }}", file, edit overruled)
      }
      :place_also(file, in_essay) => place_also(file, if in_essay { "Essay" } else { "Дроби" })
      :collect => _ = homework("collect c")
    }

    wait(5s)
    rows = rows_in(homework("list c"))
    for file in Upload.all {
      title = file.title else continue
      if overruled.has(file) or read_file(file.full_path()) is none { continue }
      expect not rows.any(row => row.starts_with("{title}: Ann missing"))
    }
  }
}

// Nothing counts once the teacher has ignored the copies that `deeds` didn't leave ignored.
pub fn expect_all_can_be_ignored(deeds: [Deed]) {
  var present = Set<Upload>(), ignored = Set<Upload>()
  for deed in deeds {
    match deed {
      :upload(file) => _ = present.add(file)
      :delete(file) => present.retain(other => other != file)
      :ignore(file) => if present.has(file) { ignored.add(file) }
      :place(file, _) | :place_also(file, _) => ignored.retain(other => other != file)
      :collect => {}
    }
  }

  for file in Upload.all { write_file(file.full_path(), "the photo") }
  for file in Upload.all {
    if not ignored.has(file) { _ = homework("ignore c {file.full_path()}") }
  }

  expect ["Essay", "Дроби"].all(title => standing_of("Ann", title) == "missing")
}

fn Upload.full_path(self) -> Text { "c/pupils/Ann/{@path}" }

fn decide(command: Str, file: Upload, edit overruled: Set<Upload>) {
  if read_file(file.full_path()) is none { return }
  _ = homework("{command} {file.full_path()}")
  overruled.add(file)
}

// This overrules nothing.
fn place_also(file: Upload, title: Str) {
  if read_file(file.full_path()) is none { return }
  handed_in = ["Essay", "Дроби"].filter(each => standing_of("Ann", each) != "missing")
  _ = homework("place c {title} {file.full_path()} --also")
  expect (handed_in + [title]).all(each => standing_of("Ann", each) != "missing")
}
