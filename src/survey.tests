import file_details
import system { FakeDisk }

with Fs, Disk, FileInfo, FileControl = FakeDisk.new()

fn surveyed(edit report: Report) -> Survey {
  class.create("c")
  look_at(Class.open("c"), Set(), edit report)
}

test "only a pupil's own ordinary files are seen" {
  for path in ["Ann/a/1.jpg", "Ann/.trash/2.jpg", "Ann/3.jpg.part", "Bob/4.jpg", "Bob/5.jpg"] {
    Fs.files["c/pupils/{path}"] = path.bytes
  }

  file_details.make_symlink("../Bob/4.jpg", "c/pupils/Ann/soft.jpg")
  file_details.make_hard_link("c/pupils/Bob/5.jpg", "c/pupils/Ann/hard.jpg")
  file_details.make_symlink("Bob", "c/pupils/Eve")

  var report = Report.new()
  survey = surveyed(edit report)
  expect survey.pupils.map((pupil, files) => "{pupil}: {files.map(file => file.path).join(" ")}")
    == ["Ann: a/1.jpg", "Bob: 4.jpg"]
  expect report.lines.count(line => line.kind is :left_alone) == 4
  expect survey.incomplete.keys() == [:pupil("Ann"), :pupil("Bob")]
}

test "a copy is open while an editor's lock is beside it" {
  for name in ["a.odt", ".~lock.a.odt#", "b.odt"] { Fs.files["c/marking/Essay/{name}"] = [] }
  var report = Report.new()
  expect surveyed(edit report).marking_files("Essay").map(file => file.is_open) == [true, false]
}

test "a folder that can't be read doesn't hide the other pupils" {
  for pupil in ["Ann", "Bob"] { Fs.files["c/pupils/{pupil}/1.jpg"] = [] }
  file_details.chmod("c/pupils/Ann", 0)
  var report = Report.new()
  expect surveyed(edit report).pupils.keys() == ["Bob"] and report.has(:failed)
}
