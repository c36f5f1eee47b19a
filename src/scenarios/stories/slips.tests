// A careless teacher, who renames, moves and copies the files in the marking folders. Every page is
// called 1.jpg, so no name gives a slip away. Each text says which attempt it's really for.
import server/scenarios { read_file, remove_file, wait, write_file }
import ../classroom { File, files_in, homework, move, rows_in, texts_in }

pub table Work      | pupil: Str | title: Str | number: Int {
  anns_sums         | "Ann"      | "Дроби"    | 1
  anns_essay        | "Ann"      | "Essay"    | 1
  anns_second_essay | "Ann"      | "Essay"    | 2
  bobs_essay        | "Bob"      | "Essay"    | 1
}

pub table Kind | prefix: Str | ending: Str {
  page         | ""          | " - 1.jpg"
  comments     | ""          | " comments.txt"
  filed_page   | "done/"     | " - 1.pdf"
  unlabeled    | "copy of "  | ".jpg"
}

pub data Spot { work: Work, kind: Kind }

// A `which` picks one of the files that have something in them.
pub type Slip =
  | mark(Work, is_comment: Bool)
  | rename(which: u8, to: Spot)
  | paste(which: u8, to: Spot)
  | mark_further(which: u8)
  | list
  | give_back

// What the teacher wrote, and where. Once it's been pasted, both copies may be held for good.
data Marks { home: Spot, is_pasted: Bool = false }

// `written` is by the marks' text, and `last_given` has the text that each copy's pupil got last.
// `meddled` has each path that a slip has touched.
pub type Desk {
  written: Map<Text, Marks> = Map(),
  last_given: Map<Text, Text> = Map(),
  meddled: Set<Text> = Set(),
}

fn Work.folder(self) -> Text { "{@pupil}/{@title}/try {@number}" }

fn Work.label(self) -> Text { "{@pupil} #{@number}" }

fn Spot.path(self) -> Text {
  "c/marking/{@work.title}/{@kind.prefix}{@work.label()}{@kind.ending}"
}

pub fn Desk.new() -> Desk {
  for work in Work.all {
    write_file("c/pupils/{work.folder()}/1.jpg", "{work.name}|")
    _ = homework("collect c")
  }

  Desk {}
}

// The same as `files_in`, with paths like a Spot's.
fn files_at(folder: Str) -> List<File> {
  files_in(folder).map(file => File { ..file, path: "c/{folder}/{file.path}" })
}

fn times_given(text: Str) -> Int { texts_in("pupils").count(given => given == text) }

pub fn Desk.play(edit self, slip: Slip) {
  match slip {
    :mark(work, is_comment) => {
      home = Spot { work, kind: if is_comment { :comments } else { :page } }
      text = "{work.name}|marks {@written.size}"
      @write(home.path(), text, home)
    }
    :rename(which, to) => @misplace(which, to, is_paste: false)
    :paste(which, to) => @misplace(which, to, is_paste: true)
    :mark_further(which) => @mark_further(which)
    :list => @expect_true_list()
    :give_back => @give_back()
  }

  wait(5s)
}

// The teacher doesn't read the reports, and adds to a file under whatever label it has.
fn Desk.mark_further(edit self, which: u8) {
  files = files_at("marking").filter(file => not file.path.contains("/copy of "))
  if files.is_empty() { return }
  File { path, text } = files[Int(which) % files.size]
  work = Work.from_name(text.cut('|').0) else panic("no such work")
  home = @written.get(text)?.home else Spot { work, kind: :page }
  if path != home.path() and path.contains("/{work.title}/") and path.contains(work.label()) {
    return
  }

  // A run has to see the slip first, as it does the marks.
  @expect_true_list()
  @write(path, "{work.name}|marks {@written.size}", home)
}

fn Desk.write(edit self, path: Str, text: Str, home: Spot) {
  write_file(path, text)
  @written[text] = Marks { home }

  // This disk has no times of birth, so a run has to see the marks before they're moved.
  list = homework("list c")

  // The program can't tell right marks from the wrong file that they've replaced.
  if path == home.path() and @meddled.has(path) and list.contains("{path[2..]} has changed") {
    _ = homework("release c '{path}'")
  }

  @expect_true_list()
}

fn Desk.misplace(edit self, which: u8, to: Spot, is_paste: Bool) {
  files = files_at("marking")
  File { path: from, text } = files[Int(which) % files.size]
  if from == to.path() { return }
  if edit @written.get(text) is some(marks) {
    // It's no slip to give a comment to a second pupil, or marks a second name in their own
    // attempt.
    if marks.home.kind is :comments and (is_paste or times_given(text) > 0) { return }
    if to.work == marks.home.work and to != marks.home and to.kind is not :unlabeled { return }
    if is_paste { marks.is_pasted = true }
  }

  @meddled.add(from)
  @meddled.add(to.path())
  if is_paste { write_file(to.path(), text) } else { move(from, to.path()) }
}

// All that's beside an attempt's page is for that attempt. Marks only come a second time if another
// version has come in between.
fn Desk.give_back(edit self) {
  before = files_at("pupils")
  _ = homework("return c")
  for File { path, text } in files_at("pupils") {
    work = Work.from_name(text.cut('|').0) else panic("no such work")
    expect path.starts_with("c/pupils/{work.folder()}/")
    if before.has(File { path, text }) { continue }

    home = @written[text].home.path()
    expect @last_given.get(home) != text
    @last_given[home] = text
  }
}

// Marks are waiting for their own attempt, wherever they are, and nothing else is called returned.
fn Desk.expect_true_list(self) {
  rows = rows_in(homework("list c"))
  on_desk = texts_in("marking")
  for work in Work.all {
    row = rows.first_where(it => it.starts_with("{work.title}: {work.pupil} ")) else "none"
    texts = @written.keys().filter(text => @written[text].home.work == work)
    if texts.any(text => on_desk.has(text) and times_given(text) == 0) {
      expect row.contains("#{work.number} marks not returned yet")
    } else if texts.all(text => times_given(text) == 0) {
      expect row.contains("#{work.number} unmarked")
    }
  }
}

// The teacher clears the desk, and puts the latest marks back. They all arrive.
pub fn Desk.tidy_up(edit self) {
  @give_back()
  on_desk = files_at("marking")
  for file in on_desk { remove_file(file.path) }
  _ = homework("list c")
  var latest = Map<Text, Text>()
  for text, marks in @written { latest[marks.home.path()] = text }
  for path, text in latest {
    if not @written[text].is_pasted and on_desk.any(file => file.text == text) {
      write_file(path, text)
    }
  }

  @give_back()
  for path, text in latest {
    if read_file(path) == text { expect @last_given.get(path) == text }
  }

  list = homework("list c")
  expect not list.contains("not returned") and not list.contains("left alone")
}
