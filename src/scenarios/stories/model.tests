// A plain model of a class, written from NOTES.md. It only knows what people have done, and shares
// no code with the program.
import zone
import server/scenarios { main_host, read_file, remove_file, run_command, wait, write_file }
import ../classroom { File, files_in, homework, move, rows_in, standing_of }

pub table Pupil | folder: Str {
  ann           | "Ann"
  bob           | "Bob"
}

pub table Topic | title: Str {
  sums          | "Дроби"
  essay         | "Essay"
}

pub table Upload | folder: Str | file: Str {
  essay          | ""          | "essay.txt"
  essay_page     | "essay/"    | "1.jpg"
  sums_page      | "droby/"    | "1.jpg"
  both           | ""          | "essay fractions.jpg"
  nameless       | ""          | "IMG.jpg"
  worksheet      | "Дроби/"    | "essay.odt"
}

fn Upload.could_be(self) -> List<Topic> {
  match self {
    :essay | :essay_page => [:essay]
    :sums_page => [:sums]
    :both | :worksheet => [:sums, :essay]
    :nameless => []
  }
}

pub type Due = unsaid | removed | just_past | soon

// A `work` picks one of the pupils' files, and a `paper` one of the teacher's.
pub type Event =
  | hand_in(Pupil, Upload)
  | delete(work: u8)
  | place(work: u8, Topic)
  | place_also(work: u8, Topic)
  | ignore(work: u8)
  | mark(paper: u8)
  | open_or_close(paper: u8)
  | file_or_unfile(paper: u8)
  | collect
  | give_back(only: Topic?)
  | replace_folder(Pupil)
  | confirm(Pupil)
  | go_away
  | assign(Topic, only: Pupil?, Due)
  | copy_blank(Pupil)
  | move_note(Pupil, Topic)

// A pupil's file. No two have the same text.
data Work {
  pupil: Pupil,
  upload: Upload,
  could_be: List<Topic>,
  text: Text,
  made: Duration,
  is_new: Bool = true,
}

data Attempt { pupil: Pupil, topic: Topic, number: Int, pages: List<Work> = [] }

// A file in a marking folder: the copy of a page, or else the attempt's comments.
data Paper {
  attempt: Int,
  name: Text,
  page: Text?,
  unsent: Text? = none,
  is_open: Bool = false,
  is_filed: Bool = false,  // it's in the subfolder done/
}

data Delivery { paper: Paper, text: Text, sent: Duration }

pub type Model {
  now: Duration = 0s,
  works: List<Work> = [],
  attempts: List<Attempt> = [],
  papers: List<Paper> = [],
  deliveries: List<Delivery> = [],
  counts_for: Map<Text, List<Topic>> = Map(),  // by the text of each page that isn't ignored
  unconfirmed: Set<Pupil> = Set(),
  set_for: Set<(Pupil, Topic)> = Set(),
  due: Map<(Pupil, Topic), (Duration, Text)> = Map(),
  told: Map<(Pupil, Topic), Text> = Map(),  // the time in each pupil's latest note
  moved_notes: Set<(Pupil, Topic)> = Set(),
  given_own_name: Set<Pupil> = Set(),  // their worksheet didn't have to be called "essay (2).odt"
}

pub fn Model.new() -> Model { Model {} }

fn pick(which: u8, size: Int) -> Int? {
  if size == 0 { none } else { Int(which) % size }
}

fn Work.path(self) -> Text { "pupils/{@pupil.folder}/{@upload.folder}{@upload.file}" }

fn note_path(pupil: Pupil, topic: Topic, time: Str) -> Text {
  "{pupil.folder}/{topic.title}/due {time.replace(":", ".")} UTC+0000.txt"
}

fn Model.folder_of(self, paper: Paper) -> Text {
  "c/marking/{@attempts[paper.attempt].topic.title}{if paper.is_filed { "/done" } else { "" }}"
}

// Makes the event happen, both on the simulated machine and in the model.
pub fn Model.play(edit self, event: Event) {
  match event {
    :hand_in(pupil, upload) => {
      is_worksheet = upload is :worksheet and @given_own_name.has(pupil)
      could_be: List<Topic> = if is_worksheet { [:sums] } else { upload.could_be() }
      work = Work { pupil, upload, could_be, text: "work at {@now}", made: @now }
      write_file("c/{work.path()}", work.text)
      @works.retain(other => other.path() != work.path())
      @works.push(work)
    }
    :delete(which) => if pick(which, @works.size) is some(at) {
      remove_file("c/{@works.remove(at).path()}")
    }
    :place(which, topic) => if pick(which, @works.size) is some(at) { @decide(at, topic) }
    :place_also(which, topic) => if pick(which, @works.size) is some(at) { @place_also(at, topic) }
    :ignore(which) => if pick(which, @works.size) is some(at) { @decide(at, none) }
    :mark(which) => if pick(which, @papers.size) is some(at) {
      write_file("{@folder_of(@papers[at])}/{@papers[at].name}", "marks at {@now}")
      @papers[at].unsent = "marks at {@now}"
    }
    :open_or_close(which) => if pick(which, @papers.size) is some(at) {
      lock = "{@folder_of(@papers[at])}/.~lock.{@papers[at].name}#"
      if @papers[at].is_open { remove_file(lock) } else { write_file(lock, "teacher") }
      @papers[at].is_open = not @papers[at].is_open
    }
    :file_or_unfile(which) => if pick(which, @papers.size) is some(at) and not @papers[at].is_open {
      from = "{@folder_of(@papers[at])}/{@papers[at].name}"
      @papers[at].is_filed = not @papers[at].is_filed
      move(from, "{@folder_of(@papers[at])}/{@papers[at].name}")
    }
    :collect => {
      _ = homework("collect c")
      @collect()
    }
    :give_back(only) => {
      _ = homework("return c {only?.title else ""}")
      @collect()
      @give_back(only)
    }
    :replace_folder(pupil) => if @attempts.any(attempt => attempt.pupil == pupil) {
      if @unconfirmed.add(pupil) {
        remove_file("c/pupils/{pupil.folder}/.homework of {pupil.folder}")
      }
    }
    :confirm(pupil) => {
      _ = homework("confirm c {pupil.folder}")
      @unconfirmed.retain(other => other != pupil)
    }
    :go_away => @pass(2h)
    :assign(topic, only, due) => @assign(topic, only, due)
    :copy_blank(pupil) => if @set_for.any(((_, topic)) => topic is :sums) {
      write_file("c/pupils/{pupil.folder}/essay 2.odt", "blank")
    }
    :move_note(pupil, topic) => if @told.get((pupil, topic)) is some(time) {
      if @moved_notes.add((pupil, topic)) {
        move("c/pupils/{note_path(pupil, topic, time)}", "c/pupils/{pupil.folder}/essay 3.txt")
      }
    }
  }

  @pass(5s)
}

fn Model.pass(edit self, time: Duration) {
  wait(time)
  @now += time
}

// Only Дроби has a worksheet. A story's due times only pass while the teacher is away.
fn Model.assign(edit self, topic: Topic, only: Pupil?, due: Due) {
  offset = if due is :soon { 30m } else { 0s - 30m }
  time = zone.format("%Y-%m-%d %H:%M", main_host().run_function(() => Clock.now()) + offset)
  var command = "assign c {topic.title} {if topic is :sums { "essay.odt" } else { "" }}"
  if only is some(pupil) { command.add(" --to {pupil.folder}") }
  if due is not :unsaid {
    command.add(" --due '{if due is :removed { "none" } else { time }}'")
  }

  for pupil in Pupil.all {
    if only is some(named) and named != pupil { continue }
    if due is :removed { _ = @due.swap_remove((pupil, topic)) }
    if due is :soon | :just_past { @due[(pupil, topic)] = (@now + offset, time) }
    if @unconfirmed.has(pupil) or not @set_for.add((pupil, topic)) { continue }
    if topic is :sums and read_file("c/pupils/{pupil.folder}/Дроби/essay.odt") is none {
      @given_own_name.add(pupil)
    }
  }

  write_file("essay.odt", "blank")
  var is_served = not @unconfirmed.any(pupil => only == pupil)
  for pupil in Pupil.all {
    if (only is none or only == pupil) and not @tell(pupil, topic) { is_served = false }
  }

  expect run_command(command).exit_code == if is_served { 0 } else { 1 }
}

// Returns false if the pupil's note is left out of date.
fn Model.tell(edit self, pupil: Pupil, topic: Topic) -> Bool {
  if not @set_for.has((pupil, topic)) { return true }
  time = @due.get((pupil, topic))?.1
  if @unconfirmed.has(pupil) { return @told.get((pupil, topic)) == time }

  _ = @moved_notes.swap_remove((pupil, topic))
  _ = @told.swap_remove((pupil, topic))
  if time is some(new) { @told[(pupil, topic)] = new }
  true
}

fn Model.decide(edit self, at: Int, topic: Topic?) {
  work = @works[at]
  command = if topic is some(chosen) { "place c {chosen.title}" } else { "ignore c" }
  exit_code = run_command("{command} '{work.path()}'").exit_code
  expect exit_code == if @unconfirmed.has(work.pupil) { 1 } else { 0 }
  if exit_code != 0 { return }

  @works[at].is_new = false
  _ = @counts_for.swap_remove(work.text)
  if topic is some(chosen) { @take_in(work, chosen) }
}

fn Model.place_also(edit self, at: Int, topic: Topic) {
  work = @works[at]
  if @unconfirmed.has(work.pupil) { return }
  handed_in = Topic.all.filter(it => standing_of(work.pupil.folder, it.title) != "missing")
  _ = homework("place c {topic.title} '{work.path()}' --also")
  expect handed_in.all(it => standing_of(work.pupil.folder, it.title) != "missing")

  @take_in(work, topic)
  if work.could_be.all(it => @counts(work, it)) { @works[at].is_new = false }
}

fn Model.counts(self, work: Work, topic: Topic) -> Bool {
  @counts_for.get(work.text) is some(topics) and topics.has(topic)
}

fn Model.collect(edit self) {
  for at, work in copy @works {
    if work.is_new and not @unconfirmed.has(work.pupil) and work.could_be is [topic] {
      @works[at].is_new = false
      @take_in(work, topic)
    }
  }
}

fn Model.attempts_by(self, pupil: Pupil, topic: Topic) -> List<Int> {
  List
    .filled_by(@attempts.size, at => at)
    .filter(at => @attempts[at].pupil == pupil and @attempts[at].topic == topic)
}

fn Model.take_in(edit self, work: Work, topic: Topic) {
  @counts_for.get_or_insert(work.text, []).push(topic)
  earlier = @attempts_by(work.pupil, topic)
  if earlier.any(at => @attempts[at].pages.any(page => page.text == work.text)) { return }

  var attempt = @attempts.size
  if earlier.last() is some(newest) and @may_join(newest, work) {
    attempt = newest
  } else {
    @attempts.push(Attempt { pupil: work.pupil, topic, number: earlier.size + 1 })
    @papers.push(Paper { attempt, name: "{@label(attempt)} comments.txt", page: none })
  }

  @attempts[attempt].pages.push(work)
  @papers.push(Paper { attempt, name: "{@label(attempt)} - {work.upload.file}", page: work.text })
}

fn Model.label(self, at: Int) -> Text { "{@attempts[at].pupil.folder} #{@attempts[at].number}" }

fn Model.may_join(self, at: Int, work: Work) -> Bool {
  @stage(at) == "unmarked"
    and @attempts[at].pages.any(page => page.made - 1h <= work.made <= page.made + 1h)
    and @attempts[at].pages.all(page => page.upload.file != work.upload.file)
}

fn Model.is_open(self, at: Int) -> Bool { @papers.any(it => it.attempt == at and it.is_open) }

fn Model.is_held(self, paper: Paper) -> Bool {
  pages = @attempts[paper.attempt].pages.filter(it => paper.page is none or paper.page == it.text)
  paper.unsent is not none and not pages.any(page => @counts_for.has(page.text))
}

fn Model.give_back(edit self, only: Topic?) {
  for at, paper in copy @papers {
    text = paper.unsent else continue
    attempt = @attempts[paper.attempt]
    if only is some(topic) and topic != attempt.topic { continue }
    if @unconfirmed.has(attempt.pupil) or @is_open(paper.attempt) or @is_held(paper) { continue }
    @deliveries.push(Delivery { paper, text, sent: @now })
    @papers[at].unsent = none
  }
}

const waiting = "marks not returned yet"

fn Model.stage(self, at: Int) -> Text {
  if @papers.any(paper => paper.attempt == at and paper.unsent is not none) { return waiting }
  if @deliveries.any(delivery => delivery.paper.attempt == at) { return "returned" }
  if @is_open(at) { waiting } else { "unmarked" }
}

// Returns none if the list should have no such row.
fn Model.row(self, pupil: Pupil, topic: Topic) -> Text? {
  attempts = @attempts_by(pupil, topic)
  shown = attempts.filter(at => {
    @stage(at) == waiting or @attempts[at].pages.any(page => @counts(page, topic))
  })

  new = @works.filter(work => work.pupil == pupil and work.is_new and not @unconfirmed.has(pupil))
  uncollected = new.last_where(work => work.could_be == [topic])
  has_doubtful = new.any(work => work.could_be.size == 2)
  has_nothing = shown.is_empty() and uncollected is none
  is_marking = shown.any(at => @stage(at) == waiting)

  var unmarked_since = uncollected?.made
  if uncollected is none and shown.last() is some(at) and @stage(at) == "unmarked" {
    unmarked_since = @attempts[at].pages[0].made
  }

  standing = if has_nothing {
    if has_doubtful { "to place" } else { "missing" }
  } else if unmarked_since is some(made) {
    has_crossed = @deliveries.any(it => attempts.has(it.paper.attempt) and it.sent > made)
    if is_marking or has_crossed { "resubmitted" } else { "unmarked" }
  } else {
    if is_marking { "being marked" } else { "returned" }
  }

  if @unconfirmed.has(pupil) and standing is "missing" | "returned" { return none }

  var details = shown.map(at => "#{@attempts[at].number} {@stage(at)}")
  if uncollected is not none { details.push("new work not collected yet") }
  if has_doubtful or (has_nothing and new.any(work => work.upload is :nameless)) {
    details.push("has files to place")
  }

  if @papers.any(paper => attempts.has(paper.attempt) and @is_held(paper)) {
    details.push("has files held back")
  }

  if @remark(pupil, topic, standing) is some(remark) { details.push(remark) }
  is_left_out = not @set_for.has((pupil, topic)) and @set_for.any(((_, set)) => set == topic)
  word = if standing == "missing" and is_left_out { "not set" } else { standing }
  "{"{topic.title}: {pupil.folder} {word} {details.join(", ")}".trim()}"
}

fn Model.remark(self, pupil: Pupil, topic: Topic, standing: Str) -> Text? {
  if not @set_for.has((pupil, topic)) or @unconfirmed.has(pupil) { return none }
  (due, time) = try @due.get((pupil, topic))
  if standing == "missing" and @now < due { return "due {time}" }

  new = @works.filter(work => work.pupil == pupil and work.is_new)
  if new.any(work => work.made < due and (work.could_be.is_empty() or work.could_be.has(topic))) {
    return none
  }

  if standing == "missing" { return "overdue since {time}" }
  collected = @attempts_by(pupil, topic).flat_map(at => @attempts[at].pages)
  pages = collected.filter(page => @counts(page, topic)) + new.filter(it => it.could_be == [topic])
  if not pages.is_empty() and pages.all(page => page.made > due) { "late" } else { none }
}

// Each row of the list, and each file to place, is as the model says.
pub fn Model.expect_true_list(self) {
  output = homework("list c")
  rows = Topic.all.flat_map(topic => Pupil.all.filter_map(pupil => @row(pupil, topic)))
  expect rows_in(output).sorted() == rows.sorted()

  unplaced = @works.filter(work => {
    work.is_new and work.could_be.size != 1 and not @unconfirmed.has(work.pupil)
  })

  expect output.count("to place: ") == unplaced.size
  expect unplaced.all(work => output.contains("to place: {work.path()} ("))
}

// The pupils have just their latest notes, apart from those that they've moved.
pub fn Model.expect_notes(self) {
  notes = @told.filter_map(((pupil, topic), time) => {
    if @moved_notes.has((pupil, topic)) { return none }
    File { path: note_path(pupil, topic, time), text: "{topic.title} is due {time} UTC+0000\n" }
  })

  given = files_in("pupils").filter(file => file.path.contains("/due "))
  expect given == notes.sorted_by(note => note.path)
}

// The pupils have just the marks that were sent, once each, and under the right attempt's number.
pub fn Model.expect_deliveries(self) {
  given = files_in("pupils").filter(file => file.text.starts_with("marks at "))
  expect given.size == @deliveries.size
  for delivery in @deliveries {
    attempt = @attempts[delivery.paper.attempt]
    caption = if delivery.paper.page is none { "comments" } else { "marked" }
    path = given.first_where(it => it.text == delivery.text)?.path else "lost"
    expect path.starts_with("{attempt.pupil.folder}/")
    expect path.contains("(attempt {attempt.number}, {caption}")
  }
}
