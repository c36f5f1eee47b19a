// A teacher who gives the same few grades to everyone, and never moves a file.
import server/scenarios { read_file, wait, write_file }
import ../classroom { homework, row_of, texts_in }

pub table Work | pupil: Str | title: Str {
  anns_sums    | "Ann"      | "Дроби"
  anns_essay   | "Ann"      | "Essay"
  bobs_essay   | "Bob"      | "Essay"
}

pub table Grade | text: Str {
  top           | "12"
  good          | "9"
  cleared       | ""
}

// The edits that are made between two runs.
pub type Edit = write(Work, Grade) | add_praise(Work) | nothing
pub data Sitting { edits: [Edit; 3], gives_back: Bool }

fn Work.path(self) -> Text { "marking/{@title}/{@pupil} #1 comments.txt" }

fn Work.comment(self) -> Text { read_file("c/{@path()}") else panic("no comments file") }

fn Work.has_had(self, text: Str) -> Bool { texts_in("pupils/{@pupil}/{@title}").has(text) }

fn held_by(command: Str) -> List<Work> {
  wait(5s)
  output = homework(command)
  Work.all.filter(work => output.contains("left alone: {work.path()}"))
}

// A comment is only held if an unsent one with its text was replaced or cleared, and one release
// then frees all that have that text. So each pupil gets exactly what was written.
pub fn expect_grades_arrive(sittings: [Sitting]) {
  for work in Work.all {
    write_file("c/pupils/{work.pupil}/{work.title}/1.jpg", work.name)
  }

  _ = homework("collect c")

  for sitting in sittings {
    before = Work.all.map(work => (work, work.comment()))
    for change in sitting.edits {
      match change {
        :write(work, grade) => write_file("c/{work.path()}", grade.text)
        :add_praise(work) => write_file("c/{work.path()}", "{work.comment()} Good!")
        :nothing => {}
      }
    }

    gone = before.filter_map(((work, text)) => {
      if work.comment().contains(text) or work.has_had(text) { none } else { text }
    })

    var released = Set<Text>()
    for work in held_by("list c") {
      expect gone.has(work.comment())
      if released.add(work.comment()) { _ = homework("release c '{work.path()}'") }
    }

    expect held_by(if sitting.gives_back { "return c" } else { "list c" }).is_empty()
    if not sitting.gives_back { continue }
    for work in Work.all {
      if work.comment().is_empty() { continue }
      expect work.has_had(work.comment())
      expect row_of(work.pupil, work.title) == "returned #1 returned"
    }
  }
}
