// Ann uses the same few names for all her work, and the teacher always gives 12. Each assignment is
// returned by itself, so it's known which one each new file is for.
import server/scenarios { read_file, remove_file, wait, write_file }
import ../classroom { File, files_in, gained_since, homework, move }

pub table Topic | title: Str {
  sums          | "Дроби"
  essay         | "Essay"
}

pub type Name = image | scan | other | came_back | long_a | long_b

fn Name.path(self) -> Text {
  name: Text = match self {
    :image => "image.jpg"
    :scan => "image.pdf"
    :other => "other.jpg"
    :came_back => "image (attempt 9, voice).jpg"
    :long_a => "{"я".repeat(120)}a.jpg"
    :long_b => "{"я".repeat(120)}b.jpg"
  }

  "c/pupils/Ann/{name}"
}

pub type Act =
  | hand_in(Name, Topic)
  | place(Name, Topic, also: Bool)
  | rename(Name, to: Name)
  | delete(Name)
  | mark_and_return(Topic)

// Returns "image (attempt 1, marked).jpg" for "image (attempt 1, marked 2).jpg".
fn without_version(path: Str) -> Text {
  (before, some(after)) = path.cut_text(", marked ") else return path
  "{before}, marked{after[after.skip(0, ascii_set("0123456789"))..]}"
}

// Marks each unmarked copy. Returns how many files that changed.
fn mark(topic: Topic, number: Int) -> Int {
  var changed = 0
  for File { path: name, text } in files_in("marking/{topic.title}") {
    if not text.starts_with("work") { continue }
    write_file("c/marking/{topic.title}/{name}", "marks {number} on {text}")
    comments = "c/marking/{topic.title}/{name.cut_text(" - ").0} comments.txt"
    changed += if read_file(comments) == "12" { 1 } else { 2 }
    write_file(comments, "12")
  }

  changed
}

// Each piece of feedback is a new file, and each run of numbers is one assignment's.
pub fn expect_feedback_apart(acts: [Act]) {
  var runs = Map<Text, Topic>()
  for number, act in acts {
    match act {
      :hand_in(name, topic) => {
        write_file(name.path(), "work {number}")
        wait(5s)
        _ = homework("place c {topic.title} '{name.path()}'")
      }
      :place(name, topic, also) => if read_file(name.path()) is not none {
        _ = homework("place c {topic.title} '{name.path()}' {if also { "--also" } else { "" }}")
      }
      :rename(name, to) => if read_file(name.path()) is not none { move(name.path(), to.path()) }
      :delete(name) => remove_file(name.path())
      :mark_and_return(topic) => {
        (changed, before) = (mark(topic, number), files_in("pupils"))
        _ = homework("return c {topic.title}")
        gained = gained_since(before).filter(file => not file.text.starts_with("work"))
        expect gained.size == changed
        for file in gained {
          expect runs.get_or_insert(without_version(file.path), topic) == topic
        }
      }
    }
  }
}
