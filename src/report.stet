// What a run has to tell the teacher.
import io
import printf
import tasks

pub table Kind | prefix: Str {
  row          | ""
  done         | ""
  to_place     | "to place: "
  waiting      | "waiting: "
  left_alone   | "left alone: "
  held         | "left alone: "
  failed       | "failed: "
}

pub data Line {
  kind: Kind,
  text: Text,
  passed_over: Text? = none,  // the path of the file that it says was passed over
}

pub type Report { pub readonly lines: List<Line> = [] }

pub fn Report.new() -> Report { Report {} }

pub fn Report.add(edit self, kind: Kind, text: Str) { @lines.push(Line { kind, text }) }

// One file's failure doesn't hold up the rest of the class, but a cancel has to end the run.
pub fn Report.add_failure(edit self, take failure: io.Error) {
  if tasks.is_canceled() { fail failure }
  @add(:failed, failure.unquoted())
}

pub fn Report.has(self, kind: Kind) -> Bool { @lines.any(line => line.kind == kind) }

pub fn Report.keep_only(edit self, kind: Kind) { @lines.retain(line => line.kind == kind) }

pub fn Report.remove(edit self, kind: Kind) { @lines.retain(line => line.kind != kind) }

// Says that a file was left alone. If it's then removed after all, call `take_back`.
pub fn Report.pass_over(edit self, path: Str, why: Str) {
  @lines.push(Line { kind: :left_alone, text: "{path} {why}", passed_over: path })
}

pub fn Report.take_back(edit self, path: Str) { @lines.retain(line => line.passed_over != path) }

// Pupils choose their files' names, which mustn't be able to control the teacher's terminal.
pub fn Line.printed(self) -> Text { "{@kind.prefix}{printf.replace_control_chars(@text)}" }

pub fn Report.print(self) {
  for kind in Kind.all {
    for line in @lines {
      if line.kind == kind { Console.print(line.printed()) }
    }
  }
}
