// Checks a file that the teacher wants to give out, since everyone will get its bytes.
import cli
import error
import file_details
import io
import system
import ./class
import ./ledger { Digest }
import ./names
import ./owners { Owners }
import ./visit { Visit }

// Only `check` makes one, and a file can't be given out without it.
pub type Worksheet {
  pub readonly source: Path,
  pub readonly name: Text,
  pub readonly digest: Digest,
}

// Fails if any of the files can't be a worksheet for the class at `top`.
pub fn check_all(visit: Visit, top: Path, files: [cli.File]) -> List<Worksheet> {
  known = Owners.new(visit.book, visit.found)
  files.map(file => check(known, top, file))
}

fn check(known: Owners, top: Path, typed: cli.File) -> Worksheet {
  source = typed.path()
  for folder in ["pupils", "marking", ".homework"] {
    if io.is_within(source, "{top}/{folder}") { fail refusal(typed, "it's inside {folder}/") }
  }

  file = file_details.open_regular_file(source)
  digest = class.digest_of(file)
  if file.size() == 0 { fail refusal(typed, "it's empty") }
  if known.of(digest).first() is some(owner) {
    fail refusal(typed, "it's a page of {owner.pupil}'s, or a marked copy of one")
  }

  Worksheet { source, name: names.file_name(typed.text()), digest }
}

fn refusal(typed: cli.File, why: Str) -> error.Error {
  error.other(system.unquoted_line("{typed.text()} can't be a worksheet, since {why}"))
}
