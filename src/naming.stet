// Chooses the names of the files that go back. They're named after their pages, and a pupil may use
// one name for two assignments, so some have to name their assignment too.
import ./labels
import ./ledger { Attempt, Ledger, Page }
import ./names
import ./returned_names { ReturnedName }
import ./survey { Seen }
import ./whereabouts

// Names what goes back for one attempt. If any page has a namesake, all its feedback has the title.
pub type Namer { attempt: read Attempt, has_namesake: Bool }

// `files` is what the pupil's folder has before any page is put back.
pub fn Namer.new(book: Ledger, attempt: Attempt, files: [Seen]) -> Namer {
  from attempt

  has_namesake =
    attempt.pages.any(page => not others_with_name(book, attempt, page, files).is_empty())
  Namer { attempt, has_namesake }
}

// Names a file of the teacher's, which goes `beside` a page.
pub fn Namer.for_feedback(
  self,
  book: Ledger,
  file: Seen,
  is_marked_copy: Bool,
  beside: Str,
) -> ReturnedName {
  var name = ReturnedName {
    beside,
    attempt: @attempt.number,
    caption: if is_marked_copy { "marked" } else { caption_of(@attempt, file) },
    extension: names.extension(file.path),
  }

  if @has_namesake or is_used_elsewhere(book, @attempt, name.path()) {
    name.title = @attempt.assignment
  }

  name
}

// Names a page that's put back. One file that was placed in two assignments is only put back once,
// so it needs no title for that.
pub fn Namer.for_page(self, book: Ledger, page: Page, files: [Seen]) -> ReturnedName {
  others = others_with_name(book, @attempt, page, files)
  is_ambiguous = others.any(title => not has_page(book, @attempt.pupil, title, page))
  ReturnedName {
    beside: page.path,
    attempt: @attempt.number,
    caption: returned_names.put_back_caption,
    extension: names.extension(page.path),
    title: if is_ambiguous { @attempt.assignment } else { none },
  }
}

// Returns "voice" for "Олена #2 voice.ogg".
fn caption_of(attempt: Attempt, file: Seen) -> Text {
  name = names.without_extension(names.file_name(file.path))
  caption = name.trim_prefix(labels.label_of(attempt)).trim_chars(separators).first_bytes(100)
  if caption.is_empty() { "comments" } else { caption }
}

const separators = ascii_set(" -_.,")

// Returns the pupil's other assignments that have had a page of this one's name, going by where
// each was found and where it is now. `files` is what the pupil's folder has.
fn others_with_name(book: Ledger, attempt: Attempt, page: Page, files: [Seen]) -> List<Text> {
  paths: List<Text> = [page.path, whereabouts.path_now(page, files) else page.path]
  stems = paths.map(path => "{returned_names.stem_of(path)}")
  alike = files.filter(file => has_any_stem(file.path, stems)).map(file => file.digest)
  book.attempts.filter_map(other => {
    is_namesake = is_other_work(other, attempt) and other.pages.any(each => {
      if has_any_stem(each.path, stems) { return true }
      if each.digest != page.digest and not alike.has(each.digest) { return false }

      // If both are gone, the one that's put back serves for the two.
      has_any_stem(whereabouts.path_now(each, files) else return true, stems)
    })

    if is_namesake { other.assignment } else { none }
  })
}

fn is_other_work(other: Attempt, attempt: Attempt) -> Bool {
  other.pupil == attempt.pupil and other.assignment != attempt.assignment
}

fn has_any_stem(path: Str, stems: [Text]) -> Bool {
  stems.any(stem => returned_names.has_stem(path, stem))
}

fn has_page(book: Ledger, pupil: Str, title: Str, page: Page) -> Bool {
  book.attempts.any(other => {
    other.pupil == pupil
      and other.assignment == title
      and other.pages.any(each => each.digest == page.digest)
  })
}

// Whether another assignment's feedback has gone back under a name like this one. Its page may have
// moved on since, or two long names may have been shortened alike.
pub fn is_used_elsewhere(book: Ledger, attempt: Attempt, path: Str) -> Bool {
  stem = returned_names.stem_of(path)
  book.attempts.any(other => {
    is_other_work(other, attempt)
      and other.returned.any(sent => returned_names.has_stem(sent.path, stem))
  })
}
