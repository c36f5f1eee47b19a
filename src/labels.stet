// Each file of an attempt in a marking folder begins with its label, as in "Олена #2 - дроби.jpg".
// That alone says whose it is, so it stays true if the teacher saves the file somewhere else.
import ./ledger { Attempt, Page }
import ./names

pub fn label(pupil: Str, number: Int) -> Text { "{pupil} #{number}" }

// "Олена #12.jpg" doesn't have the label "Олена #1".
pub fn has_label(name: Str, wanted: Str) -> Bool {
  claim if result { name.starts_with(wanted) }

  name.starts_with(wanted) and name.get(wanted.size) is not some('0'..='9')
}

pub fn label_of(attempt: Attempt) -> Text { label(attempt.pupil, attempt.number) }

pub fn copy_name(attempt: Attempt, page: Page) -> Text {
  name = names.file_name(page.path)
  names.fitted("{label_of(attempt)} - {names.without_extension(name)}", names.extension(name))
}

pub fn comments_name(attempt: Attempt) -> Text { "{label_of(attempt)} comments.txt" }

// Returns the page that a file is a marked copy of. The teacher may have saved it in another
// format, or added to its name, as in "Олена #2 - дроби-annotated.pdf".
pub fn page_answered(attempt: Attempt, path: Str) -> Page? {
  name = names.file_name(path)
  if attempt.pages.first_where(page => copy_name(attempt, page) == name) is some(page) {
    return page
  }

  stems = attempt.pages.map(page => copy_stem(attempt, page))
  at = try stems.find_max_by(stem => if name.starts_with(stem) { stem.size } else { 0 })
  if name.starts_with(stems[at]) { attempt.pages[at] } else { none }
}

fn copy_stem(attempt: Attempt, page: Page) -> Text {
  names.without_extension(copy_name(attempt, page))
}
