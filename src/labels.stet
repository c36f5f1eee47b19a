// Each file of an attempt in a marking folder begins with its label, as in "Олена #2 - дроби.jpg".
// That alone says whose it is, so it stays true if the teacher saves the file somewhere else.
import ./ledger { Attempt, Page }
import ./names

pub fn label(pupil: Str, number: Int) -> Text { "{pupil} #{number}" }

// "Олена #12.jpg" doesn't have the label "Олена #1".
pub fn has_label(name: Str, wanted: Str) -> Bool {
  claim if result { name.starts_with(wanted) }

  name.starts_with(wanted) and name.get(wanted.size) is not some('0'..='9')
}

pub fn label_of(attempt: Attempt) -> Text { label(attempt.pupil, attempt.number) }

pub fn copy_name(attempt: Attempt, page: Page) -> Text { name_under(label_of(attempt), page) }

fn name_under(own_label: Str, page: Page) -> Text {
  name = names.file_name(page.path)
  names.fitted("{own_label} - {names.without_extension(name)}", names.extension(name))
}

pub fn comments_name(attempt: Attempt) -> Text { "{label_of(attempt)} comments.txt" }

// Whether the program gave this name to one of the attempt's files.
pub fn is_collected_name(attempt: Attempt, name: Str) -> Bool {
  name == comments_name(attempt) or attempt.pages.any(page => copy_name(attempt, page) == name)
}

// Returns the page that a file is a marked copy of. The teacher may have saved it in another
// format, or added to its name, as in "Олена #2 - дроби-annotated.pdf".
pub fn page_answered(attempt: Attempt, path: Str) -> Page? {
  attempt.pages[try closest_page(attempt, names.file_name(path)).at]
}

// The position of the page whose copy accounts for most of a file's name, and for how many bytes of
// it. A copy's very name beats any other.
data Closest { at: Int? = none, likeness: Int = 0 }

fn closest_page(attempt: Attempt, name: Str) -> Closest {
  own_label = label_of(attempt)
  var closest = Closest {}
  for at, page in attempt.pages {
    copied_as = name_under(own_label, page)
    if copied_as == name { return Closest { at, likeness: name.size + 1 } }
    stem = names.without_extension(copied_as)
    if stem.size > closest.likeness and name.starts_with(stem) {
      closest = Closest { at, likeness: stem.size }
    }
  }

  closest
}

// How much of a file's name one of the attempt's pages accounts for.
pub fn likeness(attempt: Attempt, name: Str) -> Int {
  claim (result > name.size) == attempt.pages.any(page => copy_name(attempt, page) == name)
  claim result <= name.size + 1

  closest_page(attempt, name).likeness
}

// A pupil's labels are the same in every assignment, so only the rest of a name can show that a
// file in `here`'s marking folder has come from `other`'s.
pub fn is_named_for(other: Attempt, here: Attempt, path: Str) -> Bool {
  other.number == here.number
    and other.pupil == here.pupil
    and likeness(other, names.file_name(path)) > likeness(here, names.file_name(path))
}
