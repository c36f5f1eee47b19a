// How files are named. A path here is text below some folder, such as "дроби/1.jpg".

pub fn file_name(path: Str) -> Str {
  (before, after) = path.cut_last('/')
  after else before
}

// Returns the folders of a path with their last slash, or "" if it has none.
pub fn folder_prefix(path: Str) -> Str { path[..path.size - file_name(path).size] }

pub fn folder_of(path: Str) -> Str { folder_prefix(path).trim_suffix("/") }

// Returns the extension with its dot, or "". The end of "Exercise 5.1" isn't one.
pub fn extension(path: Str) -> Str {
  (before, some(ending)) = path.cut_last('.') else return ""
  is_short_word = ending.size <= 12 and ending.bytes.all(c => c.is_letter() or c.is_digit())
  if is_short_word and ending.bytes.any(c => c.is_letter()) { path[before.size..] } else { "" }
}

pub fn without_extension(path: Str) -> Str { path[..path.size - extension(path).size] }

pub fn is_hidden(path: Str) -> Bool { file_name(path).starts_with(".") }

// Whether an editor, a file manager or a sync program made this file for its own use.
pub fn is_scratch(path: Str) -> Bool {
  name = file_name(path).lower_ascii()
  is_hidden(name)
    or name.starts_with("~$")
    or name.ends_with("~")
    or (name.starts_with("#") and name.ends_with("#"))
    or name is "thumbs.db" | "desktop.ini"
    or extension(name) is ".tmp" | ".part" | ".partial" | ".crdownload" | ".bak"
}

// What LibreOffice, Vim, Kate and Emacs put beside a file while they have it open.
pub fn editor_locks(path: Str) -> List<Text> {
  name = file_name(path)
  locks: List<Text> = [".~lock.{name}#", ".{name}.swp", ".{name}.kate-swp", ".#{name}"]
  locks.map(lock => "{folder_prefix(path)}{lock}")
}

const longest_name = 255  // in bytes, on Linux

// Shortens `start` so that the whole name fits.
pub fn fitted(start: Str, ending: Str) -> Text {
  "{start.first_bytes(max(longest_name - ending.size, 0))}{ending}"
}

// Returns "sheet (2).txt" for version 2 of "sheet.txt".
pub fn numbered(name: Str, version: Int) -> Text {
  if version == 1 {
    name
  } else {
    fitted(without_extension(name), " ({version}){extension(name)}")
  }
}

pub fn being_removed(path: Str) -> Text {
  "{without_extension(path)} (being removed){extension(path)}"
}

const returned_tag = " (attempt "

// Returns where the last tag such as " (attempt 2, " begins. A pupil may write "(attempt 2)" too.
fn find_tag(name: Str) -> Int? {
  for at in reverse 0..name.size {
    rest = name.bytes[at..].strip_prefix(returned_tag) else continue
    (number, some(_)) = rest.cut_bytes(", ") else continue
    if number.to_u64() is not none { return at }
  }

  none
}

pub fn is_returned(path: Str) -> Bool { find_tag(file_name(path)) is not none }

pub const put_back_note = "as handed in"

// Whether `path` is a name that the page at `page` could have been put back under.
pub fn is_put_back(path: Str, page: Str) -> Bool {
  stem = without_extension(file_name(path))
  at = find_tag(stem) else return false
  path != page
    and folder_prefix(path) == folder_prefix(page)
    and file_name(page).starts_with(stem[..at])
    and stem[at..].contains(", {put_back_note}")
    and stem.ends_with(")")
}

// Takes off the tag of an earlier return, unless the pupil has added to the name after it.
fn without_tag(stem: Str) -> Str {
  at = find_tag(stem) else return stem
  if stem.ends_with(")") and not stem[at..].contains(") ") { stem[..at] } else { stem }
}

// Returns the part of a path that its returned files keep: all but its extension and any tag.
pub fn stem_of(path: Str) -> Str {
  path[..folder_prefix(path).size + without_tag(without_extension(file_name(path))).size]
}

pub fn has_stem(path: Str, stem: Str) -> Bool { path.starts_with(stem) and stem_of(path) == stem }

// Returns a path such as "дроби/1 (attempt 2, marked).pdf", which sorts next to the page at
// `beside`. Any `title` comes after the note.
pub fn returned_path(
  beside: Str,
  attempt: Int,
  note: Str,
  ending: Str,
  title: Text? = none,
) -> Text {
  stem = without_tag(without_extension(file_name(beside)))
  var tag = "{returned_tag}{attempt}, {note}"
  if title is some(whole) {
    // A title can be as long as a whole name, so it may have to be shortened as well as the stem.
    room = longest_name - "{stem}{tag}, ){ending}".size
    tag.add(", {whole.first_bytes(max(room, 100))}")
  }

  "{folder_prefix(beside)}{fitted(stem, "{tag}){ending}")}"
}
