// How files are named. A path here is text below some folder, such as "дроби/1.jpg".

pub fn file_name(path: Str) -> Str {
  (before, after) = path.cut_last('/')
  after else before
}

// Returns the folders of a path with their last slash, or "" if it has none.
pub fn folder_prefix(path: Str) -> Str { path[..path.size - file_name(path).size] }

pub fn folder_of(path: Str) -> Str { folder_prefix(path).trim_suffix("/") }

// Returns the extension with its dot, or "". The end of "Exercise 5.1" isn't one.
pub fn extension(path: Str) -> Str {
  (before, some(ending)) = path.cut_last('.') else return ""
  is_short_word = ending.size <= 12 and ending.bytes.all(c => c.is_letter() or c.is_digit())
  if is_short_word and ending.bytes.any(c => c.is_letter()) { path[before.size..] } else { "" }
}

pub fn without_extension(path: Str) -> Str { path[..path.size - extension(path).size] }

pub fn is_hidden(path: Str) -> Bool { file_name(path).starts_with(".") }

// Whether an editor, a file manager or a sync program made this file for its own use.
pub fn is_scratch(path: Str) -> Bool {
  name = file_name(path).lower_ascii()
  is_hidden(name)
    or name.starts_with("~$")
    or name.ends_with("~")
    or (name.starts_with("#") and name.ends_with("#"))
    or name is "thumbs.db" | "desktop.ini"
    or extension(name) is ".tmp" | ".part" | ".partial" | ".crdownload" | ".bak"
}

// What LibreOffice, Vim, Kate and Emacs put beside a file while they have it open.
pub fn editor_locks(path: Str) -> List<Text> {
  name = file_name(path)
  locks: List<Text> = [".~lock.{name}#", ".{name}.swp", ".{name}.kate-swp", ".#{name}"]
  locks.map(lock => "{folder_prefix(path)}{lock}")
}

pub const longest_name = 255  // in bytes, on Linux

// Shortens `start` so that the whole name fits.
pub fn fitted(start: Str, ending: Str) -> Text {
  "{start.first_bytes(max(longest_name - ending.size, 0))}{ending}"
}

// Returns "sheet (2).txt" for version 2 of "sheet.txt".
pub fn numbered(name: Str, version: Int) -> Text {
  if version == 1 {
    name
  } else {
    fitted(without_extension(name), " ({version}){extension(name)}")
  }
}

pub fn being_removed(path: Str) -> Text {
  "{without_extension(path)} (being removed){extension(path)}"
}
