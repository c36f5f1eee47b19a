// How a returned file's name is written and recognized, as in "дроби/1 (attempt 2, marked).pdf".
import ./names { file_name, folder_prefix, without_extension }

pub data ReturnedName {
  beside: Text,  // the path of the page that it sorts next to
  attempt: Int,
  caption: Text,  // such as "marked"
  extension: Text,
  title: Text? = none,  // its assignment's, which comes after the caption
}

pub const put_back_caption = "as handed in"

const returned_tag = " (attempt "

// Returns where the last tag such as " (attempt 2, " begins. A pupil may write "(attempt 2)" too.
fn find_tag(name: Str) -> Int? {
  for at in reverse 0..name.size {
    rest = name.bytes[at..].strip_prefix(returned_tag) else continue
    (number, some(_)) = rest.cut_bytes(", ") else continue
    if number.to_u64() is not none { return at }
  }

  none
}

pub fn is_returned(path: Str) -> Bool { find_tag(file_name(path)) is not none }

// Whether `path` is a name that the page at `page` could have been put back under.
pub fn is_put_back(path: Str, page: Str) -> Bool {
  stem = without_extension(file_name(path))
  at = find_tag(stem) else return false
  path != page
    and folder_prefix(path) == folder_prefix(page)
    and file_name(page).starts_with(stem[..at])
    and stem[at..].contains(", {put_back_caption}")
    and stem.ends_with(")")
}

// Takes off the tag of an earlier return, unless the pupil has added to the name after it.
fn without_tag(stem: Str) -> Str {
  at = find_tag(stem) else return stem
  if stem.ends_with(")") and not stem[at..].contains(") ") { stem[..at] } else { stem }
}

// Returns the part of a path that its returned files keep: all but its extension and any tag.
pub fn stem_of(path: Str) -> Str {
  path[..folder_prefix(path).size + without_tag(without_extension(file_name(path))).size]
}

pub fn has_stem(path: Str, stem: Str) -> Bool { path.starts_with(stem) and stem_of(path) == stem }

// Version 2 of "marked" is "marked 2".
pub fn ReturnedName.path(self, version: Int = 1) -> Text {
  stem = without_tag(without_extension(file_name(@beside)))
  var tag = "{returned_tag}{@attempt}, {@caption}"
  if version > 1 { tag.add(" {version}") }
  if @title is some(whole) {
    // A title can be as long as a whole name, so it may have to be shortened as well as the stem.
    room = names.longest_name - "{stem}{tag}, ){@extension}".size
    tag.add(", {whole.first_bytes(max(room, 100))}")
  }

  "{folder_prefix(@beside)}{names.fitted(stem, "{tag}){@extension}")}"
}
