// Whether a folder belongs to the pupil that the ledger knows by its name.
import error
import system
import ./class { Class }
import ./ledger { Ledger }

// The tags in each pupil's folder.
type Tags = Map<Text, List<Text>>

type Finding =
  | own
  | unconfirmed
  | taken(tag: Text)  // the path of a tag that shows that the name was another folder's

fn judge(tags: Tags, book: Ledger, pupil: Str) -> Finding {
  (own, found) = (class.tag_name(pupil), tags[pupil])
  if found.has(own) { return :own }
  for other, theirs in tags {
    if theirs.has(own) { return :taken("pupils/{other}/{own}") }
  }

  match (found.first(), book.knows(pupil)) {
    (none, false) => :own
    (some(tag), true) => :taken("pupils/{pupil}/{tag}")
    else => :unconfirmed
  }
}

// Returns why a folder has to be left out of everything, if it does.
pub fn doubt(tags: Tags, book: Ledger, pupil: Str) -> Text? {
  match judge(tags, book, pupil) {
    :own => none
    :taken(tag) => name_is_taken(pupil, tag)
    :unconfirmed => {
      advice = if book.knows(pupil) {
        "If it's the same {pupil} as before, use `homework confirm`. Anyone else needs another name"
      } else {
        "If it's really {pupil}'s, say so with `homework confirm`"
      }

      "pupils/{pupil} has been renamed or replaced. {advice}"
    }
  }
}

fn name_is_taken(pupil: Str, tag: Str) -> Text {
  advice = "Give it a name that nobody has had, or if they're the same pupil's, remove {tag}"
  "pupils/{pupil} has been renamed or replaced, and has another folder's old name. {advice}"
}

// A name carries all its attempts with it, so a second pupil of that name can't be given it.
pub fn confirm(opened: Class, pupil: Str) {
  var tags = Tags()
  for entry in opened.top.list("pupils") {
    if entry.stat.kind is :folder { tags[entry.name] = opened.read_tags(entry.name) }
  }

  if not tags.has(pupil) { fail error.other("pupils/{pupil} isn't a folder") }
  if judge(tags, opened.read_ledger(), pupil) is :taken(tag) {
    fail error.other(system.unquoted_line(name_is_taken(pupil, tag)))
  }

  opened.tag_folder(pupil)
}
