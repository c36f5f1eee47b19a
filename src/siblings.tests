// Ann and Bob share a phone. One attempt of hers has two photos, and either may really be his.
import server/scenarios { read_file, remove_file, run_command, wait, write_file }
import ./classroom { files_in, homework }

pub type Photo = a | b
pub type Holder = ann | bob | nobody

// The teacher's files are each a photo's copy, or with none, the comments.
pub type Turn =
  | mark(Photo?)
  | release(Photo?)
  | move(Photo, to: Holder)
  | ignore(Photo)
  | place(Photo, in_essay: Bool)

// `unsent` has what the teacher wrote last, by the path of the file.
type Family {
  ignored: Set<Photo> = Set(),
  handed_in_by_bob: Set<Photo> = Set(),
  released: Set<Text> = Set(),
  unsent: Map<Text, Text> = Map(),
}

fn Photo.path(self, pupil: Str) -> Text { "c/pupils/{pupil}/essay/{@name}.jpg" }

fn Photo.is_with_ann(self) -> Bool { read_file(@path("Ann")) is not none }

fn sheet_of(photo: Photo?) -> Text {
  "marking/Essay/Ann #1 {if photo is some(it) { "- {it.name}.jpg" } else { "comments.txt" }}"
}

fn photos_behind(sheet: Photo?) -> List<Photo> {
  Photo.all.filter(photo => sheet is none or sheet == photo)
}

fn Family.is_ignored(self, sheet: Photo?) -> Bool {
  photos_behind(sheet).all(photo => @ignored.has(photo))
}

fn Family.is_held(self, sheet: Photo?) -> Bool {
  is_not_anns = photos_behind(sheet).all(photo => {
    @ignored.has(photo) or (@handed_in_by_bob.has(photo) and not photo.is_with_ann())
  })

  @unsent.has(sheet_of(sheet))
    and (@is_ignored(sheet) or (is_not_anns and not @released.has(sheet_of(sheet))))
}

fn Family.play(edit self, turn: Turn, number: Int) {
  match turn {
    :mark(sheet) => {
      write_file("c/{sheet_of(sheet)}", "marks {number}")
      @unsent[sheet_of(sheet)] = "marks {number}"
    }
    :release(sheet) => {
      is_allowed = @is_held(sheet) and not @is_ignored(sheet)
      expect run_command("release c '{sheet_of(sheet)}'").exit_code
        == if is_allowed { 0 } else { 1 }
      if is_allowed { @released.add(sheet_of(sheet)) }
    }
    :move(photo, to) => {
      for pupil in ["Ann", "Bob"] { remove_file(photo.path(pupil)) }
      if to is :ann { write_file(photo.path("Ann"), photo.name) }
      if to is :bob {
        write_file(photo.path("Bob"), photo.name)
        @handed_in_by_bob.add(photo)
      }
    }
    :ignore(photo) => {
      _ = homework("ignore c {photo.path("Ann")}")
      @ignored.add(photo)
    }
    :place(photo, in_essay) => {
      _ = homework("place c {if in_essay { "Essay" } else { "Дроби" }} {photo.path("Ann")}")
      @ignored.retain(other => other != photo)
    }
  }
}

// After each turn, Ann gets just the marks that aren't held, and the rest are reported.
pub fn expect_right_holds(turns: [Turn]) {
  for photo in Photo.all { write_file(photo.path("Ann"), photo.name) }
  _ = homework("collect c")

  var family = Family {}
  sheets: List<Photo?> = [Photo.a, Photo.b, none]
  for number, turn in turns {
    family.play(turn, number)
    wait(5s)
    output = homework("return c")
    for sheet in sheets {
      is_held = family.is_held(sheet)
      expect output.contains("{sheet_of(sheet)} is held") == is_held
      text = family.unsent.get(sheet_of(sheet)) else continue
      expect files_in("pupils/Ann").any(file => file.ends_with(": {text}")) != is_held
      if not is_held { _ = family.unsent.swap_remove(sheet_of(sheet)) }
    }

    expect not files_in("pupils/Bob").any(file => file.contains(": marks"))

    // Ann throws away any photo that's put back, so that it's only ever where a turn left it.
    for photo in Photo.all {
      put_back = "c/pupils/Ann/essay/{photo.name} (attempt 1, as handed in).jpg"
      if family.ignored.has(photo) { expect read_file(put_back) is none }
      remove_file(put_back)
    }
  }
}
