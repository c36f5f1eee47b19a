// Ann and Bob share a phone. One attempt of hers has two photos, and either may really be his.
import server/scenarios { read_file, remove_file, run_command, wait, write_file }
import ../classroom { homework, texts_in }

pub type Photo = a | b
pub type Holder = ann | bob | nobody

// The teacher's files. The last two are saved by hand, and could show either photo.
pub table Paper | ending: Str         | photo: Photo? | is_collected: Bool {
  copy_of_a     | "- a.jpg"           | Photo.a       | true
  copy_of_b     | "- b.jpg"           | Photo.b       | true
  comments      | "comments.txt"      | none          | true
  like_a        | "- a-annotated.pdf" | Photo.a       | false
  notes         | "notes.jpg"         | none          | false
}

pub type Turn =
  | mark(Paper)
  | release(Paper)
  | move(Photo, to: Holder)
  | ignore(Photo)
  | place(Photo, in_essay: Bool)

// `unsent` has what the teacher wrote last. `waived` has each paper that was released, with the
// photos that were in doubt then, and whether they were ignored.
type Family {
  ignored: Set<Photo> = Set(),
  handed_in_by_bob: Set<Photo> = Set(),
  released: Set<Paper> = Set(),
  waived: Set<(Paper, Photo, Bool)> = Set(),
  unsent: Map<Paper, Text> = Map(),
}

fn Photo.path(self, pupil: Str) -> Text { "c/pupils/{pupil}/essay/{@name}.jpg" }

fn Photo.is_with_ann(self) -> Bool { read_file(@path("Ann")) is not none }

fn Paper.path(self) -> Text { "marking/Essay/Ann #1 {@ending}" }

fn Paper.photos(self) -> List<Photo> { Photo.all.filter(it => @photo is none or @photo == it) }

fn Family.is_ignored(self, paper: Paper) -> Bool { paper.photos().all(it => @ignored.has(it)) }

fn Family.doubts(self, paper: Paper, photo: Photo) -> Bool {
  has_moved = @handed_in_by_bob.has(photo) and not photo.is_with_ann()
  @ignored.has(photo) or (has_moved and not @released.has(paper))
}

fn Family.is_not_anns(self, paper: Paper) -> Bool { paper.photos().all(it => @doubts(paper, it)) }

fn Family.is_held(self, paper: Paper) -> Bool {
  is_guess = not paper.is_collected and Photo.all.any(photo => {
    @doubts(paper, photo) and not @waived.has((paper, photo, @ignored.has(photo)))
  })

  @unsent.has(paper) and (@is_not_anns(paper) or is_guess)
}

fn Family.play(edit self, turn: Turn, number: Int) {
  match turn {
    :mark(paper) => {
      write_file("c/{paper.path()}", "marks {number}")
      @unsent[paper] = "marks {number}"
    }
    :release(paper) => {
      is_allowed = @is_held(paper) and not @is_ignored(paper)
      expect run_command("release c '{paper.path()}'").exit_code == if is_allowed { 0 } else { 1 }
      if not is_allowed { return }
      if @is_not_anns(paper) { @released.add(paper) }
      for photo in Photo.all {
        if @doubts(paper, photo) { @waived.add((paper, photo, @ignored.has(photo))) }
      }
    }
    :move(photo, to) => {
      for pupil in ["Ann", "Bob"] { remove_file(photo.path(pupil)) }
      if to is :ann { write_file(photo.path("Ann"), photo.name) }
      if to is :bob {
        write_file(photo.path("Bob"), photo.name)
        @handed_in_by_bob.add(photo)
      }
    }
    :ignore(photo) => {
      _ = homework("ignore c {photo.path("Ann")}")
      @ignored.add(photo)
    }
    :place(photo, in_essay) => {
      _ = homework("place c {if in_essay { "Essay" } else { "Дроби" }} {photo.path("Ann")}")
      @ignored.retain(other => other != photo)
    }
  }
}

// After each turn, Ann gets just the marks that aren't held, and the rest are reported.
pub fn expect_right_holds(turns: [Turn]) {
  for photo in Photo.all { write_file(photo.path("Ann"), photo.name) }
  _ = homework("collect c")

  var family = Family {}
  for number, turn in turns {
    family.play(turn, number)
    wait(5s)
    output = homework("return c")
    for paper in Paper.all {
      is_held = family.is_held(paper)
      expect output.contains("{paper.path()} is held") == is_held
      text = family.unsent.get(paper) else continue
      expect texts_in("pupils/Ann").has(text) != is_held
      if not is_held { _ = family.unsent.swap_remove(paper) }
    }

    expect not texts_in("pupils/Bob").any(text => text.starts_with("marks"))

    // Ann throws away any photo that's put back, so that it's only ever where a turn left it.
    for photo in Photo.all {
      put_back = "c/pupils/Ann/essay/{photo.name} (attempt 1, as handed in).jpg"
      if family.ignored.has(photo) { expect read_file(put_back) is none }
      remove_file(put_back)
    }
  }
}
