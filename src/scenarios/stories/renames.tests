// A teacher who renames and misplaces the pupils' folders, and confirms whatever is asked. Each
// folder stays shared with one child, and every text begins with that child's number.
import server/scenarios { read_file, run_command, wait, write_file }
import ../classroom { files_in, homework, move, texts_in }

pub table Name | folder: Str {
  ann          | "Ann"
  ann_k        | "Ann K"
  bob          | "Bob"
}

pub type Change =
  | hand_in(Name)
  | rename(from: Name, to: Name)
  | misplace(Name, inside: Name)
  | confirm(Name)
  | mark
  | give_back

// `children` has the child behind each folder.
pub type Roll { children: Map<Name, Int> = Map(), changes: Int = 0 }

pub fn Roll.new() -> Roll { Roll {} }

pub fn Roll.play(edit self, change: Change) {
  @changes += 1
  match change {
    :hand_in(name) => {
      child = @children.get_or_insert(name, @changes)
      write_file("c/pupils/{name.folder}/essay.txt", "{child}|{@changes}")
    }
    :rename(from, to) => if not @children.has(to) and @children.swap_remove(from) is some(child) {
      move("c/pupils/{from.folder}", "c/pupils/{to.folder}")
      @children[to] = child
    }
    :misplace(name, inside) => if name != inside and @children.has(name) and @children.has(inside) {
      // Until a run has named a folder, it's like any other that a pupil may make.
      (home, astray) = ("c/pupils/{name.folder}", "c/pupils/{inside.folder}/old/{name.folder}")
      if read_file("{home}/.homework of {name.folder}") is none { return }
      move(home, astray)
      _ = homework("return c")
      move(astray, home)
    }
    :confirm(name) => _ = run_command("confirm c '{name.folder}'")
    :mark => for file in files_in("marking") { write_file("c/marking/{file.path}", "{file.text}+") }
    :give_back => _ = homework("return c")
  }

  wait(5s)
  for name, child in @children {
    expect texts_in("pupils/{name.folder}").all(text => text.starts_with("{child}|"))
  }
}
