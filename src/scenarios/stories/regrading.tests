// A teacher who keeps changing one grade, and moves its file into a subfolder and out again.
import server/scenarios { write_file }
import ../classroom { files_in, gained_since, homework, move }

pub type Grade = Int where 1 <= it <= 3
pub type Touch = grade(Grade) | file_or_unfile | give_back

// Each `return` sends the grade just if it isn't the one that was sent last.
pub fn expect_each_change_once(touches: [Touch]) {
  write_file("c/pupils/Ann/essay.txt", "summer")
  _ = homework("collect c")
  var here = "c/marking/Essay/Ann #1 comments.txt"
  var there = "c/marking/Essay/done/Ann #1 comments.txt"
  var written = "", last_sent = ""
  for touch in touches {
    match touch {
      :grade(grade) => {
        written = "{grade}"
        write_file(here, written)
      }
      :file_or_unfile => {
        move(here, there)
        swap(edit here, edit there)
      }
      :give_back => {
        before = files_in("pupils")
        _ = homework("return c")
        sent = gained_since(before)
        expect sent.size == if written == last_sent { 0 } else { 1 }
        expect sent.all(file => file.text == written)
        last_sent = written
      }
    }
  }
}
