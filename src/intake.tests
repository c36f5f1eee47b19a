import ./samples { page_of, seen }

// Ann has handed in "essay 2.jpg" for Essay. Returns what's made of the files that she has now,
// each a path and its contents.
fn sorted_out(list: Str, files: [(Str, Str)]) -> Text {
  var book = Ledger.new()
  book.start_attempt("Ann", "Essay", 1, page_of("essay 2.jpg", "old"))
  anns = files.map(((path, digest)) => seen(path, digest))
  found = Survey { pupils: Map.of_pairs([("Ann", anns)]), marking: Map() }

  Intake { arrivals, unplaced } = sort_out(found, assignments.parse(list), book)
  lines = arrivals.map(one => "{one.file.path} to {one.assignment}")
  (lines + unplaced.map(one => one.description())).join("; ")
}

test "work that was only moved, renamed or copied isn't new" {
  expect sorted_out("Essay\nPoem", [(each("essay 2.jpg", "old/essay.jpg", "x.jpg"), "old")]) == ""
  expect sorted_out("Poem", [("poem.jpg", "new"), ("poem (1).jpg", "new")]) == "poem.jpg to Poem"
}

test "changed work is new, and so is work that's renamed for another assignment" {
  expect sorted_out("Essay", [("essay 2.jpg", "new")]) == "essay 2.jpg to Essay"
  expect sorted_out("Essay\nPoem", [("poem.jpg", "old")]) == "poem.jpg to Poem"
  expect sorted_out("Essay\nPoem", [("poem and essay.jpg", "old")])
    == "pupils/Ann/poem and essay.jpg (could be Essay or Poem)"
}

test "a later assignment doesn't take a file that's been collected" {
  expect sorted_out(each("Essay\nEssay 2", "Poem"), [("essay 2.jpg", "old")]) == ""
}

test "work is collected again if its assignment gets a new title" {
  expect sorted_out("Summer = essay", [("essay 2.jpg", "old")]) == "essay 2.jpg to Summer"
}

test "a file with no clue in its name is for the teacher to place" {
  expect sorted_out("Essay", [("IMG_1.jpg", "new")]) == "pupils/Ann/IMG_1.jpg (fits no assignment)"
}
