import ./samples { page_of, seen }

// Ann has handed in "essay 2.jpg" for Essay. Returns what's made of the files that she has now,
// each a path and its contents.
fn sorted_out(list: Str, files: [(Str, Str)]) -> Text {
  var book = Ledger.new()
  book.start_attempt("Ann", "Essay", 1, page_of("essay 2.jpg", "old"))
  anns = files.map(((path, digest)) => seen(path, digest))
  found = Survey { pupils: Map.of_pairs([("Ann", anns)]), marking: Map() }

  Intake { arrivals, unplaced } = sort_out(found, assignments.parse(list), book)
  lines = arrivals.map(one => "{one.file.path} to {one.assignment}")
  (lines + unplaced.map(one => one.description())).join("; ")
}

test "work that was only moved, renamed or copied isn't new" {
  expect sorted_out("Essay\nPoem", [(each("essay 2.jpg", "old/essay.jpg", "x.jpg"), "old")]) == ""
  expect sorted_out("Poem", [("poem.jpg", "new"), ("poem (1).jpg", "new")]) == "poem.jpg to Poem"
}

test "changed work is new, and so is work that's renamed for another assignment" {
  expect sorted_out("Essay", [("essay 2.jpg", "new")]) == "essay 2.jpg to Essay"
  expect sorted_out("Essay\nPoem", [("poem.jpg", "old")]) == "poem.jpg to Poem"
  expect sorted_out("Essay\nPoem", [("poem and essay.jpg", "old")])
    == "pupils/Ann/poem and essay.jpg (could be Essay or Poem)"
}

test "a later assignment doesn't take a file that's been collected" {
  expect sorted_out(each("Essay\nEssay 2", "Poem"), [("essay 2.jpg", "old")]) == ""
}

// Ann's file was collected for the list's first assignment. Returns what it's listed as now.
fn listed_later(list: Str, path: Str) -> List<Text> {
  var book = Ledger.new()
  listed = assignments.parse(list)
  book.start_attempt("Ann", listed[0].title, 1, page_of(path, "old"))
  found = Survey { pupils: Map.of_pairs([("Ann", [seen(path, "old")])]), marking: Map() }
  sorted = sort_out(found, listed, book)
  expect sorted.arrivals.is_empty()
  sorted.unplaced.flat_map(one => one.could_be)
}

test "a list or a range is listed the same, whether the file or its assignments came first" {
  (before, after) = each(("дз ", ""), ("", " вправа"), ("", ""), ("Exercise 40.", ""))
  joint = each("-", " – ", " по ", ", ", "+", " і ", " ", "_", "{after}, {before}")
  name = "{before}5{joint}{each(6, 7, 9)}{after}"
  path = each("{name}.jpg", "{name}/IMG.jpg", "{name} (attempt 1, marked).jpg")
  list = [5, 6, 7].map(number => "{before}{number}{after}").join("\n")
  expected: List<Text> = match match_path(path, assignments.parse(list), Map()) {
    :sure(_) => []
    :unsure(titles) => if titles.size > 1 { titles } else { [] }
  }

  expect listed_later(list, path) == expected
}

test "a collected file isn't listed for a page, a longer name or another of its words" {
  path = each("дз 5 (6).jpg", "дз 5.6.jpg", "дз 5 дроби.jpg", "дз 5 2027-01-06.jpg")
  expect listed_later("дз 5\nдз 6\nдз 5.6\nДроби\nдз", path).is_empty()
}

test "a file that was collected by the day of its date stays where it is" {
  expect listed_later("дз 5\nдз 1\nдз 6", each("дз 05.01.jpg", "дз 05.06.27.jpg")).is_empty()
}

test "work is collected again if its assignment gets a new title" {
  expect sorted_out("Summer = essay", [("essay 2.jpg", "old")]) == "essay 2.jpg to Summer"
}

test "a file with no clue in its name is for the teacher to place" {
  expect sorted_out("Essay", [("IMG_1.jpg", "new")]) == "pupils/Ann/IMG_1.jpg (fits no assignment)"
}
