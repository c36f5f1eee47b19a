test "a path is taken apart" {
  expect file_name("a/b/c.jpg") == "c.jpg" and folder_prefix("a/b/c.jpg") == "a/b/"
  expect file_name("c") == "c" and folder_prefix("c") == ""
  expect extension("a.b/дроби.1.JPG") == ".JPG" and without_extension("a.b/c.mp3") == "a.b/c"
  expect extension(each("Exercise 5.1", "a.b/c", "впр.друга", "a.")) == ""
}

test "other programs' files aren't homework" {
  expect is_scratch(each(".DS_Store", "a/~$say.docx", "a.txt~", "Thumbs.db", "a.jpg.part", "#a#"))
  expect not is_scratch(each("#1.jpg", "part.jpg", "a~b.txt"))
}
