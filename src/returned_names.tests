fn returned_path(
  beside: Str,
  attempt: Int,
  caption: Str,
  extension: Str,
  title: Text? = none,
) -> Text {
  ReturnedName { beside, attempt, caption, extension, title }.path()
}

test "a returned file is named after its page, and its name always fits" {
  expect returned_path("a/1.jpg", 2, "marked", ".pdf") == "a/1 (attempt 2, marked).pdf"
  expect returned_path("1 (attempt 1, marked).jpg", 2, "marked", "") == "1 (attempt 2, marked)"
  long = returned_path("{"я".repeat(125)}.jpg", 1, "marked", ".jpg")
  expect long.size <= 255 and long.ends_with("я (attempt 1, marked).jpg")
}

test "a returned file keeps all that the pupil put in its page's name" {
  start = each(
    "essay",
    "essay (attempt 2)",
    "essay (attempt two, neat)",
    "essay (attempt 1, marked) fixed",
  )
  stem = "{start}{each("", " page 1", " (1)")}"
  returned = returned_path("{stem}.jpg", 1, each("marked", "voice (2)"), ".jpg")
  expect returned.starts_with("{stem} (attempt 1, ") and is_returned(returned)

  // Only the program's own part is replaced when it comes round again.
  expect returned_path(returned, 2, "marked", ".jpg") == "{stem} (attempt 2, marked).jpg"
  expect is_returned("{stem}.jpg") == start.contains("marked")
}

test "a name with a title fits too, and has all of the title if there's room" {
  (title, caption) = ("ю".repeat(each(3, 90, 127)), each("marked", "{"n".repeat(100)} 12"))
  stem = "я".repeat(each(1, 125))
  whole = "{stem} (attempt 1, {caption}, {title}).jpg"
  name = returned_path("{stem}.jpg", 1, caption, ".jpg", title)
  expect name.size <= 255 and name.contains("я (attempt 1, {caption}, ююю")
  expect whole.size > 255 or name == whole
}
