import ./samples { page_of, seen }

fn page(path: Str, minute: Int) -> Page {
  Page { ..page_of(path, "{path} at {minute}"), modified: Moment.epoch() + 1m * minute }
}

// Adds Ann's pages, and returns each attempt's number and pages.
fn grouped(pages: [Page], folder: [Seen] = []) -> Text {
  var book = Ledger.new()
  for each_page in pages {
    add(edit book, "Ann", "Essay", each_page, folder, is_all_read: true)
  }

  book.attempts.map(one => "#{one.number} {one.pages.map(it => it.path).join(" ")}").join(", ")
}

test "pages are one attempt until there's a pause of over an hour" {
  expect grouped([page("a", 0), page("b", 60), page("c", 120), page("d", 181)]) == "#1 a b c, #2 d"
}

test "a page that arrives late joins those that it was photographed with" {
  expect grouped([page("b", 100), page("a", 99)]) == "#1 b a"
}

test "a new version of a page starts a new attempt" {
  expect grouped([page("a", 0), page("b", 1), page("a", 2), page("b", 3)]) == "#1 a b, #2 a b"
  expect grouped([page("a", 0), page("fixed/A", 1)]) == "#1 a, #2 fixed/A"
}

test "long names that differ only in the part that's cut don't share a copy" {
  long = "я".repeat(124)
  expect grouped([page("{long}1.jpg", 0), page("{long}2.jpg", 0)]).contains("#2")
}

test "nothing joins an attempt that the teacher has opened, changed or commented on" {
  var book = Ledger.new()
  add(edit book, "Ann", "Essay", page("a", 0), [], is_all_read: true)
  (file, attempts) = each(
    (seen("Ann #1 - a", "a at 0"), 1),
    (seen("Ann #11 - a", "marked"), 1),
    (seen("Ann #1 - a", "a at 0", is_open: true), 2),
    (seen("Ann #1 - a", "marked"), 2),
    (seen("done/Ann #1 comments.txt", "good"), 2),
  )
  add(edit book, "Ann", "Essay", page("b", 1), [file], is_all_read: true)
  expect book.attempts.size == attempts
}

test "a label that's already in the marking folder isn't given out" {
  expect grouped([page("a", 0)], [seen("Ann #1.txt", "stray")]) == "#2 a"
}
