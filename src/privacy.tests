import ./ledger { Feedback }
import ./samples { page_of, seen }
import ./survey { Survey }

fn class_of(pupils: [(Str, Str)]) -> Ledger {
  var book = Ledger.new()
  for (pupil, work) in pupils {
    book.start_attempt(pupil, "Essay", 1, page_of("a.jpg", work))
  }

  book
}

// Returns whose the first file may be, if it's held back from the first pupil.
fn held_for(book: Ledger, folder: List<Seen>) -> Text? {
  found = Survey { pupils: Map(), marking: Map.of_pairs([("Essay", folder)]) }
  hold = try first_hold(book, found, Owners.new(book, found), book.attempts[0], folder[0])
  :misplaced(pupil) = hold else panic("it's held for something else")
  pupil
}

test "another pupil's page is held back, marked or not" {
  var book = class_of([("Ann", "hers"), ("Bob", "his")])
  name = each("Ann #1 - a.jpg", "Ann #1 extra.jpg")
  expect held_for(book, [seen(name, "his")]) == "Bob"
  expect held_for(book, [seen(name, "his, marked"), seen("Bob #1 - a.jpg", "his, marked")]) == "Bob"

  sent = Feedback {
    source: "",
    path: "",
    digest: "his, marked",
    answers: "his",
    sent: Moment.epoch(),
  }

  book.record_returned(1, sent)
  expect held_for(book, [seen(name, "his, marked")]) == "Bob"
}

test "a name that has two pupils' labels is held back" {
  book = class_of([("Ann", "hers"), ("Ann #1", "his")])
  expect held_for(book, [seen("Ann #1 #1 - a.jpg", "his, marked")]) == "Ann #1"
}

test "two pupils can get the same comment, or the same marks for the same work" {
  comments: List<Seen> = [seen("Ann #1 comments.txt", "Good"), seen("Bob #1 comments.txt", "Good")]
  expect held_for(class_of([("Ann", "hers"), ("Bob", "his")]), comments) is none

  copies: List<Seen> = [seen("Ann #1 - a.jpg", "4, right"), seen("Bob #1 - a.jpg", "4, right")]
  expect held_for(class_of([("Ann", "4"), ("Bob", "4")]), copies) is none
}

test "a page of the same pupil's other attempt is held back, marked or not" {
  var book = class_of([("Ann", "first")])
  book.start_attempt("Ann", "Essay", 2, page_of("a.jpg", "second"))
  expect held_for(book, [seen("Ann #1 - a.jpg", "second")]) == "Ann"
  expect held_for(book, [seen("Ann #1 - a.jpg", "marks"), seen("Ann #2 - a.jpg", "marks")]) == "Ann"
}

test "a file is for the assignment whose page accounts for most of its name" {
  var book = class_of([("Ann", "hers")])
  book.start_attempt("Ann", "Poem", 1, page_of("a2.jpg", "poem"))
  book.start_attempt("Ann", "Sums", 1, page_of("a.png", "sums"))
  book.start_attempt("Bob", "Poem", 1, page_of("b.jpg", "his"))
  (name, assignment) = each(
    ("Ann #1 - a.jpg", "Essay"),
    ("Ann #1 - a-red.pdf", "Essay"),
    ("Ann #1 - b.jpg", "Essay"),
    ("Ann #1 - a2.jpg", "Poem"),
    ("done/Ann #1 - a2-red.pdf", "Poem"),
    ("Ann #1 - a.png", "Sums"),
  )
  expect (named_assignment(book, book.attempts[0], seen(name, "marks")) else "Essay") == assignment
}
