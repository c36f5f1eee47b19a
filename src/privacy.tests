import ./ledger { Feedback }
import ./samples { page_of, seen }
import ./survey { Survey }

fn class_of(pupils: [(Str, Str)]) -> Ledger {
  var book = Ledger.new()
  for (pupil, work) in pupils {
    book.start_attempt(pupil, "Essay", 1, page_of("a.jpg", work))
  }

  book
}

// Asks about the first file, for the first pupil.
fn doubt(book: Ledger, folder: List<Seen>) -> Text? {
  found = Survey { pupils: Map(), marking: Map.of_pairs([("Essay", folder)]) }
  other_owner(book, Owners.new(book, found), book.attempts[0], folder[0])
}

test "another pupil's page is held back, marked or not" {
  var book = class_of([("Ann", "hers"), ("Bob", "his")])
  name = each("Ann #1 - a.jpg", "Ann #1 extra.jpg")
  expect doubt(book, [seen(name, "his")]) == "Bob"
  expect doubt(book, [seen(name, "his, marked"), seen("Bob #1 - a.jpg", "his, marked")]) == "Bob"

  sent = Feedback {
    source: "",
    path: "",
    digest: "his, marked",
    answers: "his",
    sent: Moment.epoch(),
  }

  book.note_returned(1, sent)
  expect doubt(book, [seen(name, "his, marked")]) == "Bob"
}

test "a name that has two pupils' labels is held back" {
  book = class_of([("Ann", "hers"), ("Ann #1", "his")])
  expect doubt(book, [seen("Ann #1 #1 - a.jpg", "his, marked")]) == "Ann #1"
}

test "two pupils can get the same comment, or the same marks for the same work" {
  comments: List<Seen> = [seen("Ann #1 comments.txt", "Good"), seen("Bob #1 comments.txt", "Good")]
  expect doubt(class_of([("Ann", "hers"), ("Bob", "his")]), comments) is none

  copies: List<Seen> = [seen("Ann #1 - a.jpg", "4, right"), seen("Bob #1 - a.jpg", "4, right")]
  expect doubt(class_of([("Ann", "4"), ("Bob", "4")]), copies) is none
}

test "a page of the same pupil's other attempt is held back, marked or not" {
  var book = class_of([("Ann", "first")])
  book.start_attempt("Ann", "Essay", 2, page_of("a.jpg", "second"))
  expect doubt(book, [seen("Ann #1 - a.jpg", "second")]) == "Ann"
  expect doubt(book, [seen("Ann #1 - a.jpg", "marks"), seen("Ann #2 - a.jpg", "marks")]) == "Ann"
}

test "a file is for the assignment whose page accounts for most of its name" {
  var book = class_of([("Ann", "hers")])
  book.start_attempt("Ann", "Poem", 1, page_of("a2.jpg", "poem"))
  book.start_attempt("Ann", "Sums", 1, page_of("a.png", "sums"))
  book.start_attempt("Bob", "Poem", 1, page_of("b.jpg", "his"))
  (name, assignment) = each(
    ("Ann #1 - a.jpg", "Essay"),
    ("Ann #1 - a-red.pdf", "Essay"),
    ("Ann #1 - b.jpg", "Essay"),
    ("Ann #1 - a2.jpg", "Poem"),
    ("done/Ann #1 - a2-red.pdf", "Poem"),
    ("Ann #1 - a.png", "Sums"),
  )
  expect (named_assignment(book, book.attempts[0], seen(name, "marks")) else "Essay") == assignment
}
