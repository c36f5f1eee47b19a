import ./ledger { Feedback }
import ./samples { page_of, seen }

fn attempt_with(returned: [Str]) -> Attempt {
  Attempt {
    pupil: "Ann",
    assignment: "Essay",
    number: 1,
    pages: [page_of("x/a.jpg", "one"), page_of("x/a2.jpg", "two")],
    returned: returned.map(digest => {
      Feedback { source: "Ann #1 - a.jpg", path: "", digest, answers: "one", sent: Moment.epoch() }
    }),
  }
}

fn answered(name: Str) -> Text? { labels.page_answered(attempt_with([]), name)?.digest }

test "a marked copy is known by its page's name, even in another format" {
  expect answered(each("Ann #1 - a.jpg", "done/Ann #1 - a.pdf", "Ann #1 - a-red.png")) == "one"
  expect answered(each("Ann #1 - a2.jpg", "Ann #1 - a2.pdf")) == "two"
  expect answered("Ann #1 comments.txt") is none
}

test "an untouched copy and an empty comment aren't feedback" {
  expect not is_unsent(attempt_with([]), seen(each("Ann #1 - a.jpg", "Ann #1 seen.jpg"), "one"))
  expect not is_unsent(attempt_with([]), Seen { ..seen("Ann #1 comments.txt", ""), is_empty: true })
}

test "each change is sent once, and so is a change back" {
  expect is_unsent(attempt_with([]), seen("Ann #1 - a.jpg", "B"))
  expect not is_unsent(
    attempt_with(["B"]),
    seen(each("Ann #1 - a.jpg", "done/Ann #1 - a.jpg"), "B"),
  )
  expect is_unsent(attempt_with(["B", "A"]), seen("Ann #1 - a.jpg", "B"))
  expect is_unsent(attempt_with(["B"]), seen("Ann #1 - a2.jpg", "B"))
}
