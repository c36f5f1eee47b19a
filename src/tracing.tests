import ./samples { page_of, seen }

const anns_comments = "Ann #1 comments.txt"
const bobs_comments = "Bob #1 comments.txt"

fn look_at(edit book: Ledger, folder: List<Seen>) -> List<Held> {
  found = Survey { pupils: Map(), marking: Map.of_pairs([("Essay", folder)]) }
  update(edit book, found, (_, file) => copy file.digest.bytes)
}

// Each of `runs` is what one run finds in the marking folder. Returns what the last holds back.
fn held_after(runs: [List<Seen>]) -> List<Text> {
  var book = Ledger.new(), held = List<Held>()
  for pupil in ["Ann", "Bob", "Eve"] {
    book.start_attempt(pupil, "Essay", 1, page_of("a.jpg", pupil))
  }

  for folder in runs { held = look_at(edit book, folder) }

  held.map(one => one.file.path)
}

test "a comment that's moved to another pupil is held until it's moved back" {
  (hers, his) =
    (seen(anns_comments, "See me"), seen(each(bobs_comments, "Bob #1 - a.jpg"), "See me"))
  expect held_after([[hers], [his], [his]]) == [his.path]
  expect held_after([[hers], [his], [seen("Eve #1.txt", "See me")]]) == ["Eve #1.txt"]
  expect held_after([[hers], [his], [hers]]).is_empty()

  // Some editors empty a file before they write it.
  (emptied, changed) = (Seen { ..his, digest: "", is_empty: true }, seen(his.path, "See me, Ann"))
  expect held_after([[hers], [his], [each(his, emptied)], [changed]]) == [his.path]
  expect held_after([[hers], [his], [changed], [Seen { ..changed, path: hers.path }]]).is_empty()
  expect held_after([[hers], [his], [], [changed]]).is_empty()
}

test "the same comment can be given to many, even after one of them is reworded" {
  (hers, his) = (seen(anns_comments, "Good"), seen(bobs_comments, "Good"))
  reworded = seen(anns_comments, "Very good")
  expect held_after([[hers], [hers, his], [reworded, his]]).is_empty()
  expect held_after([[hers], [reworded], [reworded, his]]).is_empty()
}

test "a comment has moved unless it's still in a comment, and a page's text doesn't count" {
  (hers, his) = (seen(anns_comments, "12"), seen(bobs_comments, "12"))
  expect held_after([[hers], [seen(anns_comments, "12, good"), his], [his]]).is_empty()
  expect held_after([[hers], [seen("Ann #1 - a.jpg", "7 + 5 = 12"), his]]) == [bobs_comments]
}

test "an old version of a marked copy is still its pupil's" {
  (first, second) = (seen("Ann #1 - a.jpg", "Ann, 7"), seen("Ann #1 - a.jpg", "Ann, 8"))
  expect held_after([[first], [second], [], [seen(bobs_comments, "Ann, 7")]]) == [bobs_comments]
}

test "a copy that could be either of two pupils' doesn't go to a third" {
  twins: List<Seen> = [seen("Ann #1 - a.jpg", "7"), seen("Bob #1 - a.jpg", "7")]
  expect held_after([twins, [seen("Eve #1 - a.jpg", "7")]]) == ["Eve #1 - a.jpg"]
}

// The simulated disk has no times of birth, so test/moves.sh tries these on a real one.
test "a file is followed by its identity, even if no run saw its marks" {
  hers = Seen { ..seen(each("Ann #1 - a.jpg", anns_comments), "Ann"), identity: "hers" }
  moved = Seen { ..hers, path: each("Bob #1 - a.jpg", bobs_comments), digest: "7" }
  expect held_after([[hers], [moved], [moved]]) == [moved.path]
  expect held_after([[hers], [moved], [Seen { ..moved, path: "Eve #1.jpg" }]]) == ["Eve #1.jpg"]
  expect held_after([[hers], [moved], [Seen { ..moved, path: hers.path }]]).is_empty()

  path = each(moved.path, "Eve #1.jpg")
  expect held_after([[hers], [moved], [Seen { ..moved, path, digest: "8" }]]) == [path]
  expect held_after([[hers], [moved], [Seen { ..hers, digest: "8" }]]).is_empty()
}

test "an ignored page is known by its identity, even if its copy was renamed and marked first" {
  var book = Ledger.new()
  book.start_attempt("Ann", "Essay", 1, page_of("a.jpg", "hers"))
  book.add_page(0, page_of("b.jpg", "his"))
  for (name, digest) in [("Ann #1 - b.jpg", "his"), ("Ann #1 p.jpg", "7"), ("Ann #1 q.jpg", "8")] {
    is_ignored = digest == "8"
    if is_ignored {
      book.decide(ledger.Decision { pupil: "Ann", path: "b.jpg", digest: "his" }, ["b.jpg"], none)
    }

    folder: List<Seen> = [Seen { ..seen(name, digest), identity: "b" }]
    held = look_at(edit book, folder)
    expect held.is_empty() != is_ignored
  }
}
