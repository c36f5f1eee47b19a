// What the program remembers between runs: what it has set, and each attempt that it has collected
// and returned.
import json { Json }
import ./old_ledgers { AttemptV1 }

// The SHA-256 of a file, in hex. Files are told apart by this, since names and times change.
pub type Digest = Text

// One file of an attempt.
pub data Page {
  path: Text,  // where it was found in the pupil's folder
  digest: Digest,
  modified: Moment,             // by the pupil's clock
  arrived: Moment,              // by ours
  is_copied: Bool = false,      // it has been in the marking folder
  is_withdrawn: Bool = false,   // the teacher has said that it isn't for this assignment
  is_ignored: Bool = false,     // or for any other. Ask `Ledger.is_ignored`
  placed_as: Text? = none,      // the file that the teacher placed here, unless it came by its name
  moved_from: List<Text> = [],  // the paths that the same file had been collected under before
}

// Returns the path of the file that the page stands for, which may be a second one with its bytes.
pub fn Page.source(self) -> Text { @placed_as else @path }

pub fn Page.time(self) -> Moment { min(@modified, @arrived) }

pub fn Page.is_placed(self) -> Bool { @placed_as is not none }

// A withdrawn page comes to stand for the file that's `placed`, which has had these `paths`.
fn Page.count_again(edit self, placed: Str, paths: [Text]) {
  if @is_withdrawn and @source() != placed {
    if paths.has(@source()) { @moved_from.push_unique(@source()) }
    @placed_as = "{placed}"
  }

  @is_withdrawn = false
  @is_ignored = false
}

// A file of the teacher's that has been returned.
pub data Feedback {
  source: Text,  // its path in the marking folder
  path: Text,    // its path in the pupil's folder
  digest: Digest,
  answers: Digest?,  // the page that it's a marked copy of, or none for a comment
  sent: Moment,
  replaces: Digest? = none,  // the version of this file that was sent before, from any subfolder
}

// A version of the teacher's copy of a page, whether or not it was returned.
pub data Marked { page: Digest, digest: Digest }

// A file in a marking folder, by the `identity` that it keeps when it's changed or renamed.
pub data TrackedFile { identity: Text, answers: Digest? }

// The teacher's word that the file of this name may go. holds.stet gives these, and ends them.
pub data Release { name: Text, despite: Despite }

pub type Despite =
  // It's its pupil's work, whichever pages have moved to another pupil. This lasts for good.
  | any_move
  // It doesn't matter that this page is ignored, or else has moved. This ends with the file.
  | one_doubt(page: Digest, is_ignored: Bool)

pub data Attempt {
  pupil: Text,
  assignment: Text,
  number: Int,  // counts this pupil's attempts at this assignment
  pages: List<Page>,
  returned: List<Feedback> = [],
  announced: List<Digest> = [],         // all the feedback that may have reached the pupil
  held: Map<Digest, Text> = Map(),      // feedback that was held back, and whose it may be
  marked: List<Marked> = [],            // every marked copy that a run has seen
  comments: List<Digest> = [],          // the other feedback that the last run found unsent
  tracked: List<TrackedFile> = [],      // its files as the last run left them
  withheld: Map<Text, Digest> = Map(),  // the page that each file was held for, by its path
  releases: List<Release> = [],
}

pub Attempt is Json {
  version = 2
  tracked as "sheets"
  fn upgrade(take old: AttemptV1) -> Attempt { old_ledgers.upgraded(old) }
}

pub data AttemptId { pupil: Text, assignment: Text, number: Int }

pub fn Attempt.id(self) -> AttemptId {
  AttemptId { pupil: @pupil, assignment: @assignment, number: @number }
}

// Returns the page that has these bytes, unless it's withdrawn.
pub fn Attempt.counted(self, digest: Digest) -> read Page? {
  @pages.first_where(page => page.digest == digest and not page.is_withdrawn)
}

// Returns the page that the last run took this file for a copy of.
pub fn Attempt.page_tracked_as(self, identity: Text?) -> Digest? {
  @tracked.first_where(known => known.identity == identity)?.answers
}

// A file in a marking folder that was held back, as the last run left it.
pub data Suspect {
  assignment: Text,
  path: Text,
  digest: Digest,
  identity: Text?,
  pupil: Text,             // whose it may be
  homes: List<AttemptId>,  // the attempts that it may have come from
}

fn Suspect.is_at(self, assignment: Str, path: Str) -> Bool {
  @assignment == assignment and @path == path
}

// A file that the teacher has placed or ignored, so that its name no longer matters.
pub data Decision { pupil: Text, path: Text, digest: Digest }

// A pupil's copy of a worksheet. It's recorded first, and `is_made` once it's known to exist.
pub data Handout { path: Text, digest: Digest, is_made: Bool = false }

// A note of a due time, and its path in the pupil's folder. It's recorded before it's made.
pub data Posted { path: Text, digest: Digest }

// What `assign` has done about one assignment for one pupil.
pub data Task {
  is_set: Bool = false,  // some run has served the pupil in full
  handouts: List<Handout> = [],
  due: Moment? = none,
  note: Posted? = none,
}

pub fn Task.gave_at(self, path: Str) -> Bool { @handouts.any(handout => handout.path == path) }

// One pupil's tasks, by the assignment's title.
pub type Tasks = Map<Text, Task>

// The attempts are in the order that they were collected.
pub type Ledger {
  pub readonly attempts: List<Attempt> = [],
  pub readonly decisions: Set<Decision> = Set(),
  pub readonly suspects: List<Suspect> = [],
  pub readonly tasks: Map<Text, Tasks> = Map(),  // by pupil
  pub readonly worksheets: Set<Digest> = Set(),
  pub readonly earliest: Map<Text, Map<Digest, Moment>> = Map(),  // of each pupil's bytes
  pub readonly due_notes: Set<Digest> = Set(),  // every note that anyone may have been given
}
  // Feedback needs a page to go beside. A ledger that's read without one counts as damaged.
  claim every attempt in @attempts { attempt.pages.size > 0 }

  // An untouched worksheet is never a page, and no page is ever given out as a worksheet.
  claim every attempt in @attempts {
    every page in attempt.pages { not @worksheets.has(page.digest) }
  }

  // No attempt is ever forgotten or given to another pupil, and none loses a page, or its record
  // of what was marked or returned.
  claim every method {
    @attempts.size >= old @attempts.size
      and every at, was in old @attempts { keeps(was, @attempts[at]) }
  }

  // A page or a marked copy that was held back stays so. Only a comment can be released as it is.
  claim every method {
    @attempts.size >= old @attempts.size and every at, was in old @attempts {
      every digest, _ in was.held {
        @attempts[at].held.has(digest) or not is_work(old @attempts, digest)
      }
    }
  }

  // A note stays on record once it's out of date, since a pupil may have kept a copy.
  claim every method {
    every digest in old @due_notes { @due_notes.has(digest) }
  }

spec fn keeps(was: Attempt, now: Attempt) -> Bool {
  now.pupil == was.pupil
    and now.assignment == was.assignment
    and now.number == was.number
    and now.pages.size >= was.pages.size
    and every at, page in was.pages { now.pages[at].digest == page.digest }
    and every marked in was.marked { now.marked.has(marked) }
    and every sent in was.returned { now.returned.has(sent) }
}

// Whether these bytes are on record as a page, or as a marked copy of one.
fn is_work(attempts: [Attempt], digest: Digest) -> Bool {
  attempts.any(attempt => {
    attempt.pages.any(page => page.digest == digest)
      or attempt.marked.any(marked => marked.digest == digest)
      or attempt.returned.any(sent => sent.answers is not none and sent.digest == digest)
  })
}

pub Ledger is Json { is_saved = true }

pub fn Ledger.new() -> Ledger { Ledger {} }

// Returns the position of a pupil's newest attempt at an assignment.
pub fn Ledger.newest(self, pupil: Str, assignment: Str) -> Int? {
  @attempts.find_last_where(attempt => attempt.pupil == pupil and attempt.assignment == assignment)
}

// Whether `assign` has given out these bytes, so that they're nobody's work. The claims of
// `intake.sort_out` say this in their own words, and so check it.
pub fn Ledger.is_worksheet_or_note(self, digest: Digest) -> Bool {
  @worksheets.has(digest) or @due_notes.has(digest)
}

pub fn Ledger.start_attempt(edit self, pupil: Str, assignment: Str, number: Int, take page: Page) {
  proved require not @is_worksheet_or_note(page.digest)

  @attempts.push(Attempt { pupil, assignment, number, pages: [page] })
}

pub fn Ledger.add_page(edit self, at: Int, take page: Page) {
  proved require not @is_worksheet_or_note(page.digest)

  @attempts[at].pages.push(page)
}

pub fn Ledger.record_copied(edit self, at: Int) {
  for edit page in @attempts[at].pages { page.is_copied = true }
}

pub fn Ledger.record_returned(edit self, at: Int, take feedback: Feedback) {
  @attempts[at].returned.push(feedback)
}

pub fn Ledger.announce(edit self, at: Int, digest: Digest) {
  @attempts[at].announced.push_unique(digest)
}

pub fn Ledger.knows(self, pupil: Str) -> Bool { @attempts.any(attempt => attempt.pupil == pupil) }

// Returns those of a pupil's pages that are wanted, from every assignment.
pub fn Ledger.pages_of(self, pupil: Str, is_wanted: fn(Page) -> Bool) -> List<Page> {
  @attempts.flat_map(it => if it.pupil == pupil { it.pages.filter(is_wanted) } else { [] })
}

// An older ledger only says that a page was withdrawn. It was ignored if it counts nowhere else.
pub fn Ledger.is_ignored(self, pupil: Str, page: Page) -> Bool {
  if page.is_ignored { return true }
  page.is_withdrawn and @attempts.all(it => it.pupil != pupil or it.counted(page.digest) is none)
}

// Makes the file count for this assignment, and withdraws it from the others, where it was
// collected under one of `paths`.
pub fn Ledger.decide(edit self, take decision: Decision, paths: [Text], assignment: Text?) {
  for edit attempt in @attempts {
    if attempt.pupil != decision.pupil { continue }
    for edit page in attempt.pages {
      if page.digest != decision.digest { continue }
      if assignment == attempt.assignment {
        page.count_again(decision.path, paths)
      } else if paths.has(page.source()) {
        page.is_withdrawn = true
        page.is_ignored = assignment is none
      }
    }
  }

  @decisions.add(decision)
}

// Makes the file count for one more assignment. Where it was ignored under one of `paths`, it's now
// only placed elsewhere.
pub fn Ledger.count_also(edit self, file: Decision, paths: [Text], assignment: Str) {
  // Every page that counted still does.
  claim every at, was in old @attempts {
    every place, page in was.pages {
      page.is_withdrawn or not @attempts[at].pages[place].is_withdrawn
    }
  }

  for edit attempt in @attempts {
    if attempt.pupil != file.pupil { continue }
    for edit page in attempt.pages {
      if page.digest != file.digest { continue }
      if assignment == attempt.assignment {
        page.count_again(file.path, paths)
      } else if paths.has(page.source()) {
        page.is_ignored = false
      }
    }
  }
}

// `answers` is the page that it's a marked copy of, or none for a comment.
pub fn Ledger.record_feedback(edit self, at: Int, answers: Digest?, digest: Digest) {
  match answers {
    some(page) => @attempts[at].marked.push_unique(Marked { page, digest })
    none => @attempts[at].comments.push_unique(digest)
  }
}

pub fn Ledger.forget_comments(edit self, at: Int) { @attempts[at].comments.clear() }

pub fn Ledger.set_tracked(edit self, at: Int, take tracked: List<TrackedFile>) {
  @attempts[at].tracked = tracked
}

pub fn Ledger.hold(edit self, at: Int, digest: Digest, other_pupil: Str) {
  @attempts[at].held[digest] = other_pupil
}

// Forgets whose a comment was, so that it's neither held nor owed anywhere.
pub fn Ledger.release_comment(edit self, digest: Digest) {
  require not is_work(@attempts, digest)

  for edit attempt in @attempts {
    _ = attempt.held.swap_remove(digest)
    attempt.comments.retain(each => each != digest)
  }

  @suspects.retain(each => each.digest != digest)
}

pub fn Ledger.withhold(edit self, at: Int, path: Str, page: Digest) {
  @attempts[at].withheld[path] = page
}

pub fn Ledger.keep_withheld(edit self, at: Int, is_kept: fn(Str) -> Bool) {
  @attempts[at].withheld.retain((path, _) => is_kept(path))
}

pub fn Ledger.add_release(edit self, at: Int, take release: Release) {
  @attempts[at].releases.push_unique(release)
}

pub fn Ledger.keep_releases(edit self, at: Int, is_kept: fn(Release) -> Bool) {
  @attempts[at].releases.retain(is_kept)
}

pub fn Ledger.suspect_at(self, assignment: Str, path: Str) -> read Suspect? {
  @suspects.first_where(each => each.is_at(assignment, path))
}

pub fn Ledger.add_suspect(edit self, take suspect: Suspect) {
  @forget_suspect(suspect.assignment, suspect.path)
  @suspects.push(suspect)
}

pub fn Ledger.forget_suspect(edit self, assignment: Str, path: Str) {
  @suspects.retain(each => not each.is_at(assignment, path))
}

pub fn Ledger.forget_suspects(edit self) { @suspects.clear() }

pub fn Ledger.tasks_of(self, pupil: Str) -> Tasks { @tasks.get(pupil) else Map() }

pub fn Ledger.task(self, pupil: Str, assignment: Str) -> read Task? {
  (try @tasks.get(pupil)).get(assignment)
}

pub fn Ledger.is_set(self, pupil: Str, assignment: Str) -> Bool {
  @task(pupil, assignment)?.is_set == true
}

// Whether the assignment has been set, but only for other pupils.
pub fn Ledger.is_left_out(self, pupil: Str, assignment: Str) -> Bool {
  not @is_set(pupil, assignment) and @tasks.any((other, _) => @is_set(other, assignment))
}

// A due time only counts once the pupil has been served.
pub fn Ledger.due(self, pupil: Str, assignment: Str) -> Moment? {
  task = try @task(pupil, assignment)
  if task.is_set { task.due } else { none }
}

pub fn Ledger.has_due_times(self) -> Bool {
  @tasks.any((_, tasks) => tasks.any((_, task) => task.due is not none))
}

pub fn Ledger.set_task(edit self, pupil: Str, assignment: Str, take task: Task) {
  if task.note is some(note) { @due_notes.add(note.digest) }
  @tasks.get_or_insert(pupil, Map())[assignment] = task
}

pub spec fn Ledger.has_page(self, digest: Digest) -> Bool {
  any attempt in @attempts {
    any page in attempt.pages { page.digest == digest }
  }
}

pub fn Ledger.add_worksheet(edit self, digest: Digest) {
  proved require not @has_page(digest)

  @worksheets.add(digest)
}

// Returns the time of a pupil's file, or an earlier one that its bytes have had.
pub fn Ledger.time_of(self, pupil: Str, digest: Digest, own: Moment) -> Moment {
  times = @earliest.get(pupil) else return own
  min(times.get(digest) else own, own)
}

pub fn Ledger.record_time(edit self, pupil: Str, digest: Digest, time: Moment) {
  edit known = @earliest.get_or_insert(pupil, Map()).get_or_insert(digest, time)
  known = min(known, time)
}
