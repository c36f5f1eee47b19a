// How earlier builds saved an attempt. Their ledgers are converted as they're read.
import json { Json }
import ./ledger { Attempt, Digest, Feedback, Marked, Page, Release, TrackedFile }

pub data Waiver { name: Text, page: Digest, is_ignored: Bool }

// This kept each kind of release in a list of its own.
pub data AttemptV1 {
  pupil: Text,
  assignment: Text,
  number: Int,
  pages: List<Page>,
  returned: List<Feedback> = [],
  announced: List<Digest> = [],
  held: Map<Digest, Text> = Map(),
  marked: List<Marked> = [],
  comments: List<Digest> = [],
  sheets: List<TrackedFile> = [],
  withheld: Map<Text, Digest> = Map(),
  released: List<Text> = [],
  waivers: List<Waiver> = [],
}

pub AttemptV1 is Json

pub fn upgraded(take was: AttemptV1) -> Attempt {
  lasting = was.released.map(name => Release { name, despite: :any_move })
  waived = was.waivers.map(each => {
    Release { name: each.name, despite: :one_doubt(each.page, each.is_ignored) }
  })

  Attempt {
    pupil: was.pupil,
    assignment: was.assignment,
    number: was.number,
    pages: was.pages,
    returned: was.returned,
    announced: was.announced,
    held: was.held,
    marked: was.marked,
    comments: was.comments,
    tracked: was.sheets,
    withheld: was.withheld,
    releases: lasting + waived,
  }
}
