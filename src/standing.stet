// Where one pupil stands with one assignment.

pub table Stage | words: Str {
  uncollected   | "not collected yet"
  unmarked      | "unmarked"
  being_marked  | "marks not returned yet"
  returned      | "returned"
}

pub table Standing | words: Str {
  missing          | "missing"
  not_set          | "not set"
  to_place         | "to place"
  unmarked         | "unmarked"
  being_marked     | "being marked"
  returned         | "returned"
  resubmitted      | "resubmitted"
  unknown          | "unknown"
}

pub data Facts {
  stages: List<Stage>,  // of each attempt, oldest first
  has_unplaced: Bool,   // a file that's waiting to be placed could be for this assignment
  has_crossed: Bool,    // the newest attempt was already in when an earlier one was returned
  has_held: Bool,       // a file is held back, and may really be this pupil's marks
}

pub fn of(facts: Facts) -> Standing {
  claim (result is :missing) == (facts.stages.is_empty() and not facts.has_unplaced)

  // Nothing is called returned while the newest attempt or some marks are waiting.
  claim (result is :returned)
    == (facts.stages.last() == Stage.returned
      and not facts.stages.has(:being_marked)
      and not facts.has_held)

  // A teacher who's marking an old attempt is always told that there's a newer one to do.
  claim if facts.stages.has(:being_marked)
      and facts.stages.last() is some(:uncollected | :unmarked) {
    result is :resubmitted
  }

  is_overtaken = facts.has_crossed or facts.stages.has(:being_marked)
  is_unfinished = facts.has_held or facts.stages.has(:being_marked)
  newest = facts.stages.last() else return if facts.has_unplaced { :to_place } else { :missing }
  match newest {
    :uncollected | :unmarked => if is_overtaken { :resubmitted } else { :unmarked }
    :being_marked => :being_marked
    :returned => if is_unfinished { :being_marked } else { :returned }
  }
}
