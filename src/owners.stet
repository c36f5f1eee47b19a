// Whose page some bytes are, or are a marked copy of. Comments aren't here, since many pupils get
// the same "Well done!".
import ./labels
import ./ledger { Attempt, Digest, Ledger }
import ./marks
import ./survey { Survey }

// `digest` is a version of the `page` that `pupil` handed in, and may be that page itself.
pub data Owner {
  pupil: Text,
  page: Digest,
  digest: Digest,
  is_new: Bool = false,  // it's from the marking folder, and not from the ledger
}

pub type Owners { by_digest: Map<Digest, List<Owner>> }

pub fn Owners.of(self, digest: Digest) -> [Owner] {
  if @by_digest.get(digest) is some(owners) { owners } else { [] }
}

// Whether the ledger says that these bytes are this page of the attempt, or a marked copy of it.
pub spec fn is_on_record(attempt: Attempt, page: Digest, digest: Digest) -> Bool {
  attempt.pages.any(each => each.digest == page and each.digest == digest)
    or attempt.marked.any(each => each.page == page and each.digest == digest)
    or attempt.returned.any(sent => sent.answers == page and sent.digest == digest)
}

pub spec fn Owners.covers(self, book: Ledger) -> Bool {
  every attempt in book.attempts {
    every page: Digest, digest: Digest {
      if is_on_record(attempt, page, digest) {
        @by_digest.get(digest) is some(owners)
          and owners.has(Owner { pupil: attempt.pupil, page, digest })
      }
    }
  }
}

pub fn Owners.new(book: Ledger, found: Survey) -> Owners {
  claim result.covers(book)

  all = book.attempts.flat_map(attempt => versions_in(attempt, found))
  Owners { by_digest: all.group_by(owner => owner.digest) }
}

fn versions_in(attempt: Attempt, found: Survey) -> List<Owner> {
  claim every page: Digest, digest: Digest {
    if is_on_record(attempt, page, digest) {
      result.has(Owner { pupil: attempt.pupil, page, digest })
    }
  }

  pupil = attempt.pupil
  handed_in = attempt.pages.map(page => Owner { pupil, page: page.digest, digest: page.digest })
  marked = attempt.marked.map(each => Owner { pupil, page: each.page, digest: each.digest })
  returned = attempt.returned.filter_map(sent => {
    Owner { pupil, page: try sent.answers, digest: sent.digest }
  })

  waiting = marks.unsent(attempt, found).filter_map(file => {
    page = try labels.page_answered(attempt, file.path)
    Owner { pupil, page: page.digest, digest: file.digest, is_new: true }
  })

  handed_in + marked + returned + waiting
}
