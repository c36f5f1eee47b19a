// Small values for tests. A file's digest is just its contents.
import ./ledger { Page }
import ./survey { Seen }

pub fn page_of(path: Str, digest: Str) -> Page {
  Page { path, digest, modified: Moment.epoch(), arrived: Moment.epoch() }
}

pub fn seen(path: Str, digest: Str, is_open: Bool = false) -> Seen {
  Seen { path, digest, modified: Moment.epoch(), arrived: Moment.epoch(), still_for: 1h, is_open }
}
