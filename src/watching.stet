// Collects and returns without being asked, until the task is canceled.
import cli
import file_watch
import tasks
import ./class { Class }
import ./collecting
import ./report { Line, Report }
import ./returning
import ./visit { Visit }

pub data Delays {
  collect_after: Delay = 30s,  // how long a pupil's file has to be left alone
  return_after: Delay = 10m,   // how long an attempt's marks have to be left alone
}

pub Delays is cli.Cli

type Delay = Duration where it >= 1s

// The kernel doesn't report what another machine does to a network folder, so we look anyway.
const longest_pause = 1m

// One upload is many events, which can all be handled together.
const shortest_pause = 1s

pub fn watch(folder: Path, delays: Delays) {
  // A mistyped folder ends the command. Any later failure may pass, so it's only reported.
  opened = Class.open(folder)
  _ = take opened

  var told = Set<Line>()
  while not tasks.is_canceled() {
    var report = Report.new()

    // It starts before the look, so that no change falls between the two. A new one for each round
    // also covers a folder that has been mounted since the last.
    var changes = start_watch(folder, edit report)
    do_round(folder, delays, edit report) catch e {
      if not tasks.is_canceled() { report.add(:failed, "{e}") }
    }

    for line in report.lines {
      if line.kind is :done or (line.kind is not :waiting and not told.has(line)) {
        Console.print(line.printed())
      }
    }

    told = Set.of(report.lines)
    soonest = min(delays.collect_after, delays.return_after)
    pause = if report.has(:waiting) { min(soonest, longest_pause) } else { longest_pause }
    tasks.limit_waits(pause, () => wait_for_change(edit changes))
    _ = tasks.sleep(shortest_pause)
  }
}

// The class is locked only during a round, so other commands can run in between.
fn do_round(folder: Path, delays: Delays, edit report: Report) {
  var visit = Visit.begin(folder, edit report)
  collecting.collect(edit visit, delays.collect_after, edit report)
  returning.return_marked(edit visit, none, delays.return_after, edit report)
}

fn start_watch(folder: Path, edit report: Report) -> file_watch.TreeWatch? {
  file_watch.watch_tree(folder, ["/.homework"]) catch e {
    report.add(:failed, "changes will only be noticed once a minute: {e.unquoted()}")
    none
  }
}

fn wait_for_change(edit changes: file_watch.TreeWatch?) {
  if edit changes is some(tree) {
    // If it fails, something has changed, and the next round says whether that's a problem.
    _ = tree.next() catch _ { none }
  } else {
    _ = tasks.sleep(forever)
  }
}
