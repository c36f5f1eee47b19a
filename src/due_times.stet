// A due time is the moment at which its minute begins. The teacher reads and writes it as the clock
// on the wall shows it.
import system
import time
import zone { LocalTime, Zone }

pub type Change = keep | replace(Moment?)

pub table BadTime | message: LogLine {
  malformed       | "--due takes a time such as '2027-01-15 18:00', a date such as 2027-01-15, or none"
  skipped         | "the clocks skip the time that --due has"
  too_far         | "--due has to be within the years 0 to 9999 in UTC"
}

pub fn local_zone() -> Zone { zone.local(system.time_zone()) }

// Reads the value of --due.
pub fn change_from(typed: Text?) -> Change {
  given = typed else return :keep
  if given == "none" { :replace(none) } else { :replace(parse(given, local_zone())) }
}

pub fn parse(typed: Str, here: Zone) -> Moment {
  (day, rest) = typed.cut(' ')
  minute = rest else "23:59"
  if minute.size != "HH:MM".size { fail BadTime.malformed }
  date = time.Date.parse(day) else fail BadTime.malformed
  clock = time.TimeOfDay.parse(minute) else fail BadTime.malformed
  due = match here.to_moment(LocalTime { date, time: clock }) {
    :unique(moment) | :ambiguous(_, moment) => moment
    :skipped(_, _) => fail BadTime.skipped
  }

  // The ledger would save another time in its place.
  if not (time.min_millis <= due.ms() <= time.max_millis) { fail BadTime.too_far }
  due
}

pub fn show(due: Moment, here: Zone) -> Text { here.format("%Y-%m-%d %H:%M", due) }

// For pupils, who may be in other zones.
pub fn show_with_offset(due: Moment, here: Zone) -> Text {
  "{show(due, here)} UTC{here.format("%z", due)}"
}

pub fn is_in_time(moment: Moment, due: Moment) -> Bool { moment - due < 1m }
