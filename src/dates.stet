// Which numbers in a name are dates. A full date has a year of four digits, and is found among the
// name's words. A short one, such as 05.01, is first written out in full, since its words no longer
// tell 5.01 from 5.1.
import ./words { Word, without_leading_zeros }

// Whether the words are just a full date.
pub fn is_date(three: [Word]) -> Bool {
  [first, middle, last] = three else return false
  three.all(word => word.is_number)
    and middle.gap is "-" | "." | "_"
    and last.gap == middle.gap
    and (first.text.size, middle.text.size, last.text.size) is (4, 1..=2, 1..=2) | (1..=2, 1..=2, 4)
}

// Leaves out dates such as 2027-01-07, 7-1-2027 and 20270107, which would pass for wide ranges.
pub fn without_dates(all: [Word]) -> List<Word> {
  var kept = List<Word>()
  for _, word in reverse all {
    if word.is_number and word.text.size >= 8 and word.text.starts_with("20") { continue }
    kept.insert(0, word)
    if is_date(kept.first_items(3)) { kept.remove_range(0, 3) }
  }

  kept
}

// Whether `start..end` has just one number of a date, as "дз 7" does in "дз 7.1.2027".
pub fn clips_date(all: [Word], start: Int, end: Int) -> Bool {
  require 0 <= start <= end <= all.size

  start < end
    and (is_date(all[end - 1..].first_items(3)) or is_date(all[..start + 1].last_items(3)))
}

fn overlaps_date(all: [Word], start: Int, end: Int) -> Bool {
  any at in 0..all.size { start - 3 < at < end and is_date(all[at..].first_items(3)) }
}

// Whether a date only happens to begin with an exercise's numbers, as 03.01.2027 does with 3.1.
// The month's zero shows that, since a teacher who meant that day would have written 3.01.
pub fn only_resembles(date: [Word], numbers: [Word]) -> Bool {
  require numbers.size >= 2

  is_date(date) and date[1].leading_zeros > numbers[1].leading_zeros
}

fn is_digit_at(name: Str, at: Int) -> Bool { name.get(at) is some('0'..='9') }

fn is_in_number(name: Str, at: Int) -> Bool {
  is_digit_at(name, at)
    or (name[at] == '.' and is_digit_at(name, at - 1) and is_digit_at(name, at + 1))
}

// Cuts a name before and after each number, so "впр.12.10-11" gives "впр.", "12.10", "-" and "11".
fn pieces(name: Str) -> List<Str> {
  var found = List<Str>(), start = 0
  for end in 1..=name.size {
    if end < name.size and is_in_number(name, end) == is_in_number(name, start) { continue }
    found.push(name[start..end])
    start = end
  }

  found
}

// Returns the numbers with a dot that a name has, as "5.01" for 05.01.
pub fn dotted_numbers(name: Str) -> List<Text> {
  pieces(name)
    .filter(piece => is_digit_at(piece, 0) and piece.has('.'))
    .map(piece => "{without_leading_zeros(piece)}")
}

fn is_up_to(digits: Str, highest: Int) -> Bool {
  digits.size <= 2 and digits.parse_digits(10) is some(number) and 1 <= number <= highest
}

// Returns the day, the month and any short year that a piece begins with.
fn date_in(piece: Str) -> List<Str>? {
  var parts = piece.split('.').list()
  [day, month, ..] = parts else return none
  if not (is_up_to(day, 31) and month.size == 2 and is_up_to(month, 12)) { return none }
  parts.truncate(if parts.get(2)?.size == 2 { 3 } else { 2 })
  parts
}

const stand_in_year = 2000  // Any year of four digits will do.

// Gives each short date a year of four digits, so that it's read as any other date is. It leaves
// one alone if `is_number` says so, which is asked as `dotted_numbers` would spell it.
pub fn with_full_years(name: Str, is_number: fn(Str) -> Bool) -> Text {
  var written = "", at = 0
  for piece in pieces(name) {
    if date_in(piece) is some(date)
        and not is_number(without_leading_zeros(date.join(".")))
        and not is_number(without_leading_zeros(piece))
        and not is_in_full_date(name, at, date.size) {
      rest = piece.trim_prefix(date.join("."))
      written.add("{date[0]}.{date[1]}.{stand_in_year}{rest}")
    } else {
      written.add(piece)
    }

    at += piece.size
  }

  written
}

// Whether a date with a full year has any of the `count` numbers that begin at this byte.
fn is_in_full_date(name: Str, at: Int, count: Int) -> Bool {
  start = words.split(name[..at]).size
  overlaps_date(words.split(name), start, start + count)
}
