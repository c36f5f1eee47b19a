// Finds dates such as 05.01 and 5.01.27. It goes by how a name was typed, since its words no longer
// tell 5.01 from 5.1.
import ./number_lists
import ./words

fn is_digit_at(name: Str, at: Int) -> Bool { name.get(at) is some('0'..='9') }

fn is_in_number(name: Str, at: Int) -> Bool {
  is_digit_at(name, at)
    or (name[at] == '.' and is_digit_at(name, at - 1) and is_digit_at(name, at + 1))
}

// Cuts a name before and after each number, so "впр.12.10-11" gives "впр.", "12.10", "-" and "11".
fn pieces(name: Str) -> List<Str> {
  var found = List<Str>(), start = 0
  for end in 1..=name.size {
    if end < name.size and is_in_number(name, end) == is_in_number(name, start) { continue }
    found.push(name[start..end])
    start = end
  }

  found
}

fn without_leading_zeros(number: Str) -> Str { number[number.skip(0, "0")..] }

// Returns the numbers with a dot that a name has, as "5.01" for 05.01.
pub fn dotted_numbers(name: Str) -> List<Text> {
  pieces(name)
    .filter(piece => is_digit_at(piece, 0) and piece.has('.'))
    .map(piece => "{without_leading_zeros(piece)}")
}

fn is_up_to(digits: Str, highest: Int) -> Bool {
  digits.size <= 2 and digits.parse_digits(10) is some(number) and 1 <= number <= highest
}

// Returns the day, the month and any short year that a piece begins with.
fn date_in(piece: Str) -> List<Str>? {
  var parts = piece.split('.').list()
  [day, month, ..] = parts else return none
  if not (is_up_to(day, 31) and month.size == 2 and is_up_to(month, 12)) { return none }
  parts.truncate(if parts.get(2)?.size == 2 { 3 } else { 2 })
  parts
}

// Gives each short date a year of four digits, so that it's read as any other date is. It leaves
// one alone if `is_number` says so, which is asked as `dotted_numbers` would spell it.
pub fn with_full_years(name: Str, is_number: fn(Str) -> Bool) -> Text {
  var written = "", at = 0
  for piece in pieces(name) {
    if date_in(piece) is some(date)
        and not is_number(without_leading_zeros(date.join(".")))
        and not is_number(without_leading_zeros(piece))
        and not is_in_full_date(name, at, date.size) {
      rest = piece.trim_prefix(date.join("."))
      written.add("{date[0]}.{date[1]}.2000{rest}")  // Any year will do.
    } else {
      written.add(piece)
    }

    at += piece.size
  }

  written
}

// Whether a date with a full year has any of the `count` numbers that begin at this byte.
fn is_in_full_date(name: Str, at: Int, count: Int) -> Bool {
  start = words.split(name[..at]).size
  number_lists.overlaps_date(words.split(name), start, start + count)
}
