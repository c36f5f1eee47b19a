// All that the numbers in a file's name may stand for, as in "дз 2, 5-7". It reads generously,
// since a reading that's missed lets a file be guessed, and one too many only asks the teacher.
import ./dates { is_date }
import ./words { Word }

// How a number is joined to the one before it. With `part`, as in "5.1" or "5 (2)", the two are one
// item. An underscore may stand for a dot or for a space.
type Joint = part | underscore | space | list | range

// These are spelled as `words.split` spells them, so "i" is also "і" and "й", and "ci" is "чи".
table joint_of_word(text: Str) -> Joint? {
  "i" or "ta" or "abo" or "ci" or "and" or "or" => :list
  "und" or "oder" or "et" or "a" or "oraz" or "lub" => :list
  "ili" or "e" or "en" or "plus" or "plius" or "takoz" => :list
  "nomer" or "number" or "nr" or "no" or "n" => :list
  "po" or "do" or "to" or "bis" or "az" or "throuhh" => :range
  else                                       => none
}

fn joint_of_gap(gap: Str) -> Joint {
  if ["-", "‐", "‑", "–", "—", "−", "~", "..", "…"].any(sign => gap.contains(sign)) {
    return :range
  }

  if [",", ";", "+", "&"].any(sign => gap.contains(sign)) { return :list }
  if gap == "_" { return :underscore }
  if gap is "" | "№" | "#" | "_№" | "_#" { :space } else { :part }
}

// A run is a stretch of numbers and of words that join them. Its first number begins a list.
fn joint_at(run: [Word], at: Int) -> Joint {
  if at == 0 { return :list }
  if run[at - 1].is_number { return joint_of_gap(run[at].gap) }
  joint_of_word(run[at - 1].text) else :list
}

fn ends_run(word: Word) -> Bool { not word.is_number and joint_of_word(word.text) is none }

pub fn leading_run(all: [Word]) -> [Word] {
  claim every number: Word {
    if plainly_include(all, number) { plainly_include(result, number) }
  }

  all[..all.find_where(ends_run) else all.size]
}

pub fn trailing_run(all: [Word]) -> [Word] { all[(all.find_last_where(ends_run) else -1) + 1..] }

// Numbers have no leading zeros, so the shorter one is the lower.
spec fn is_at_most(a: Word, b: Word) -> Bool {
  a.text.size < b.text.size or (a.text.size == b.text.size and a.text <= b.text)
}

// Whether the words begin with this number, or with a pair that has it, such as "5, 6", "5-7" or
// "5_6". It's for the claims, so it mustn't call the code below.
pub spec fn plainly_include(all: [Word], number: Word) -> Bool {
  if all is [only, ..] and only.is_number and only.text == number.text { return true }
  [first, second, ..] = all else return false
  is_in_list = second.gap == "," and number.text == second.text
  is_in_range = second.gap == "-" and is_at_most(first, number) and is_at_most(number, second)
  is_next = second.gap is "" | "_" and number.text == second.text and not is_at_most(second, first)
  first.is_number and second.is_number and (is_in_list or is_in_range or is_next)
}

// Whether the run may stand for this item, such as 6 or 5.2, perhaps among others.
pub fn may_mean(run: [Word], wanted: [Word]) -> Bool {
  claim if wanted is [number] and plainly_include(run, number) { result }

  wanted.is_empty() or any at in 0..run.size { run[at].is_number and brings_in(run, at, wanted) }
}

fn brings_in(run: [Word], at: Int, wanted: [Word]) -> Bool {
  claim if at == 0 and wanted is [number] and number.text == run[0].text { result }
  claim if at == 1 and wanted is [number] and plainly_include(run, number) {
    result or number.text == run[0].text
  }

  (earlier, so_far) = (run[..at], run[..end_of_item(run, at)])
  is_higher = last_item(earlier).last() is some(previous) and is_lower(previous, run[at])
  is_named = wanted.size <= run.size - at
    and every offset in 0..wanted.size { run[at + offset].text == wanted[offset].text }
  match joint_at(run, at) {
    :part => false
    :space | :underscore => is_higher and is_named
    :list => is_named or is_between(last_in_full(so_far), wanted, last_in_full(so_far))
    :range => {
      (is_higher and is_named)
        or is_between(last_item(earlier), wanted, last_item(so_far))
        or is_between(last_in_full(earlier), wanted, last_in_full(so_far))
    }
  }
}

fn continues_item(run: [Word], at: Int) -> Bool {
  run[at].is_number and joint_at(run, at) is :part | :underscore
}

fn end_of_item(run: [Word], start: Int) -> Int {
  require 0 <= start < run.size
  claim start < result <= run.size and every at in start + 1..result { continues_item(run, at) }

  var end = start + 1
  while end < run.size and continues_item(run, end) { end += 1 }
  end
}

fn last_item(run: [Word]) -> [Word] {
  claim every start in 0..run.size {
    if run[start].is_number
        and not continues_item(run, start)
        and every at in start + 1..run.size { continues_item(run, at) } {
      result == run[start..]
    }
  }

  last = run.find_last_where(word => word.is_number) else return []
  var start = last
  while continues_item(run, start) { start -= 1 }
  run[start..last + 1]
}

// The 3 of "5.1, 2, 3" may be short for 5.3.
fn last_in_full(run: [Word]) -> List<Word> {
  var in_full = List<Word>()
  for at, word in run {
    if not word.is_number or end_of_item(run, at) != at + 1 { continue }
    item = last_item(run[..at + 1])
    in_full.truncate(max(in_full.size - item.size, 0))
    in_full.extend(item)
  }

  in_full
}

fn is_lower(a: Word, b: Word) -> Bool { (a.text.size, a.text[..]) < (b.text.size, b.text[..]) }

// Only as many numbers count as both have, so a page's doesn't in "5-7 (2)".
fn is_in_order(a: [Word], b: [Word]) -> Bool {
  claim if min(a.size, b.size) == 1 { result == is_at_most(a[0], b[0]) }

  for at in 0..min(a.size, b.size) {
    if a[at].text != b[at].text { return is_lower(a[at], b[at]) }
  }

  true
}

fn is_between(low: [Word], wanted: [Word], high: [Word]) -> Bool {
  low.size >= wanted.size and is_in_order(low, wanted) and is_in_order(wanted, high)
}

// Leaves out the letters that belong to numbers, as in "5б, 6" and "5 (б), 6".
pub fn without_letters(all: [Word]) -> List<Word> {
  var kept = List<Word>()
  for at, word in all {
    if not (word.is_one_letter and kept.last()?.is_number == true and belongs_to_number(all, at)) {
      kept.push(word)
    }
  }

  kept
}

// A letter that stands apart may be short for "page", as in "5 с 6", unless the list plainly goes
// on.
fn belongs_to_number(all: [Word], at: Int) -> Bool {
  letter = all[at]
  if not letter.is_spaced and letter.gap == if all[at - 1].is_number { "" } else { "," } {
    return true
  }

  next = all.get(at + 1) else return false
  match joint_of_gap(next.gap) {
    :list => true
    :range => next.gap != letter.gap
    else => joint_of_word(next.text) is not none
  }
}

// Whether the words have a dotted number or a date that's `wanted`. Neither is ever a page, so it
// doesn't matter what's before it.
pub fn has_dotted(all: [Word], wanted: [Word]) -> Bool {
  if wanted.size < 2 { return false }
  items = dotted_items(all)

  // In a list of dates, the year may come first or last.
  if items.size > 1 and items.all(item => is_date(item)) {
    return items.any(date => begins_with(date, wanted) or ends_with(date, wanted))
  }

  // Any other date may just say when an exercise was done.
  items.any(item => begins_with(item, wanted) and not dates.only_resembles(item, wanted))
}

fn dotted_items(all: [Word]) -> List<[Word]> {
  var items = List<[Word]>(), start = 0
  while start < all.size {
    var end = start + 1
    if is_date(all[start..].first_items(3)) {
      end = start + 3
    } else if all[start].is_number {
      while all.get(end) is some(Word { is_number: true, gap: ".", is_spaced: false, .. }) {
        end += 1
      }
    }

    if end > start + 1 { items.push(all[start..end]) }
    start = end
  }

  items
}

fn begins_with(all: [Word], wanted: [Word]) -> Bool {
  wanted.size <= all.size and every at in 0..wanted.size { all[at].text == wanted[at].text }
}

fn ends_with(all: [Word], wanted: [Word]) -> Bool {
  begins_with(all.last_items(wanted.size), wanted)
}
