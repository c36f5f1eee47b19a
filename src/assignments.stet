// The teacher's list of assignments, and which of them a loosely named file belongs to.
import unicode
import ./dates
import ./number_lists
import ./words { Word }

// `title` names the marking folder. `names` are the title and what else pupils may call it, and
// `dotted` has the numbers in them such as 12.10.
pub type Assignment { pub readonly title: Text, names: List<Name>, dotted: List<Text> }

// A file has to have each phrase of a name, in any order. A phrase is a word with the numbers that
// go with it, so that "homework 3 page 5" doesn't have the name "Homework 5".
type Name { phrases: List<List<Word>> }

pub table Mistake | message: LogLine {
  bad_title       | "a title names a folder, so it can't have a / or begin with a dot"
  empty_name      | "each name needs a letter or a digit"
  repeated_title  | "this title is already listed"
}

pub data BadLine { number: Int, mistake: Mistake }

BadLine is Shown {
  fn text(self) -> LogLine { "line {@number} of assignments.txt: {@mistake.message}" }
}

// Reads lines such as "Дроби = fractions, дз 5".
pub fn parse(text: Str) -> List<Assignment> {
  var listed = List<Assignment>()
  for index, line in text.lines() {
    entry = unicode.trim(line)
    if entry.is_empty() or entry.starts_with("#") { continue }
    assignment = parse_line(entry) catch mistake { fail BadLine { number: index + 1, mistake } }
    if find(listed, assignment.title) is not none {
      fail BadLine { number: index + 1, mistake: :repeated_title }
    }

    listed.push(assignment)
  }

  listed
}

fn parse_line(line: Str) -> Assignment {
  (before, others) = line.cut('=')
  title = unicode.trim(before)
  if title.contains("/") or title.starts_with(".") { fail Mistake.bad_title }

  var names = names_from(title)
  for other in (others else "").split(',') {
    if not other.is_blank() { names.append(names_from(other)) }
  }

  Assignment { title, names, dotted: dates.dotted_numbers(line) }
}

// Returns the name as it's written, and with its words run together, as in "mysummer".
fn names_from(text: Str) -> List<Name> {
  apart = words.split(text)
  if apart.is_empty() { fail Mistake.empty_name }

  var together = List<Word>()
  for word in apart {
    if not word.is_number and edit together.last() is some(last) and not last.is_number {
      last.text.add(word.text)
    } else {
      together.push(word)
    }
  }

  if together.size == apart.size { [name_of(apart)] } else { [name_of(apart), name_of(together)] }
}

fn name_of(all: [Word]) -> Name {
  var phrases = List<List<Word>>()
  for word in all {
    if edit phrases.last() is some(phrase) and (word.is_number or are_numbers(phrase)) {
      phrase.push(word)
    } else {
      phrases.push([word])
    }
  }

  Name { phrases }
}

fn are_numbers(phrase: [Word]) -> Bool { phrase.all(word => word.is_number) }

// Finds an assignment by its title, in any case.
pub fn find(listed: [Assignment], title: Str) -> Text? {
  key = unicode.name_key(title)
  listed.first_where(assignment => unicode.name_key(assignment.title) == key)?.title
}

// What can be read in a path. Each of its folders is a part, and so is the file's own name.
pub type Clues {
  // The words of each part, with a stand-in year for each short date.
  with_full_dates: List<List<Word>>,
  // The ways to read each part as a list or a range. They leave out its dates.
  list_readings: List<List<Word>>,
  // The same, if 2.10 is taken for an exercise and not a date, since some name has 2.8.
  exercise_readings: List<List<Word>>,
}

// `path` is below the pupil's folder, and has no extension.
pub fn Clues.new(path: Str, listed: [Assignment]) -> Clues {
  parts = words_of(path, number => listed.any(each => each.dotted.has(number)))
  as_exercises = words_of(path, number => listed.any(each => each.has_chapter_of(number)))
  Clues {
    with_full_dates: parts,
    list_readings: parts.flat_map(part => readings_of(part)),
    exercise_readings: as_exercises.flat_map(part => readings_of(part)),
  }
}

// The letter of "6а 5" may be the word "and", so the part is read both with it and without it.
fn readings_of(part: [Word]) -> List<List<Word>> {
  whole = dates.without_dates(part)
  bare = number_lists.without_letters(whole)
  if bare.size == whole.size { [whole] } else { [whole, bare] }
}

fn words_of(path: Str, is_number: fn(Str) -> Bool) -> List<List<Word>> {
  dates.with_full_years(path, is_number).split('/').map(part => words.split(part))
}

fn Assignment.has_chapter_of(self, number: Str) -> Bool {
  @dotted.any(own => own.cut('.').0 == number.cut('.').0)
}

// Numbers with no word have to begin the part, or every date and page number would count.
fn has_phrase(part: [Word], phrase: [Word]) -> Bool {
  for start in 0..=part.size - phrase.size {
    is_there = every at in 0..phrase.size { phrase[at].is_like(part[start + at]) }
    if is_there and not dates.clips_date(part, start, start + phrase.size) { return true }
    if are_numbers(phrase) { break }
  }

  false
}

// Where a phrase's numbers are looked for, if they aren't right beside its word.
type Search =
  | in_list       // so "дз 5-7" may have "дз 6"
  | among_dotted  // so "тест 22.01 15.01.2027" may have "тест 15.01"

fn may_have_phrase(part: [Word], phrase: [Word], search: Search) -> Bool {
  claim if search is :in_list and plainly_has(part, phrase) { result }

  if are_numbers(phrase) {
    return search.finds(phrase, part, number_lists.leading_run(part))
  }

  any at in 0..part.size { may_have_phrase_at(part, at, phrase, search) }
}

// `at` is where the phrase's one word would be.
fn may_have_phrase_at(part: [Word], at: Int, phrase: [Word], search: Search) -> Bool {
  require 0 <= at < part.size
  claim if search is :in_list and plainly_has_at(part, at, phrase) { result }

  word = phrase.find_where(each => not each.is_number) else return false
  if not phrase[word].is_like(part[at]) { return false }

  (before, after) = (part[..at], part[at + 1..])
  search.finds(phrase[..word], before, number_lists.trailing_run(before))
    and search.finds(phrase[word + 1..], after, number_lists.leading_run(after))
}

// `side` has all the words on one side of a phrase's word, and `run` has the numbers next to it.
fn Search.finds(self, wanted: [Word], side: [Word], run: [Word]) -> Bool {
  match self {
    :in_list => number_lists.may_mean(run, wanted)
    :among_dotted => {
      number_lists.may_mean(dates.without_dates(run), wanted)
        or (run.any(word => word.is_number) and number_lists.has_dotted(side, wanted))
    }
  }
}

fn Name.fits(self, clues: Clues) -> Bool {
  @phrases.all(phrase => clues.with_full_dates.any(part => has_phrase(part, phrase)))
}

fn Assignment.fits(self, clues: Clues) -> Bool { @names.any(name => name.fits(clues)) }

fn Assignment.could_fit(self, clues: Clues) -> Bool {
  claim if @fits(clues) { result }
  claim if is_plainly_named(self, clues) { result }

  @names.any(name => name.could_fit(clues))
}

fn Name.could_fit(self, clues: Clues) -> Bool {
  @fits(clues) or @phrases.all(phrase => clues.may_have(phrase))
}

fn Clues.may_have(self, phrase: [Word]) -> Bool {
  if @list_readings.any(part => may_have_phrase(part, phrase, :in_list)) { return true }
  if phrase.count(word => word.is_number) < 2 { return false }

  // The 2.10 of "вправа 2.8-2.10" is a date if no name has it, but the file may still be for 2.9.
  if @exercise_readings.any(part => may_have_phrase(part, phrase, :in_list)) { return true }

  // This takes a first number and a dotted one, which most names don't have.
  @with_full_dates.any(part => {
    part.count(word => word.is_number) >= 3 and may_have_phrase(part, phrase, :among_dotted)
  })
}

// Whether a file that's named for `first` has this assignment in a list or a range, as "дз 5-7" and
// "дз 5, дз 6" have "дз 6".
pub fn Assignment.is_listed_with(self, first: Assignment, clues: Clues) -> Bool {
  if not @fits(clues) { return @could_fit(clues) }
  @names.any(name => name.fits(clues) and first.names.any(other => other.series() == name.series()))
}

// Returns the name with a blank for each number, so it's the same for "дз 5" and "дз 6".
fn Name.series(self) -> List<Text> {
  @phrases.flat_map(phrase => phrase.map(word => "{if word.is_number { "" } else { word.text }}"))
}

// What anyone would read in a name, said without the code that does the matching: the phrase's very
// word, and then its number if it has one, alone or in a list or a range.
spec fn plainly_has_at(part: [Word], at: Int, phrase: [Word]) -> Bool {
  require 0 <= at < part.size

  [word, ..] = phrase else return false
  not word.is_number
    and part[at].text == word.text
    and (phrase.size == 1
      or (phrase.size == 2 and number_lists.plainly_include(part[at + 1..], phrase[1])))
}

spec fn plainly_has(part: [Word], phrase: [Word]) -> Bool {
  any at in 0..part.size { plainly_has_at(part, at, phrase) }
}

spec fn is_plainly_named(assignment: Assignment, clues: Clues) -> Bool {
  any name in assignment.names {
    every phrase in name.phrases {
      any part in clues.list_readings { plainly_has(part, phrase) }
    }
  }
}

// `unsure` has the titles that the file could belong to, which may be none.
pub type Match = sure(title: Text) | unsure(titles: List<Text>)

pub fn Match.titles(self) -> List<Text> {
  match self {
    :sure(title) => [title]
    :unsure(titles) => titles
  }
}

pub fn match_file(listed: [Assignment], clues: Clues) -> Match {
  // A file is only matched to an assignment that it fits, and if it could fit no other.
  claim if result is :sure(title) {
    listed.any(each => each.title == title and each.fits(clues))
      and listed.all(each => each.title == title or not each.could_fit(clues))
  }

  // An assignment that the name plainly mentions is never passed over, for another or for none.
  claim every each in listed {
    if is_plainly_named(each, clues) {
      match result {
        :sure(title) => title == each.title
        :unsure(titles) => titles.has(each.title)
      }
    }
  }

  // The teacher isn't asked about a file that plainly belongs to one assignment.
  claim if listed.count(each => each.could_fit(clues)) == 1
      and listed.any(each => each.fits(clues)) {
    result is :sure(_)
  }

  candidates = listed.filter(each => each.could_fit(clues))
  if candidates is [only] and only.fits(clues) { return :sure(only.title) }
  :unsure(candidates.map(each => each.title))
}

// Matches a file in the hand-in folder for `title`. It has the clues of the `whole` path, of the
// `folder` alone and of the `rest`. The teacher chose the folder's name, so that raises no doubt.
pub fn match_handed_in(
  listed: [Assignment],
  title: Str,
  whole: Clues,
  folder: Clues,
  rest: Clues,
) -> Match {
  // It only goes to the folder's assignment, and only if no other is in the rest of its path, or is
  // completed by that.
  claim if result is :sure(chosen) {
    chosen == title and every other in listed {
      other.title == title
        or not (other.could_fit(rest)
          or other.names.any(name => name.could_fit(whole) and not name.could_fit(folder)))
    }
  }

  // The folder's assignment is never passed over.
  claim if result is :unsure(titles) and listed.any(each => each.title == title) {
    titles.has(title)
  }

  candidates = listed.filter(each => {
    each.title == title
      or each.could_fit(rest)
      or each.names.any(name => name.could_fit(whole) and not name.could_fit(folder))
  })

  if candidates is [only] and only.title == title { return :sure(only.title) }
  :unsure(candidates.map(each => each.title))
}
