// Cuts a name into words, and spells each in a way that hides how it was typed. A pupil in Poland
// may have no Ukrainian keyboard, so "Множення", "mnozhennia" and "MNOŻENNJA" are all one word.
import text_search
import unicode

pub data Word {
  text: Text,  // a number's has no leading zeros
  is_number: Bool = false,
  gap: Text = "",               // the punctuation before it
  is_spaced: Bool = false,      // there's a space before or after the gap
  is_one_letter: Bool = false,  // as it was typed, though "є" is spelled "ie"
  leading_zeros: Int = 0,       // how many a number was typed with
}

type Kind = upper | lower | digit | other

const apostrophes: List<Char> = ['\'', '`', '’', 'ʼ']

const latin_letters: Map<Char, Text> = Map.of_pairs([
  ('а', "a"),
  ('б', "b"),
  ('в', "v"),
  ('г', "h"),
  ('ґ', "g"),
  ('д', "d"),
  ('е', "e"),
  ('є', "ie"),
  ('ж', "zh"),
  ('з', "z"),
  ('и', "y"),
  ('і', "i"),
  ('ї', "i"),
  ('й', "i"),
  ('к', "k"),
  ('л', "l"),
  ('м', "m"),
  ('н', "n"),
  ('о', "o"),
  ('п', "p"),
  ('р', "r"),
  ('с', "s"),
  ('т', "t"),
  ('у', "u"),
  ('ф', "f"),
  ('х', "kh"),
  ('ц', "ts"),
  ('ч', "ch"),
  ('ш', "sh"),
  ('щ', "shch"),
  ('ь', ""),
  ('ю', "iu"),
  ('я', "ia"),
  ('ё', "e"),
  ('ъ', ""),
  ('ы', "y"),
  ('э', "e"),
  ('ł', "l"),
  ('ß', "ss"),
])

// How English, German, Polish and Czech write the same sounds. Longer spellings come first.
const sounds: List<(Text, Text)> = [
  ("tsch", "c"),
  ("sch", "s"),
  ("sh", "s"),
  ("sz", "s"),
  ("ch", "c"),
  ("cz", "c"),
  ("ts", "c"),
  ("zh", "z"),
  ("kh", "h"),
  ("g", "h"),
  ("w", "v"),
  ("y", "i"),
  ("j", "i"),
]

fn kind_of(c: Char) -> Kind {
  if c.is_digit() { return :digit }
  if unicode.is_upper(c) { return :upper }
  if unicode.is_letter(c) or unicode.category(c) is :nonspacing_mark { :lower } else { :other }
}

fn continues_word(before: Kind, next: Kind) -> Bool {
  next == before or (before is :upper and next is :lower)
}

fn spell(letters: Str) -> Text {
  var latin = ""
  for c in unicode.lower(letters).chars {
    if latin_letters.get(c) is some(spelling) { latin.add(spelling) } else { latin.push_char(c) }
  }

  var plain = text_search.fold(latin)
  for (spelling, sound) in sounds { plain = plain.replace(spelling, sound) }
  plain
}

// The last digit always stays, so that 0 is still a number.
pub fn without_leading_zeros(digits: Str) -> Str {
  digits[min(digits.skip(0, "0"), digits.size - 1)..]
}

// A word ends at punctuation, between a letter and a digit, and before the capital in "MySummer".
pub fn split(name: Str) -> List<Word> {
  var runs = List<(Kind, Text)>()
  for c in unicode.nfc(name).chars {
    if apostrophes.has(c) { continue }
    kind = kind_of(c)
    if edit runs.last() is some(run) and continues_word(run.0, kind) {
      run.0 = kind
      run.1.push_char(c)
    } else {
      runs.push((kind, "{c}"))
    }
  }

  var words = List<Word>(), between = ""
  for (kind, typed) in runs {
    if kind is :other {
      between = typed
      continue
    }

    (is_number, gap) = (kind is :digit, between.trim())
    text: Text = if is_number { without_leading_zeros(typed) } else { spell(typed) }
    leading_zeros = if is_number { typed.size - text.size } else { 0 }
    words.push(Word {
      text,
      is_number,
      gap,
      is_spaced: gap.size < between.size,
      is_one_letter: not is_number and typed.char_count() == 1,
      leading_zeros,
    })

    between = ""
  }

  words
}

// Whether `typed` is this word, allowing for a slip or another ending, as in "дробів" for "дроби".
// Numbers and short words have to be exact.
pub fn Word.is_like(self, typed: Word) -> Bool {
  claim if @is_number or typed.is_number { result == (@text == typed.text) }

  if @text == typed.text { return true }
  if @is_number or typed.is_number { return false }
  wanted = @text.char_list()
  allowed = if wanted.size >= 10 { 2 } else if wanted.size >= 5 { 1 } else { 0 }
  is_within_slips(wanted, typed.text.char_list(), allowed)
}

// A slip adds, drops or changes a letter, or swaps two neighbors.
fn is_within_slips(a: [Char], b: [Char], slips: Int) -> Bool {
  if (a.size - b.size).abs() > slips { return false }
  var same = 0
  while same < a.size and same < b.size and a[same] == b[same] { same += 1 }
  if same == a.size or same == b.size { return true }
  if slips == 0 { return false }

  next = same + 1
  is_swap = next < a.size and next < b.size and a[same] == b[next] and a[next] == b[same]
  is_within_slips(a[next..], b[next..], slips - 1)
    or is_within_slips(a[next..], b[same..], slips - 1)
    or is_within_slips(a[same..], b[next..], slips - 1)
    or (is_swap and is_within_slips(a[next + 1..], b[next + 1..], slips - 1))
}
