const sample = """
  # Autumn term
  Дроби = fractions, ułamki

  Твір: Моє літо = my summer
  Homework 5
  Homework 6
  12.01
  """

fn matched_in(list: Str, path: Str) -> Match {
  listed = parse(list)
  match_file(listed, Clues.new(path, listed))
}

fn matched(path: Str) -> Match { matched_in(sample, path) }

test "a loose name finds its assignment" {
  expect matched(each("дроби", "Olena_DROBY-2", "дз з дробів", "ulamki", "Fractoins/IMG_0042"))
    == :sure("Дроби")
  expect matched(each("моє літо (твір)", "tvir/moje lito", "MySummer", "mysummer final"))
    == :sure("Твір: Моє літо")
  expect matched("12-1 page 2") == :sure("12.01")
}

test "a number belongs to the word before it" {
  expect matched(each("homework05", "homework 5 page 6", "homework 5_2", "homework 5 (6)"))
    == :sure("Homework 5")
  expect matched("homework 6-5") == :sure("Homework 6")
  expect matched(each("homework", "homework 55", "homework 3 page 5", "IMG_2027_12_01"))
    == :unsure([])
}

test "a file that could belong to two assignments is matched to neither" {
  expect matched(each("дроби і homework 5", "fractions/homework 5"))
    == :unsure(["Дроби", "Homework 5"])
  expect matched(each("homework 5,6", "homework 5-6", "homework 5 та 6", "homework 6 & 5"))
    == :unsure(["Homework 5", "Homework 6"])
  expect matched_in("Fractions\nDecimal fractions", "decimal fractions")
    == :unsure(["Fractions", "Decimal fractions"])
}

test "a doubtful reading is never enough by itself" {
  expect matched("homework 4-5") == :unsure(["Homework 5"])
}

fn candidates(list: Str, path: Str) -> List<Text> { matched_in(list, path).titles() }

test "a range could be any assignment inside it" {
  expect matched_in("дз 5\nдз 6", each("дз 5-7", "дз 5-99999999999999999999"))
    == :unsure(["дз 5", "дз 6"])
  expect matched("homework 1-9") == :unsure(["Homework 5", "Homework 6"])
  expect matched("homework 6-8") == :sure("Homework 6")
  expect candidates("ex 2.8\nex 2.9\nex 3.1\nex 3.2", "ex 2.9-3.1") == ["ex 2.9", "ex 3.1"]
  expect candidates("ex 5.1\nex 5.2", "ex 5-1, 5-2") == ["ex 5.1", "ex 5.2"]
}

test "a date or a range of pages isn't a range of assignments" {
  ending = each("2027-01-07", "- 2027-01-07", "07-01-2027", "- 7.1.2027", "-20270107", "pages 1-7")
  expect matched("homework 5 {ending}") == :sure("Homework 5")
}

test "the day of a date isn't an assignment's number" {
  expect matched("homework 05.01.2027") == :unsure([])
}

// How a teacher may number a series of assignments. A pupil may leave out a repeated `chapter`.
table Series | before: Str        | chapter: Str | after: Str {
  word_first | "дз "              | ""           | ""
  word_last  | ""                 | ""           | " вправа"
  no_word    | ""                 | ""           | ""
  in_chapter | "Exercise "        | "30."        | ""
  two_words  | "Домашня робота №" | ""           | ""
}

fn Series.title(self, numbers: Str) -> Text { "{@before}{@chapter}{numbers}{@after}" }

// These start from what the pupil means, so they don't depend on how the program reads a name. The
// series has no number 12.
fn expect_meant(numbers: fn(Str) -> Text, meant: [Int]) {
  for series in Series.all {
    list = [7, 8, 9, 10, 11, 13].map(number => series.title("{number}")).join("\n")
    for chapter in [series.chapter, ""] {
      name = series.title(numbers(chapter))
      for typed in [
        name,
        "{name} Олена",
        "січень/{name}/IMG_7",
        "{name}-2027-01-13",
        "{name} 2027_01_13",
      ] {
        // Many programs put underscores for the spaces in a name.
        for path in [typed, typed.replace(" ", "_")] {
          expect (path, candidates(list, path)) == (path, meant.map(it => series.title("{it}")))
        }
      }
    }
  }
}

test "however a range is written, it could be just the assignments that it covers" {
  to = each("-", " - ", "–", " — ", "..", "…", "_-_", " по ", " до ", " to ", " through ", " bis ")
  expect_meant(chapter => "8{to}{chapter}9", [8, 9])
  expect_meant(chapter => "8{to}{chapter}12", [8, 9, 10, 11])
  expect_meant(chapter => "7, {chapter}10{to}{chapter}12", [7, 10, 11])
}

test "however a list is written, it could be just the assignments that it has" {
  also = each(
    ",",
    ", №",
    "; ",
    "+",
    " & ",
    ",_",
    " і ",
    " й ",
    ", та ",
    " чи ",
    " or ",
    " und ",
    " или ",
    " плюс ",
    " а також ",
    " і номер ",
    ", nr ",
    ", No. ",
    " e ",
    " en ",
  )
  expect_meant(chapter => "8{also}{chapter}11", [8, 11])
  expect_meant(chapter => "13{also}{chapter}7{also}{chapter}10", [7, 10, 13])
}

test "a date in place of the number names no assignment, unless it's in the title" {
  date = each("08.09.2027", "8-9-2027", "2027-09-08", "2027_09_08", "2027.9.8", "20270908")
  for series in Series.all {
    list = [8, 9, 2027].map(number => series.title("{number}")).join("\n")
    expect matched_in(list, series.title(date)) is :unsure(_)
    expect matched_in(series.title(date), series.title(date)) is :sure(_)
  }

  expect matched_in("дз 8.09", "дз 08.09.2027") == :sure("дз 8.09")
  expect matched_in("09-08 дз", "2027-09-08 дз") == :sure("09-08 дз")
}

test "just a day, a dot and a month of two digits are a date" {
  for day in 0..=32 {
    for month in 0..=13 {
      for name in ["{day}.{month.zero_pad(2)}", "{day.zero_pad(2)}.{month.zero_pad(2)}.27"] {
        is_date = 1 <= day <= 31 and 1 <= month <= 12
        expect (name, matched_in("дз {day}", "дз {name}") is :unsure(_)) == (name, is_date)
      }
    }
  }

  expect matched("homework 5{each(".1", ".001", ". 10", "-01", "_01", ".2.10")}")
    == :sure("Homework 5")
}

test "wherever a short date is, it's read as it would be with its year in full" {
  (date, year) = (each("08.09", "9.10", "31.01"), each("", ".27"))
  for series in Series.all {
    list = [1, 8, 9, 10, 27].map(number => series.title("{number}")).join("\n")
    names: List<Text> = [
      "{series.before}DATE{series.after}",
      "{series.before}DATE-DATE{series.after}",
      "DATE/{series.title("8")}",
      "DATE {series.title("8")}",
      "{series.title("8")} DATE",
      "{series.title("8")}-DATE",
      "{series.title("8")}_DATE (2)",
      "{series.title("8-9")}, DATE",
    ]

    for name in names {
      in_full = matched_in(list, name.replace("DATE", "{date}.2027"))
      expect (name, matched_in(list, name.replace("DATE", "{date}{year}"))) == (name, in_full)
    }
  }
}

test "a number is only spared if some name has that very number" {
  expect matched_in("дз 5\nДроби = вправа {each("5.01", "05.01")}", "дз 05.01") == :sure("дз 5")
  expect matched_in("дз 5\nВправа {each("5.1", "5-01", "5.02", "5.01.2027")}", "дз 05.01")
    == :unsure([])
}

test "a range of exercises keeps an end that looks like a date" {
  list = "ex 2.8\nex 2.9\nex 2.11\nex 3.1"
  expect candidates(list, "ex 2.8-2.10") == ["ex 2.8", "ex 2.9"]
  expect candidates(list, "ex 2.9-3.10") == ["ex 2.9", "ex 2.11", "ex 3.1"]
  expect candidates(list, "ex 2.10-3.1") == ["ex 2.11", "ex 3.1"]
  expect matched_in(list, "ex 2.8 - 05.01") == :sure("ex 2.8")
}

test "a higher number after a space may be another assignment" {
  expect matched(each("homework 5 6", "homework №5 №6")) == :unsure(["Homework 5", "Homework 6"])
  expect matched(each("homework 6 5", "homework_6_5")) == :sure("Homework 6")
}

test "a second assignment isn't overlooked after an underscore or a common word" {
  name = each("homework_5_6", "homework 5 или 6", "homework 5 плюс 6", "homework 5 і номер 6")
  expect matched(name) == :unsure(["Homework 5", "Homework 6"])
}

// Two numbers that a teacher may give to assignments, and how a pupil may write each of them.
table Pair      | first: Str   | second: Str  | typed_first: Str | typed_second: Str {
  one_chapter   | "2.3"        | "2.4"        | "2.3"            | "2.4"
  two_chapters  | "2.5"        | "3.1"        | "2.5"            | "3.1"
  like_a_date   | "2.9"        | "2.10"       | "2.9"            | "2.10"
  three_deep    | "1.2.3"      | "1.2.4"      | "1.2.3"          | "1.2.4"
  days          | "15.01"      | "22.01"      | "15.01"          | "22.01"
  short_years   | "15.01"      | "22.01"      | "15.01.27"       | "22.01.27"
  full_years    | "15.01"      | "22.01"      | "15.01.2027"     | "22.01.2027"
  one_year      | "15.01"      | "22.01"      | "15.01"          | "22.01.2027"
  dashes        | "15.01"      | "22.01"      | "15-01-2027"     | "22-01-2027"
  no_zeros      | "15.1"       | "22.1"       | "15.01.2027"     | "22.01.2027"
  years_in_both | "15.01.2027" | "22.01.2027" | "15.01.2027"     | "22.01.2027"
  years_first   | "2027-01-15" | "2027-01-22" | "2027-01-15"     | "2027-01-22"
}

test "whatever is between two dotted numbers or dates, the file could be either" {
  between = each(" ", "_", ", ", " №", "-", " (", ". ", "+", " і ", "б ", "б, ", " (2) ", " стор ")
  for pair in Pair.all {
    for (before, after) in [("Тест ", ""), ("", " тест"), ("", "")] {
      titles = [pair.first, pair.second].map(number => "{before}{number}{after}")
      for (a, b) in [(pair.typed_first, pair.typed_second), (pair.typed_second, pair.typed_first)] {
        name = "{before}{a}{between}{b}{after}"
        expect (name, matched_in(titles.join("\n"), name)) == (name, :unsure(titles))
      }
    }
  }
}

test "a letter after a number takes nothing from a list or a range" {
  letter = each("б", "а", "b", "Б", "є", "ж", "с", "а,б")
  for joint in [", ", "+", " і "] {
    expect_meant(chapter => "8{letter}{joint}{chapter}11", [8, 11])
  }

  // The chapter is always repeated here, since the 11 of "30.8 11" is a page.
  for joint in [" ", "_", " №"] {
    for series in Series.all {
      titles = ["8", "11"].map(number => series.title(number))
      name = series.title("8{letter}{joint}{series.chapter}11")
      expect (name, candidates(titles.join("\n"), name)) == (name, titles)
    }
  }

  expect_meant(chapter => "8{letter}-{chapter}10{letter}", [8, 9, 10])
  expect_meant(chapter => "7, {chapter}8{letter}, {chapter}13", [7, 8, 13])
}

test "a letter that stands apart doesn't end a list either, unless a page follows it" {
  both: List<Text> = ["Homework 5", "Homework 6"]
  expect matched("homework 5{each(" б, ", " (б), ", "(b) і ", " b - ", "_b,_")}6") == :unsure(both)
  expect matched("homework 5{each(" с ", " с. ", " p", "_v", "-p-", " ч ")}6")
    == :sure("Homework 5")
  expect matched(each("homework 5б (6)", "homework 5б.6", "homework 5б стор 6"))
    == :sure("Homework 5")
}

test "pages and other dates after a dotted number make no list" {
  ending = each("2", "1-2", "(2)", "1.2.4", "03.01", "03.01.27", "03.01.2027", "2027-03-01", "7.7")
  expect matched_in("ex 2.3\nex 2.4\nex 3.1\nTest 7.7", "ex 2.3 {ending}") == :sure("ex 2.3")
}

test "two dates after an exercise make no list either" {
  expect matched_in("ex 2.3\nex 3.1", "ex 2.3 03.01.2027, 22.01.2027") == :sure("ex 2.3")
}

test "a mistake in the list names its line" {
  expect parse(each("a\n1/2", "a\n..")) fails BadLine { number: 2, mistake: :bad_title }
  expect parse(each("= a", "a = b, ?")) fails BadLine { number: 1, mistake: :empty_name }
  expect parse("Дроби\n\nдроби") fails BadLine { number: 3, mistake: :repeated_title }
}

test "a file that's named exactly as its assignment fits it" (title: Text) {
  listed = parse(title.replace("=", " ")) catch _ { return }
  expect listed.all(each => each.fits(Clues.new(each.title, listed)))
}

const overlapping = "Дроби = дз 5, дроби усно\nДесяткові дроби = дз 6\nВірш = дз 7"

fn handed_in(title: Str, rest: Str) -> Match {
  listed = parse(overlapping)
  (whole, folder) = (Clues.new("{title}/{rest}", listed), Clues.new(title, listed))
  match_handed_in(listed, title, whole, folder, Clues.new(rest, listed))
}

test "a hand-in folder's title raises no doubt by itself" {
  rest = each("IMG_1", "фото/IMG_2", "дз 6", "десяткові", "дз 6 05.01", "дз 6 (5)")
  expect handed_in("Десяткові дроби", rest) == :sure("Десяткові дроби")
}

test "the rest of a path in a hand-in folder may name another assignment, or complete a name" {
  (title, rest) = each(
    ("Десяткові дроби", "дз 5"),
    ("Десяткові дроби", "дроби/1"),
    ("Десяткові дроби", "усно"),
    ("Дроби", "десяткові"),
    ("Дроби", "дз 5-6"),
  )
  expect handed_in(title, rest) == :unsure(["Дроби", "Десяткові дроби"])
  expect handed_in("Десяткові дроби", "вірш") == :unsure(["Десяткові дроби", "Вірш"])
}
