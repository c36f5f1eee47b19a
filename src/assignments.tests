const sample = """
  # Autumn term
  Дроби = fractions, ułamki

  Твір: Моє літо = my summer
  Homework 5
  Homework 6
  12.01
  """

fn matched(path: Str) -> Match { match_file(parse(sample), Clues.new(path)) }

test "a loose name finds its assignment" {
  expect matched(each("дроби", "Olena_DROBY-2", "дз з дробів", "ulamki", "Fractoins/IMG_0042"))
    == :sure("Дроби")
  expect matched(each("моє літо (твір)", "tvir/moje lito", "MySummer", "mysummer final"))
    == :sure("Твір: Моє літо")
  expect matched("12-1 page 2") == :sure("12.01")
}

test "a number belongs to the word before it" {
  expect matched(each("homework05", "homework 5 page 6", "homework 5_2", "homework 5 (6)"))
    == :sure("Homework 5")
  expect matched("homework 6-5") == :sure("Homework 6")
  expect matched(each("homework", "homework 55", "homework 3 page 5", "IMG_2027_12_01"))
    == :unsure([])
}

test "a file that could belong to two assignments is matched to neither" {
  expect matched(each("дроби і homework 5", "fractions/homework 5"))
    == :unsure(["Дроби", "Homework 5"])
  expect matched(each("homework 5,6", "homework 5-6", "homework 5 та 6", "homework 6 & 5"))
    == :unsure(["Homework 5", "Homework 6"])
  expect match_file(parse("Fractions\nDecimal fractions"), Clues.new("decimal fractions"))
    == :unsure(["Fractions", "Decimal fractions"])
}

test "a doubtful reading is never enough by itself" {
  expect matched("homework 4-5") == :unsure(["Homework 5"])
}

fn candidates(list: Str, path: Str) -> List<Text> {
  match match_file(parse(list), Clues.new(path)) {
    :sure(title) => [title]
    :unsure(titles) => titles
  }
}

test "a range could be any assignment inside it" {
  expect match_file(parse("дз 5\nдз 6"), Clues.new(each("дз 5-7", "дз 5-99999999999999999999")))
    == :unsure(["дз 5", "дз 6"])
  expect matched("homework 1-9") == :unsure(["Homework 5", "Homework 6"])
  expect matched("homework 6-8") == :sure("Homework 6")
  expect candidates("ex 2.8\nex 2.9\nex 3.1\nex 3.2", "ex 2.9-3.1") == ["ex 2.9", "ex 3.1"]
  expect candidates("ex 5.1\nex 5.2", "ex 5-1, 5-2") == ["ex 5.1", "ex 5.2"]
}

test "a date or a range of pages isn't a range of assignments" {
  ending = each("2027-01-07", "- 2027-01-07", "07-01-2027", "- 7.1.2027", "-20270107", "pages 1-7")
  expect matched("homework 5 {ending}") == :sure("Homework 5")
}

test "the day of a date isn't an assignment's number" {
  expect matched("homework 05.01.2027") == :unsure([])
}

// How a teacher may number a series of assignments. A pupil may leave out a repeated `chapter`.
table Series | before: Str        | chapter: Str | after: Str {
  word_first | "дз "              | ""           | ""
  word_last  | ""                 | ""           | " вправа"
  no_word    | ""                 | ""           | ""
  in_chapter | "Exercise "        | "30."        | ""
  two_words  | "Домашня робота №" | ""           | ""
}

fn Series.title(self, numbers: Str) -> Text { "{@before}{@chapter}{numbers}{@after}" }

// These start from what the pupil means, so they don't depend on how the program reads a name. The
// series has no number 12.
fn expect_meant(numbers: fn(Str) -> Text, meant: [Int]) {
  for series in Series.all {
    list = [7, 8, 9, 10, 11, 13].map(number => series.title("{number}")).join("\n")
    for chapter in [series.chapter, ""] {
      name = series.title(numbers(chapter))
      for typed in [
        name,
        "{name} Олена",
        "січень/{name}/IMG_7",
        "{name}-2027-01-13",
        "{name} 2027_01_13",
      ] {
        // Many programs put underscores for the spaces in a name.
        for path in [typed, typed.replace(" ", "_")] {
          expect (path, candidates(list, path)) == (path, meant.map(it => series.title("{it}")))
        }
      }
    }
  }
}

test "however a range is written, it could be just the assignments that it covers" {
  to = each("-", " - ", "–", " — ", "..", "…", "_-_", " по ", " до ", " to ", " through ", " bis ")
  expect_meant(chapter => "8{to}{chapter}9", [8, 9])
  expect_meant(chapter => "8{to}{chapter}12", [8, 9, 10, 11])
  expect_meant(chapter => "7, {chapter}10{to}{chapter}12", [7, 10, 11])
}

test "however a list is written, it could be just the assignments that it has" {
  also = each(
    ",",
    ", №",
    "; ",
    "+",
    " & ",
    ",_",
    " і ",
    " й ",
    ", та ",
    " чи ",
    " or ",
    " und ",
    " или ",
    " плюс ",
    " а також ",
    " і номер ",
    ", nr ",
    ", No. ",
    " e ",
    " en ",
  )
  expect_meant(chapter => "8{also}{chapter}11", [8, 11])
  expect_meant(chapter => "13{also}{chapter}7{also}{chapter}10", [7, 10, 13])
}

test "a date in place of the number names no assignment, unless it's in the title" {
  date = each("08.09.2027", "8-9-2027", "2027-09-08", "2027_09_08", "2027.9.8", "20270908")
  for series in Series.all {
    list = [8, 9, 2027].map(number => series.title("{number}")).join("\n")
    expect match_file(parse(list), Clues.new(series.title(date))) is :unsure(_)
    expect match_file(parse(series.title(date)), Clues.new(series.title(date))) is :sure(_)
  }

  expect match_file(parse("дз 8.09"), Clues.new("дз 08.09.2027")) == :sure("дз 8.09")
  expect match_file(parse("09-08 дз"), Clues.new("2027-09-08 дз")) == :sure("09-08 дз")
}

test "a higher number after a space may be another assignment" {
  expect matched(each("homework 5 6", "homework №5 №6")) == :unsure(["Homework 5", "Homework 6"])
  expect matched(each("homework 6 5", "homework_6_5")) == :sure("Homework 6")
}

test "a second assignment isn't overlooked after an underscore or a common word" {
  name = each("homework_5_6", "homework 5 или 6", "homework 5 плюс 6", "homework 5 і номер 6")
  expect matched(name) == :unsure(["Homework 5", "Homework 6"])
}

test "a mistake in the list names its line" {
  expect parse(each("a\n1/2", "a\n..")) fails BadLine { number: 2, mistake: :bad_title }
  expect parse(each("= a", "a = b, ?")) fails BadLine { number: 1, mistake: :empty_name }
  expect parse("Дроби\n\nдроби") fails BadLine { number: 3, mistake: :repeated_title }
}

test "a file that's named exactly as its assignment fits it" (title: Text) {
  listed = parse(title.replace("=", " ")) catch _ { return }
  expect listed.all(each => each.fits(Clues.new(each.title)))
}
