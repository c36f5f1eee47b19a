const sample = """
  # Autumn term
  Дроби = fractions, ułamki

  Твір: Моє літо = my summer
  Homework 5
  Homework 6
  12.01
  """

fn matched(path: Str) -> Match { match_file(parse(sample), Clues.new(path)) }

test "a loose name finds its assignment" {
  expect matched(each("дроби", "Olena_DROBY-2", "дз з дробів", "ulamki", "Fractoins/IMG_0042"))
    == :sure("Дроби")
  expect matched(each("моє літо (твір)", "tvir/moje lito", "MySummer", "mysummer final"))
    == :sure("Твір: Моє літо")
  expect matched("12-1 page 2") == :sure("12.01")
}

test "a number belongs to the word before it" {
  expect matched(each("homework05", "homework 5 page 6", "homework 5_6", "homework 5 (6)"))
    == :sure("Homework 5")
  expect matched("homework 6-5") == :sure("Homework 6")
  expect matched(each("homework", "homework 55", "homework 3 page 5", "IMG_2027_12_01"))
    == :unsure([])
}

test "a file that could belong to two assignments is matched to neither" {
  expect matched(each("дроби і homework 5", "fractions/homework 5"))
    == :unsure(["Дроби", "Homework 5"])
  expect matched(each("homework 5,6", "homework 5-6", "homework 5 та 6", "homework 6 & 5"))
    == :unsure(["Homework 5", "Homework 6"])
  expect match_file(parse("Fractions\nDecimal fractions"), Clues.new("decimal fractions"))
    == :unsure(["Fractions", "Decimal fractions"])
}

test "a doubtful reading is never enough by itself" {
  expect matched("homework 4-5") == :unsure(["Homework 5"])
}

test "a mistake in the list names its line" {
  expect parse(each("a\n1/2", "a\n..")) fails BadLine { number: 2, mistake: :bad_title }
  expect parse(each("= a", "a = b, ?")) fails BadLine { number: 1, mistake: :empty_name }
  expect parse("Дроби\n\nдроби") fails BadLine { number: 3, mistake: :repeated_title }
}

test "a file that's named exactly as its assignment fits it" (title: Text) {
  listed = parse(title.replace("=", " ")) catch _ { return }
  expect listed.all(each => each.fits(Clues.new(each.title)))
}
