fn spelled(name: Str) -> Text { split(name).map(word => word.text).join(" ") }
fn is_like(wanted: Str, typed: Str) -> Bool { split(wanted)[0].is_like(split(typed)[0]) }

test "a name is cut at punctuation, digits and capitals" {
  expect spelled("OlenaTest_no05 (2)") == "olena test no 5 2"
  expect spelled("Тест №000") == "test 0"
  expect split("1, 2 - 3").map(word => word.gap) == ["", ",", "-"]
  expect split("_ - 😀").is_empty()
}

test "a word is the same on any keyboard" {
  expect spelled(each("mnozhennia", "MNOŻENNJA", "množennya")) == spelled("Множення")
  expect spelled(each("virsh", "wirsz", "Wirsch", "virš")) == spelled("вірш")
  expect spelled(each("пʼять", "п’ять", "piat")) == spelled("п'ять")
  expect spelled("мі\u{438}\u{306}") == spelled("мій")  // A Mac writes й as two characters.
}

test "longer words may have slips, and numbers may not" {
  expect is_like("fractions", each("fraction", "fracitons", "fractionss", "frections"))
  expect is_like("дроби", "дробів") and is_like("multiplication", "multiplecaton")
  expect not is_like("fractions", "reactions") and not is_like("test", "text")
  expect not is_like("20270", "20271") and not is_like("іменник", "займенник")
}

test "any name has words, or none, and each is like itself" (name: Text) {
  expect split(name).all(word => word.is_like(word))
}
