fn kyiv() -> Zone {
  zone.parse_posix("EET-2EEST,M3.5.0/3,M10.5.0/4") else panic("a bad zone")
}

test "a time is local, a date alone ends at 23:59, and a repeated time means the later" {
  (typed, shown, in_utc) = each(
    ("2027-01-15 18:00", "2027-01-15 18:00", "2027-01-15T16:00:00Z"),
    ("2027-07-15", "2027-07-15 23:59", "2027-07-15T20:59:00Z"),
    ("2027-10-31 03:30", "2027-10-31 03:30", "2027-10-31T01:30:00Z"),
  )
  expect parse(typed, kyiv()) == time.parse(in_utc)
  expect show(parse(typed, kyiv()), kyiv()) == shown
}

test "a time that's skipped or written any other way is bad" {
  expect parse("2027-03-28 03:30", kyiv()) fails :skipped
  day = each("", "2027-02-30", "15.01.2027", "2027-1-15", "18:00", "None")
  expect parse(day, kyiv()) fails :malformed
  minute = each("", "18", "24:00", "18:60", "8:00", "18:00:00", "18:00 ")
  expect parse("2027-01-15 {minute}", kyiv()) fails :malformed
}

test "the whole of the minute is in time" {
  due = parse("2027-01-15 18:00", kyiv())
  expect is_in_time(due + each(0s, 59.999s, 0s - 9_000h), due) and not is_in_time(due + 1m, due)
}
