test "an instant has its seconds, its leap and all of its digits" {
  expect parse("1970-01-01T01:00:01.0000000000120+01:00") == (1, false, "000000000012")
  expect parse("1972-06-30t19:59:60.5-04:00") == (78_796_799, true, "5")
  expect parse("0000-01-01T00:00:00z") == (-62_167_219_200, false, "")
}

test "a day or a second that its own year doesn't have is refused" {
  expect parse(each("1900-02-29T00:00:00Z", "2024-01-02T03:04:60Z")) is none
  expect parse(each("+024-01-02T03:04:05Z", "12024-01-02T03:04:05Z", "202é-01-02T03:04:05Z"))
    is none
}

test "any midnight is as many days from 1970 as the library says" (day: time.DayNumber) {
  expect parse("{time.Date.from_day_number(day)}T00:00:00Z") == (day * 86_400, false, "")
}
