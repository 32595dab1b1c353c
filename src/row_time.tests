test "every way of writing a time in a minute names that minute" {
  text = each(
    "2027-01-08T10:07:59.9Z",
    "2027-01-08T11:07+01:00",
    "2027-01-08T10:07",
    "2027-01-08 10:07:30",
  )
  expect parse_minute(text) == time.parse("2027-01-08T10:07:00Z")
}

test "a time before 1970 is rounded down too" {
  expect parse_minute("1969-12-31T23:59:59.5Z") == time.parse("1969-12-31T23:59:00Z")
}
