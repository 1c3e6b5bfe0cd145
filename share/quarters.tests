fn label_of(day: Str) -> Text { label(of(Date.parse(day) else panic("that's a date"))) }

test "a quarter ends with March, June, September or December" {
  expect label_of("2027-01-01") == "Q1 2027" and label_of("2027-03-31") == "Q1 2027"
  expect label_of("2027-04-01") == "Q2 2027" and label_of("2027-06-30") == "Q2 2027"
  expect label_of("2027-07-01") == "Q3 2027" and label_of("2027-09-30") == "Q3 2027"
  expect label_of("2027-10-01") == "Q4 2027" and label_of("2027-12-31") == "Q4 2027"
  expect label_of("2028-01-01") == "Q1 2028"
}

test "every day lies between its quarter's first and last" (days_since_1970: u16) {
  day = Date.from_day_number(days_since_1970)
  quarter = of(day)
  expect first_day(quarter) <= day and day <= last_day(quarter)
  expect of(first_day(quarter)) == quarter and of(last_day(quarter)) == quarter
}
