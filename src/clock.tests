test "reads the usual ways to write a time" {
  expect parse("31") == 3100
  expect parse("31.2") == 3120
  expect parse("31.02") == 3102
  expect parse("75.25") == 7525
  expect parse("1:15.25") == 7525
  expect parse("00:31.20") == 3120
  expect parse("0.01") == 1
  expect parse("99:59.99") == 599_999
}

test "refuses what isn't exactly a time" {
  expect parse(each("", "fast", "-31", "+31", "31.", ".5", "31.255", "31,25", "3e1")) is none
  expect parse(each("1:5", "1:60", "1:015", ":31", "1:02:03", "1.02.03")) is none
  expect parse(each("0", "0.00", "100:00", "6000", "99999999999999999999")) is none
}

test "writes minutes only when there are some" {
  expect format(0) == "0.00"
  expect format(5999) == "59.99"
  expect format(6000) == "1:00.00"
  expect format(6507) == "1:05.07"
  expect format(720_001) == "120:00.01"
}

test "every time reads back as it was written" {
  set_time_limit(120s)
  for time in 1..600_000 { expect parse(format(time)) == time }
}
