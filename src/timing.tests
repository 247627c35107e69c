test "a time may be typed as minutes and seconds" {
  expect parse_time("1:30") == 90 and parse_time("1:02.5") == 62.5
  expect parse_time("0:00") == 0 and parse_time("0:59.99") == 59.99
  expect parse_time("1440:00") == 86_400
}

test "minutes and seconds have only that one form" {
  expect parse_time(each("1:5", "1:60", "1:005", "1:5.5", "1:", ":30", "1:00:00")) is none
  expect parse_time(each("-0:30", "+1:30", "1:+5", "1:-5", "1.5:00", "1: 30")) is none
}

test "minutes and seconds are in hundredths, and in range" {
  expect parse_time(each("1:30.", "1:30s", "1:30.0e1", "1:30.001")) is none
  expect parse_time(each("1440:00.01", "1440:01", "1441:00", "9".repeat(each(18, 40)) + ":00"))
    is none
}

test "every time reads back, in seconds or in minutes and seconds" (time: CueTime) {
  expect parse_time(seconds_text(time)) == time
  (minutes, rest) = (time.units / 6000, time.units % 6000)
  expect parse_time("{minutes}:{(rest / 100).zero_pad(2)}.{(rest % 100).zero_pad(2)}") == time
}
