test "times are written as a calendar and a clock show them" {
  expect moment_text(0) == "Mon Mar 1, 00:00"
  expect moment_text(-1) == "Sun Feb 28, 23:59"
  expect moment_text(march(31, 23) + hour) == "Thu Apr 1, 00:00"
  expect moment_text(april(17, 22) + 5) == "Sat Apr 17, 22:05"
}

test "the time that's left is rounded down, and ends at the minute of expiry" {
  expect time_left_text(30 * day) == "30 days"
  expect time_left_text(30 * day - 1) == "29 days"
  expect time_left_text(2 * day) == "2 days"
  expect time_left_text(2 * day - 1) == "47 h"
  expect time_left_text(hour) == "1 h"
  expect time_left_text(hour - 1) == "59 min"
  expect time_left_text(1) == "1 min"
  expect time_left_text(0) == "expired"
  expect time_left_text(-day) == "expired"
}
