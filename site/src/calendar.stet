// The season's clock, and how its times are written. It has no time zones, so the page reads the
// same everywhere.
import time

// A time is a count of minutes from midnight on March 1, and is negative before that.
pub type Minute = Int

pub const hour = 60
pub const day = 24 * hour

const opening_day = time.Date { year: 2027, month: 3, day: 1 }
const weekday_names: List<Text> = ["Mon", "Tue", "Wed", "Thu", "Fri", "Sat", "Sun"]

const month_names: List<Text> = [
  "Jan", "Feb", "Mar", "Apr", "May", "Jun", "Jul", "Aug", "Sep", "Oct", "Nov", "Dec",
]

pub fn march(day_of_month: Int, hour_of_day: Int) -> Minute {
  (day_of_month - 1) * day + hour_of_day * hour
}

pub fn april(day_of_month: Int, hour_of_day: Int) -> Minute {
  march(31 + day_of_month, hour_of_day)
}

pub fn may(day_of_month: Int, hour_of_day: Int) -> Minute { april(30 + day_of_month, hour_of_day) }

pub fn date_of(at: Minute) -> time.Date {
  opening_day.plus_days(at.floor_div(day)) else panic("the time is centuries from the season")
}

// As in "Apr 17".
pub fn date_text(at: Minute) -> Text {
  date = date_of(at)
  "{month_names[date.month - 1]} {date.day}"
}

// As in "22:05".
pub fn clock_text(at: Minute) -> Text {
  minutes = at.floor_mod(day)
  "{(minutes / hour).zero_pad(2)}:{(minutes % hour).zero_pad(2)}"
}

// As in "Sat Apr 17, 22:05".
pub fn moment_text(at: Minute) -> Text {
  "{weekday_names[date_of(at).weekday() - 1]} {date_text(at)}, {clock_text(at)}"
}

// A length of time, in hours when it's under two days. It's rounded down, so that it never promises
// time that isn't there.
pub fn span_text(minutes: Int) -> Text {
  claim if minutes >= 2880 { result == "{minutes.floor_div(1440)} days" }
  claim if 60 <= minutes < 2880 { result == "{minutes.floor_div(60)} h" }
  claim if minutes < 60 { result == "{minutes} min" }

  if minutes >= 2 * day { return "{minutes / day} days" }
  if minutes >= hour { "{minutes / hour} h" } else { "{minutes} min" }
}

pub fn time_left_text(minutes: Int) -> Text {
  claim (result == "expired") == (minutes <= 0)
  claim if minutes > 0 { result == span_text(minutes) }

  if minutes <= 0 { "expired" } else { span_text(minutes) }
}
