// The days of a winter. The weather log begins three weeks before the lifts do.

// Days are counted from November 23, which is a Monday.
pub type Day = Int where 0 <= it <= closing_day

const december_1 = 8
const january_1 = december_1 + 31
const february_1 = january_1 + 31

pub const opening_day = december_1 + 13
pub const closing_day = february_1 + 13
pub const season_days = closing_day - opening_day + 1

const weekdays = ["Mon", "Tue", "Wed", "Thu", "Fri", "Sat", "Sun"]

pub table Month | title: Str | first_day: Int {
  november      | "Nov"      | december_1 - 30
  december      | "Dec"      | december_1
  january       | "Jan"      | january_1
  february      | "Feb"      | february_1
}

pub fn month(day: Day) -> Month {
  if day >= february_1 { return :february }
  if day >= january_1 { return :january }
  if day >= december_1 { :december } else { :november }
}

fn day_of_month(day: Day) -> Int { day - month(day).first_day + 1 }

pub fn date(day: Day) -> Text { "{month(day).title} {day_of_month(day)}" }

// Names the days from `first` to `last`, as in "Dec 3-7".
pub fn dates(first: Day, last: Day) -> Text {
  if first == last { return date(first) }
  "{date(first)}-{if month(first) == month(last) { "{day_of_month(last)}" } else { date(last) }}"
}

pub fn weekday(day: Day) -> Str { weekdays[day % 7] }

// Weekends are busy, and so is every day from Christmas to New Year.
pub fn is_busy(day: Day) -> Bool { day % 7 >= 5 or december_1 + 24 <= day <= january_1 }

test "the season runs for nine weeks, from a Monday in December to a Sunday in February" {
  expect date(0) == "Nov 23"
  expect weekday(opening_day) == "Mon" and date(opening_day) == "Dec 14"
  expect weekday(closing_day) == "Sun" and date(closing_day) == "Feb 14"
  expect season_days == 63
}

test "a range of dates names its month once, if it can" {
  expect dates(10, 10) == "Dec 3"
  expect dates(10, 14) == "Dec 3-7"
  expect dates(38, 39) == "Dec 31-Jan 1"
}

test "weekends and the holidays are busy" {
  expect not is_busy(opening_day + 4) and is_busy(opening_day + 5) and is_busy(opening_day + 6)
  expect not is_busy(31) and is_busy(32) and date(32) == "Dec 25"
  expect is_busy(january_1) and not is_busy(january_1 + 3)
}
