// Dates as they're written on papers, and the days of the applicant's calendar.
import time
import ./names { Verdict }

pub type Day = time.Date where 1500 <= it.year <= 2999, "must be in the years 1500 to 2999"

pub fn add_days(day: Day, days: Int) -> time.Date {
  day.plus_days(days) else panic("a rulebook's periods can't take a Day off the calendar")
}

// Old records often give only a year, or a year and a month. So this stands for each day from
// `first` to `last`.
pub type WrittenDate {
  written: Text,
  pub readonly first: time.DayNumber,
  pub readonly last: time.DayNumber,
} where first <= last

pub WrittenDate is Equal

pub WrittenDate is Shown {
  fn text(self) -> Text { @written }
}

pub WrittenDate is FromText {
  misfit = "must be a date in the years 1500 to 2999, such as 1880, 1880-03 or 1880-03-04"

  fn read(text: Str) -> WrittenDate? {
    (first, last) = try span(text)
    if Day.of(first) is none { return none }
    WrittenDate { written: text, first: first.day_number(), last: last.day_number() }
  }
}

fn span(text: Str) -> (time.Date, time.Date)? {
  if time.Date.parse(text) is some(day) { return (day, day) }
  if time.YearMonth.parse(text) is some(month) { return (month.first_day(), month.last_day()) }
  (try time.Date.parse("{text}-01-01"), try time.Date.parse("{text}-12-31"))
}

// The fewest days that can lie between the two.
pub fn days_apart(a: WrittenDate, b: WrittenDate) -> Int {
  max(max(a.first - b.last, b.first - a.last), 0)
}

// 1880 and 1880-03-04 are the same, since both may be true. The tolerance has to cover the most
// that two dates can differ by, or one day of it would excuse 1880 for 1881.
pub fn compare(a: WrittenDate, b: WrittenDate, tolerance_days: Size) -> Verdict {
  claim (result is :same) == (a.first <= b.last and b.first <= a.last)
  claim if result is not :same {
    (result is :excused)
      == (a.last <= b.first + tolerance_days and b.last <= a.first + tolerance_days)
  }

  // Whichever days two excused dates stand for, they're within the tolerance.
  claim if result is :excused {
    every x in a.first..=a.last {
      every y in b.first..=b.last { (x - y).abs() <= tolerance_days }
    }
  }

  if days_apart(a, b) == 0 { return :same }
  if max(a.last - b.first, b.last - a.first) <= tolerance_days { :excused } else { :different }
}
