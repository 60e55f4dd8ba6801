fn verdict(a: Str, b: Str, tolerance_days: Size = 0) -> Verdict {
  (first, second) =
    (WrittenDate.read(a) else panic("no date"), WrittenDate.read(b) else panic("no date"))
  compare(first, second, tolerance_days)
}

test "a date is a year, a month or a day, and prints as it was written" {
  text = each("1880", "1880-02", "1880-02-29", "1500", "2999-12-31")
  expect WrittenDate.read(text).map(date => "{date}") == text
}

test "nothing else is a date" {
  expect WrittenDate.read(each("", "80", "1881-02-29", "1880-13", "1499", "3000", "4/3/1880"))
    is none
}

test "a vaguer date differs only if it rules the other out" {
  expect verdict("1880", "1880-12-31") == :same
  expect verdict("1880-02", "1880-02-29") == :same
  expect verdict("1880", "1881-01-01") == :different
  expect verdict("1880-03", "1880-02-29") == :different
}

test "the adviser's tolerance excuses that many days, and no more" {
  expect verdict("1880-03-04", "1880-03-05") == :different
  expect verdict("1880-03-04", "1880-03-07", 3) == :excused
  expect verdict("1880-03-08", "1880-03-04", 3) == :different
}

test "a few days' tolerance doesn't excuse another year" {
  expect verdict("1930", "1931", 3) == :different
  expect verdict("1930", "1931-01-01", 3) == :different
  expect verdict("1930", "1931", 730) == :excused
}

type Year = Int where 1500 <= it <= 2999
type Month = Int where 1 <= it <= 12

fn days_of(text: Str) -> (Int, Int) {
  date = WrittenDate.read(text) else panic("no date")
  (date.first, date.last)
}

test "a year or a month stands for each of its days, and no other" (year: Year, month: Month) {
  is_leap = year % 4 == 0 and (year % 100 != 0 or year % 400 == 0)
  lengths = [31, if is_leap { 29 } else { 28 }, 31, 30, 31, 30, 31, 31, 30, 31, 30, 31]
  (new_year, same_day) = days_of("{year}-01-01")
  expect new_year == same_day
  expect days_of("{year}") == (new_year, new_year + lengths.sum() - 1)

  first = new_year + lengths[..month - 1].sum()
  expect days_of("{year}-{month.zero_pad(2)}") == (first, first + lengths[month - 1] - 1)
  expect days_of("{year}-{month.zero_pad(2)}-28") == (first + 27, first + 27)
}
