// Dates as the hotel writes them, such as "12 May" or "8 Hijja". A month is only a name, so a chart
// may follow the Hijri calendar, whose months' lengths aren't known in advance.
import unicode
import ./names

const shortest_month = 28

type DayOfMonth = Int where 1 <= it <= 31

pub type Date { pub readonly label: Text, day: DayOfMonth, month_key: Text }

// Reads a day's number and then a month's name, with or without a space between them.
pub fn parse(text: Str) -> Date? {
  key = names.key(text)
  (digits, rest) = unicode.split_prefix_where(key, c => unicode.is_digit(c))
  month = unicode.trim(rest)
  if digits.char_count() > 2 or not unicode.is_letter(try month.char_list().first()) { return none }

  var day = 0
  for digit in digits.chars { day = day * 10 + (try unicode.digit_value(digit)) }
  Date { label: unicode.trim(text), day: try DayOfMonth.of(day), month_key: month }
}

pub fn Date.is_same_day(self, other: Date) -> Bool {
  @day == other.day and @month_key == other.month_key
}

pub fn Date.can_follow(self, previous: Date) -> Bool {
  if @month_key == previous.month_key { return @day == previous.day + 1 }
  @day == 1 and previous.day >= shortest_month
}
