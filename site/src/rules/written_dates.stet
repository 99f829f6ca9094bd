// Reads a date as people write it, and tells a range of days from a date that has dashes.
import time
import ./dates { Day, Quarter }

// How the writer puts dates. One with no year is taken to be `near` this quarter, but never after
// both its end and `today`.
pub data DateHabits { is_month_first: Bool, near: Quarter, today: Day }

pub type DateReading = day(Day) | range | unread

const months: List<Text> = [
  "january", "february", "march", "april", "may", "june", "july", "august", "september", "october",
  "november", "december",
]

// A bare hyphen is last, since the dates at either end may have their own.
const range_marks: List<Text> = ["–", "—", " to ", " - ", "-"]

pub fn read(written: Str, habits: DateHabits) -> DateReading {
  text = written.lower_ascii()
  if is_range(text, habits) { return :range }
  :day(read_day(text, habits) else return :unread)
}

// A range is two dates, as in "Oct 26 - Nov 2", or two days with their month, as in "Oct 26-30".
fn is_range(text: Str, habits: DateHabits) -> Bool {
  mark = range_marks.first_where(it => text.contains(it)) else return false
  (from, some(to)) = text.cut_text(mark) else return false
  if read_day(from, habits) is not none and read_day(to, habits) is not none { return true }

  first = read_end(date_words(from).reversed()) else return false
  last = read_end(date_words(to)) else return false
  if not may_be_range(first.day, last.day) { return false }
  is_day_first_date = not habits.is_month_first and read_day(text, habits) is not none
  is_range_of_days(first.beside, last.beside, to.contains(mark), is_day_first_date)
}

// What's written just before the first day of a range, or just after the last.
type Beside = month_name | month_number | no_month

// Which ways of writing two days are ranges. The first row that fits decides.
table is_range_of_days(
  before: Beside,
  after: Beside,
  is_mark_repeated: Bool,
  is_day_first_date: Bool,
) -> Bool {
  :month_name   | _             | _    | _     => true   // Oct 26-30
  _             | :month_name   | _    | _     => true   // 26-30 Oct, 26-30-Oct
  _             | _             | true | _     => false  // 10-5-12 is one date.
  _             | :month_number | _    | _     => true   // 26-30/10
  :month_number | _             | _    | false => true   // 10/26-30
  :month_number | _             | _    | true  => false  // 5/10-26 is Oct 5 if the day comes first.
  :no_month     | :no_month     | _    | _     => false  // 10-26 is one date.
}

// A range that runs into the next month ends early in it, so the 26 of "Oct 28-26" is a year.
fn may_be_range(first_day: Int, last_day: Int) -> Bool {
  first_day <= 31 and last_day <= 31 and (first_day < last_day or last_day < 20)
}

data End { day: Int, beside: Beside }

// Reads one end of a range from the mark outward. It can have only figures and months' names.
fn read_end(words: [Text]) -> End? {
  if words.any(it => read_figure(it) is none and read_month_name(it) is none) { return none }
  next: Str = words.get(1) else ""
  beside: Beside = if read_month_name(next) is not none {
    :month_name
  } else if next.to_int() is some(1..=12) {
    :month_number
  } else {
    :no_month
  }

  End { day: try read_figure(try words.first()), beside }
}

fn read_day(text: Str, habits: DateHabits) -> Day? {
  var numbers = List<Int>(), named_month: Int? = none, has_ordinal = false
  for word in date_words(text) {
    if word.parse_digits(10) is some(number) {
      numbers.push(number)
    } else if numbers.is_empty() and read_ordinal(word) is some(day) {
      numbers.push(day)
      has_ordinal = true
    } else if named_month is none {
      named_month = try read_month_name(word)
    } else {
      return none
    }
  }

  if named_month is some(month) {
    return if numbers.size > 2 {
      none
    } else {
      day_of(numbers.get(1), month, try numbers.first(), habits)
    }
  }

  if has_ordinal or numbers.size is not 2..=3 { return none }
  if numbers.size == 3 and numbers[0] > 31 {
    return day_of(numbers[0], numbers[1], numbers[2], habits)
  }

  (month, day) = if habits.is_month_first {
    (numbers[0], numbers[1])
  } else {
    (numbers[1], numbers[0])
  }

  day_of(numbers.get(2), month, day, habits)
}

fn day_of(year: Int?, month: Int, day: Int, habits: DateHabits) -> Day? {
  if year is some(given) {
    return Day.of(try time.Date.of(if given < 100 { 2000 + given } else { given }, month, day))
  }

  middle = habits.near.first_day().day_number() + 45
  nearby = [-1, 0, 1].filter_map(offset => time.Date.of(habits.near.year + offset, month, day))
  due = nearby.filter(date => date <= habits.today or not habits.near.ends_before(date))
  Day.of(try due.min_by(date => (date.day_number() - middle).abs()))
}

fn date_words(text: Str) -> List<Text> {
  var spaced: Text = text
  for mark in ["/", "-", ".", ","] { spaced = spaced.replace(mark, " ") }
  spaced.words().list().map(word => Text(word))
}

fn read_month_name(word: Str) -> Int? {
  if word.size < 3 { return none }
  try months.find_where(month => month.starts_with(word)) + 1
}

fn read_figure(word: Str) -> Int? { word.parse_digits(10) else read_ordinal(word) }

fn read_ordinal(word: Str) -> Int? {
  suffix = try ["st", "nd", "rd", "th"].first_where(it => word.ends_with(it))
  word[..word.size - suffix.size].parse_digits(10)
}
