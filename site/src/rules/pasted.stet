// Reads a list that was kept elsewhere, in a spreadsheet or a note. Each line has a date, a title,
// an amount and perhaps a category.
import csv
import text_search
import time
import unicode
import ./dates { Day, Quarter }
import ./expenses { Kind }
import ./money { Cents }

// How the writer puts dates and amounts, and what their categories are called. A date with no year
// is taken to be `near` this quarter, but never after both its end and `today`.
pub data Habits {
  is_month_first: Bool,
  decimal_mark: Text,
  near: Quarter,
  today: Day,
  categories: List<Text> = [],
}

pub data Row { day: Day, title: Text, kind: Kind, amount: Cents, category: Text }

pub table Fault | message: Str {
  no_date       | "It doesn't start with a date and a comma."
  day_range     | "It needs one date, and not a range of days."
  no_title      | "It doesn't say what it was for."
  no_amount     | "It has no amount after what it was for."
  two_amounts   | "It has more than one amount."
}

pub type Reading = read(Row) | unread(Fault)

pub data Line { text: Text, reading: Reading }

// Blank lines are skipped, and so is a first line with no digits, which is a heading.
pub fn read_list(text: Str, habits: Habits) -> List<Line> {
  var lines = List<Line>()
  for i, line in text.trim().lines() {
    is_heading = i == 0 and not has_digit(line)
    if line.is_blank() or is_heading { continue }
    reading = Reading.read(read_line(line, habits)) catch fault { :unread(fault) }
    lines.push(Line { text: line, reading })
  }

  lines
}

fn has_digit(text: Str) -> Bool { text.bytes.any(byte => byte.is_digit()) }

// A semicolon divides the cells only if what's before it is a date. Otherwise it's in the title.
fn read_line(line: Str, habits: Habits) -> Row fails Fault {
  if line.has('\t') { return read_row(cells_of(line, '\t'), habits) }
  if not line.has(';') { return read_row(cells_at_commas(line), habits) }
  read_row(cells_of(line, ';'), habits) catch :no_date { read_row(cells_at_commas(line), habits) }
}

// People who type a list put a space after each comma, but not after one inside an amount. A comma
// in a quoted date says nothing about that.
fn cells_at_commas(written: Str) -> List<Text> {
  var line: Text = written
  if written.trim().strip_prefix("\"")?.cut('"') is some((date, some(rest))) {
    line = date.replace(",", " ") + rest
  }

  if not line.contains(", ") or line.contains(",\"") { return cells_of(line, ',') }
  line.split_text(", ").list().map(cell => unicode.trim(cell).text())
}

fn cells_of(line: Str, separator: csv.Separator) -> List<Text> {
  repaired = csv.repair(line, separator, leniency: csv.Leniency { quotes: :allow_bare })
  rows = csv.rows(repaired, separator) catch _ { return [line] }
  rows.flat_map(row => row.map(cell => unicode.trim(cell).text()))
}

fn read_row(cells: [Text], habits: Habits) -> Row fails Fault {
  // A date such as "Oct 3, 2026" has been cut in two at its comma.
  has_year_cell = cells.size > 3 and cells[1].to_int() is some(dates.first_year..=dates.last_year)
  date_size = min(cells.size, if has_year_cell { 2 } else { 1 })
  date = cells[..date_size].join(" ").lower_ascii()
  if is_range(date, habits) { fail Fault.day_range }
  day = read_day(date, habits) else fail Fault.no_date

  rest = cells[date_size..]
  amounts = rest.filter_map(cell => money.read_signed(cell, habits.decimal_mark))
  if amounts.size > 1 { fail Fault.two_amounts }
  at = rest.find_where(cell => money.read_signed(cell, habits.decimal_mark) is not none)
    else fail Fault.no_amount

  // What follows may be the real amount, in a form that can't be read, such as "CHF 120".
  category: Text = rest.get(at + 1) else ""
  is_category = habits.categories.any(name => text_search.equals_no_case(name, category))
  if has_digit(category) and not is_category { fail Fault.two_amounts }
  if amounts[0] == 0 { fail Fault.no_amount }
  title = rest[..at].filter(cell => cell != "").join(", ")
  if title == "" { fail Fault.no_title }

  kind: Kind = if amounts[0] < 0 { :refund } else { :payment }
  Row { day, title, kind, amount: amounts[0].abs(), category }
}

const months: List<Text> = [
  "january", "february", "march", "april", "may", "june", "july", "august", "september", "october",
  "november", "december",
]

fn read_month_name(word: Str) -> Int? {
  if word.size < 3 { return none }
  try months.find_where(month => month.starts_with(word)) + 1
}

fn date_words(text: Str) -> List<Text> {
  var spaced: Text = text
  for mark in ["/", "-", ".", ","] { spaced = spaced.replace(mark, " ") }
  spaced.words().list().map(word => Text(word))
}

// A bare hyphen is last, since the dates at either end may have their own.
const range_marks: List<Text> = ["–", "—", " to ", " - ", "-"]

// A range is two dates, or two days with a month beside them.
fn is_range(text: Str, habits: Habits) -> Bool {
  mark = range_marks.first_where(it => text.contains(it)) else return false
  (from, some(to)) = text.cut_text(mark) else return false
  if read_day(from, habits) is not none and read_day(to, habits) is not none { return true }

  (before, after) = (date_words(from).reversed(), date_words(to))
  if (before + after).any(it => read_figure(it) is none and read_month_name(it) is none) {
    return false
  }

  first = read_figure(before.first() else "") else return false
  last = read_figure(after.first() else "") else return false

  // A range that runs into the next month ends early in it, so "Oct 28-26" has a year.
  if first > 31 or last > 31 or 20 <= last <= first { return false }
  beside: List<Text> = [before.get(1) else "", after.get(1) else ""]
  if beside.any(word => read_month_name(word) is not none) { return true }

  // "10-5-12" is one date, and so is "5/10-26" where the day comes first.
  if to.contains(mark) { return false }
  if beside[1].to_int() is some(1..=12) { return true }
  beside[0].to_int() is some(1..=12) and (habits.is_month_first or read_day(text, habits) is none)
}

fn read_day(text: Str, habits: Habits) -> Day? {
  var numbers = List<Int>(), named_month: Int? = none, has_ordinal = false
  for word in date_words(text) {
    if word.parse_digits(10) is some(number) {
      numbers.push(number)
    } else if numbers.is_empty() and read_ordinal(word) is some(day) {
      numbers.push(day)
      has_ordinal = true
    } else if named_month is none {
      named_month = try read_month_name(word)
    } else {
      return none
    }
  }

  if named_month is some(month) {
    return if numbers.size > 2 {
      none
    } else {
      day_of(numbers.get(1), month, try numbers.first(), habits)
    }
  }

  if has_ordinal or numbers.size is not 2..=3 { return none }
  if numbers.size == 3 and numbers[0] > 31 {
    return day_of(numbers[0], numbers[1], numbers[2], habits)
  }

  (month, day) = if habits.is_month_first {
    (numbers[0], numbers[1])
  } else {
    (numbers[1], numbers[0])
  }

  day_of(numbers.get(2), month, day, habits)
}

fn read_figure(word: Str) -> Int? { word.parse_digits(10) else read_ordinal(word) }

fn read_ordinal(word: Str) -> Int? {
  suffix = try ["st", "nd", "rd", "th"].first_where(it => word.ends_with(it))
  word[..word.size - suffix.size].parse_digits(10)
}

fn day_of(year: Int?, month: Int, day: Int, habits: Habits) -> Day? {
  if year is some(given) {
    return Day.of(try time.Date.of(if given < 100 { 2000 + given } else { given }, month, day))
  }

  middle = habits.near.first_day().day_number() + 45
  nearby = [-1, 0, 1].filter_map(offset => time.Date.of(habits.near.year + offset, month, day))
  due = nearby.filter(date => date <= habits.today or not habits.near.ends_before(date))
  Day.of(try due.min_by(date => (date.day_number() - middle).abs()))
}
