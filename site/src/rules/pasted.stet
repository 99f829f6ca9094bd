// Reads a list that was kept elsewhere, in a spreadsheet or a note. Each line has a date, a title,
// an amount and perhaps a category.
import csv
import text_search
import unicode
import ./dates { Day }
import ./expenses { Kind }
import ./money { Cents }
import ./written_dates { DateHabits }

// How the writer puts dates and amounts, and what their categories are called.
pub data Habits { dates: DateHabits, decimal_mark: Text, categories: List<Text> = [] }

pub data Row { day: Day, title: Text, kind: Kind, amount: Cents, category: Text }

pub table Fault | message: Str {
  no_date       | "It doesn't start with a date and a comma."
  day_range     | "It needs one date, and not a range of days."
  no_title      | "It doesn't say what it was for."
  no_amount     | "It has no amount after what it was for."
  two_amounts   | "It has more than one amount."
}

pub type Reading = read(Row) | unread(Fault)

pub data Line { text: Text, reading: Reading }

// Blank lines are skipped, and so is a first line with no digits, which is a heading.
pub fn read_list(text: Str, habits: Habits) -> List<Line> {
  var lines = List<Line>()
  for i, line in text.trim().lines() {
    is_heading = i == 0 and not has_digit(line)
    if line.is_blank() or is_heading { continue }
    reading = Reading.read(read_line(line, habits)) catch fault { :unread(fault) }
    lines.push(Line { text: line, reading })
  }

  lines
}

fn has_digit(text: Str) -> Bool { text.bytes.any(byte => byte.is_digit()) }

// A semicolon divides the cells only if what's before it is a date. Otherwise it's in the title.
fn read_line(line: Str, habits: Habits) -> Row fails Fault {
  if line.has('\t') { return read_row(cells_of(line, '\t'), habits) }
  if not line.has(';') { return read_row(cells_at_commas(line), habits) }
  read_row(cells_of(line, ';'), habits) catch :no_date { read_row(cells_at_commas(line), habits) }
}

// People who type a list put a space after each comma, but not after one inside an amount. A comma
// in a quoted date says nothing about that.
fn cells_at_commas(written: Str) -> List<Text> {
  var line: Text = written
  if written.trim().strip_prefix("\"")?.cut('"') is some((date, some(rest))) {
    line = date.replace(",", " ") + rest
  }

  if not line.contains(", ") or line.contains(",\"") { return cells_of(line, ',') }
  line.split_text(", ").list().map(cell => unicode.trim(cell).text())
}

fn cells_of(line: Str, separator: csv.Separator) -> List<Text> {
  repaired = csv.repair(line, separator, leniency: csv.Leniency { quotes: :allow_bare })
  rows = csv.rows(repaired, separator) catch _ { return [line] }
  rows.flat_map(row => row.map(cell => unicode.trim(cell).text()))
}

fn read_row(cells: [Text], habits: Habits) -> Row fails Fault {
  // A date such as "Oct 3, 2026" has been cut in two at its comma.
  has_year_cell = cells.size > 3 and cells[1].to_int() is some(dates.first_year..=dates.last_year)
  date_size = min(cells.size, if has_year_cell { 2 } else { 1 })
  day = match written_dates.read(cells[..date_size].join(" "), habits.dates) {
    :day(found) => found
    :range => fail Fault.day_range
    :unread => fail Fault.no_date
  }

  rest = cells[date_size..]
  amounts = rest.filter_map(cell => money.read_signed(cell, habits.decimal_mark))
  if amounts.size > 1 { fail Fault.two_amounts }
  at = rest.find_where(cell => money.read_signed(cell, habits.decimal_mark) is not none)
    else fail Fault.no_amount

  // What follows may be the real amount, in a form that can't be read, such as "CHF 120".
  category: Text = rest.get(at + 1) else ""
  is_category = habits.categories.any(name => text_search.equals_no_case(name, category))
  if has_digit(category) and not is_category { fail Fault.two_amounts }
  if amounts[0] == 0 { fail Fault.no_amount }
  title = rest[..at].filter(cell => cell != "").join(", ")
  if title == "" { fail Fault.no_title }

  kind: Kind = if amounts[0] < 0 { :refund } else { :payment }
  Row { day, title, kind, amount: amounts[0].abs(), category }
}
