import ./dates { Quarter }

pub const american = Habits {
  dates: DateHabits {
    is_month_first: true,
    near: Quarter { year: 2027, number: 1 },
    today: dates.day("2027-01-08"),
  },
  decimal_mark: ".",
}

pub const day_first = Habits {
  ..american,
  dates: DateHabits { ..american.dates, is_month_first: false },
}

pub fn summary(text: Str, habits: Habits = american) -> Text {
  summaries = read_list(text, habits).map(line => match line.reading {
    :read(row) => "{row.day}|{row.title}|{row.kind.name} {row.amount}|{row.category}"
    :unread(fault) => fault.name.text()
  })

  summaries.join("\n")
}

pub type Divider = comma_and_space | comma | semicolon | tab

pub table divider_text(divider: Divider) -> Str {
  :comma_and_space => ", "
  :comma           => ","
  :semicolon       => ";"
  :tab             => "\t"
}

// A spreadsheet quotes a cell that has its divider in it, and someone who types a note doesn't.
pub fn cell(text: Str, divider: Divider, is_quoted: Bool = false) -> Text {
  needs_quotes = divider != :comma_and_space and text.contains(divider_text(divider))
  if is_quoted or needs_quotes { "\"{text}\"" } else { text }
}

test "a row reads the same from a spreadsheet, a CSV file or a note" {
  for line in [
    "Date\tWhat\tAmount\n\n10/3/2026\tBraces, Mia\t$1,200.50\tHealth\r\n",
    "2026-10-03,\"Braces, Mia\",\"1,200.50\",Health",
    "3 October 26;Braces, Mia;1.200,50;Health",
    "Oct 3, 2026, Braces, Mia, 1,200.50, Health",
    "oct. 3, Braces, Mia, 1200.5, Health",
  ] {
    expect summary(line) == "2026-10-03|Braces, Mia|payment 120050|Health"
  }
}

test "a day may come before its month, and a minus sign makes a refund" {
  european = Habits { ..day_first, decimal_mark: "," }
  expect summary("10.3., Boots, -12,50", habits: european) == "2027-03-10|Boots|refund 1250|"
}

test "a line that can't be read for sure says why" {
  expect summary("2/30/2026, Boots, 5\nTotal, 500") == "no_date\nno_date"
  expect summary("Feb 29, Boots, 5") == "no_date"
  expect summary("3rd/10, Boots, 5\nOct 3 4th, Boots, 5") == "no_date\nno_date"
  expect summary("Oct 3; Boots, 5") == "no_amount"
  expect summary("Oct 3, 5") == "no_title"
  expect summary("Oct 3, Boots\nOct 3, Boots, 0") == "no_amount\nno_amount"
  expect summary("Oct 3,Boots,1,200.00") == "two_amounts"
}

test "only the first line can be a heading, so no other is dropped unseen" {
  expect summary("Date, What\nOct 3, Boots, 5\nSocks, to follow")
    == "2026-10-03|Boots|payment 500|\nno_date"
}

test "a count isn't taken for the amount when the real one can't be read" {
  expect summary("Oct 3, Lessons, 4, CHF 120") == "two_amounts"
}

test "figures just after the amount are never dropped" (divider: Divider, count: u8, figures: u16) {
  (before, after) = (each("", "CHF ", "USD", "x", "~"), each("", " kr", "/h", "€50", ".-"))
  cells: List<Text> = ["Oct 3", "Lessons", "{Int(count) + 1}", "{before}{figures}{after}"]
  expect summary(cells.join(divider_text(divider))) == "two_amounts"
}

test "a date is found if it's quoted or ordinal, or if the title has a semicolon" {
  for (line, expected) in [
    (`"Oct 3, 2026",Dentist,185`, "2026-10-03|Dentist|payment 18500|"),
    ("Oct 28th, Field trip, 22", "2026-10-28|Field trip|payment 2200|"),
    ("Oct 3, Shoes; socks, 30", "2026-10-03|Shoes; socks|payment 3000|"),
    ("Oct 3; Shoes, socks; 30", "2026-10-03|Shoes, socks|payment 3000|"),
  ] {
    expect summary(line) == expected
  }
}

test "no text makes it panic" (text: Text, a: u64, b: u64, c: u64) {
  _ = summary("{text}\n{a}/{b}/{c}, {text}, {a}\n{a}/{b};{text}")
}
