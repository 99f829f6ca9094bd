const american = Habits {
  is_month_first: true,
  decimal_mark: ".",
  near: Quarter { year: 2027, number: 1 },
  today: dates.day("2027-01-08"),
}

fn summary(text: Str, habits: Habits = american) -> Text {
  summaries = read_list(text, habits).map(line => match line.reading {
    :read(row) => "{row.day}|{row.title}|{row.kind.name} {row.amount}|{row.category}"
    :unread(fault) => fault.name.text()
  })

  summaries.join("\n")
}

test "a row reads the same from a spreadsheet, a CSV file or a note" {
  for line in [
    "Date\tWhat\tAmount\n\n10/3/2026\tBraces, Mia\t$1,200.50\tHealth\r\n",
    "2026-10-03,\"Braces, Mia\",\"1,200.50\",Health",
    "3 October 26;Braces, Mia;1.200,50;Health",
    "Oct 3, 2026, Braces, Mia, 1,200.50, Health",
    "oct. 3, Braces, Mia, 1200.5, Health",
  ] {
    expect summary(line) == "2026-10-03|Braces, Mia|payment 120050|Health"
  }
}

test "a day may come before its month, and a minus sign makes a refund" {
  european = Habits { ..american, is_month_first: false, decimal_mark: "," }
  expect summary("10.3., Boots, -12,50", habits: european) == "2027-03-10|Boots|refund 1250|"
}

test "a line that can't be read for sure says why" {
  expect summary("2/30/2026, Boots, 5\nTotal, 500") == "no_date\nno_date"
  expect summary("Feb 29, Boots, 5") == "no_date"
  expect summary("3rd/10, Boots, 5\nOct 3 4th, Boots, 5") == "no_date\nno_date"
  expect summary("Oct 3; Boots, 5") == "no_amount"
  expect summary("Oct 3, 5") == "no_title"
  expect summary("Oct 3, Boots\nOct 3, Boots, 0") == "no_amount\nno_amount"
  expect summary("Oct 3,Boots,1,200.00") == "two_amounts"
}

test "no text makes it panic" (text: Text, a: u64, b: u64, c: u64) {
  _ = summary("{text}\n{a}/{b}/{c}, {text}, {a}\n{a}/{b};{text}")
}

test "only the first line can be a heading, so no other is dropped unseen" {
  expect summary("Date, What\nOct 3, Boots, 5\nSocks, to follow")
    == "2026-10-03|Boots|payment 500|\nno_date"
}

test "a count isn't taken for the amount when the real one can't be read" {
  expect summary("Oct 3, Lessons, 4, CHF 120") == "two_amounts"
}

type Divider = comma_and_space | comma | semicolon | tab

table divider_text(divider: Divider) -> Str {
  :comma_and_space => ", "
  :comma           => ","
  :semicolon       => ";"
  :tab             => "\t"
}

test "figures just after the amount are never dropped" (divider: Divider, count: u8, figures: u16) {
  (before, after) = (each("", "CHF ", "USD", "x", "~"), each("", " kr", "/h", "€50", ".-"))
  cells: List<Text> = ["Oct 3", "Lessons", "{Int(count) + 1}", "{before}{figures}{after}"]
  expect summary(cells.join(divider_text(divider))) == "two_amounts"
}

test "a date is found if it's quoted or ordinal, or if the title has a semicolon" {
  for (line, expected) in [
    (`"Oct 3, 2026",Dentist,185`, "2026-10-03|Dentist|payment 18500|"),
    ("Oct 28th, Field trip, 22", "2026-10-28|Field trip|payment 2200|"),
    ("Oct 3, Shoes; socks, 30", "2026-10-03|Shoes; socks|payment 3000|"),
    ("Oct 3; Shoes, socks; 30", "2026-10-03|Shoes, socks|payment 3000|"),
  ] {
    expect summary(line) == expected
  }
}

type DayOfMonth = Int where 1 <= it <= 31

table ordinal_suffix(day: DayOfMonth) -> Str {
  1 or 21 or 31 => "st"
  2 or 22       => "nd"
  3 or 23       => "rd"
  else          => "th"
}

test "any way of writing a date goes with any title, and any way of dividing the line" (
  day: DayOfMonth,
  divider: Divider,
  is_date_quoted: Bool,
) {
  nth = "{day}{ordinal_suffix(day)}"
  dates_written: List<Text> = [
    "Oct {day}", "Oct {day}, 2026", "October {nth}", "Oct {nth}, 2026", "{nth} Oct 2026",
    "10/{day}/26", "2026-10-{day.zero_pad(2)}",
  ]

  for date in dates_written {
    for title in [
      "Dentist", "Shoes; socks", "Shoes, socks", "Hat; scarf; gloves", "Bus 4th grade",
    ] {
      cells = [cell(date, divider, is_date_quoted), cell(title, divider), cell("1,200.50", divider)]
      expect summary(cells.join(divider_text(divider)))
        == "2026-10-{day.zero_pad(2)}|{title}|payment 120050|"
    }
  }
}

// A spreadsheet quotes a cell that has its divider in it, and someone who types a note doesn't.
fn cell(text: Str, divider: Divider, is_quoted: Bool = false) -> Text {
  needs_quotes = divider != :comma_and_space and text.contains(divider_text(divider))
  if is_quoted or needs_quotes { "\"{text}\"" } else { text }
}

test "on January 8, July is last year's, but the rest of the quarter on show is this year's" {
  expect summary("Jul 10, a, 1\nMar 20, a, 1\nDec 30, a, 1\nMar 31, a, 1\nApr 1, a, 1")
      .lines()
      .map(line => line.first_bytes(10).text())
    == ["2026-07-10", "2027-03-20", "2026-12-30", "2027-03-31", "2026-04-01"]
  summer = Habits { ..american, near: Quarter { year: 2026, number: 3 } }
  expect summary("Nov 3, a, 1", habits: summer) == "2026-11-03|a|payment 100|"
}

data Date {
  year: Int where 2026 <= it <= 2028,
  month: Int where 1 <= it <= 12,
  day: Int where 1 <= it <= 28,
}

fn Date.in_year(self, year: Int) -> Day {
  dates.day("{year}-{@month.zero_pad(2)}-{@day.zero_pad(2)}")
}

test "a date with no year is as near to the quarter as it can be without lying ahead" (
  written: Date,
  shown: Date,
  now: Date,
) {
  (near, today) = (Quarter.containing(shown.in_year(shown.year)), now.in_year(now.year))
  lines = read_list("{written.month}/{written.day}, a, 1", Habits { ..american, near, today })
  :read(row) = lines[0].reading else panic("it wasn't read")
  middle = near.first_day().day_number() + 45

  expect (row.day.month, row.day.day) == (written.month, written.day)
  expect row.day <= today or Quarter.containing(row.day) <= near
  for year in 2024..=2030 {
    other = written.in_year(year)
    if other <= today or Quarter.containing(other) <= near {
      expect (row.day.day_number() - middle).abs() <= (other.day_number() - middle).abs()
    }
  }
}

const day_first = Habits { ..american, is_month_first: false }

test "any range of days is refused as one, however it's written" (
  one: DayOfMonth,
  other: DayOfMonth,
  divider: Divider,
  is_month_first: Bool,
) {
  (a, b) = (min(one, other), max(one, other))
  if a == b { return }
  (a_th, b_th) = ("{a}{ordinal_suffix(a)}", "{b}{ordinal_suffix(b)}")
  for to in ["-", " - ", " -", "–", " – ", "—", " to "] {
    in_words: List<Text> = [
      "Oct {a}{to}{b}", "Oct. {a}{to}{b}, 2026", "October {a_th}{to}{b_th}", "Oct {a_th}{to}{b}",
      "{a}{to}{b} Oct", "{a}.{to}{b}. Oct 2026", "{a}{to}{b}-Oct", "Oct {b}{to}Nov {min(a, 30)}",
      "{b} Oct{to}{a} Dec", "Oct {b}{to}{min(a, 9)}",
    ]

    in_figures: List<Text> = if is_month_first {
      ["10/{a}{to}{b}", "10/{a}{to}{b}/2026", "10/{b}{to}12/{a}", "2026-10-{a} - 2026-10-{b}"]
    } else {
      ["{a}{to}{b}/10", "{a}.{to}{b}.10.", "{a}{to}{b}.10.2026", "{b}/10{to}{a}/12"]
    }

    for date in in_words + in_figures {
      line = [cell(date, divider), "Camp", "250"].join(divider_text(divider))
      expect summary(line, habits: Habits { ..american, is_month_first }) == "day_range"
    }
  }
}

test "a date with dashes that isn't a range is read" (written: Date) {
  (year, month, day) = (written.year, written.month, written.day)
  (short, name) = (year % 100, months[month - 1].first_bytes(3))
  expected = "{written.in_year(year)}|Camp|payment 25000|"
  for date in [
    "{day}-{name}-{short}", "{name}-{day}-{short}", "{day} {name}-{short}", "{day}-{name} {short}",
    "{name} {day}-{year}", "{year}-{month}-{day}", "{month}-{day}-{short}", "{month}-{day}, {year}",
    "{month} - {day} - {short}", "{month}/{day}-{year}",
  ] {
    expect summary("{date}, Camp, 250") == expected
  }

  for date in ["{day}-{month}-{short}", "{day}/{month}-{short}", "{day}-{month} {year}"] {
    expect summary("{date}, Camp, 250", habits: day_first) == expected
  }
}

test "a year isn't taken for the end of a range that would run backward, nor a title for a range" {
  expect summary("Oct 28-26, Camp, 250") == "2026-10-28|Camp|payment 25000|"
  expect summary("Oct 3, 4-5 pm class; bus, 20") == "2026-10-03|4-5 pm class; bus|payment 2000|"
}
