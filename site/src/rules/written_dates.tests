// Dates are tested in whole pasted lines, since a line's commas and quotes can cut one in two.
import ./pasted { Divider, Habits, american, cell, day_first, divider_text, read_list, summary }

type DayOfMonth = Int where 1 <= it <= 31

table ordinal_suffix(day: DayOfMonth) -> Str {
  1 or 21 or 31 => "st"
  2 or 22       => "nd"
  3 or 23       => "rd"
  else          => "th"
}

data Date {
  year: Int where 2026 <= it <= 2028,
  month: Int where 1 <= it <= 12,
  day: Int where 1 <= it <= 28,
}

fn Date.in_year(self, year: Int) -> Day {
  dates.day("{year}-{@month.zero_pad(2)}-{@day.zero_pad(2)}")
}

fn american_on(near: Quarter, today: Day) -> Habits {
  Habits { ..american, dates: DateHabits { ..american.dates, near, today } }
}

test "any way of writing a date goes with any title, and any way of dividing the line" (
  day: DayOfMonth,
  divider: Divider,
  is_date_quoted: Bool,
) {
  nth = "{day}{ordinal_suffix(day)}"
  dates_written: List<Text> = [
    "Oct {day}", "Oct {day}, 2026", "October {nth}", "Oct {nth}, 2026", "{nth} Oct 2026",
    "10/{day}/26", "2026-10-{day.zero_pad(2)}",
  ]

  for date in dates_written {
    for title in [
      "Dentist", "Shoes; socks", "Shoes, socks", "Hat; scarf; gloves", "Bus 4th grade",
    ] {
      cells = [cell(date, divider, is_date_quoted), cell(title, divider), cell("1,200.50", divider)]
      expect summary(cells.join(divider_text(divider)))
        == "2026-10-{day.zero_pad(2)}|{title}|payment 120050|"
    }
  }
}

test "on January 8, July is last year's, but the rest of the quarter on show is this year's" {
  expect summary("Jul 10, a, 1\nMar 20, a, 1\nDec 30, a, 1\nMar 31, a, 1\nApr 1, a, 1")
      .lines()
      .map(line => line.first_bytes(10).text())
    == ["2026-07-10", "2027-03-20", "2026-12-30", "2027-03-31", "2026-04-01"]
  summer = american_on(Quarter { year: 2026, number: 3 }, american.dates.today)
  expect summary("Nov 3, a, 1", habits: summer) == "2026-11-03|a|payment 100|"
}

test "a date with no year is as near to the quarter as it can be without lying ahead" (
  written: Date,
  shown: Date,
  now: Date,
) {
  (near, today) = (Quarter.containing(shown.in_year(shown.year)), now.in_year(now.year))
  lines = read_list("{written.month}/{written.day}, a, 1", american_on(near, today))
  :read(row) = lines[0].reading else panic("it wasn't read")
  middle = near.first_day().day_number() + 45

  expect (row.day.month, row.day.day) == (written.month, written.day)
  expect row.day <= today or Quarter.containing(row.day) <= near
  for year in 2024..=2030 {
    other = written.in_year(year)
    if other <= today or Quarter.containing(other) <= near {
      expect (row.day.day_number() - middle).abs() <= (other.day_number() - middle).abs()
    }
  }
}

test "figures with a dash are a range or one date by where their month is" {
  for date in ["Oct 26 - Nov 2", "Oct 26-30", "26-30-Oct", "26-30/10", "10/26-30"] {
    for habits in [american, day_first] { expect read(date, habits.dates) == :range }
  }

  expect read("10-5-12", american.dates) == :day(dates.day("2012-10-05"))
  expect read("10-26", american.dates) == :day(dates.day("2026-10-26"))
  expect read("5/10-26", day_first.dates) == :day(dates.day("2026-10-05"))
  expect read("5/10-26", american.dates) == :range
}

test "any range of days is refused as one, however it's written" (
  one: DayOfMonth,
  other: DayOfMonth,
  divider: Divider,
  is_month_first: Bool,
) {
  (a, b) = (min(one, other), max(one, other))
  if a == b { return }
  (a_th, b_th) = ("{a}{ordinal_suffix(a)}", "{b}{ordinal_suffix(b)}")
  for to in ["-", " - ", " -", "–", " – ", "—", " to "] {
    in_words: List<Text> = [
      "Oct {a}{to}{b}", "Oct. {a}{to}{b}, 2026", "October {a_th}{to}{b_th}", "Oct {a_th}{to}{b}",
      "{a}{to}{b} Oct", "{a}.{to}{b}. Oct 2026", "{a}{to}{b}-Oct", "Oct {b}{to}Nov {min(a, 30)}",
      "{b} Oct{to}{a} Dec", "Oct {b}{to}{min(a, 9)}",
    ]

    in_figures: List<Text> = if is_month_first {
      ["10/{a}{to}{b}", "10/{a}{to}{b}/2026", "10/{b}{to}12/{a}", "2026-10-{a} - 2026-10-{b}"]
    } else {
      ["{a}{to}{b}/10", "{a}.{to}{b}.10.", "{a}{to}{b}.10.2026", "{b}/10{to}{a}/12"]
    }

    for date in in_words + in_figures {
      line = [cell(date, divider), "Camp", "250"].join(divider_text(divider))
      expect summary(line, habits: if is_month_first { american } else { day_first }) == "day_range"
    }
  }
}

test "a date with dashes that isn't a range is read" (written: Date) {
  (year, month, day) = (written.year, written.month, written.day)
  (short, name) = (year % 100, months[month - 1].first_bytes(3))
  expected = "{written.in_year(year)}|Camp|payment 25000|"
  for date in [
    "{day}-{name}-{short}", "{name}-{day}-{short}", "{day} {name}-{short}", "{day}-{name} {short}",
    "{name} {day}-{year}", "{year}-{month}-{day}", "{month}-{day}-{short}", "{month}-{day}, {year}",
    "{month} - {day} - {short}", "{month}/{day}-{year}",
  ] {
    expect summary("{date}, Camp, 250") == expected
  }

  for date in ["{day}-{month}-{short}", "{day}/{month}-{short}", "{day}-{month} {year}"] {
    expect summary("{date}, Camp, 250", habits: day_first) == expected
  }
}

test "a year isn't taken for the end of a range that would run backward, nor a title for a range" {
  expect summary("Oct 28-26, Camp, 250") == "2026-10-28|Camp|payment 25000|"
  expect summary("Oct 3, 4-5 pm class; bus, 20") == "2026-10-03|4-5 pm class; bus|payment 2000|"
}
