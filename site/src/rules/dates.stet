// The days that costs fall on, and the quarters that they're settled in.
import json { Json }
import time

// A year outside these is a slip of the keyboard, such as 0026 or 20226.
pub const first_year = 2000
pub const last_year = 2099

pub type Year = Int where first_year <= it <= last_year, "Give a year from 2000 to 2099."
pub type Day = time.Date where first_year <= it.year <= last_year, "Give a year from 2000 to 2099."

pub data Quarter { year: Year, number: Int where 1 <= it <= 4 }
pub Quarter is Json
pub Quarter is Ordered

pub const first_quarter = Quarter { year: first_year, number: 1 }

pub fn Quarter.containing(day: Day) -> Quarter {
  Quarter { year: day.year, number: (day.month + 2) / 3 }
}

pub fn Quarter.first_day(self) -> Day { time.Date { year: @year, month: @number * 3 - 2, day: 1 } }

pub fn Quarter.ends_before(self, date: time.Date) -> Bool {
  date.year > @year or (date.year == @year and date.month > @number * 3)
}

// The quarter that's `count` later, or earlier if that's negative.
pub fn Quarter.plus(self, count: Int) -> Quarter? {
  spec place = @year * 4 + @number + count
  claim if result is some(found) {
    found.year * 4 + found.number == place
  } else {
    place <= first_year * 4 or place > last_year * 4 + 4
  }

  Quarter.containing(try Day.of(try @first_day().plus_months(3 * count)))
}

pub fn Quarter.label(self) -> Text { "{months(@number)} {@year}" }

table months(quarter: Int) -> Str {
  1    => "Jan–Mar"
  2    => "Apr–Jun"
  3    => "Jul–Sep"
  else => "Oct–Dec"
}

// For dates that are written in the source.
pub fn day(text: Str) -> Day {
  date = time.Date.parse(text) else panic("that isn't a date")
  Day.of(date) else panic("that year is out of range")
}

expect Quarter.containing(day("2026-09-30")).label() == "Jul–Sep 2026"
expect Quarter.containing(day("2026-10-01")).label() == "Oct–Dec 2026"
expect Quarter { year: 2026, number: 4 }.plus(1) == Quarter { year: 2027, number: 1 }
expect Quarter { year: 2026, number: 4 } < Quarter { year: 2027, number: 1 }
expect Quarter { year: 2000, number: 1 }.plus(-1) is none
