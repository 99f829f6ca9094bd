// The quarters that have been closed, and what's kept of each.
import json { Json }
import ./dates { Day, Quarter }
import ./journal { Difference, Posting }
import ./sheet { Line, Sheet }

// The statement that's kept for the quarter `since`, and for any that follow with the very same
// one, as the empty quarters before the lists begin do. `next_id` tells what was entered later.
//
// A browser has little room, so `postings` and the sheet's lines are only what's new since the
// earlier closings. `line_ids` has all the statement's lines, such as those of items still open.
pub data Closing {
  since: Quarter,
  closed_on: Day,
  next_id: Int,
  sheet: Sheet,
  line_ids: List<Int>,
  postings: List<Posting>,
}

// Every quarter up to `through` is closed.
pub type Closed { pub readonly through: Quarter? = none, pub readonly closings: List<Closing> = [] }
  claim every closing in @closings { @through is some(latest) and closing.since <= latest }

pub Closed is Json

pub fn Closed.new() -> Closed { Closed {} }

pub fn Closed.has(self, quarter: Quarter) -> Bool { @through is some(latest) and quarter <= latest }

pub fn Closed.first_open(self) -> Quarter? {
  latest = @through else return dates.first_quarter
  latest.plus(1)
}

pub fn Closed.can_close(self, quarter: Quarter, today: Day) -> Bool {
  not @has(quarter) and quarter <= Quarter.containing(today)
}

pub fn Closed.closing_of(self, quarter: Quarter) -> read Closing? {
  if not @has(quarter) { return none }
  @closings[try @closings.find_last_where(it => it.since <= quarter)]
}

// A closed quarter's statement, as it was when it was closed.
pub fn Closed.sheet_of(self, quarter: Quarter) -> Sheet? {
  if @has(quarter) { rebuilt(@closings.filter(it => it.since <= quarter)) } else { none }
}

fn rebuilt(closings: [Closing]) -> Sheet? {
  last = try closings.last()
  known = latest_lines(closings)
  Sheet {
    ..last.sheet,
    lines: last.line_ids.map(id => known.get(id) else panic("a kept line has gone")),
  }
}

fn latest_lines(closings: [Closing]) -> Map<Int, Line> {
  Map.of(closings.flat_map(it => it.sheet.lines), line => (line.id, line))
}

// Whether a quarter is still closed, with just the same records behind its statement and its date.
pub spec fn stays_closed(before: Closed, after: Closed, quarter: Quarter) -> Bool {
  after.has(quarter)
    and identical(
      after.closings.filter(it => it.since <= quarter),
      before.closings.filter(it => it.since <= quarter),
    )
}

// Whether the same quarters are closed, on the same dates and in the same words.
pub spec fn have_same_words(a: Closed, b: Closed) -> Bool {
  a.through == b.through and a.closings.size == b.closings.size and every i, was in a.closings {
    spec now = b.closings[i]
    now.since == was.since
      and now.closed_on == was.closed_on
      and now.sheet == was.sheet
      and now.line_ids == was.line_ids
  }
}

// The agreed amount that a quarter was closed with.
pub fn Closed.amount(self, quarter: Quarter) -> Int {
  claim if @through == quarter { result == @total() }

  @closings.sum(it => if it.since <= quarter {
    it.postings.sum(posting => posting.amount)
  } else {
    0
  })
}

// The amount at the latest closing.
pub spec fn Closed.total(self) -> Int { @closings.sum(it => journal.total(it.postings)) }

// How today's postings differ from those at the latest closing.
pub fn Closed.differences(self, now: [Posting]) -> List<Difference> {
  claim result.sum(it => it.amount) == journal.total(now) - @total()

  journal.differences(@closings.flat_map(it => it.postings), now)
}

// Closes the first open quarter. `now` is what its agreed amount is made up of.
pub fn Closed.close_next(edit self, sheet: Sheet, now: [Posting], today: Day, next_id: Int) {
  claim every quarter: Quarter {
    if (old self).has(quarter) { stays_closed(old self, self, quarter) }
  }

  claim if (old self).first_open() is some(next) {
    @through == next and @total() == journal.total(now)
  }

  since = @first_open() else return
  postings = @differences(now)
    .filter(it => it.amount != 0 or has_new_details(it, since))
    .map(it => Posting { subject: it.subject, amount: it.amount })
  known = latest_lines(@closings)
  closing = Closing {
    since,
    closed_on: today,
    next_id,
    sheet: Sheet { ..sheet, lines: sheet.lines.filter(line => known.get(line.id) != line) },
    line_ids: sheet.lines.map(line => line.id),
    postings,
  }

  is_repeat = postings.is_empty()
    and @closings.last() is some(last)
    and Closing { ..last, since, postings: [] } == closing
  @through = since
  if not is_repeat { @closings.push(closing) }
}

// An item is kept even if it moves no money, so that a later change to it can be named.
fn has_new_details(difference: Difference, through: Quarter) -> Bool {
  :item(item) = difference.subject else return false
  if difference.was is some(was) { was != difference.subject } else { item.quarter() <= through }
}

// Only the latest closed quarter can be reopened.
pub fn Closed.reopen(edit self, quarter: Quarter) {
  claim not @has(quarter) or (old @through != quarter and identical(self, old self))
  claim every other: Quarter {
    if (old self).has(other) and other != quarter { stays_closed(old self, self, other) }
  }

  if @through != quarter { return }
  prove every other: Quarter {
    if other < quarter {
      identical(
        @closings.filter(it => it.since < quarter).filter(it => it.since <= other),
        @closings.filter(it => it.since <= other),
      )
    }
  } by {
    dropping_later_keeps_earlier(@closings, quarter, other)
  }

  @closings.retain(it => it.since < quarter)
  @through = quarter.plus(-1)
}

proof fn dropping_later_keeps_earlier(closings: [Closing], dropped: Quarter, kept: Quarter) {
  claim if kept < dropped {
    identical(
      closings.filter(it => it.since < dropped).filter(it => it.since <= kept),
      closings.filter(it => it.since <= kept),
    )
  }

  if closings.size > 0 {
    dropping_later_keeps_earlier(closings[..closings.size - 1], dropped, kept)
  }
}

// A sheet doesn't depend on the parents' sides, but the postings do.
pub fn Closed.swapped(self) -> Closed {
  claim have_same_words(self, result)

  Closed {
    through: @through,
    closings: @closings.map(it => Closing {
      ..it,
      postings: it.postings.map(posting => posting.swapped()),
    }),
  }
}
