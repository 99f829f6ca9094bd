// The quarters that have been closed, and what's kept of each.
import json { Json }
import ./dates { Day, Quarter }
import ./journal { Difference, Posting }
import ./sheet { Line, Sheet }

// The statement that's kept for the quarter `since`, and for any that follow with the very same
// one, as the empty quarters before the lists begin do. `next_id` tells what was entered later.
//
// A browser has little room, so `postings` and the sheet's lines are only what's new since the
// earlier closings. `line_ids` has all the statement's lines, such as those of items still open.
pub data Closing {
  since: Quarter,
  closed_on: Day,
  next_id: Int,
  sheet: Sheet,
  line_ids: List<Int>,
  postings: List<Posting>,
}

// Every quarter up to `through` is closed.
pub type Closed { pub readonly through: Quarter? = none, pub readonly closings: List<Closing> = [] }
  claim every closing in @closings { @through is some(latest) and closing.since <= latest }

pub Closed is Json

pub fn Closed.new() -> Closed { Closed {} }

pub fn Closed.has(self, quarter: Quarter) -> Bool { @through is some(latest) and quarter <= latest }

pub fn Closed.first_open(self) -> Quarter? {
  latest = @through else return dates.first_quarter
  latest.plus(1)
}

pub fn Closed.can_close(self, quarter: Quarter, today: Day) -> Bool {
  not @has(quarter) and quarter <= Quarter.containing(today)
}

pub fn Closed.closing_of(self, quarter: Quarter) -> read Closing? {
  if not @has(quarter) { return none }
  @closings[try @closings.find_last_where(it => it.since <= quarter)]
}

// A closed quarter's statement, as it was when it was closed.
pub fn Closed.sheet_of(self, quarter: Quarter) -> Sheet? {
  closing = try @closing_of(quarter)
  known = @latest_lines(quarter)
  lines = closing.line_ids.map(id => known.get(id) else panic("a kept line has gone"))
  Sheet { ..closing.sheet, lines }
}

fn Closed.latest_lines(self, through: Quarter) -> Map<Int, Line> {
  Map.of(
    @closings.filter(it => it.since <= through).flat_map(it => it.sheet.lines),
    line => (line.id, line),
  )
}

// The agreed amount that a quarter was closed with.
pub fn Closed.amount(self, quarter: Quarter) -> Int {
  @closings.sum(it => if it.since <= quarter {
    it.postings.sum(posting => posting.amount)
  } else {
    0
  })
}

// How today's postings differ from those at the latest closing.
pub fn Closed.differences(self, now: [Posting]) -> List<Difference> {
  journal.differences(@closings.flat_map(it => it.postings), now)
}

// Closes the first open quarter. `now` is what its agreed amount is made up of.
pub fn Closed.close_next(edit self, sheet: Sheet, now: [Posting], today: Day, next_id: Int) {
  since = @first_open() else return
  postings = @differences(now)
    .filter(it => it.amount != 0 or has_new_details(it, since))
    .map(it => Posting { subject: it.subject, amount: it.amount })
  known = @latest_lines(since)
  closing = Closing {
    since,
    closed_on: today,
    next_id,
    sheet: Sheet { ..sheet, lines: sheet.lines.filter(line => known.get(line.id) != line) },
    line_ids: sheet.lines.map(line => line.id),
    postings,
  }

  is_repeat = postings.is_empty()
    and @closings.last() is some(last)
    and Closing { ..last, since, postings: [] } == closing
  @through = since
  if not is_repeat { @closings.push(closing) }
}

// An item is kept even if it moves no money, so that a later change to it can be named.
fn has_new_details(difference: Difference, through: Quarter) -> Bool {
  :item(item) = difference.subject else return false
  if difference.was is some(was) { was != difference.subject } else { item.quarter() <= through }
}

// Only the latest closed quarter can be reopened.
pub fn Closed.reopen(edit self, quarter: Quarter) {
  if @through != quarter { return }
  @closings.retain(it => it.since < quarter)
  @through = quarter.plus(-1)
}

// A sheet doesn't depend on the parents' sides, but the postings do.
pub fn Closed.swapped(self) -> Closed {
  Closed {
    through: @through,
    closings: @closings.map(it => Closing {
      ..it,
      postings: it.postings.map(posting => posting.swapped()),
    }),
  }
}
