// All that has moved the closed quarters' amount since the latest closing, and why.
import ./closings { Closed }
import ./expenses { Item }
import ./journal { Difference, Posting }
import ./sides { Side }
import ./transfers { Transfer }

pub table Cause    | label: Str {
  added            | "added"
  deleted          | "deleted"
  agreed           | "agreed"
  no_longer_agreed | "no longer agreed"
  corrected        | "corrected"
  shares_changed   | "shares changed"
}

pub type Event = recorded(Transfer) | removed(Transfer) | item(Item, Cause) | caps(Side)

// `amount` is what it adds to the right parent's debt to the left one.
pub data Change { event: Event, amount: Int }

// `now` is what the closed quarters' amount is made up of today. The caps of `first` come first.
pub fn since(closed: Closed, now: [Posting], first: Side) -> List<Change> {
  claim closed.total() + result.sum(it => it.amount) == journal.total(now)
  claim every change in result { change.amount != 0 }

  closed.differences(now)
    .filter(it => it.amount != 0)
    .map(it => Change { event: event_for(it, closed), amount: it.amount })
    .sorted_by(change => place(change.event, first))
}

fn event_for(difference: Difference, closed: Closed) -> Event {
  match difference.subject {
    :transfer(transfer) if difference.is_gone => :removed(transfer)
    :transfer(transfer) => :recorded(transfer)
    :item(item) => :item(item, cause_of(item, difference, closed))
    :caps(side) => :caps(side)
  }
}

fn cause_of(item: Item, difference: Difference, closed: Closed) -> Cause {
  if difference.is_gone { return :deleted }
  if item.mark != :agreed { return :no_longer_agreed }
  if closed.closings.all(closing => item.id >= closing.next_id) { return :added }

  // One that was on the lists at closing, but wasn't kept, had a date in a later quarter.
  some(:item(was)) = difference.was else return :corrected
  if was.mark != :agreed and closed.has(was.quarter()) { return :agreed }
  if was.has_figures_of(item) { :shares_changed } else { :corrected }
}

fn place(event: Event, first: Side) -> (Int, (Int, Int, Int)) {
  match event {
    :recorded(transfer) | :removed(transfer) => (0, (transfer.day.day_number(), 0, transfer.id))
    :item(item, _) => (1, item.sequence())
    :caps(side) => (if side == first { 2 } else { 3 }, (0, 0, 0))
  }
}
