// Closing a quarter, and reopening it.
part of ledger

// Closes a quarter that has begun, and all earlier ones. `sheet_of` gives each one's statement.
pub fn Ledger.close(edit self, through: Quarter, today: Day, sheet_of: fn(Quarter) -> Sheet) {
  claim identical(self, Ledger { ..old self, closed: @closed })
  claim every quarter: Quarter {
    if (old @closed).has(quarter) { stays_closed(old @closed, @closed, quarter) }
  }

  // It's closed at what's owed, so there's no change to account for.
  claim if (old @closed).can_close(through, today) and working.has_distinct_ids(old self) {
    @closed.through == through and @closed.total() == exact.balance(old self, Counting { through })
  }

  if not @closed.can_close(through, today) { return }
  entries = review.entries(self, [])
  var closed = copy @closed
  while closed.first_open() is some(quarter) and quarter <= through {
    invariant not closed.has(through)
      or (closed.through == through
        and if working.has_distinct_ids(self) {
          closed.total() == exact.balance(self, Counting { through })
        })

    closed.close_next(sheet_of(quarter), working.postings(self, entries, quarter), today, @next_id)
  }

  @closed = closed
}

pub fn Ledger.reopen(edit self, quarter: Quarter) {
  claim identical(self, Ledger { ..old self, closed: @closed })
  claim if old @closed.through == quarter {
    not @closed.has(quarter)
  } else {
    identical(self, old self)
  }

  claim every other: Quarter {
    if (old @closed).has(other) and other != quarter { stays_closed(old @closed, @closed, other) }
  }

  @closed.reopen(quarter)
}
