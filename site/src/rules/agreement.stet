// The terms that the parents have agreed for each kind of cost.
import json { Json }
import ./dates { Day, Year }
import ./money { Cents }
import ./shares { Share, whole_share }
import ./sides { Pair, Side }

pub data ShareChange { since: Day, left_share: Share }

pub data CapChange { since: Year, limit: Cents? }

// The most that one parent has to repay toward a calendar year's costs. `used` is how much of that
// had gone in the year `used_in`, on costs that aren't on the lists. A `limit` of none is no cap.
pub data Cap {
  limit: Cents?,
  used: Cents = 0,
  used_in: Year = dates.first_year,
  changes: List<CapChange> = [],  // These are in order of year.
}

pub data Category {
  key id: Int,
  name: Text,
  left_share: Share = 5000,
  changes: List<ShareChange> = [],  // These are in order of date.
  caps: Pair<Cap?> = Pair { left: none, right: none },
  consent_over: Cents? = none,
}

pub Category is Json

pub fn Category.left_share_on(self, day: Day) -> Share {
  // A change of shares never reaches back to a cost from before it.
  claim if every change in @changes { day < change.since } { result == @left_share }
  claim every i in 0..@changes.size {
    spec is_latest = every later in i + 1..@changes.size { day < @changes[later].since }
    if @changes[i].since <= day and is_latest { result == @changes[i].left_share }
  }

  at = @changes.find_last_where(change => change.since <= day) else return @left_share
  @changes[at].left_share
}

pub fn Category.has_cap(self) -> Bool { @caps.left is not none or @caps.right is not none }

pub fn Category.has_cap_in(self, year: Int) -> Bool {
  @caps.left?.limit_in(year) is not none or @caps.right?.limit_in(year) is not none
}

pub fn Cap.limit_in(self, year: Int) -> Cents? {
  // A new figure never reaches back to an earlier year.
  claim if every change in @changes { year < change.since } { result == @limit }
  claim every i in 0..@changes.size {
    spec is_latest = every later in i + 1..@changes.size { year < @changes[later].since }
    if @changes[i].since <= year and is_latest { result == @changes[i].limit }
  }

  at = @changes.find_last_where(change => change.since <= year) else return @limit
  @changes[at].limit
}

pub fn Cap.used_before(self, year: Int) -> Cents {
  if year == @used_in { @used } else { 0 }
}

// How much of a year's cap is there for the costs on the lists.
pub fn Cap.room(self, year: Int) -> Cents? { max(0, try @limit_in(year) - @used_before(year)) }

pub fn Category.needs_consent(self, total: Int) -> Bool {
  @consent_over is some(threshold) and total > threshold
}

// The same terms, with the parents on each other's sides.
pub fn Category.swapped(self) -> Category {
  Category {
    ..self,
    left_share: whole_share - @left_share,
    changes: @changes.map(it => ShareChange { ..it, left_share: whole_share - it.left_share }),
    caps: @caps.swapped(),
  }
}
