// The agreed amount taken apart by item, payment and cap, so that two versions of it can be
// compared. Every amount is what something adds to the right parent's debt to the left one.
import ./expenses { Item }
import ./sides { Side }
import ./transfers { Transfer }

pub type Subject = item(Item) | transfer(Transfer) | caps(Side)

// A subject may have several postings. Its part is their sum, and the last has its latest details.
pub data Posting { subject: Subject, amount: Int }

pub spec fn total(postings: [Posting]) -> Int { postings.sum(it => it.amount) }

pub fn Posting.swapped(self) -> Posting {
  subject: Subject = match @subject {
    :item(item) => :item(item.swapped())
    :transfer(transfer) => :transfer(transfer.swapped())
    :caps(side) => :caps(side.other())
  }

  Posting { subject, amount: -@amount }
}

type Key = item(Int) | transfer(Int) | caps(Side)

fn Subject.key(self) -> Key {
  match self {
    :item(item) => :item(item.id)
    :transfer(transfer) => :transfer(transfer.id)
    :caps(side) => :caps(side)
  }
}

// How far one subject's part has moved. If it's gone, `subject` is the same as `was`.
pub data Difference { subject: Subject, was: Subject?, is_gone: Bool, amount: Int }

// There's one for each subject in either list, even if it hasn't moved.
pub fn differences(before: [Posting], now: [Posting]) -> List<Difference> {
  claim result.sum(it => it.amount) == total(now) - total(before)

  var found = Map<Key, Difference>()
  for at, posting in before {
    invariant found.values().sum(it => it.amount) == -total(before[..at])

    subject = posting.subject
    amount = (found.get(subject.key())?.amount else 0) - posting.amount
    found[subject.key()] = Difference { subject, was: subject, is_gone: true, amount }
  }

  for at, posting in now {
    invariant found.values().sum(it => it.amount) == total(now[..at]) - total(before)

    subject = posting.subject
    earlier = copy found.get(subject.key())
    amount = (earlier?.amount else 0) + posting.amount
    found[subject.key()] = Difference { subject, was: earlier?.was, is_gone: false, amount }
  }

  found.values()
}
