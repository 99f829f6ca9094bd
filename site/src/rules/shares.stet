// How one expense is divided between the parents. Every amount is in cents.
import ./sides { Pair, Side }

pub const whole_share = 10_000

// A parent's share, in hundredths of a percent.
pub type Share = Int where 0 <= it <= whole_share

// What's repaid on an amount, to the nearest cent. An exact half cent stays with whoever paid,
// since any rule that went by left and right would change when the parents swap sides.
pub fn portion(amount: Int, share: Share) -> Int {
  require amount >= 0
  claim 0 <= result <= amount
  claim -5000 < amount * share - result * 10_000 <= 5000

  (amount * share + 4999) / whole_share
}

// Where an expense stands. `net` is what each parent has paid, less the refunds that they've had.
// It's below zero for one who was sent a refund of the other's payment, as an insurer may do.
pub data Tally { left_share: Share, net: Pair<Int> }

pub fn Tally.share(self, side: Side) -> Share {
  if side == :left { @left_share } else { whole_share - @left_share }
}

// What the expense has cost. A refund counts only as far as there are payments to refund.
pub fn Tally.cost(self) -> Int { max(0, @net.left + @net.right) }

// How much of that cost came out of this parent's pocket.
fn Tally.outlay(self, side: Side) -> Int { min(max(0, @net.on(side)), @cost()) }

// This parent's share of what the other one laid out.
pub fn Tally.charge(self, side: Side) -> Int { portion(@outlay(side.other()), @share(side)) }

// The refunds of the other parent's payments that this one has had, and has to pass on.
pub fn Tally.held(self, side: Side) -> Int { max(0, @net.on(side.other())) - @outlay(side.other()) }

// What the right parent owes the left one on it, before any cap.
pub fn Tally.balance(self) -> Int {
  @charge(:right) + @held(:right) - @charge(:left) - @held(:left)
}

pub fn Tally.plus(self, side: Side, amount: Int) -> Tally {
  var next = copy self
  if side == :left { next.net.left += amount } else { next.net.right += amount }
  next
}

// What each parent bears once they've settled up.
pub fn Tally.split(self) -> Pair<Int> {
  claim result.left + result.right == max(0, @net.left + @net.right)
  claim result.left >= 0 and result.right >= 0

  // Nobody bears more than a cent over their exact share, or less than a cent under it.
  claim -10_000 < result.left * 10_000 - @cost() * @left_share < 10_000

  Pair {
    left: @outlay(:left) - @charge(:right) + @charge(:left),
    right: @outlay(:right) - @charge(:left) + @charge(:right),
  }
}

// Each parent's part of one more payment, or of a refund if `amount` is negative. It's the change
// in the whole expense's split, so odd cents don't pile up over many installments or refunds.
pub fn Tally.split_of_next(self, side: Side, amount: Int) -> Pair<Int> {
  spec total = @net.left + @net.right
  spec is_covered = total >= 0 and total + amount >= 0
  claim if is_covered { result.left + result.right == amount }
  claim if is_covered {
    -20_000 < result.left * 10_000 - amount * @left_share < 20_000
  }

  // A refund never costs either parent anything, and a full one returns just what each bore.
  claim if amount <= 0 { result.left <= 0 and result.right <= 0 }
  claim if total + amount == 0 {
    result.left == -@split().left and result.right == -@split().right
  }

  (before, after) = (@split(), @plus(side, amount).split())
  Pair { left: after.left - before.left, right: after.right - before.right }
}
