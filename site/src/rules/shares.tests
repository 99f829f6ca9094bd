fn tally(left_share: Share, left: Int, right: Int) -> Tally {
  Tally { left_share, net: Pair { left, right } }
}

test "a cost is split to the nearest cent" {
  expect tally(6000, 10_001, 0).split() == Pair { left: 6001, right: 4000 }
  expect tally(6000, 10_002, 0).split() == Pair { left: 6001, right: 4001 }
  expect tally(0, 999, 0).split() == Pair { left: 0, right: 999 }
}

test "half a cent stays with whoever paid" {
  expect tally(5000, 101, 0).split() == Pair { left: 51, right: 50 }
  expect tally(5000, 0, 101).split() == Pair { left: 50, right: 51 }
}

test "a second odd installment evens out the first" {
  expect tally(5000, 101, 0).split_of_next(:left, 101) == Pair { left: 50, right: 51 }
}

test "a refund is split as the cost was, whoever is sent it" (side: Side) {
  expect tally(7000, 10_000, 0).split_of_next(side, -3000) == Pair { left: -2100, right: -900 }
}

test "a parent who is sent the other's refund passes it on, and shares what's left" {
  refunded = tally(7000, 10_000, -3000)
  expect (refunded.held(:right), refunded.charge(:right)) == (3000, 2100)
  expect (refunded.held(:left), refunded.charge(:left)) == (0, 0)
}

test "a refund of nothing counts for nothing" {
  alone = tally(7000, 0, -3000)
  expect alone.split() == Pair { left: 0, right: 0 } and alone.held(:right) == 0
}
