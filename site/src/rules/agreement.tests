import ./dates { day }

test "new shares apply from their first day" {
  changes: List<ShareChange> = [
    ShareChange { since: day("2026-03-01"), left_share: 6000 },
    ShareChange { since: day("2026-09-01"), left_share: 7000 },
  ]
  school = Category { id: 1, name: "School", changes }
  expect school.left_share_on(day("2026-02-28")) == 5000
  expect school.left_share_on(day("2026-03-01")) == 6000
  expect school.left_share_on(day("2099-12-31")) == 7000
  expect school.swapped().left_share_on(day("2026-08-31")) == 4000
}

test "what was used of a cap counts in its own year alone" {
  cap = Cap { limit: 500, used: 200, used_in: 2026 }
  expect (cap.room(2025), cap.room(2026), cap.room(2027)) == (500, 300, 500)
  expect Cap { ..cap, used: 900 }.room(2026) == 0
}

test "a cost that only reaches the threshold needs no consent" {
  school = Category { id: 1, name: "School", consent_over: 20_000 }
  expect not school.needs_consent(20_000) and school.needs_consent(20_001)
  expect not Category { id: 2, name: "Other" }.needs_consent(9_000_000)
}

test "a cap has each figure from its year until the next, less what was used in that year" {
  changes: List<CapChange> = [
    CapChange { since: 2026, limit: 500 },
    CapChange { since: 2028, limit: none },
    CapChange { since: 2029, limit: 0 },
  ]
  cap = Cap { limit: none, used: 200, used_in: 2027, changes }
  expect [2025, 2026, 2027, 2028, 2029, 2099].map(year => cap.room(year))
    == [none, some(500), some(300), none, some(0), some(0)]
}
