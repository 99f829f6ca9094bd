import ./dates { day }
import ./starting

fn camp() -> TypedTerms { TypedTerms(Category { id: 9, name: "Camp" }, 2026) }

// Bo's cap, if its form has these years and figures after the first.
fn cap_with(limit: Str, changes: [(Str, Str)], used: Str = "") -> Cap? {
  var typed = camp()
  typed.caps.right = TypedCap {
    limit,
    used,
    used_in: 2026,
    changes: changes.map(((since, figure)) => TypedCapChange { since, limit: figure }),
  }

  saved = typed.read([], ".")
  expect TypedTerms(saved, 2026).read([], ".") == saved
  saved.caps.right
}

test "a form that's saved untouched in a later year keeps its terms" {
  categories = starting.example().categories
  for category in categories {
    saved = TypedTerms(category, 2027).read(categories, ",")
    expect Category { ..saved, caps: category.caps } == category
    expect saved.caps.left?.room(2026) == category.caps.left?.room(2026)
    expect saved.caps.right == category.caps.right
  }
}

test "changes of shares are put in order, and can't share a date" {
  june = TypedChange { since: day("2026-06-01"), left_share: "33.33%" }
  march = TypedChange { since: day("2026-03-01"), left_share: "100" }
  saved = TypedTerms { ..camp(), changes: [june, march] }.read([], ".")
  expect saved.changes.map(it => it.left_share) == [10_000, 3333]
  expect TypedTerms { ..camp(), changes: [june, june] }.read([], ".") fails Mistake.bad_date
}

test "a mistyped term is refused, and not dropped" {
  expect TypedTerms { ..camp(), name: " " }.read([], ".") fails Mistake.no_name
  expect camp().read([Category { id: 1, name: "CAMP" }], ".") fails Mistake.name_taken
  expect TypedTerms { ..camp(), left_share: "100.01" }.read([], ".") fails Mistake.bad_share
  expect TypedTerms { ..camp(), consent_over: "2oo" }.read([], ".") fails Mistake.bad_amount
  var uncapped = camp()
  uncapped.caps.left.used = "50"
  expect uncapped.read([], ".") fails Mistake.no_cap
}

test "a cap and a threshold are read with the reader's own decimal mark" {
  cap = TypedCap { limit: "2.000", used: "1.000", used_in: 2026 }
  saved = TypedTerms { ..camp(), caps: Pair { left: cap, right: cap }, consent_over: "3.000" }.read(
    [],
    ",",
  )
  expect saved.caps.left == Cap { limit: 200_000, used: 100_000, used_in: 2026 }
  expect saved.caps.right == saved.caps.left and saved.consent_over == 300_000
}

test "a share's figures aren't run together across its percent sign" {
  expect read_share("7%5") is none
  expect read_share("75 %") == 7500 and read_share("%75") == 7500
}

test "a cap's changes are put in order, and each needs a year of its own" {
  expect cap_with("500", [("2029", ""), (" 2027", "800")])?.changes
    == some([CapChange { since: 2027, limit: 80_000 }, CapChange { since: 2029, limit: none }])
  expect cap_with("500", [("2027", "800"), ("2027", "")]) fails Mistake.year_taken
  expect cap_with("500", [("2027", "8oo")]) fails Mistake.bad_amount
  expect cap_with("500", [(each("", "27", "2100"), "800")]) fails Mistake.bad_year
  expect cap_with("", [("2027", "")]) is none
}

test "what's already used needs a cap in its own year" {
  expect cap_with("", [("2026", "800")], used: "50")?.room(2026) == 75_000
  expect cap_with("", [("2027", "800")], used: "50") fails Mistake.no_cap
  expect cap_with("500", [("2026", "")], used: "50") fails Mistake.no_cap
}
