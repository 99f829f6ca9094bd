// A category's terms as they're typed in its form, and how those are checked.
import text_search
import unicode
import ./agreement { Cap, CapChange, Category, ShareChange }
import ./dates { Day, Year }
import ./money { Cents }
import ./shares { Share }
import ./sides { Pair }

pub data TypedChange { since: Day?, left_share: Text }
pub data TypedCapChange { since: Text, limit: Text }
pub data TypedCap { limit: Text, used: Text, used_in: Year, changes: List<TypedCapChange> = [] }

pub data TypedTerms {
  id: Int,
  name: Text,
  left_share: Text,
  changes: List<TypedChange>,
  caps: Pair<TypedCap>,
  consent_over: Text,
}

pub table Mistake | message: Str {
  no_name         | "Give the category a name."
  name_taken      | "Another category has that name."
  bad_share       | "A share has to be from 0 to 100%."
  bad_date        | "Give each change of shares a date of its own."
  bad_year        | "Give each change of a cap a year from 2000 to 2099."
  year_taken      | "A cap can't have two figures for one year."
  bad_amount      | "Write each amount like 250 or 42.50, or leave it blank."
  no_cap          | "Give the cap too, or clear what's been used of it."
}

// `year` is the one that a cap's earlier use is asked about, unless it already has some.
pub fn TypedTerms.new(category: Category, year: Year) -> TypedTerms {
  TypedTerms {
    id: category.id,
    name: category.name,
    left_share: figure(category.left_share),
    changes: category.changes.map(it => TypedChange {
      since: it.since,
      left_share: figure(it.left_share),
    }),
    caps: Pair {
      left: typed_cap(category.caps.left, year),
      right: typed_cap(category.caps.right, year),
    },
    consent_over: figure_or_blank(category.consent_over),
  }
}

fn typed_cap(saved: Cap?, year: Year) -> TypedCap {
  cap = saved else return TypedCap { limit: "", used: "", used_in: year }
  limit = figure_or_blank(cap.limit)
  changes =
    cap.changes.map(it => TypedCapChange { since: "{it.since}", limit: figure_or_blank(it.limit) })
  if cap.used == 0 { return TypedCap { limit, used: "", used_in: year, changes } }
  TypedCap { limit, used: figure(cap.used), used_in: cap.used_in, changes }
}

fn figure_or_blank(hundredths: Cents?) -> Text { hundredths.map(it => figure(it)) else "" }

fn figure(hundredths: Cents) -> Text { money.plain(hundredths).replace(".00", "") }

pub fn TypedTerms.read(self, categories: [Category], decimal_mark: Str) -> Category fails Mistake {
  name = unicode.trim(@name)
  if name.is_empty() { fail Mistake.no_name }
  if categories.any(it => it.id != @id and text_search.equals_no_case(it.name, name)) {
    fail Mistake.name_taken
  }

  Category {
    id: @id,
    name,
    left_share: read_share(@left_share) else fail Mistake.bad_share,
    changes: read_changes(@changes),
    caps: Pair { left: @caps.left.read(decimal_mark), right: @caps.right.read(decimal_mark) },
    consent_over: read_amount(@consent_over, decimal_mark),
  }
}

// A percentage has two decimals, as an amount does.
pub fn read_share(text: Str) -> Share? {
  Share.of(try money.read_cents(money.without_sign(text, ["%"]), "."))
}

fn read_changes(typed: [TypedChange]) -> List<ShareChange> {
  var changes = List<ShareChange>()
  for change in typed {
    since = change.since else fail Mistake.bad_date
    if changes.any(other => other.since == since) { fail Mistake.bad_date }
    left_share = read_share(change.left_share) else fail Mistake.bad_share
    changes.push(ShareChange { since, left_share })
  }

  changes.sorted_by(change => change.since)
}

fn TypedCap.read(self, decimal_mark: Str) -> Cap? {
  cap = Cap {
    limit: read_amount(@limit, decimal_mark),
    used: read_amount(@used, decimal_mark) else 0,
    used_in: @used_in,
    changes: read_cap_changes(@changes, decimal_mark),
  }

  if cap.limit_in(cap.used_in) is none and cap.used > 0 { fail Mistake.no_cap }
  if cap.limit is none and cap.changes.all(it => it.limit is none) { none } else { cap }
}

fn read_cap_changes(typed: [TypedCapChange], decimal_mark: Str) -> List<CapChange> {
  var changes = List<CapChange>()
  for change in typed {
    number = change.since.trim().parse_digits(10) else fail Mistake.bad_year
    since = Year.of(number) else fail Mistake.bad_year
    if changes.any(other => other.since == since) { fail Mistake.year_taken }
    changes.push(CapChange { since, limit: read_amount(change.limit, decimal_mark) })
  }

  changes.sorted_by(change => change.since)
}

fn read_amount(text: Str, decimal_mark: Str) -> Cents? {
  if text.is_blank() { return none }
  money.read_cents(text, decimal_mark) else fail Mistake.bad_amount
}
