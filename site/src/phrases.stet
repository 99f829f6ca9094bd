// How amounts and balances are put in words. Nothing here says "you", or takes a side.
import locale
import ./books
import ./rules/review { Entry }
import ./rules/settlement { Standing }
import ./rules/shares { Share, whole_share }
import ./rules/sheet { Summary }
import ./rules/sides { Side }

type Hundredths = Decimal(2)

pub fn name(side: Side) -> Text { books.current.names.on(side) }

pub fn money(cents: Int) -> Text {
  size = locale.money(Hundredths.units(cents.abs()), books.current.currency, decimals: 2)
  if cents < 0 { "−{size}" } else { size }
}

pub fn percent(left_share: Share, side: Side) -> Text {
  share = if side == :left { left_share } else { whole_share - left_share }
  "{locale.number(Hundredths.units(share))}%"
}

// A balance is what the parent on the right owes the one on the left.
pub fn debtor(balance: Int) -> Side {
  if balance == 0 { return books.current.sides_by_name()[0] }
  if balance > 0 { :right } else { :left }
}

pub fn owes(side: Side) -> Text { "{name(side)} owes {name(side.other())}" }

pub fn debt(balance: Int) -> Text {
  if balance == 0 { "Nothing is owed" } else { "{owes(debtor(balance))} {money(balance.abs())}" }
}

// Whose debt an earlier balance was. It's blank if nothing was owed.
pub fn past_debt(balance: Int) -> Text {
  if balance == 0 {
    ""
  } else {
    "{name(debtor(balance))} owed {name(debtor(balance).other())}"
  }
}

pub fn range(standing: Standing) -> Text {
  (low, high) = (standing.low, standing.high)
  if low == high { return "{debt(low)} either way" }
  if low < 0 and high > 0 {
    ends = books.current.sides_by_name().map(side => {
      "{name(side)} owing {money(if side == :right { high } else { -low })}"
    })

    return "From {ends.join(" to ")}"
  }

  (least, most) = (min(low.abs(), high.abs()), max(low.abs(), high.abs()))
  "{owes(debtor(low + high))} between {money(least)} and {money(most)}"
}

pub fn unanswered(summary: Summary) -> Text? {
  count = summary.unanswered
  if count == 0 {
    none
  } else {
    "{count.with_noun("question is", "questions are")} unanswered"
  }
}

// What could still move the figures, apart from the open items.
pub fn waiting(summary: Summary) -> Text? {
  if summary.stray_refunds == 0 { return unanswered(summary) }
  refunds = "{summary.stray_refunds.with_noun("refund isn't", "refunds aren't")} linked to a cost"
  if unanswered(summary) is some(questions) { "{questions}, and {refunds}" } else { refunds }
}

pub fn mark(entry: Entry) -> Text {
  match entry.item.mark {
    :unreviewed => "Not reviewed yet"
    :agreed => "Agreed"
    :questioned => "Questioned"
    :withdrawn => "Withdrawn"
    :second_listing_of(_) if entry.is_bill_withdrawn =>
      "Listed twice, and the other listing is withdrawn"
    :second_listing_of(_) => "Listed twice, and counted once"
  }
}

// An item's category, and what it belongs to.
pub fn role(entry: Entry) -> Text {
  if entry.item.is_second_listing() { return mark(entry) }
  is_refund = entry.item.kind == :refund
  if entry.is_original() {
    return if is_refund { "{entry.category} · Refund" } else { entry.category }
  }

  "{entry.category} · {if is_refund { "Refund" } else { "Installment" }} of “{entry.original.title}”"
}

// Says where an item's terms come from, if that's a payment that doesn't count.
pub fn terms_remark(entry: Entry) -> Text? {
  if not entry.has_terms_in_doubt() { return none }
  first = entry.original
  is_same_year = first.day.year == entry.item.day.year
  date = if is_same_year { locale.date(first.day, :month_and_day) } else { locale.date(first.day) }
  state = if first.mark == :withdrawn { "withdrawn" } else { "questioned" }
  remark = "Shared as on {date}, the date of a {state} payment"
  if not entry.has_other_cap_year() { return remark }
  "{remark}, and under {if entry.has_cap { "the cap for" } else { "no cap, as in" }} {first.day.year}"
}

// A parent keeps their color when the sides are swapped.
pub fn color(side: Side) -> Literal { color_on_sheet(side_on_sheet(side)) }

pub fn color_on_sheet(side: Side) -> Literal {
  if side == :left { "first-parent" } else { "second-parent" }
}

// Where a statement has the parent who is on this side of the lists.
pub fn side_on_sheet(side: Side) -> Side {
  if side == books.current.sides_by_name()[0] { :left } else { :right }
}
