// What the statement says, for the screen, for paper and as plain text. It names the parents in
// alphabetical order, so it reads the same whichever of them is on the left.
import locale
import ./books { Outlook }
import ./phrases { money, name }
import ./rules/changes { Change }
import ./rules/dates { Quarter }
import ./rules/review { Entry }
import ./rules/settlement { Standing }
import ./rules/sheet { Figure, Gauge, Line, Part, Receipt, Sheet, Summary }
import ./rules/sides { Pair }
import ./rules/transfers { Transfer }
import ./rules/working { CapUse, Source }

pub const changes_heading = "Changes to closed quarters"
pub const afterwards_heading = "Since this statement was closed"

pub live sides = books.current.sides_by_name()

pub fn summary_of(outlook: Outlook) -> Summary {
  standing = outlook.standing
  mirrored = Standing { agreed: -standing.agreed, low: -standing.high, high: -standing.low }
  Summary {
    names: Pair { left: name(@sides[0]), right: name(@sides[1]) },
    standing: if @sides[0] == :left { standing } else { mirrored },
    agreed: phrases.debt(standing.agreed),
    range: phrases.range(standing),
    open_items: outlook.open_entries.size,
    unanswered: outlook.suggestions.size,
    stray_refunds: outlook.stray_refunds.size,
  }
}

// A quarter's statement, as the lists stand today.
pub fn sheet_of(outlook: Outlook) -> Sheet {
  (quarter, agreed) = (outlook.quarter, outlook.standing.agreed)
  worked = working.working_for(books.current, books.entries, quarter)

  // The working is told as the debt of whoever ends up owing, so it never ends below zero. If
  // that's nobody, it's told as that of whoever owed at closing.
  debtor = phrases.debtor(if agreed == 0 { worked.as_closed else 0 } else { agreed })
  sign = if debtor == :right { 1 } else { -1 }
  Sheet {
    summary: summary_of(outlook),
    as_closed: worked.as_closed.map(it => Figure {
      label: "Brought forward, as closed",
      note: phrases.past_debt(it),
      amount: money(sign * it),
    }),
    changes: worked.changes.map(change => {
      (label, note) = describe_change(change)
      Figure { label, note, amount: money(sign * change.amount) }
    }),
    steps: worked.steps.map(it => Figure {
      label: describe(it.source),
      note: if it.source == :brought_forward { phrases.past_debt(it.amount) } else { "" },
      amount: money(sign * it.amount),
    }),
    total: Figure {
      label: if agreed == 0 { "Nothing is owed" } else { phrases.owes(debtor) },
      amount: money(agreed.abs()),
    },
    receipts: receipts_for(quarter),
    caps: working.cap_uses(books.current, quarter).map(cap => gauge_for(cap)),
    lines: books.entries.filter_map(entry => line_for(entry, try part_for(entry, quarter))),
  }
}

fn describe(source: Source) -> Text {
  match source {
    :brought_forward => "Brought forward from earlier quarters"
    :costs(side) => "{name(side.other())}'s share of what {name(side)} paid"
    :refunds(side) => "{name(side.other())}'s share of refunds to {name(side)}"
    :over_cap(side) => "Adjustment for {name(side)}'s yearly caps"
    :transfers(side) => "Paid by {name(side)} to {name(side.other())}"
  }
}

// What changed, and what happened to it.
fn describe_change(change: Change) -> (Text, Text) {
  match change.event {
    :recorded(it) => (describe(:transfers(it.payer)), "{locale.date(it.day)} · payment recorded")
    :removed(it) => (describe(:transfers(it.payer)), "{locale.date(it.day)} · payment removed")
    :item(item, cause) => (item.title, "{locale.date(item.day)} · {cause.label}")
    :caps(side) => {
      is_less = (change.amount > 0) == (side == :right)
      (describe(:over_cap(side)), "They now take off {if is_less { "less" } else { "more" }}")
    }
  }
}

fn receipts_for(quarter: Quarter) -> List<Receipt> {
  books.current.transfers.filter(it => it.quarter == quarter).map(it => receipt_for(it))
}

fn receipt_for(transfer: Transfer) -> Receipt {
  (payer, amount) = (transfer.payer, money(transfer.amount))
  sentence = "{name(payer)} paid {name(payer.other())} {amount} on {locale.date(transfer.day)}."
  Receipt { id: transfer.id, sentence, amount }
}

fn gauge_for(cap: CapUse) -> Gauge {
  used = "{money(cap.used)} of {money(cap.limit)}"
  Gauge {
    category: cap.category,
    side: phrases.side_on_sheet(cap.side),
    use: if cap.over == 0 { used } else { "{used}, and {money(cap.over)} over" },
    percent: if cap.limit == 0 { 100 } else { cap.used * 100 / cap.limit },
  }
}

// An item stays on each later statement for as long as it's open.
fn part_for(entry: Entry, quarter: Quarter) -> Part? {
  item = entry.item
  if item.quarter() > quarter { return none }
  if entry.is_stray_refund() { return :left_out }
  if item.is_open() { return :open }
  if item.quarter() < quarter { return none }
  if item.mark == :agreed { :agreed } else { :left_out }
}

fn line_for(entry: Entry, part: Part) -> Line {
  item = entry.item
  var remarks = List<Text>()
  if item.mark != :agreed { remarks.push(phrases.mark(entry)) }
  if item.question != "" { remarks.push("“{item.question}”") }
  for concern in entry.concerns { remarks.push(concern.label) }
  if phrases.terms_remark(entry) is some(remark) { remarks.push(remark) }

  Line {
    id: item.id,
    part,
    title: item.title,
    about: if item.is_second_listing() { entry.category } else { phrases.role(entry) },
    remarks: remarks.join(" · "),
    day: locale.date(item.day),
    parent: name(item.side),
    amount: money(item.signed_amount()),
    first: money(entry.shares.on(@sides[0])),
    second: money(entry.shares.on(@sides[1])),
  }
}

// What has happened to a closed quarter. It has today's figure only if that differs.
pub data SinceClosing { recorded: List<Receipt>, removed: List<Text>, today: Text? }

pub fn SinceClosing.sentences(self) -> List<Text> {
  @recorded.map(it => it.sentence) + @removed + [@today].filter_map(it => it)
}

pub fn since_closing() -> SinceClosing? {
  kept = try books.closing?.sheet.receipts
  now = receipts_for(books.quarter)
  agreed = books.standing.agreed
  SinceClosing {
    recorded: now.filter(it => not kept.any(other => other.id == it.id)),
    removed: kept
      .filter(it => not now.any(other => other.id == it.id))
      .map(it => "Payment removed: {it.sentence}"),
    today: if agreed == books.current.closed.amount(books.quarter) {
      none
    } else {
      "{phrases.debt(agreed)} today, for this quarter and earlier ones."
    },
  }
}

pub fn title() -> Text { "Children's costs, {books.quarter.label()}" }

pub fn parties(names: Pair<Text>) -> Text { "Between {names.left} and {names.right}" }

pub fn closed_on() -> Text? { "Closed on {locale.date(try books.closing?.closed_on)}" }

pub fn as_text(shown: Sheet) -> Text {
  summary = shown.summary
  var text = "{title()}\n{parties(summary.names)}\n"
  if closed_on() is some(closed) { text.add("{closed}\n") }
  text.add("\nAgreed: {summary.agreed}\n")
  if shown.as_closed is some(start) { text.add("- {figure_as_text(start)}\n") }
  for i, change in shown.changes {
    if i == 0 { text.add("- {changes_heading}\n") }
    text.add("  - {figure_as_text(change)}\n")
  }

  for step in shown.steps { text.add("- {figure_as_text(step)}\n") }
  if summary.open_items > 0 {
    text.add("\nOnce the open items are decided: {summary.range}\n")
  }

  if phrases.waiting(summary) is some(waiting) { text.add("\n{waiting}.\n") }
  for part in Part.all {
    for i, line in shown.lines_in(part) {
      if i == 0 { text.add("\n{part.heading}\n") }
      text.add("- {line_as_text(line, summary.names)}\n")
    }
  }

  for i, sentence in since_closing()?.sentences() else [] {
    if i == 0 { text.add("\n----------\n{afterwards_heading}\n") }
    text.add("- {sentence}\n")
  }

  text
}

fn figure_as_text(figure: Figure) -> Text {
  note = if figure.note == "" { "" } else { " ({figure.note})" }
  "{figure.label}{note}: {figure.amount}"
}

fn line_as_text(line: Line, names: Pair<Text>) -> Text {
  var text = "{line.day}, {line.title}: {line.amount} on {line.parent}'s list"
  if line.part != :left_out {
    text.add(" ({names.left} {line.first}, {names.right} {line.second})")
  }

  if line.remarks == "" { text } else { "{text}. {line.remarks}" }
}
