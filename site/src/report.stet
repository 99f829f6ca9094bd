// What the statement says, for the screen, for paper and as plain text. It names the parents in
// alphabetical order, so it reads the same whichever of them is on the left.
import fields
import locale
import ./books
import ./phrases { money, name }
import ./rules/review { Entry }
import ./rules/working { CapUse, Source }

pub table Part | heading: Str {
  agreed       | "Agreed this quarter"
  open         | "Still to discuss"
  left_out     | "Not counted"
}

// `first` and `second` are the parents' shares.
pub data Line {
  id: Int,
  title: Text,
  about: Text,
  remarks: Text,
  day: Text,
  parent: Text,
  amount: Text,
  first: Text,
  second: Text,
}

pub Line is fields.Fields

pub live sides = books.current.sides_by_name()

// The working is told as the debt of whoever ends up owing, so it never ends below zero.
pub live steps = working.steps(books.current, books.entries, books.quarter).map(step => {
  is_right = phrases.debtor(books.standing.agreed) == :right
  (describe(step.source), money(if is_right { step.amount } else { -step.amount }))
})

pub live caps = working.cap_uses(books.current, books.quarter)

fn describe(source: Source) -> Text {
  match source {
    :brought_forward => "Brought forward from earlier quarters"
    :costs(side) => "{name(side.other())}'s share of what {name(side)} paid"
    :refunds(side) => "{name(side.other())}'s share of refunds to {name(side)}"
    :over_cap(side) => "Adjustment for {name(side)}'s yearly caps"
    :transfers(side) => "Paid by {name(side)} to {name(side.other())}"
  }
}

pub fn describe_cap(cap: CapUse) -> Text {
  used = "{money(cap.used)} of {money(cap.limit)}"
  if cap.over == 0 { used } else { "{used}, and {money(cap.over)} over" }
}

pub fn lines(part: Part) -> List<Line> {
  books.entries.filter(entry => part_for(entry) == part).map(entry => line_for(entry))
}

// An item stays on each later statement for as long as it's open.
fn part_for(entry: Entry) -> Part? {
  item = entry.item
  if item.quarter() > books.quarter { return none }
  if entry.is_stray_refund() { return :left_out }
  if item.is_open() { return :open }
  if item.quarter() < books.quarter { return none }
  if item.mark == :agreed { :agreed } else { :left_out }
}

fn line_for(entry: Entry) -> Line {
  item = entry.item
  var remarks = List<Text>()
  if item.mark != :agreed { remarks.push(phrases.mark(entry)) }
  if item.question != "" { remarks.push("“{item.question}”") }
  for concern in entry.concerns { remarks.push(concern.label) }
  if phrases.terms_remark(entry) is some(remark) { remarks.push(remark) }

  Line {
    id: item.id,
    title: item.title,
    about: if item.is_copy() { entry.category } else { phrases.role(entry) },
    remarks: remarks.join(" · "),
    day: locale.date(item.day),
    parent: name(item.side),
    amount: money(item.signed_amount()),
    first: money(entry.shares.on(@sides[0])),
    second: money(entry.shares.on(@sides[1])),
  }
}

pub fn title() -> Text { "Children's costs, {books.quarter.label()}" }

pub fn parties() -> Text { "Between {name(@sides[0])} and {name(@sides[1])}" }

pub fn as_text() -> Text {
  var text = "{title()}\n{parties()}\n\nAgreed: {phrases.debt(books.standing.agreed)}\n"
  for (label, amount) in @steps { text.add("- {label}: {amount}\n") }
  if not books.open_entries.is_empty() {
    text.add("\nOnce the open items are decided: {phrases.range(books.standing)}\n")
  }

  if phrases.waiting() is some(waiting) { text.add("\n{waiting}.\n") }
  for part in Part.all {
    for i, line in lines(part) {
      if i == 0 { text.add("\n{part.heading}\n") }
      text.add("- {line_as_text(line, part)}\n")
    }
  }

  text
}

fn line_as_text(line: Line, part: Part) -> Text {
  var text = "{line.day}, {line.title}: {line.amount} on {line.parent}'s list"
  if part != :left_out {
    text.add(" ({name(@sides[0])} {line.first}, {name(@sides[1])} {line.second})")
  }

  if line.remarks == "" { text } else { "{text}. {line.remarks}" }
}
