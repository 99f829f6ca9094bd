// What a statement says, in words. It names the parents in alphabetical order, and the first of
// them is on its left, so it's the same whichever of them is on the left of the lists.
import fields
import ./settlement { Standing }
import ./sides { Pair, Side }

// The agreed amount and the open range, with how much is still to be decided.
pub data Summary {
  names: Pair<Text>,
  standing: Standing,
  agreed: Text,
  range: Text,
  open_items: Size,
  unanswered: Size,
  stray_refunds: Size,
}

// One line of the working.
pub data Figure { label: Text, note: Text = "", amount: Text }

// A payment between the parents.
pub data Receipt { key id: Int, sentence: Text, amount: Text }

pub data Gauge { category: Text, side: Side, use: Text, percent: Int }

pub table Part | heading: Str {
  agreed       | "Agreed this quarter"
  open         | "Still to discuss"
  left_out     | "Not counted"
}

// `first` and `second` are the parents' shares.
pub data Line {
  id: Int,
  part: Part,
  title: Text,
  about: Text,
  remarks: Text,
  day: Text,
  parent: Text,
  amount: Text,
  first: Text,
  second: Text,
}

pub Line is fields.Fields

pub data Sheet {
  summary: Summary,
  as_closed: Figure? = none,
  changes: List<Figure> = [],
  steps: List<Figure>,
  total: Figure,
  receipts: List<Receipt>,
  caps: List<Gauge>,
  lines: List<Line>,
}

pub fn Sheet.lines_in(self, part: Part) -> List<Line> { @lines.filter(line => line.part == part) }
