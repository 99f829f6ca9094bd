// The agreed amount and the open range, in words and on a line.
import ../phrases
import ../rules/sheet { Summary }
import ../rules/sides { Side }

// `first` is the summary's side for the parent whose end of the line is on the left.
pub view Balance(summary: Summary, first: Side = :left) {
  open_count = summary.open_items

  <section class="balance" aria-label="Balance">
    <dl>
      <div>
        <dt><span class="key-agreed"></span>"Agreed"</dt>
        <dd id="agreed">{summary.agreed}</dd>
      </div>
      <div>
        <dt>
          <span class="key-open"></span>
          if open_count == 0 {
            "Still open"
          } else {
            "With {open_count.with_noun("item", "items")} still open"
          }
        </dt>
        <dd id="range">
          if open_count == 0 {
            {phrases.waiting(summary) else "Nothing to discuss"}
          } else {
            {summary.range}
          }
        </dd>
      </div>
    </dl>
    <RangeLine summary={summary} first={first}/>
    if open_count > 0 and phrases.unanswered(summary) is some(questions) {
      <p class="waiting">"{questions}, so these figures may change."</p>
    }
    if summary.stray_refunds > 0 {
      <p class="caveat">
        "These figures leave out {summary.stray_refunds.with_noun("refund that isn't", "refunds that aren't")} linked to a cost yet."
      </p>
    }
  </section>
}

// It repeats the words above it, so screen readers skip it.
view RangeLine(summary: Summary, first: Side) {
  // How far along the line a balance is, in percent. The line always takes in zero.
  fn place(balance: Int) -> Int {
    (least, most) = (min(0, summary.standing.low), max(0, summary.standing.high))
    if least == most { return 50 }
    distance = if first == :left { most - balance } else { balance - least }
    20 + distance * 60 / (most - least)
  }

  standing = summary.standing
  (low, high) = (place(standing.low), place(standing.high))

  <div class="range-line" aria-hidden="true">
    <div class="axis"></div>
    if standing.low != standing.high {
      <div class="band" style.left="{min(low, high)}%" style.width="{(high - low).abs()}%"></div>
    }
    <div class="zero" style.left="{place(0)}%"><span>"even"</span></div>
    <div class="marker" style.left="{place(standing.agreed)}%"></div>
    <span class="toward {phrases.color_on_sheet(first)}">
      "← {summary.names.on(first)} is owed"
    </span>
    <span class="toward {phrases.color_on_sheet(first.other())}">
      "{summary.names.on(first.other())} is owed →"
    </span>
  </div>
}
