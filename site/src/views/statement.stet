// The statement that both parents can keep.
import icons { Icon }
import extra/data_table { Query, column }
import widgets/toasts
import ../books
import ../phrases
import ../report { Part }
import ./balance { Balance }
import ./transfers { Transfers }

action copy_statement() {
  skip if running

  if await Clipboard.write(report.as_text()) {
    toasts.show("Copied, and ready to paste into a message.")
  } else {
    toasts.show("This browser wouldn't copy it. You could print it instead.", kind: :error)
  }
}

pub view Statement() {
  <article class="statement">
    <header>
      <hgroup><h2>{report.title()}</h2><p>{report.parties()}</p></hgroup>
      <div class="row screen-only">
        <button on.click={copy_statement()}><Icon name={icons.clipboard}/>"Copy as text"</button>
        <button class="primary" on.click={Window.print()}>
          <Icon name={icons.printer}/>"Print"
        </button>
      </div>
    </header>
    <Balance first={report.sides[0]}/>
    <div class="columns"><Working/><Caps/></div>
    for part in Part.all { <Items part={part}/> }
    <small class="muted">
      "Only agreed items are in the agreed amount. The range is the least and the most that it can become as the open items are agreed or withdrawn. Shares are shown before caps."
    </small>
  </article>
}

view Working() {
  <section>
    <h3>"How the agreed amount is reached"</h3>
    <dl class="working">
      for (label, amount) in report.steps key label { <div><dt>{label}</dt><dd>{amount}</dd></div> }
      agreed = books.standing.agreed
      <div class="total">
        <dt>
          if agreed == 0 { "Nothing is owed" } else { {phrases.owes(phrases.debtor(agreed))} }
        </dt>
        <dd>{phrases.money(agreed.abs())}</dd>
      </div>
    </dl>
    <Transfers/>
  </section>
}

view Caps() {
  if report.caps.is_empty() { return }

  <section>
    <h3>"Caps used in {books.quarter.year}"</h3>
    for i, cap in report.caps key i {
      <div class="cap {phrases.color(cap.side)}">
        <span>"{cap.category}, {phrases.name(cap.side)}"</span>
        <span class="muted">{report.describe_cap(cap)}</span>
        <div class="gauge">
          <div style.width="{if cap.limit == 0 { 100 } else { cap.used * 100 / cap.limit }}%"></div>
        </div>
      </div>
    }
  </section>
}

// A statement is a document, so each table has all its rows on one page, in order of date.
view Items(part: Part) {
  live lines = report.lines(part)
  live columns = [
    column("title", "Item", sortable: false, cell_class: "wrap"),
    column("day", "Date", sortable: false, width: 125),
    column("parent", "Listed by", sortable: false, width: 110, cell_class: "wrap"),
    money_column("amount", "Amount"),
    money_column("first", "{phrases.name(report.sides[0])}'s share", hidden: part == :left_out),
    money_column("second", "{phrases.name(report.sides[1])}'s share", hidden: part == :left_out),
  ]
  live table = data_table.table(@lines, line => "{line.id}", @columns, Query {
    page_size: max(1, @lines.size),
  })

  if @lines.is_empty() { return }

  <section class="part-{part.name}">
    <h3>{part.heading}</h3>
    <data_table.Table table={@table} label={part.heading}>
      view cell(line, field) {
        if field == "title" {
          <div class="what">
            <b>{line.title}</b>
            <small class="muted">{line.about}</small>
            if line.remarks != "" { <small class="remarks">{line.remarks}</small> }
          </div>
        } else {
          {@table.cell_text(line, field)}
        }
      }
    </data_table.Table>
  </section>
}

fn money_column(field: Str, label: Str, hidden: Bool = false) -> data_table.Column {
  column(field, label, sortable: false, hidden: hidden, width: 120, numeric: true)
}
