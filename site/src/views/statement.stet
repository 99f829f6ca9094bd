// The statement that both parents can keep.
import icons { Icon }
import extra/data_table { Query, column }
import widgets/toasts
import ../books
import ../phrases
import ../report
import ../rules/sheet { Figure, Gauge, Line, Part, Sheet }
import ../rules/sides { Pair }
import ./balance { Balance }
import ./closing { ClosingButton }
import ./transfers { Transfers }

action copy_statement(text: Text) {
  skip if running

  if await Clipboard.write(text) {
    toasts.show("Copied, and ready to paste into a message.")
  } else {
    toasts.show("This browser wouldn't copy it. You could print it instead.", kind: :error)
  }
}

pub view Statement() {
  live shown = books.current.closed.sheet_of(books.quarter) else report.sheet_of(books.outlook)
  live names = @shown.summary.names

  <article class="statement">
    <header>
      <hgroup>
        <h2>{report.title()}</h2>
        <p>{report.parties(@names)}</p>
        if report.closed_on() is some(closed) {
          <p class="closed-on"><Icon name={icons.lock}/>{closed}</p>
        }
      </hgroup>
      <div class="row screen-only">
        <ClosingButton key={books.quarter}/>
        <button on.click={copy_statement(report.as_text(@shown))}>
          <Icon name={icons.clipboard}/>"Copy as text"
        </button>
        <button class="primary" on.click={Window.print()}>
          <Icon name={icons.printer}/>"Print"
        </button>
      </div>
    </header>
    <Balance summary={@shown.summary}/>
    <div class="columns"><Working shown={@shown}/><Caps caps={@shown.caps} names={@names}/></div>
    for part in Part.all {
      <Items part={part} lines={@shown.lines_in(part)} names={@names}/>
    }
    <small class="muted">
      "Only agreed items are in the agreed amount. The range is the least and the most that it can become as the open items are agreed or withdrawn. Shares are shown before caps."
    </small>
  </article>
}

view Working(shown: Sheet) {
  <section>
    <h3>"How the agreed amount is reached"</h3>
    <div class="working">
      if shown.as_closed is some(start) { <dl><Step figure={start}/></dl> }
      if not shown.changes.is_empty() {
        <section class="changes">
          <h4>{report.changes_heading}</h4>
          <dl>
            for i, change in shown.changes key i { <Step class="change" figure={change}/> }
          </dl>
        </section>
      }
      <dl>
        for i, step in shown.steps key i { <Step figure={step}/> }
        <Step class="total" figure={shown.total}/>
      </dl>
    </div>
    <Transfers receipts={shown.receipts}/>
  </section>
}

view Step(figure: Figure, ...div) {
  <div ...>
    <dt>
      {figure.label}
      if figure.note != "" { <small class="muted">{figure.note}</small> }
    </dt>
    <dd>{figure.amount}</dd>
  </div>
}

view Caps(caps: List<Gauge>, names: Pair<Text>) {
  if caps.is_empty() { return }

  <section>
    <h3>"Caps used in {books.quarter.year}"</h3>
    for i, cap in caps key i {
      <div class="cap {phrases.color_on_sheet(cap.side)}">
        <span>"{cap.category}, {names.on(cap.side)}"</span>
        <span class="muted">{cap.use}</span>
        <div class="gauge"><div style.width="{cap.percent}%"></div></div>
      </div>
    }
  </section>
}

// A statement is a document, so each table has all its rows on one page, in order of date.
view Items(part: Part, lines: List<Line>, names: Pair<Text>) {
  live columns = [
    column("title", "Item", sortable: false, cell_class: "wrap"),
    column("day", "Date", sortable: false, width: 125, cell_class: "wrap"),
    column("parent", "Listed by", sortable: false, width: 110, cell_class: "wrap"),
    money_column("amount", "Amount"),
    money_column("first", "{names.left}'s share", hidden: part == :left_out),
    money_column("second", "{names.right}'s share", hidden: part == :left_out),
  ]
  live table =
    data_table.table(lines, line => "{line.id}", @columns, Query { page_size: max(1, lines.size) })

  if lines.is_empty() { return }

  <section class="part-{part.name}">
    <h3>{part.heading}</h3>
    <data_table.Table table={@table} label={part.heading}>
      view cell(line, field) {
        if field == "title" {
          <div class="what">
            <b>{line.title}</b>
            <small class="muted">{line.about}</small>
            if line.remarks != "" { <small class="remarks">{line.remarks}</small> }
          </div>
        } else if @table.column_for(field)?.numeric == true {
          <span class="amount">{@table.cell_text(line, field)}</span>
        } else {
          {@table.cell_text(line, field)}
        }
      }
    </data_table.Table>
  </section>
}

fn money_column(field: Str, label: Str, hidden: Bool = false) -> data_table.Column {
  column(field, label, sortable: false, hidden: hidden, width: 120, numeric: true)
}
