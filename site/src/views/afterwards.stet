// What the page says beside a closed quarter's statement and lists.
import icons { Icon }
import ../books
import ../report
import ./transfers { Receipts, RecordButton }

// It goes beneath a closed statement, and is no part of it.
pub view Afterwards() {
  since = report.since_closing() else return

  <section class="afterwards" class.screen-only={since.sentences().is_empty()}>
    <h3>{report.afterwards_heading}</h3>
    <Receipts receipts={since.recorded}/>
    for i, sentence in since.removed key i { <p class="muted">{sentence}</p> }
    if since.today is some(figure) {
      <p class="today">{figure}</p>
    } else {
      <p class="muted screen-only">"Today's figure is the same."</p>
    }
    <RecordButton/>
  </section>
}

pub view ClosedNotice() {
  if books.closing is none { return }

  next = books.current.closed.first_open() else return

  <p class="notice closed-notice">
    <span>
      <Icon name={icons.lock}/>
      " {books.quarter.label()} is closed. These are today's figures, and any changes will show on the statement for {next.label()}."
    </span>
    <button class="small" on.click={books.show(next)}>"Go to {next.label()}"</button>
  </p>
}
