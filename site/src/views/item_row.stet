// One item, under the parent who listed it, with its shares across from it.
import icons { Icon }
import locale
import widgets/menus
import widgets/toasts
import ../books
import ../phrases
import ../rules/expenses { Item, Mark }
import ../rules/matching
import ../rules/review { Entry }
import ../rules/sides { Side }
import ./dialogs
import ./share_bar { ShareBar }

pub view ItemRow(entry: Entry) {
  item = entry.item
  is_in_quarter = item.quarter() == books.quarter

  <li class="item-row {item.side.name}" data-title={item.title}>
    <span class="day">
      <span class="whose {phrases.color(item.side)}">"{phrases.name(item.side)} · "</span>
      {locale.date(item.day, :month_and_day)}
    </span>
    <div
      class="slip {phrases.color(item.side)}"
      class.faded={not is_in_quarter or not item.is_live()}
      class.struck={not item.is_live()}
      class.doubted={item.mark == :questioned}
    >
      <p class="headline">
        <span>{item.title}</span>
        <span class="amount">{phrases.money(item.signed_amount())}</span>
      </p>
      if is_in_quarter {
        <Details entry={entry}/>
      } else {
        <p class="about">"Listed in {item.quarter().label()} · {phrases.mark(entry)}"</p>
      }
    </div>
    if is_in_quarter and item.is_live() and not entry.is_stray_refund() {
      <Shares entry={entry}/>
    }
  </li>
}

view Details(entry: Entry) {
  item = entry.item

  if not entry.concerns.is_empty() {
    <p class="flags">
      for concern in entry.concerns { <span class="badge warning">{concern.label}</span> }
    </p>
  }
  if item.question != "" { <p class="question">"“{item.question}”"</p> }
  if phrases.terms_remark(entry) is some(remark) { <p class="terms-remark">{remark}</p> }
  <div class="foot">
    <p class="about">
      {phrases.role(entry)}
      if item.mark == :withdrawn { " · Withdrawn" }
    </p>
    <div class="buttons">
      if item.is_live() { <Marks entry={entry}/> }
      <More entry={entry}/>
    </div>
  </div>
}

view Marks(entry: Entry) {
  item = entry.item
  is_agreed = item.mark == :agreed
  agree = if is_agreed {
    "Agreed"
  } else if entry.concerns.has(:no_consent) {
    "Agree anyway"
  } else {
    "Agree"
  }

  question = if item.mark == :questioned { "Questioned" } else { "Question" }

  <button
    class="small mark agree"
    aria-label="{agree}: {item.title}"
    aria-pressed={is_agreed}
    disabled={entry.is_stray_refund() and not is_agreed}
    on.click={set_mark(item.id, if is_agreed { :unreviewed } else { :agreed })}
  >
    <Icon name={icons.check}/>{agree}
  </button>
  <button
    class="small mark doubt"
    aria-label="{question}: {item.title}"
    aria-pressed={item.mark == :questioned}
    on.click={dialogs.open(:question(books.current.draft_of(item.id) else return))}
  >
    <Icon name={icons.message_circle}/>{question}
  </button>
}

view More(entry: Entry) {
  item = entry.item
  id = item.id

  <menus.Menu class="ghost icon small" aria-label="More: {item.title}">
    view label() { <Icon name={icons.ellipsis}/> }
    <menus.MenuItem on.click={dialogs.open(:item(books.current.draft_of(id) else return))}>
      if entry.is_stray_refund() { "Edit, or link to a cost" } else { "Edit" }
    </menus.MenuItem>
    if entry.concerns.has(:no_consent) {
      <menus.MenuItem on.click={books.change(ledger => ledger.set_consent(id, true))}>
        "Consent was given beforehand"
      </menus.MenuItem>
    }
    if matching.has_pairing_candidate(books.current, item) {
      <menus.MenuItem on.click={dialogs.open(:pair(books.current.draft_of(id) else return))}>
        "It's the same bill as…"
      </menus.MenuItem>
    }
    if not entry.is_original() {
      <menus.MenuItem on.click={books.change(ledger => ledger.unlink(id))}>
        if item.is_second_listing() { "It isn't the same bill" } else { "Unlink from its cost" }
      </menus.MenuItem>
    }
    if item.is_live() {
      <menus.MenuItem on.click={set_mark(id, :withdrawn)}>"Withdraw"</menus.MenuItem>
    } else if item.mark == :withdrawn {
      <menus.MenuItem on.click={set_mark(id, :unreviewed)}>"Put back"</menus.MenuItem>
    }
    <menus.MenuItem class="danger" on.click={delete(item)}>"Delete"</menus.MenuItem>
  </menus.Menu>
}

fn set_mark(id: Int, mark: Mark) { books.change(ledger => ledger.mark(id, mark)) }

fn delete(item: Item) {
  books.change(ledger => ledger.remove(item.id))
  toasts.show("Deleted “{item.title}”. Undo brings it back.")
}

view Shares(entry: Entry) {
  <div class="shares">
    <ShareBar left_share={entry.left_share}/>
    for side in Side.all {
      <p>
        "{phrases.name(side)} {phrases.percent(entry.left_share, side)} "
        <b>{phrases.money(entry.shares.on(side))}</b>
      </p>
    }
    if entry.has_cap { <small>"Before the yearly cap"</small> }
  </div>
}
