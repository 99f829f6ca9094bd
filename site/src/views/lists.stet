// The two lists, side by side in order of date.
import icons { Icon }
import widgets/toasts
import ../books
import ../phrases
import ../rules/expenses { Kind }
import ../rules/review
import ../rules/sides { Side }
import ./dialogs
import ./item_form
import ./item_row { ItemRow }
import ./suggestions { Suggestions }

pub view Lists() {
  live threads = review.threads(books.entries, books.quarter)

  <div class="stack roomy">
    <EarlierOpenItems/>
    <Suggestions/>
    <section class="lists" aria-label="The two lists">
      <header>
        <ListHead side={:left}/>
        <button
          class="icon swap"
          aria-label="Swap sides"
          data-tip="Swap sides. It never changes who owes what."
          on.click={books.change(ledger => ledger = ledger.swapped())}
        >
          <Icon name={icons.arrow_left_right}/>
        </button>
        <ListHead side={:right}/>
      </header>
      if @threads.is_empty() {
        <p class="nothing">
          "Nothing is listed for {books.quarter.label()} yet. Add each parent's costs above, or paste a whole list. Shares, caps and thresholds are under Agreement."
        </p>
      }
      <div tabindex="-1">
        for thread in @threads {
          <ul class="thread">
            for entry in thread.entries key entry.item.id { <ItemRow entry={entry}/> }
          </ul>
        }
      </div>
      <AgreeTheRest/>
    </section>
  </div>
}

view ListHead(side: Side) {
  live items = books.current.items().filter(item => {
    item.side == side and item.quarter() == books.quarter and item.is_live()
  })

  fn total(kind: Kind) -> Int {
    @items.filter(item => item.kind == kind).sum(item => item.amount)
  }

  <div class="list-head {side.name} {phrases.color(side)}">
    <hgroup>
      <h2>"{phrases.name(side)}'s list"</h2>
      <p>
        <span class="amount">{phrases.money(total(:payment))}</span>" paid"
        if total(:refund) > 0 {
          ", "<span class="amount">{phrases.money(total(:refund))}</span>" refunded"
        }
      </p>
    </hgroup>
    <div class="row">
      <button
        class="ghost"
        aria-label="Paste {phrases.name(side)}'s list"
        on.click={dialogs.open(:paste(side))}
      >
        <Icon name={icons.clipboard_paste}/>"Paste"
      </button>
      <button
        aria-label="Add to {phrases.name(side)}'s list"
        on.click={dialogs.open(:item(item_form.blank_draft(side)))}
      >
        <Icon name={icons.plus}/>"Add"
      </button>
    </div>
  </div>
}

view EarlierOpenItems() {
  earlier = books.open_entries.filter(entry => entry.item.quarter() < books.quarter)
  oldest = earlier.first() else return

  <p class="notice">
    "The open range includes {earlier.size.with_noun("item", "items")} from before this quarter."
    <button class="small" on.click={books.show(oldest.item.quarter())}>
      "Go to {oldest.item.quarter().label()}"
    </button>
  </p>
}

view AgreeTheRest() {
  live plain = review.plain_items(books.entries, books.quarter)

  fn agree() {
    ids = copy @plain
    books.change(ledger => ledger.agree_unreviewed(ids))
    toasts.show("Agreed {ids.size.with_noun("item", "items")}.")
  }

  if not @plain.is_empty() {
    <footer>
      <button on.click={agree()}>
        <Icon name={icons.check_check}/>
        "Agree {@plain.size.with_noun("unflagged item", "unflagged items")}"
      </button>
      <small class="muted">"Anything that's flagged or questioned stays open."</small>
    </footer>
  }
}
