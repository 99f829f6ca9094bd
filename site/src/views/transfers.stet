// What the parents have paid each other toward a quarter's statement.
import icons { Icon }
import locale
import ../books
import ../phrases { name }
import ../report
import ../rules/dates { Day }
import ../rules/ledger
import ../rules/money { Cents }
import ../rules/sheet { Receipt }
import ../rules/transfers { Transfer }
import ./dialogs { FormDialog }

// A closed statement keeps the receipt for a payment that has been removed.
pub view Receipts(receipts: List<Receipt>) {
  for receipt in receipts {
    id = receipt.id
    <p class="receipt row muted">
      {receipt.sentence}
      if books.current.transfers.any(it => it.id == id) {
        <button
          class="small ghost icon screen-only"
          aria-label="Remove the payment of {receipt.amount}"
          on.click={books.change(it => it.transfers.retain(other => other.id != id))}
        >
          <Icon name={icons.trash_2}/>
        </button>
      }
    </p>
  }
}

pub view RecordButton() {
  <button class="screen-only" on.click={dialogs.open(:transfer)}>
    <Icon name={icons.banknote}/>"Record a payment"
  </button>
}

// A closed statement has its button beneath it, where the payment will go.
pub view Transfers(receipts: List<Receipt>) {
  <div class="transfers">
    <Receipts receipts={receipts}/>
    if books.closing is none { <RecordButton/> }
  </div>
}

pub view TransferForm() {
  var payer = phrases.debtor(books.standing.agreed)
  var amount = Cents.of(books.standing.agreed.abs()).map(it => money.plain(it)) else ""
  var day: Day? = books.today()
  var problem = ""

  fn save() {
    cents = money.read_cents(@amount, locale.decimal_mark()) else 0
    if cents > 0 and @day is some(paid_on) {
      transfer = Transfer {
        id: ledger.unsaved,
        payer: @payer,
        amount: cents,
        day: paid_on,
        quarter: books.quarter,
      }

      books.change(it => it.add_transfer(transfer))
      dialogs.close()
    } else {
      @problem = "Give an amount above zero, and the date when it was paid."
    }
  }

  <FormDialog title="A payment between the parents" problem={@problem} on.save={save()}>
    view buttons() { <button class="primary">"Save"</button> }
    <p class="muted">"It counts toward the statement for {books.quarter.label()}."</p>
    <label>
      "Who paid"
      <select value={edit @payer}>
        for side in report.sides {
          <option value={side.name}>"{name(side)} paid {name(side.other())}"</option>
        }
      </select>
    </label>
    <div class="two-up">
      <label>"Amount" <input inputmode="decimal" autocomplete="off" value={edit @amount}/></label>
      <label>"Date" <input type="date" value={edit @day}/></label>
    </div>
  </FormDialog>
}
