// Adds an item to a list, or corrects one.
import locale
import unicode
import widgets/toasts
import ../books
import ../phrases
import ../rules/dates { Day, Quarter }
import ../rules/expenses { Item, Kind }
import ../rules/ledger { ItemDraft }
import ../rules/money
import ../rules/sides { Side }
import ./dialogs { FormDialog }

// It's dated today, unless another quarter is being shown.
pub fn blank_draft(side: Side) -> ItemDraft {
  today = books.today()
  day = if Quarter.containing(today) == books.quarter { today } else { books.quarter.first_day() }
  item = Item { id: ledger.unsaved, side, day, title: "", amount: 0 }
  ItemDraft { item, category: books.current.categories[0].id }
}

pub view ItemForm(start: ItemDraft) {
  var draft = start
  var amount: Text = if start.item.amount == 0 { "" } else { money.plain(start.item.amount) }
  var day: Day? = start.item.day
  var problem = ""

  live is_new = start.item.id == ledger.unsaved
  live is_refund = @draft.item.kind == :refund

  fn refuse(why: Str) -> Bool {
    @problem = why
    false
  }

  fn save() -> Bool {
    title: Text = unicode.trim(@draft.item.title)
    cents = money.read_cents(@amount, locale.decimal_mark()) else 0
    if title.is_empty() { return refuse("Say what it was for.") }
    if cents == 0 { return refuse("Give an amount above zero, such as 42.50.") }
    paid_on = @day else return refuse("Give its date.")

    saved = ItemDraft { ..@draft, item: Item { ..@draft.item, title, amount: cents, day: paid_on } }
    books.change(it => it.save_item(saved))
    books.show(saved.item.quarter())
    true
  }

  fn save_and_go_on() {
    if not save() { return }
    toasts.show("Added “{@draft.item.title}”.")
    @draft = ItemDraft {
      item: Item { ..@draft.item, title: "", kind: :payment },
      category: @draft.category,
    }

    (@amount, @problem) = ("", "")
    Window.focus("item-title")
  }

  <FormDialog
    title={if @is_new { "Add an item" } else { "Edit an item" }}
    problem={@problem}
    on.save={if save() { dialogs.close() }}
  >
    view buttons() {
      if @is_new {
        <button type="button" on.click={save_and_go_on()}>"Save and add another"</button>
      }
      <button class="primary">"Save"</button>
    }
    <label>
      "What it was for"
      <input
        id="item-title"
        autofocus
        maxlength="120"
        autocomplete="off"
        value={edit @draft.item.title}
      />
    </label>
    <div class="two-up">
      <label>"Amount" <input inputmode="decimal" autocomplete="off" value={edit @amount}/></label>
      <label>"Date" <input type="date" value={edit @day}/></label>
      <label>
        "Kind"
        <select value={edit @draft.item.kind}>
          <option value={Kind.payment.name}>"A payment"</option>
          <option value={Kind.refund.name}>"A refund"</option>
        </select>
      </label>
      <label>
        if @is_refund { "Refunded to" } else { "Paid by" }
        <select value={edit @draft.item.side}>
          for side in Side.all { <option value={side.name}>{phrases.name(side)}</option> }
        </select>
      </label>
    </div>
    <Belonging draft={edit @draft}/>
    if start.item.mark == :agreed {
      <small class="muted">"If its figures change, it will have to be agreed again."</small>
    } else if start.item.is_second_listing() {
      <small class="muted">
        "This is a second listing. If its amount, date, kind or payer changes, it will be taken apart from the other listing, and count by itself again."
      </small>
    }
  </FormDialog>
}

// An item has a category of its own, or else that of the cost that it belongs to.
view Belonging(edit draft: ItemDraft) {
  live costs = books.current.expenses
    .map(expense => expense.original())
    .filter(
      cost => cost.kind == :payment and cost.id != @draft.item.id or cost.id == @draft.belongs_to
    )
    .sorted_by(cost => cost.sequence())
    .reversed()

  // What the item has by itself, which choosing a cost mustn't lose. One that's already linked
  // leaves its cost's consent behind, and a second listing gets its own back.
  var own = books.current.draft_apart(@draft.item.id) else @draft

  fn belong_to(cost: Int?) {
    if @draft.belongs_to is none { @own = @draft }
    expense = books.current.expense_of(cost else ledger.unsaved)
    @draft.belongs_to = cost
    @draft.category = expense?.category else @own.category
    @draft.has_consent = @own.has_consent or (expense?.consent.is_noted else false)
  }

  <div class="two-up">
    <label>
      "Category"
      <select disabled={@draft.belongs_to is not none} value={edit @draft.category}>
        for category in books.current.categories {
          <option value={category.id}>{category.name}</option>
        }
      </select>
    </label>
    <label>
      if @draft.item.kind == :refund { "Refund of" } else { "Installment of" }
      <select value={@draft.belongs_to} on.change={belong_to(value)}>
        <option value="">"No earlier cost"</option>
        for cost in @costs {
          <option value={cost.id}>
            "{cost.title}, {phrases.money(cost.amount)}, {locale.date(cost.day)}"
          </option>
        }
      </select>
    </label>
  </div>

  if @draft.item.kind == :refund and @draft.belongs_to is none {
    <small class="muted">
      "A refund counts once it's linked to its cost. If that was settled before these lists began, add it under its own date, and record the payment on that quarter's statement."
    </small>
  }

  terms = copy books.current.categories.first_where(it => it.id == @draft.category)

  if @draft.item.kind == :payment and terms?.consent_over is some(threshold) {
    <label>
      <input type="checkbox" checked={edit @draft.has_consent}/>
      "Both consented beforehand (needed over {phrases.money(threshold)} in all)"
    </label>
  }
}
