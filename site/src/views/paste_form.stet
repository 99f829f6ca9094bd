// Takes a whole list at once, and shows how each line was read before anything is added.
import locale
import text_search
import widgets/toasts
import ../books
import ../phrases
import ../rules/expenses { Item }
import ../rules/ledger
import ../rules/pasted { Habits, Row }
import ../rules/sides { Side }
import ../rules/written_dates { DateHabits }
import ./dialogs { FormDialog }

pub view PasteForm(side: Side) {
  var text = ""
  var is_month_first = locale.is_month_first()
  var chosen_categories = Map<Text, Int>()
  var problem = ""
  var today = books.today()

  live lines = pasted.read_list(@text, Habits {
    dates: DateHabits { is_month_first: @is_month_first, near: books.quarter, today: @today },
    decimal_mark: locale.decimal_mark(),
    categories: books.current.categories.map(it => it.name),
  })

  live rows = @lines.filter_map(line => if line.reading is :read(row) { some(row) } else { none })

  // It's the one that was chosen for the row's title, or else that the row names, or else "Other".
  fn category_of(row: Row) -> Int {
    @chosen_categories.get(row.title)
      else category_named(row.category)
      else category_named("Other")
      else books.current.categories[0].id
  }

  // A name that the row gives and no category has, for as long as none is chosen in its place.
  fn unknown_category(row: Row) -> Text? {
    is_settled = row.category == "" or @chosen_categories.has(row.title)
    if is_settled or category_named(row.category) is not none { none } else { row.category }
  }

  fn item_of(row: Row) -> Item {
    Item {
      id: ledger.unsaved,
      side,
      kind: row.kind,
      day: row.day,
      title: row.title,
      amount: row.amount,
    }
  }

  // Lines that weren't read stay in the field, to be mended.
  fn add() {
    added = @rows.map(row => (item_of(row), category_of(row)))
    quarters = added.map(((item, _)) => item.quarter())
    unread = @lines.filter(line => line.reading is :unread(_)).map(line => line.text)
    books.change(it => for (item, category) in added { it.add(item, category) })
    books.show(quarters.max() else return)
    spread = if Set.of(quarters).size > 1 { ", in more than one quarter" } else { "" }
    toasts.show("Added {added.size.with_noun("item", "items")}{spread}.")

    @text = unread.join("\n")
    @problem = "These lines weren't added. Mend them, or cancel to leave them out."
    if unread.is_empty() { dialogs.close() }
  }

  <FormDialog title="Paste {phrases.name(side)}'s list" problem={@problem} on.save={add()}>
    view buttons() {
      <button class="primary" disabled={@rows.is_empty()}>
        "Add {@rows.size.with_noun("item", "items")}"
      </button>
    }
    <label>
      "One item to a line"
      <textarea
        aria-label="One item to a line"
        placeholder="Oct 3, Dentist, 185.00, Health\nOct 20, Boots returned, -40"
        value={edit @text}
        on.input={@problem = ""}
      ></textarea>
      <small>
        "Give the date, what it was for, the amount and, if you like, a category. A refund has a minus sign. Rows from a spreadsheet work too."
      </small>
    </label>
    <label><input type="checkbox" checked={edit @is_month_first}/>"Read 10/3 as October 3"</label>
    if not @lines.is_empty() {
      <ul class="list preview">
        for i, line in @lines key i {
          <li>
            match line.reading {
              :unread(fault) => <div>{line.text}<small class="danger">{fault.message}</small></div>
              :read(row) => <Preview
                item={item_of(row)}
                category={category_of(row)}
                unknown_category={unknown_category(row)}
                on.choose={@chosen_categories[row.title] = value}
              />
            }
          </li>
        }
      </ul>
    }
  </FormDialog>
}

fn category_named(name: Str) -> Int? {
  books.current.categories.first_where(it => text_search.equals_no_case(it.name, name))?.id
}

view Preview(item: Item, category: Int, unknown_category: Text?, on.choose: Int) {
  <div>
    {item.title}
    <small>
      <span class="amount">{phrases.money(item.signed_amount())}</span>" on {locale.date(item.day)}"
    </small>
    if unknown_category is some(name) {
      <small class="warning">"There's no category “{name}”."</small>
    }
    if item.kind == :payment and text_search.contains(item.title, "refund") {
      <small class="warning">"If this is a refund, give it a minus sign."</small>
    }
  </div>
  <select aria-label="Category of {item.title}" value={category} on.change={on.choose(value)}>
    for choice in books.current.categories { <option value={choice.id}>{choice.name}</option> }
  </select>
}
