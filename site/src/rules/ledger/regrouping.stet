// What's done to an expense whenever its items change, before it's stored.
part of ledger

// What decides how an expense's items are shared. One that has only refunds has no cost.
data Basis { category: Int, left_share: Int, cap_year: Int, has_cost: Bool }

// Makes an expense that's about to be stored. An item that it puts under other terms than it has
// now has to be agreed again.
fn Ledger.regrouped(self, changed: Expense) -> Expense {
  claim result.category == changed.category and result.consent.is_noted == changed.consent.is_noted
  claim changed.consent.lenders.size > 0 or result.consent.lenders.size == 0
  claim if any item in result.items { had_consent(item) } {
    any item in changed.items { had_consent(item) }
  }

  claim starts_with_its_cost(result.items)
  claim result.items[0].id == in_order(changed.items)[0].id
  claim result.items[0].kind == in_order(changed.items)[0].kind
  claim has_same_ids(changed.items, result.items)
  claim carries_over(changed.items, result.items)
  claim keeps_the_unagreed(changed.items, result.items)
  claim every item in result.items {
    every former in @expenses {
      if item.mark == :agreed and is_listed_in(former, item.id) {
        are_on_same_terms(@categories, former, result)
      }
    }
  }

  expense = Expense { ..changed, items: in_order(changed.items) }
  basis = @basis_of(expense)
  checked = expense.items.map(item => {
    is_moved = @expenses.any(former => former.has(item.id) and @basis_of(former) != basis)
    if is_moved { item.reopened() } else { item }
  })

  // Consent becomes the cost's own once there's no pair to take apart that would give it back.
  is_lent = expense.consent.lenders.all(id => checked.any(item => item.lenders().has(id)))
  Expense {
    ..expense,
    consent: if is_lent { expense.consent } else { expense.consent.as_own() },
    formers: formers.within(expense.formers, checked),
    items: checked,
  }
}

fn Ledger.basis_of(self, expense: Expense) -> Basis {
  original = expense.original()
  Basis {
    category: expense.category,
    left_share: @terms_of(expense).left_share_on(original.day),
    cap_year: original.day.year,
    has_cost: original.kind == :payment,
  }
}

// Puts the earliest payment first. A second listing counts again if its counted one isn't here.
pub fn in_order(items: [Item]) -> List<Item> {
  claim starts_with_its_cost(result)
  claim has_same_ids(items, result) and carries_over(items, result)
  claim keeps_the_unagreed(items, result)
  claim if any item in result { had_consent(item) } {
    any item in items { had_consent(item) }
  }

  var ordered = items.map(item => {
    is_orphan =
      item.mark is :second_listing_of(counted) and not items.any(other => other.id == counted)
    if is_orphan { item.reinstated() } else { item }
  })

  ordered.sort_by(item => (item.is_second_listing(), Int(item.kind), item.sequence()))
  ordered
}
