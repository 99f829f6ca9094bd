// An item in brief, where the parents are asked about it.
import locale
import ../phrases
import ../rules/expenses { Item }

pub view Mention(item: Item) {
  <span class="mention {phrases.color(item.side)}">
    <span>{item.title}<small>"{phrases.name(item.side)} · {locale.date(item.day)}"</small></span>
    <span class="amount">{phrases.money(item.signed_amount())}</span>
  </span>
}
