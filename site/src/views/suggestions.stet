// The items that seem to belong together, each put to the parents as a question.
import icons { Icon }
import ../books
import ../phrases
import ../rules/answers { Answer }
import ../rules/expenses { Item }
import ../rules/matching { Suggestion }
import ./mention { Mention }

pub view Suggestions() {
  if books.suggestions.is_empty() { return }

  <section class="suggestions" aria-label="Items that may belong together" tabindex="-1">
    for suggestion in books.suggestions key (suggestion.item.id, suggestion.other.id) {
      <Question suggestion={suggestion}/>
    }
  </section>
}

view Question(suggestion: Suggestion) {
  (item, other) = (suggestion.item, suggestion.other)

  <article class="suggestion {suggestion.relation.name}">
    <h2>
      match suggestion.relation {
        :same_bill => {
          <Icon name={icons.files}/> "Is this one bill, listed twice?"
        }
        :installment => { <Icon name={icons.layers}/> "Are these parts of one cost?" }
        :refund => {
          <Icon name={icons.corner_up_left}/> "Is the refund for this cost?"
        }
      }
    </h2>
    <Mention item={other}/>
    <Mention item={item}/>
    <div class="answers">
      if suggestion.relation != :same_bill {
        <button class="small" on.click={books.change(ledger => ledger.link(item.id, other.id))}>
          "Yes, link the {suggestion.relation.name}"
        </button>
      } else if item.side == other.side {
        <button class="small" on.click={count_once(other, item)}>"Yes, count it once"</button>
      } else {
        <button class="small" on.click={count_once(other, item)}>
          "Count {phrases.name(other.side)}'s"
        </button>
        <button class="small" on.click={count_once(item, other)}>
          "Count {phrases.name(item.side)}'s"
        </button>
      }
      <button class="small ghost" on.click={turn_down(suggestion)}>
        if suggestion.relation == :same_bill { "Count both" } else { "No" }
      </button>
    </div>
  </article>
}

fn count_once(counted: Item, second: Item) {
  books.change(ledger => ledger.pair(second.id, counted.id))
}

fn turn_down(suggestion: Suggestion) {
  answer: Answer = if suggestion.relation == :same_bill { :two_bills } else { :two_costs }
  books.change(ledger => ledger.answer(answer, suggestion.item.id, suggestion.other.id))
}
