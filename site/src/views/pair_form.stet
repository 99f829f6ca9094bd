// Asks which other item is the same bill as this one, and which of the two counts.
import ../books
import ../rules/expenses { Item }
import ../rules/matching
import ./dialogs { FormDialog }
import ./mention { Mention }

data Pairing { second: Item, counted: Item }

pub view PairForm(item: Item) {
  var picked: Item? = none
  var counted_id: Int? = none

  live offered = matching.pairing_candidates(books.current, item)

  // The pick lapses if another tab changes that listing.
  live other = @offered.first_where(it => it == @picked)

  live pairing: Pairing? = match @other {
    some(candidate) if @counted_id == item.id => Pairing { second: candidate, counted: item }
    some(candidate) if @counted_id == candidate.id => Pairing { second: item, counted: candidate }
    else => none
  }

  live problem: Str = if @picked == @other {
    ""
  } else {
    "The listing that was picked has been changed in another tab. Pick again."
  }

  fn pick(candidate: Item) { (@picked, @counted_id) = (candidate, none) }

  fn save() {
    chosen = copy @pairing else return
    books.change(ledger => ledger.pair_by_hand(chosen.second.id, chosen.counted.id))
    dialogs.close()
  }

  <FormDialog title="One bill, listed twice" problem={@problem} on.save={save()}>
    view buttons() {
      <button class="primary" disabled={@pairing is none}>"Count it once"</button>
    }
    <Mention item={item}/>
    <fieldset>
      <legend>"Which is its other listing?"</legend>
      <div class="offered">
        for candidate in @offered {
          <Choice
            group="other"
            item={candidate}
            is_chosen={@other?.id == candidate.id}
            on.choose={pick(candidate)}
          />
        }
      </div>
    </fieldset>
    if @other is some(candidate) {
      <fieldset class="counting">
        <legend>"Which of the two counts?"</legend>
        for listing in [item, candidate] {
          <Choice
            group="counted"
            item={listing}
            is_chosen={@counted_id == listing.id}
            on.choose={@counted_id = listing.id}
          />
        }
      </fieldset>
    }
    <p class="outcome" role="status">
      if @pairing is some(chosen) { {outcome(chosen)} }
    </p>
  </FormDialog>
}

view Choice(group: HtmlName, item: Item, is_chosen: Bool, on.choose) {
  <label class="choice">
    <input type="radio" name={group} checked={is_chosen} on.change={on.choose()}/>
    <Mention item={item}/>
  </label>
}

// What becomes of the counted listing. It's read from a trial, so it's just what saving does.
fn outcome(pairing: Pairing) -> Text {
  var trial = copy books.current
  counted = pairing.counted
  trial.pair_by_hand(pairing.second.id, counted.id)
  fate = match (counted.mark, trial.item(counted.id)?.mark else return "") {
    (:agreed, :agreed) => "stays agreed"
    (_, :agreed) => "will be agreed, since the other listing was agreed for the same amount"
    (:agreed, _) => "will have to be agreed again, since the pair puts it under other terms"
    (:questioned, _) => "stays questioned, and out of the agreed amount"
    else => "stays unreviewed, and out of the agreed amount"
  }

  "“{counted.title}” {fate}."
}
