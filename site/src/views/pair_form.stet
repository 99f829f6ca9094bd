// Asks which other item is the same bill as this one, and which of the two counts.
import ../books
import ../rules/expenses { Item }
import ../rules/matching
import ./dialogs { FormDialog }
import ./mention { Mention }

data Pairing { aside: Item, kept: Item }

pub view PairForm(item: Item) {
  var picked: Item? = none
  var kept_id: Int? = none

  live offered = matching.possible_twins(books.current, item)

  // The pick lapses if another tab changes that listing.
  live other = @offered.first_where(it => it == @picked)

  live pairing: Pairing? = match @other {
    some(twin) if @kept_id == item.id => Pairing { aside: twin, kept: item }
    some(twin) if @kept_id == twin.id => Pairing { aside: item, kept: twin }
    else => none
  }

  live problem: Str = if @picked == @other {
    ""
  } else {
    "The listing that was picked has been changed in another tab. Pick again."
  }

  fn pick(twin: Item) { (@picked, @kept_id) = (twin, none) }

  fn save() {
    chosen = copy @pairing else return
    books.change(ledger => ledger.pair_by_hand(chosen.aside.id, chosen.kept.id))
    dialogs.close()
  }

  <FormDialog title="One bill, listed twice" problem={@problem} on.save={save()}>
    view buttons() {
      <button class="primary" disabled={@pairing is none}>"Count it once"</button>
    }
    <Mention item={item}/>
    <fieldset>
      <legend>"Which is its other listing?"</legend>
      <div class="offered">
        for twin in @offered {
          <Choice
            group="other"
            item={twin}
            is_chosen={@other?.id == twin.id}
            on.choose={pick(twin)}
          />
        }
      </div>
    </fieldset>
    if @other is some(twin) {
      <fieldset class="counting">
        <legend>"Which of the two counts?"</legend>
        for listing in [item, twin] {
          <Choice
            group="kept"
            item={listing}
            is_chosen={@kept_id == listing.id}
            on.choose={@kept_id = listing.id}
          />
        }
      </fieldset>
    }
    <p class="outcome" role="status">
      if @pairing is some(chosen) { {outcome(chosen)} }
    </p>
  </FormDialog>
}

view Choice(group: HtmlName, item: Item, is_chosen: Bool, on.choose) {
  <label class="choice">
    <input type="radio" name={group} checked={is_chosen} on.change={on.choose()}/>
    <Mention item={item}/>
  </label>
}

// What becomes of the listing that counts. It's read from a trial, so it's just what saving does.
fn outcome(pairing: Pairing) -> Text {
  var trial = copy books.current
  kept = pairing.kept
  trial.pair_by_hand(pairing.aside.id, kept.id)
  fate = match (kept.mark, trial.item(kept.id)?.mark else return "") {
    (:agreed, :agreed) => "stays agreed"
    (_, :agreed) => "will be agreed, since the other listing was agreed for the same amount"
    (:agreed, _) => "will have to be agreed again, since the pair puts it under other terms"
    (:questioned, _) => "stays questioned, and out of the agreed amount"
    else => "stays unreviewed, and out of the agreed amount"
  }

  "“{kept.title}” {fate}."
}
