// Asks what there is to discuss about an item.
import unicode
import ../books
import ../rules/expenses { Item }
import ./dialogs { FormDialog }

// Calm ways to put the usual doubts.
const reasons: List<Text> = [
  "A receipt would help.",
  "This wasn't discussed beforehand.",
  "This may be outside the agreement.",
  "This may have been repaid already.",
]

pub view QuestionForm(item: Item) {
  var question = item.question

  fn save() {
    (id, typed) = (item.id, unicode.trim(@question).text())
    books.change(ledger => ledger.mark(id, :questioned, question: typed))
    dialogs.close()
  }

  <FormDialog title="Question “{item.title}”" on.save={save()}>
    view buttons() { <button class="primary">"Mark as questioned"</button> }
    <p class="muted">
      "It stays out of the agreed amount until it's agreed. A note is optional, and goes on the statement."
    </p>
    <label>
      "What needs discussing?" <input maxlength="300" autocomplete="off" value={edit @question}/>
    </label>
    <div class="row">
      for reason in reasons {
        <button type="button" class="small" on.click={@question = reason}>{reason}</button>
      }
    </div>
  </FormDialog>
}
