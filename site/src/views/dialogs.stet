// Which dialog is open, and the frame that they share.
import widgets/dialog
import ../books
import ../rules/agreement { Category }
import ../rules/ledger { ItemDraft }
import ../rules/sides { Side }
import ./category_form { CategoryForm }
import ./item_form { ItemForm }
import ./pair_form { PairForm }
import ./paste_form { PasteForm }
import ./question_form { QuestionForm }
import ./transfers { TransferForm }

pub type Purpose =
  | item(ItemDraft)
  | question(ItemDraft)
  | pair(ItemDraft)
  | category(Category)
  | transfer
  | paste(Side)

var shown: Purpose? = none

pub fn open(purpose: Purpose) { @shown = purpose }

pub fn close() { @shown = none }

// A form knows the parents by their sides, and a category by its id. If another tab swaps the sides
// or removes a category, it would save to the wrong person, or under terms that have gone.
task close_when_outdated {
  restart on books.current.names, books.current.categories

  close()
}

// A form has its item as it was when it opened, so saving would undo what's been done to it since.
live has_item_changed = match @shown {
  some(:item(draft)) | some(:question(draft)) | some(:pair(draft)) =>
    draft.item.id != ledger.unsaved and books.current.draft_of(draft.item.id) != draft
  else => false
}

pub view OpenDialog() {
  purpose = @shown else return

  match purpose {
    :item(draft) => <ItemForm key={draft.item.id} start={draft}/>
    :category(category) => <CategoryForm key={category.id} category={category}/>
    :question(draft) => <QuestionForm key={draft.item.id} item={draft.item}/>
    :pair(draft) => <PairForm key={draft.item.id} item={draft.item}/>
    :transfer => <TransferForm/>
    :paste(side) => <PasteForm side={side}/>
  }
}

// A click outside doesn't close it, since that would lose what's been typed.
pub view FormDialog(title: Str, problem: Str = "", on.save, children: view(), buttons: view()) {
  <dialog.AlertDialog aria-label={title} on.close={close()}>
    <form on.submit={if not @has_item_changed { on.save() }}>
      <h2>{title}</h2>
      children()
      if @has_item_changed {
        <p class="alert danger" role="alert">
          "This item has been changed in another tab, so it can't be saved from here. Cancel, and open it again."
        </p>
      } else if problem != "" {
        <p class="alert danger" role="alert">{problem}</p>
      }
      <footer>
        <button type="button" class="ghost" on.click={close()}>"Cancel"</button>
        buttons()
      </footer>
    </form>
  </dialog.AlertDialog>
}
