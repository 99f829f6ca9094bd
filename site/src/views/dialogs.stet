// Which dialog is open, and the frame that they share.
import widgets/dialog
import ../books
import ../rules/agreement { Category }
import ../rules/expenses { Item }
import ../rules/ledger { ItemDraft }
import ../rules/sides { Side }
import ./category_form { CategoryForm }
import ./item_form { ItemForm }
import ./paste_form { PasteForm }
import ./question_form { QuestionForm }
import ./transfers { TransferForm }

pub type Purpose = item(ItemDraft) | question(Item) | category(Category) | transfer | paste(Side)

var shown: Purpose? = none

pub fn open(purpose: Purpose) { @shown = purpose }

pub fn close() { @shown = none }

// A form knows the parents by their sides, and a category by its id. If another tab swaps the sides
// or removes a category, it would save to the wrong person, or under terms that have gone.
task close_when_outdated {
  restart on books.current.names, books.current.categories

  close()
}

pub view OpenDialog() {
  purpose = @shown else return

  match purpose {
    :item(draft) => <ItemForm key={draft.item.id} start={draft}/>
    :category(category) => <CategoryForm key={category.id} category={category}/>
    :question(item) => <QuestionForm key={item.id} item={item}/>
    :transfer => <TransferForm/>
    :paste(side) => <PasteForm side={side}/>
  }
}

// A click outside doesn't close it, since that would lose what's been typed.
pub view FormDialog(title: Str, problem: Str = "", on.save, children: view(), buttons: view()) {
  <dialog.AlertDialog aria-label={title} on.close={close()}>
    <form on.submit={on.save()}>
      <h2>{title}</h2>
      children()
      if problem != "" { <p class="alert danger" role="alert">{problem}</p> }
      <footer>
        <button type="button" class="ghost" on.click={close()}>"Cancel"</button>
        buttons()
      </footer>
    </form>
  </dialog.AlertDialog>
}
