// The fields for the parents' names.
import text_search
import unicode
import ../books
import ../rules/sides { Pair }

// `children` has the form's buttons.
pub view NamesForm(names: Pair<Text>, on.save: Pair<Text>, children: view()) {
  var typed = names
  var problem = ""

  fn save() {
    (left, right) = (unicode.trim(@typed.left), unicode.trim(@typed.right))
    if left.is_empty() or right.is_empty() {
      @problem = "Give both parents a name."
    } else if not books.current.can_rename(Pair { left, right }) {
      @problem = "A parent can't be given the other's name, since a list stays with the parent who's renamed. To change places, use “Swap sides” under Lists."
    } else if text_search.fold(left) == text_search.fold(right) {
      @problem = "The names have to differ. You could add an initial."
    } else {
      @problem = ""
      on.save(Pair { left, right })
    }
  }

  <form on.submit={save()}>
    <div class="two-up">
      <label>
        "One parent" <input maxlength="30" autocomplete="off" value={edit @typed.left}/>
      </label>
      <label>
        "The other parent" <input maxlength="30" autocomplete="off" value={edit @typed.right}/>
      </label>
    </div>
    if @problem != "" { <p class="alert danger" role="alert">{@problem}</p> }
    <footer>children()</footer>
  </form>
}
