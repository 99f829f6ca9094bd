// Sets one category's shares, consent threshold and yearly caps.
import icons { Icon }
import locale
import ../books
import ../phrases
import ../rules/agreement { Category }
import ../rules/ledger
import ../rules/sides { Side }
import ../rules/typed_terms { TypedCap, TypedCapChange, TypedChange, TypedTerms }
import ./dialogs { FormDialog }

pub view CategoryForm(category: Category) {
  var typed = TypedTerms(category, books.quarter.year)
  var problem = ""

  live is_new = category.id == ledger.unsaved

  fn save() {
    terms = @typed.read(books.current.categories, locale.decimal_mark()) catch mistake {
      @problem = mistake.message
      return
    }

    books.change(it => _ = it.save_category(terms))
    dialogs.close()
  }

  <FormDialog
    title={if @is_new { "A new category" } else { "Terms for {category.name}" }}
    problem={@problem}
    on.save={save()}
  >
    view buttons() { <button class="primary">"Save"</button> }
    <div class="two-up">
      <label>"Name" <input maxlength="40" autocomplete="off" value={edit @typed.name}/></label>
      <ShareField label="{phrases.name(:left)}'s share, in %" share={edit @typed.left_share}/>
    </div>
    for i in 0..@typed.changes.size {
      <div class="two-up">
        <label>"For costs from" <input type="date" value={edit @typed.changes[i].since}/></label>
        <ShareField
          label="{phrases.name(:left)}'s new share, in %"
          share={edit @typed.changes[i].left_share}
        />
      </div>
    }
    <div class="row">
      <button
        type="button"
        class="small"
        on.click={@typed.changes.push(TypedChange { since: none, left_share: "" })}
      >
        <Icon name={icons.calendar_plus}/>"Shares change on a date"
      </button>
      if not @typed.changes.is_empty() {
        <button type="button" class="small ghost" on.click={_ = @typed.changes.pop()}>
          "Remove the last change"
        </button>
      }
    </div>
    <label>
      "Prior consent is needed for a cost over"
      <input inputmode="decimal" placeholder="No threshold" value={edit @typed.consent_over}/>
    </label>
    <CapFields side={:left} cap={edit @typed.caps.left}/>
    <CapFields side={:right} cap={edit @typed.caps.right}/>
    <small class="muted">
      "A cap is the most that a parent has to repay the other for one calendar year's costs. Under “already used”, count only costs that aren't on these lists."
    </small>
  </FormDialog>
}

view ShareField(label: Str, edit share: Text) {
  <label>
    {label}
    <input aria-label={label} inputmode="decimal" value={edit @share}/>
    if typed_terms.read_share(@share) is some(left_share) {
      <small>"That leaves {phrases.percent(left_share, :right)} for {phrases.name(:right)}."</small>
    }
  </label>
}

view CapFields(side: Side, edit cap: TypedCap) {
  name = phrases.name(side)

  <div class="two-up">
    <label>
      "{name}'s yearly cap"
      <input inputmode="decimal" placeholder="No cap" value={edit @cap.limit}/>
    </label>
    <label>
      "Already used in {@cap.used_in}"
      <input
        aria-label="Already used in {@cap.used_in} by {name}"
        inputmode="decimal"
        placeholder="Nothing"
        value={edit @cap.used}
      />
    </label>
  </div>
  for i in 0..@cap.changes.size {
    <div class="two-up">
      <label>
        "{name}'s new cap"
        <input inputmode="decimal" placeholder="No cap" value={edit @cap.changes[i].limit}/>
      </label>
      <label>
        "From the year"
        <input
          aria-label="From the year, for {name}"
          inputmode="numeric"
          value={edit @cap.changes[i].since}
        />
      </label>
    </div>
  }
  <div class="row">
    <button
      type="button"
      class="small"
      on.click={@cap.changes.push(TypedCapChange { since: "", limit: "" })}
    >
      <Icon name={icons.calendar_plus}/>"{name}'s cap changes from a year on"
    </button>
    if not @cap.changes.is_empty() {
      <button type="button" class="small ghost" on.click={_ = @cap.changes.pop()}>
        "Remove {name}'s last change"
      </button>
    }
  </div>
}
