// The parents' agreement, a category at a time.
import icons { Icon }
import locale
import widgets/toasts
import ../books
import ../phrases
import ../rules/agreement { Cap, Category }
import ../rules/ledger
import ../rules/money { currencies }
import ../rules/shares { Share }
import ../rules/sides { Pair, Side }
import ./dialogs
import ./names { NamesForm }
import ./share_bar { ShareBar }

pub view Terms() {
  <div class="stack roomy">
    <div class="categories">
      for category in books.current.categories { <CategoryCard category={category}/> }
      <button
        class="plain add"
        on.click={dialogs.open(:category(Category { id: ledger.unsaved, name: "" }))}
      >
        <Icon name={icons.plus}/>"Add a category"
      </button>
    </div>
    <div class="columns"><Parents/><Method/></div>
  </div>
}

view CategoryCard(category: Category) {
  id = category.id

  <article class="panel category" data-title={category.name}>
    <header class="row">
      <h2>{category.name}</h2>
      if books.current.can_remove_category(id) {
        <button
          class="small ghost icon"
          aria-label="Remove {category.name}"
          data-tip="Remove"
          on.click={books.change(it => it.remove_category(id))}
        >
          <Icon name={icons.trash_2}/>
        </button>
      }
      <button
        class="small"
        aria-label="Edit {category.name}"
        on.click={dialogs.open(:category(category))}
      >
        "Edit"
      </button>
    </header>
    <Split left_share={category.left_share}/>
    for change in category.changes key change.since.day_number() {
      <small class="muted">"For costs from {locale.date(change.since)}"</small>
      <Split left_share={change.left_share}/>
    }
    <ul>
      <li>
        if category.consent_over is some(threshold) {
          "Prior consent over {phrases.money(threshold)}"
        } else {
          "No prior consent needed"
        }
      </li>
      for side in Side.all {
        cap = category.caps.on(side) else continue
        for i in 0..=cap.changes.size { <li>{describe_figure(cap, side, i)}</li> }
      }
      if not category.has_cap() { <li>"No yearly cap"</li> }
    </ul>
  </article>
}

// The figure that a cap has after `count` of its changes, with its years.
fn describe_figure(cap: Cap, side: Side, count: Int) -> Text {
  first = cap.changes.get(count - 1)?.since
  last = cap.changes.get(count).map(next => next.since - 1)
  years: Text = match (first, last) {
    (none, none) => ""
    (none, some(end)) => " through {end}"
    (some(start), none) => " from {start} on"
    (some(start), some(end)) if start == end => " in {start}"
    (some(start), some(end)) => " from {start} through {end}"
  }

  limit = (if count == 0 { cap.limit } else { cap.changes[count - 1].limit })
    else return "{phrases.name(side)} has no cap{years}"
  figure = "{phrases.name(side)} repays up to {phrases.money(limit)} a year{years}"
  if cap.used == 0 or cap.changes.count(it => it.since <= cap.used_in) != count { return figure }
  "{figure}, with {phrases.money(cap.used)} already used in {cap.used_in}"
}

view Split(left_share: Share) {
  <ShareBar left_share={left_share}/>
  <p class="percents">
    for side in Side.all {
      <span class={phrases.color(side)}>
        "{phrases.name(side)} {phrases.percent(left_share, side)}"
      </span>
    }
  </p>
}

view Parents() {
  fn rename(names: Pair<Text>) {
    books.change(it => it.rename(names))
    toasts.show("The names are saved.")
  }

  <section class="panel stack">
    <h2>"Parents and currency"</h2>
    <label>
      "Currency"
      <select
        value={books.current.currency}
        on.change={books.change(it => it.currency = copy value)}
      >
        for code in currencies { <option value={code}>{code}</option> }
      </select>
    </label>
    <NamesForm
      key={(phrases.name(:left), phrases.name(:right))}
      names={books.current.names}
      on.save={rename(value)}
    >
      <button>"Save the names"</button>
    </NamesForm>
  </section>
}

view Method() {
  <section class="panel stack">
    <h2>"How it's worked out"</h2>
    <ul>
      <li>"Each cost is split to the nearest cent. Half a cent stays with whoever paid."</li>
      <li>
        "Installments and refunds take the shares, and the cap's year, of the cost that they belong to."
      </li>
      <li>"A cap limits what a parent repays. Anything over it stays with the one who paid."</li>
      <li>
        "A cost over the threshold, with its installments, is flagged unless consent is noted. It can still be agreed."
      </li>
      <li>
        "Terms apply to earlier quarters too. To change shares or a cap from now on, give the change a date or a year."
      </li>
    </ul>
  </section>
}
