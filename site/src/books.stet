// The page's state: the saved ledger, the quarter that's shown, and what follows from them.
import locale
import storage
import extra/undo
import ./rules/dates { Day, Quarter }
import ./rules/ledger { Ledger }
import ./rules/matching { Suggestion }
import ./rules/review { Entry }
import ./rules/saved
import ./rules/settlement { Standing }

live store = storage.slot(
  "ledger",
  ledger.blank(),
  from_text: saved.read_stored,
  area: :unsent,
  on.outside_change: @history.clear(),
)

var history = undo.History<Ledger>.new(max_steps: 100)
var chosen_quarter: Quarter? = none
var opened_on = today()

pub live current = @store.value
pub live is_started = not @current.categories.is_empty()
pub live is_unreadable = @store.is_unreadable
pub live can_undo = @history.can_undo()
pub live can_redo = @history.can_redo()

// Until one is chosen, it's the latest quarter that has any items or payments between the parents.
pub live quarter = @chosen_quarter
  else (@current.items().map(it => it.quarter()) + @current.transfers.map(it => it.quarter)).max()
  else Quarter.containing(@opened_on)

live all_suggestions = matching.suggestions(@current)
pub live entries = review.entries(@current, @all_suggestions)
pub live outlook = outlook_to(@quarter)
pub live suggestions = @outlook.suggestions
pub live open_entries = @outlook.open_entries
pub live standing = @outlook.standing
pub live closing = @current.closed.closing_of(@quarter)

// What's owed, and what's still to be decided, up to the end of a quarter.
pub data Outlook {
  quarter: Quarter,
  standing: Standing,
  suggestions: List<Suggestion>,
  stray_refunds: List<Entry>,
  open_entries: List<Entry>,
}

pub fn outlook_to(through: Quarter) -> Outlook {
  so_far = @entries.filter(it => it.item.quarter() <= through)
  Outlook {
    quarter: through,
    standing: settlement.standing(@current, through),
    suggestions: @all_suggestions.filter(it => it.first_quarter() <= through),
    stray_refunds: so_far.filter(it => it.is_stray_refund()),
    open_entries: so_far.filter(it => it.item.is_open() and not it.is_stray_refund()),
  }
}

// A device whose clock is far out still needs some date to start its forms from.
pub fn today() -> Day {
  date = locale.local_date(Clock.now()) else return dates.day("2000-01-01")
  Day.of(date) else dates.day("2000-01-01")
}

pub fn show(shown: Quarter) { @chosen_quarter = shown }

// Saves a change as one step that can be undone. The quarter stays, even if its last item goes.
pub fn change(make_change: pure fn(edit Ledger)) {
  @chosen_quarter = @quarter
  before = @store.change(stored => {
    was = copy stored
    make_change(edit stored)
    was
  })

  if before != @store.value { @history.record(before) }
}

pub fn open(opened: Ledger) {
  change(stored => stored = opened)
  @chosen_quarter = none
}

pub fn start_over() { open(ledger.blank()) }

pub fn step_back() {
  var restored = copy @current
  if @history.undo(edit restored) { @store.set(restored) }
}

pub fn step_forward() {
  var restored = copy @current
  if @history.redo(edit restored) { @store.set(restored) }
}
