// The bar along the top of every screen.
import icons { Icon }
import ../books

pub view TopBar() {
  <header class="top-bar screen-only">
    <span class="wordmark"><span class="rings"></span>"Two Lists"</span>
    if books.is_started { <QuarterStepper/> }
    <div class="tools">
      <button
        class="ghost icon"
        aria-label="Undo"
        data-tip="Undo"
        disabled={not books.can_undo}
        on.click={books.step_back()}
      >
        <Icon name={icons.undo_2}/>
      </button>
      <button
        class="ghost icon"
        aria-label="Redo"
        data-tip="Redo"
        disabled={not books.can_redo}
        on.click={books.step_forward()}
      >
        <Icon name={icons.redo_2}/>
      </button>
    </div>
  </header>
}

view QuarterStepper() {
  fn step(count: Int) { books.show(books.quarter.plus(count) else return) }

  <div class="stepper">
    <button class="ghost icon" aria-label="Previous quarter" on.click={step(-1)}>
      <Icon name={icons.chevron_left}/>
    </button>
    <h1 aria-live="polite">{books.quarter.label()}</h1>
    <button class="ghost icon" aria-label="Next quarter" on.click={step(1)}>
      <Icon name={icons.chevron_right}/>
    </button>
  </div>
}
