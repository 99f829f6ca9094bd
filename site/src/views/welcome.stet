// The first screen.
import icons { Icon }
import ../books
import ../rules/starting
import ./file_actions { OpenButton }
import ./names { NamesForm }

pub view Welcome() {
  <main class="welcome">
    <div class="stack">
      <h1>"Two lists of the children's costs. One statement for you both."</h1>
      <p class="lead">
        "Enter what each of you spent this quarter, and the shares that you've agreed. Settle what's undisputed now, and see how much is left to talk about."
      </p>
      if books.is_unreadable {
        <p class="alert warning" role="alert">
          "The lists that were saved in this browser couldn't be read."
        </p>
      }
      <NamesForm names={books.current.names} on.save={books.open(starting.fresh(value))}>
        <button class="primary">"Start our lists"</button>
        <button type="button" on.click={books.open(starting.example())}>
          "Look at an example"
        </button>
        <OpenButton/>
      </NamesForm>
      <p class="muted row">
        <Icon name={icons.lock}/>"Everything stays in this browser. There's no account."
      </p>
    </div>
    <Sketch/>
  </main>
}

view Sketch() {
  <div class="sketch" aria-hidden="true">
    <b class="first-parent">"Alex"</b>
    <b class="second-parent">"Sam"</b>
    <p class="first-parent">"Leo's dentist" <span>"$180"</span></p>
    <p class="second-parent"><del>"Dentist, Leo"</del><del>"$180"</del></p>
    <small>"The same bill, so it's counted once"</small>
    <p class="first-parent doubted">"Ski weekend" <span>"$380"</span></p>
    <p class="second-parent">"Class trip" <span>"$120"</span></p>
    <small>"The ski weekend is questioned, so it's kept apart"</small>
    <div class="outcome">
      <strong>"Sam owes Alex $30"</strong>
      "At equal shares, with $190 more to discuss"
    </div>
  </div>
}
