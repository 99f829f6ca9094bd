// The page once there are lists: the balance, and under it the tabs.
import widgets/tabs
import ../books
import ../phrases
import ./balance { Balance }
import ./lists { Lists }
import ./statement { Statement }
import ./terms { Terms }

table Section | label: Str {
  lists       | "Lists"
  agreement   | "Agreement"
  statement   | "Statement"
}

pub view Workspace() {
  var section = Section.lists

  <main class="stack roomy">
    <div class="sections screen-only">
      <tabs.Tabs
        id="sections"
        aria-label="Sections"
        items={Section.all}
        selected={@section}
        on.select={@section = value}
      >
        view label(tab) { {tab.label} }
      </tabs.Tabs>
      <p class="running" role="status">"Agreed: " <b>{phrases.debt(books.standing.agreed)}</b></p>
    </div>
    <tabs.Panel id="sections" class="stack roomy">
      match @section {
        :lists => { <Balance first={:left}/> <Lists/> }
        :agreement => { <Balance first={:left}/> <Terms/> }
        :statement => <Statement/>
      }
    </tabs.Panel>
  </main>
}
