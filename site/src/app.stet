// Two parents' lists of their children's costs, paired and settled under their own agreement.
import ./books
import ./views/balance { Balance }
import ./views/top_bar { TopBar }
import ./views/welcome { Welcome }

view Page() {
  <div class="page">
    <TopBar/>
    if books.is_started { <Workspace/> } else { <Welcome/> }
  </div>
}

view Workspace() {
  <main class="stack roomy">
    <Balance first={:left}/>
  </main>
}
