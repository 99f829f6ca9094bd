// The page once there are lists: the balance, and under it the tabs.
import widgets/tabs
import ../books
import ../phrases
import ../report
import ./afterwards { Afterwards, ClosedNotice }
import ./balance { Balance }
import ./file_actions { FileActions }
import ./lists { Lists }
import ./statement { Statement }
import ./terms { Terms }

table Section | label: Str {
  lists       | "Lists"
  agreement   | "Agreement"
  statement   | "Statement"
}

pub view Workspace() {
  var section = Section.lists

  <main class="stack roomy">
    <div class="sections screen-only">
      <tabs.Tabs
        id="sections"
        aria-label="Sections"
        items={Section.all}
        selected={@section}
        on.select={@section = value}
      >
        view label(tab) { {tab.label} }
      </tabs.Tabs>
      <p class="running" role="status">
        if books.closing is none { "Agreed: " } else { "Agreed today: " }
        <b>{phrases.debt(books.standing.agreed)}</b>
      </p>
    </div>
    if books.current.is_example {
      <p class="notice screen-only">
        "This is a made-up family, so try anything."
        <button class="small" on.click={file_actions.start_over()}>"Start your own lists"</button>
      </p>
    }
    <tabs.Panel id="sections" class="stack roomy">
      match @section {
        :lists => { <TodaysBalance/> <Lists/> }
        :agreement => { <TodaysBalance/> <Terms/> }
        :statement => { <Statement/> <Afterwards/> }
      }
    </tabs.Panel>
    <FileActions/>
  </main>
}

view TodaysBalance() {
  <ClosedNotice/>
  <Balance summary={report.summary_of(books.outlook)} first={phrases.side_on_sheet(:left)}/>
}
