import widgets/tooltips
import ./views/explorer { Explorer, Legend }
import ./views/origin_lists { OriginLists }
import ./views/roster { Roster }
import ./views/summary { Summary }
import ./views/trail_bar { TrailBar }
import ./workspace

view Page() {
  <div class="app">
    <header>
      <img src="/icon.svg" alt="" width="30" height="30"/>
      <h1>"Where the Calls End Up"</h1>
    </header>
    <Roster class="roster"/>
    <main>
      <Summary at={workspace.center}/>
      <TrailBar/>
      <Explorer key={workspace.center} at={workspace.center}/>
      <Legend/>
      if workspace.origins is some(found) { <OriginLists team={workspace.center} found={found}/> }
    </main>
    <tooltips.Tooltips/>
  </div>
}
