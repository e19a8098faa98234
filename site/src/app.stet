import widgets/tooltips
import ./dialogs/dialogs { OpenDialog }
import ./views/editor { Editor }
import ./views/explorer { Explorer, Legend }
import ./views/origin_lists { OriginLists }
import ./views/roster { Roster }
import ./views/summary { Summary }
import ./views/toolbar { Toolbar }
import ./views/trail_bar { TrailBar }
import ./views/trap_alerts { TrapAlerts }
import ./views/what_if { WhatIf }
import ./workspace

view Page() {
  <div class="app">
    <Toolbar class="toolbar"/>
    <Roster class="roster"/>
    <main>
      if workspace.is_save_unreadable {
        <p class="alert warning">
          "The plan saved in this browser couldn't be read, so this is the example."
        </p>
      }
      <TrapAlerts/>
      <Summary at={workspace.center}/>
      <TrailBar/>
      <Explorer key={workspace.center} at={workspace.center}/>
      <Legend/>
      if workspace.origins is some(found) { <OriginLists team={workspace.center} found={found}/> }
    </main>
    <Editor class="editor" key={workspace.center} at={workspace.center}/>
    if workspace.study.is_what_if() { <WhatIf class="dock"/> }
    <OpenDialog/>
    <tooltips.Tooltips/>
  </div>
}
