import widgets/shortcuts
import widgets/tabs
import widgets/tooltips
import ./commands
import ./dialogs/dialogs { OpenDialog }
import ./lens { Lens }
import ./marks
import ./saving
import ./typed_numbers
import ./views/editor { Editor }
import ./views/explorer { Explorer, Legend }
import ./views/moved_lines_notice { MovedLinesNotice }
import ./views/origin_lists { OriginLists }
import ./views/roster { Roster }
import ./views/staffing { Staffing }
import ./views/start_comparing { StartComparing }
import ./views/summary { Summary }
import ./views/switchboard { Switchboard }
import ./views/toolbar { Toolbar }
import ./views/trail_bar { TrailBar }
import ./views/trap_alerts { TrapAlerts }
import ./views/what_if { WhatIf }
import ./workspace

view Page() {
  var listener = shortcuts.Listener()

  <div
    class="app"
    on.mount={typed_numbers.watch_presses()}
    on.keydown={if @listener.press(event, commands.all) is some(chosen) { commands.run(chosen) }}
  >
    <Toolbar class="toolbar"/>
    <Roster class="roster"/>
    <Stage/>
    <Editor class="editor" key={marks.center} at={marks.center}/>
    <div class="dock">
      <MovedLinesNotice/>
      if workspace.study.is_draft { <StartComparing/> }
      if workspace.study.is_what_if() { <WhatIf/> }
    </div>
    <OpenDialog/>
    <tooltips.Tooltips/>
  </div>
}

view Stage() {
  <main>
    if saving.is_unreadable {
      <p class="alert warning">
        "The plan saved in this browser couldn't be read, so this is the example."
      </p>
    }
    if saving.was_out_of_date {
      <p class="alert warning" role="alert">
        "The plan had been changed in another tab, so your last edit wasn't made. This is the newer plan."
      </p>
    }
    <TrapAlerts/>
    <tabs.Tabs
      id="lens"
      aria-label="Views"
      items={Lens.all}
      selected={lens.current}
      on.select={lens.choose(value)}
    >
      view label(choice) { {choice.label} }
    </tabs.Tabs>
    <tabs.Panel id="lens" class="panel">
      match lens.current {
        :streams => <CenteredStep at={marks.center}/>
        :switchboard => {
          <Switchboard/>
          <Legend/>
        }
        :staffing => <Staffing/>
      }
    </tabs.Panel>
  </main>
}

view CenteredStep(at: Size) {
  <Summary at={at}/>
  <TrailBar/>
  <Explorer key={at} at={at}/>
  <Legend/>
  if workspace.origins is some(found) { <OriginLists team={at} found={found}/> }
}
