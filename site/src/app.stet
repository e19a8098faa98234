import ./views/roster { Roster }
import ./views/summary { Summary }
import ./workspace

view Page() {
  <div class="app">
    <header>
      <img src="/icon.svg" alt="" width="30" height="30"/>
      <h1>"Where the Calls End Up"</h1>
    </header>
    <Roster class="roster"/>
    <main>
      <Summary at={workspace.center}/>
    </main>
  </div>
}
