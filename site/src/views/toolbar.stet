// The bar along the top of the page.
import icons { Icon }
import ../workspace

pub view Toolbar(...header) {
  <header ...>
    <img src="/icon.svg" alt="" width="30" height="30"/>
    <h1>"Where the Calls End Up"</h1>
    <button
      class="ghost icon"
      aria-label="Undo"
      data-tip="Undo"
      disabled={not workspace.can_undo}
      on.click={workspace.step_back()}
    >
      <Icon name={icons.undo_2}/>
    </button>
    <button
      class="ghost icon"
      aria-label="Redo"
      data-tip="Redo"
      disabled={not workspace.can_redo}
      on.click={workspace.step_forward()}
    >
      <Icon name={icons.redo_2}/>
    </button>
  </header>
}
