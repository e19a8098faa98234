// The bar along the top of the page.
import icons { Icon }
import ../modal
import ../rules/plan { max_steps }
import ../workspace

pub view Toolbar(...header) {
  live is_full = workspace.plan.steps.size >= max_steps

  <header ...>
    <img src="/icon.svg" alt="" width="30" height="30"/>
    <h1>"Where the Calls End Up"</h1>
    <button
      class="ghost icon"
      aria-label="Undo"
      data-tip="Undo"
      disabled={not workspace.can_undo}
      on.click={workspace.step_back()}
    >
      <Icon name={icons.undo_2}/>
    </button>
    <button
      class="ghost icon"
      aria-label="Redo"
      data-tip="Redo"
      disabled={not workspace.can_redo}
      on.click={workspace.step_forward()}
    >
      <Icon name={icons.redo_2}/>
    </button>
    <button aria-label="Add a step" disabled={@is_full} on.click={modal.open(:new_step)}>
      <Icon name={icons.plus}/>
      <span class="wide-only">
        if @is_full { "Full at {max_steps} steps" } else { "Add a step" }
      </span>
    </button>
  </header>
}
