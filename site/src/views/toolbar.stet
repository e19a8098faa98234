// The bar along the top of the page.
import icons { Icon }
import widgets/menus
import ../history
import ../modal
import ../plan_files
import ../rules/plan { max_steps }
import ../workspace

pub view Toolbar(...header) {
  live is_full = workspace.plan.steps.size >= max_steps

  <header ...>
    <img class="wide-only" src="/icon.svg" alt="" width="30" height="30"/>
    <h1>"Where the Calls End Up"</h1>
    <PlanMenu/>
    <Tool label="Find a step" icon={icons.search} on.click={modal.open(:find_step)}/>
    <Tool
      label="Undo"
      icon={icons.undo_2}
      disabled={not history.can_undo}
      on.click={history.step_back()}
    />
    <Tool
      label="Redo"
      icon={icons.redo_2}
      disabled={not history.can_redo}
      on.click={history.step_forward()}
    />
    <Tool label="How it works" icon={icons.info} on.click={modal.open(:help)}/>
    <button aria-label="Add a step" disabled={@is_full} on.click={modal.open(:new_step)}>
      <Icon name={icons.plus}/>
      <span class="wide-only">
        if @is_full { "Full at {max_steps} steps" } else { "Add a step" }
      </span>
    </button>
  </header>
}

view Tool(label: Str, icon: icons.Drawing, ...button) {
  <button class="ghost icon" aria-label={label} data-tip={label} ...><Icon name={icon}/></button>
}

view PlanMenu() {
  <menus.Menu id="plan-menu" class="ghost plan" aria-label="Plan: {workspace.plan.title}">
    view label() {
      <Icon name={icons.folder_open}/>
      <span class="wide-only clipped"><bdi>{workspace.plan.title}</bdi></span>
      <Icon name={icons.chevron_down} class="wide-only"/>
    }
    <menus.MenuItem on.click={modal.open(:open_plan)}>"New or open…"</menus.MenuItem>
    <menus.MenuItem on.click={plan_files.download()}>"Download"</menus.MenuItem>
    <menus.MenuItem on.click={modal.open(:settings)}>"Settings…"</menus.MenuItem>
  </menus.Menu>
}
