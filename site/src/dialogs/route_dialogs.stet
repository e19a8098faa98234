// Adding, changing and removing a step's routes.
import ../marks
import ../modal
import ../rules/split { Route }
import ../rules/study { Change }
import ../workspace
import ./parts { FormDialog, RefusalAlert, StepSelect }

pub view NewRoute(at: Size) {
  fn add(route: Route) {
    if workspace.make_change(:add_route(at, route)) { parts.ask_for_newest_share(at) }
  }

  <RouteForm at={at} route={none} accept="Add" on.save={add(value)}/>
}

pub view EditRoute(at: Size, exit: Size) {
  var refusal: Text? = none
  live links = workspace.plan.links_from(at)

  fn remove() {
    removal: Change = :remove_route(at, exit, marks.pins.at(at))
    if workspace.study.allows(removal) {
      workspace.make_change(removal)
    } else {
      @refusal = "Removing this route would change the baseline of your what-if. Keep the what-if or put it back first."
    }
  }

  <RouteForm
    at={at}
    route={@links[exit].route}
    accept="Save"
    on.save={workspace.make_change(:reroute(at, exit, value))}
  >
    if @links.size > 1 {
      <button type="button" class="danger end" on.click={remove()}>"Remove route"</button>
    }
    <RefusalAlert reason={@refusal} is_warning/>
  </RouteForm>
}

view RouteForm(at: Size, route: Route?, accept: Str, on.save: Route, children: view()) {
  var to = route?.to
  var label = route?.label else ""
  var is_overflow = route?.is_overflow else false

  fn save() {
    on.save(Route { to: @to else return, label: @label.trim(), is_overflow: @is_overflow })
    modal.close()
  }

  <FormDialog
    title="Route from {workspace.name_of(at)}"
    accept={accept}
    can_accept={@to is not none}
    on.accept={save()}
  >
    view extra() { children() }
    <StepSelect label="Goes to" chosen={edit @to}/>
    <label>
      "Note (optional)"
      <input maxlength="60" placeholder="Press 2, Wrong team, Queue full…" value={edit @label}/>
    </label>
    if workspace.plan.steps[at].kind() == :team {
      <label><input type="checkbox" checked={edit @is_overflow}/>"This is an overflow"</label>
      <small class="muted">
        "Calls that overflow leave the queue unanswered, so they take none of this team's time."
      </small>
    }
  </FormDialog>
}
