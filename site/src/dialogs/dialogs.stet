import widgets/shortcuts
import ../lens
import ../modal
import ../workspace
import ./help { Help }
import ./plan_dialogs { OpenPlan, PlanSettings }
import ./route_dialogs { EditRoute, NewRoute }
import ./step_dialogs { EditStep, NewStep }

pub view OpenDialog() {
  current = modal.current else return

  match current {
    :new_step => <NewStep/>
    :step(at) => <EditStep at={at}/>
    :new_route(at) => <NewRoute at={at}/>
    :route(at, exit) => <EditRoute at={at} exit={exit}/>
    :settings => <PlanSettings/>
    :open_plan => <OpenPlan/>
    :find_step => <FindStep/>
    :help => <Help/>
  }
}

view FindStep() {
  live steps = List.filled_by(workspace.plan.steps.size, at => shortcuts.Command {
    id: at,
    label: workspace.name_of(at),
  })

  <shortcuts.Palette commands={@steps} on.run={lens.go_to(value)} on.close={modal.close()}/>
}
