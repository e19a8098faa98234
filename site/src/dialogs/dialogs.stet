import ../modal
import ./counts_dialog { EnterCounts }
import ./find_step { FindStep }
import ./help { Help }
import ./plan_dialogs { OpenPlan, PlanSettings }
import ./route_dialogs { EditRoute, NewRoute }
import ./step_dialogs { EditStep, NewStep }
import ./target_dialog { EditTarget }

pub view OpenDialog() {
  current = modal.current else return

  match current {
    :new_step => <NewStep/>
    :step(at) => <EditStep at={at}/>
    :new_route(at) => <NewRoute at={at}/>
    :route(at, exit) => <EditRoute at={at} exit={exit}/>
    :counts(at) => <EnterCounts at={at}/>
    :settings => <PlanSettings/>
    :target => <EditTarget/>
    :open_plan => <OpenPlan/>
    :find_step => <FindStep/>
    :help => <Help/>
  }
}
