// The dialogs that are about the plan as a whole.
import uploads
import widgets/dialog
import ../modal
import ../plan_files
import ../rules/desk { is_edited }
import ../rules/examples
import ../rules/plan { WeeklyHours, parse_name }
import ../rules/study { Study }
import ../workspace
import ./parts { FormDialog, NameInput, RefusalAlert }

pub view PlanSettings() {
  var typed_title: Text = workspace.plan.title
  var hours: WeeklyHours? = workspace.plan.hours_per_person
  live title = parse_name(@typed_title)

  fn save() {
    workspace.make_change(:describe_plan(@title else return, @hours else return))
    modal.close()
  }

  <FormDialog
    title="Plan settings"
    accept="Save"
    can_accept={@title is not none}
    on.accept={save()}
  >
    <label>"Title" <NameInput typed={edit @typed_title}/></label>
    <label>
      "Hours on calls, per person per week"
      <input required inputmode="decimal" value={edit @hours}/>
    </label>
    <small class="muted">
      "Leave out breaks, training, leave and time spent waiting for the next call."
    </small>
  </FormDialog>
}

pub view OpenPlan() {
  var refusal: Text? = none

  fn open(study: Study) {
    workspace.open(study) catch workspace.NoRoom(_) {
      @refusal = "This browser has no room to set {workspace.plan.title} aside, so nothing was opened. Download it before you clear anything to make room."
      return
    }

    modal.close()
  }

  action open_file(files: List<File>) {
    restart if running

    file = files.first() else return
    if await plan_files.read(file) is some(study) {
      open(study)
    } else {
      @refusal = "{Files.name(file)} wasn't opened. It isn't a plan from this page, or it's been edited so that it breaks a rule."
    }
  }

  <dialog.Dialog aria-label="Open a plan" on.close={modal.close()}>
    <div class="stack">
      <h2>"Open a plan"</h2>
      <p class="muted">
        if not is_edited(workspace.study) {
          "This replaces {workspace.plan.title}, which you haven't changed."
        } else if workspace.set_aside is none {
          "This sets {workspace.plan.title} aside, to bring back from here."
        } else {
          "This sets {workspace.plan.title} aside, in place of the one that's set aside now."
        }
        " You can "
        <button class="link" on.click={plan_files.download()}>"download it first"</button>
        "."
      </p>
      if workspace.set_aside is some(study) {
        <Choice
          class="set-aside"
          name={study.plan.title}
          detail="The plan that was set aside, just as you left it."
          on.click={open(study)}
        />
      }
      <Choice
        name="Start from scratch"
        detail="One line and one menu, ready for your teams."
        on.click={open(Study.draft(examples.starter()))}
      />
      <Choice
        name="The swamped billing team"
        detail="Few callers press 4, so where does its work come from?"
        on.click={open(Study(examples.swamped_billing()))}
      />
      <Choice
        name="The City Hall runaround"
        detail="Three offices pass callers round forever. Let them out."
        on.click={open(Study(examples.runaround()))}
      />
      <uploads.DropZone class="empty drop" on.files={open_file(value)}>
        "Drop a downloaded plan here, or"
        <uploads.FileButton accept=".json" multiple={false} on.files={open_file(value)}>
          "Choose a file"
        </uploads.FileButton>
      </uploads.DropZone>
      <RefusalAlert reason={@refusal}/>
      <div class="row"><button class="end" on.click={modal.close()}>"Cancel"</button></div>
    </div>
  </dialog.Dialog>
}

view Choice(name: Str, detail: Str, ...button) {
  <button class="plain choice" ...>
    <strong>{name}</strong><small class="muted">{detail}</small>
  </button>
}
