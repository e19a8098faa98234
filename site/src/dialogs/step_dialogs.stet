// Adding, renaming and removing steps.
import unicode
import ../marks
import ../modal
import ../rules/plan { Callers, Kind, Minutes, Name, People, Role, Step, Team, parse_name }
import ../rules/split { Route, Split }
import ../workspace
import ./parts { FormDialog, NameInput, StepSelect }

pub view NewStep() {
  var kind = Kind.team
  var name = ""
  var callers: Callers? = 1000
  var minutes: Minutes? = 6.0
  var staff: People? = 5.0
  var source = if workspace.plan.steps[marks.center].exits is none {
    none
  } else {
    some(marks.center)
  }

  var next: Size? = workspace.plan.positions_of(:ending).first()

  fn role() -> Role? {
    match @kind {
      :line => :line(try @callers)
      :menu => :menu
      :team => :team(Team { minutes: try @minutes, staff: try @staff })
      :ending => :ending
    }
  }

  fn step() -> Step? {
    exits = if @kind == :ending { none } else { some(Split.all_to(Route { to: try @next })) }
    Step { name: try free_name(@name), role: try role(), exits }
  }

  fn add() {
    from = if @kind == :line { none } else { @source }
    is_added = workspace.add_step(step() else return, from)
    if is_added and from is some(at) { parts.ask_for_newest_share(at) }
  }

  <FormDialog title="New step" accept="Add" can_accept={step() is not none} on.accept={add()}>
    <NameField name={edit @name}/>
    <label>
      "Kind"
      <select value={edit @kind}>
        for choice in Kind.all { <option value={choice.name}>{choice.label}</option> }
      </select>
    </label>
    if @kind == :team {
      <label>
        "Handling time, in minutes" <input inputmode="decimal" required value={edit @minutes}/>
      </label>
      <label>"People" <input inputmode="decimal" required value={edit @staff}/></label>
    }
    if @kind == :line {
      <label>
        "Callers who dial it each week" <input inputmode="numeric" required value={edit @callers}/>
      </label>
    } else {
      <StepSelect
        label="Gets calls from"
        chosen={edit @source}
        blank="Nowhere yet"
        except={workspace.plan.positions_of(:ending)}
      />
    }
    if @kind != :ending {
      <StepSelect label="Passes its calls to" chosen={edit @next}/>
    }
  </FormDialog>
}

pub view EditStep(at: Size) {
  var name = workspace.name_of(at)
  var is_removing = false

  fn rename() {
    workspace.make_change(:rename(at, free_name(@name, own: at) else return))
    modal.close()
  }

  if @is_removing {
    <RemoveStep at={at}/>
  } else {
    <FormDialog
      title="Edit step"
      accept="Save"
      can_accept={free_name(@name, own: at) is not none}
      on.accept={rename()}
    >
      view extra() {
        if workspace.plan.steps.size > 1 {
          <button type="button" class="danger end" on.click={@is_removing = true}>
            "Remove step…"
          </button>
        }
      }
      <NameField name={edit @name} own={at}/>
    </FormDialog>
  }
}

view RemoveStep(at: Size) {
  var chosen: Size? = none
  live feeders = workspace.plan.links().count(link => link.route.to == at and link.from != at)

  // If no route leads here, the heir inherits nothing, so any other step will do.
  live heir: Size? = if @feeders > 0 { @chosen } else if at == 0 { 1 } else { 0 }

  <FormDialog
    title="Remove {workspace.name_of(at)}?"
    accept="Remove"
    can_accept={@heir is not none}
    on.accept={workspace.make_change(:remove_step(at, @heir else return))}
  >
    if @feeders > 0 {
      <p>
        "It gets calls by {@feeders.with_noun("route", "routes")}, and they have to go somewhere."
      </p>
      <StepSelect label="Send those calls to" chosen={edit @chosen} except={[at]}/>
    } else {
      <p>"No other step sends calls here."</p>
    }
  </FormDialog>
}

view NameField(edit name: Text, own: Size? = none) {
  <label>"Name" <NameInput autofocus typed={edit @name}/></label>
  if is_taken(@name, own) {
    <small class="danger" role="alert">"Another step has that name."</small>
  }
}

// `own` is the step that's being renamed, which may keep its name.
fn free_name(typed: Str, own: Size? = none) -> Name? {
  if is_taken(typed, own) { none } else { parse_name(typed) }
}

fn is_taken(typed: Str, own: Size?) -> Bool {
  wanted = unicode.name_key(typed)
  any at, step in workspace.plan.steps { at != own and unicode.name_key(step.name) == wanted }
}
