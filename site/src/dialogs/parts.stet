// The pieces that several dialogs use.
import widgets/dialog
import ../marks
import ../modal
import ../rules/plan { Kind, max_name_length }
import ../workspace

const refusal_id = "refusal"

// A click outside doesn't close it, so a stray one can't lose a form that's half filled in.
// `refusal` is why the form can't be accepted, and isn't shown until the person has tried.
pub view FormDialog(
  title: Str,
  accept: Str,
  can_accept: Bool = true,
  refusal: Text? = none,
  on.accept,
  children: view(),
  extra: view(),
) {
  var was_tried = false

  fn submit() {
    @was_tried = true
    on.accept()

    // A refusal is below the fields, which may fill the screen.
    Window.scroll_into_view(refusal_id)
  }

  <dialog.AlertDialog aria-label={title} on.close={modal.close()}>
    <h2>{title}</h2>
    <form on.submit={submit()}>
      children()
      if @was_tried {
        <RefusalAlert id={refusal_id} reason={refusal}/>
      }
      <footer>
        <button class="primary" disabled={not can_accept}>{accept}</button>
        <button type="button" on.click={modal.close()}>"Cancel"</button>
        extra()
      </footer>
    </form>
  </dialog.AlertDialog>
}

pub view RefusalAlert(reason: Text?, is_warning: Bool = false, ...p) {
  if reason is some(why) {
    <p class="alert" class.warning={is_warning} class.danger={not is_warning} role="alert" ...>
      {why}
    </p>
  }
}

// Read what's typed here with `parse_name`.
pub view NameInput(edit typed: Text, ...input) {
  <input required maxlength={max_name_length} value={edit @typed} .../>
}

// `blank` is what the choice of no step is called.
pub view StepSelect(
  label: Str,
  edit chosen: Size?,
  blank: Str = "Choose a step",
  except: [Size] = [],
) {
  <label>
    {label}
    <select value={edit @chosen}>
      <option value="">{blank}</option>
      for kind in Kind.all {
        offered = workspace.plan.positions_of(kind).filter(at => not except.has(at))
        if offered.is_empty() { continue }
        <optgroup label={kind.plural}>
          for at in offered { <option value="{at}">{workspace.name_of(at)}</option> }
        </optgroup>
      }
    </select>
  </label>
}

// A new route has no share yet, so that's the next thing to type.
pub action ask_for_newest_share(at: Size) {
  restart if running

  if marks.center != at { marks.center_on(at) }
  exit = workspace.plan.links_from(at).size - 1
  await next_draw()
  Window.focus("share-{exit}")
}
