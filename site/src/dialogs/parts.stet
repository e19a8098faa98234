// The pieces that several dialogs use.
import widgets/dialog
import ../marks
import ../modal
import ../rules/plan { Kind }
import ../workspace

// A click outside doesn't close it, so a stray one can't lose a form that's half filled in.
pub view FormDialog(
  title: Str,
  accept: Str,
  can_accept: Bool = true,
  on.accept,
  children: view(),
  extra: view(),
) {
  <dialog.AlertDialog aria-label={title} on.close={modal.close()}>
    <h2>{title}</h2>
    <form on.submit={on.accept()}>
      children()
      <footer>
        <button class="primary" disabled={not can_accept}>{accept}</button>
        <button type="button" on.click={modal.close()}>"Cancel"</button>
        extra()
      </footer>
    </form>
  </dialog.AlertDialog>
}

// `blank` is what the choice of no step is called.
pub view StepSelect(
  label: Str,
  edit chosen: Size?,
  blank: Str = "Choose a step",
  except: [Size] = [],
) {
  <label>
    {label}
    <select value={edit @chosen}>
      <option value="">{blank}</option>
      for kind in Kind.all {
        offered = workspace.plan.positions_of(kind).filter(at => not except.has(at))
        if offered.is_empty() { continue }
        <optgroup label={kind.plural}>
          for at in offered { <option value="{at}">{workspace.name_of(at)}</option> }
        </optgroup>
      }
    </select>
  </label>
}

// A new route has no share yet, so that's the next thing to type.
pub action ask_for_newest_share(at: Size) {
  restart if running

  if marks.center != at { marks.center_on(at) }
  exit = workspace.plan.links_from(at).size - 1
  await next_draw()
  Window.focus("share-{exit}")
}
