import text_search
import widgets/combobox
import widgets/dialog
import ../lens
import ../modal
import ../rules/plan { Kind }
import ../views/kind_icon { KindIcon }
import ../workspace

pub view FindStep() {
  var query = ""
  live steps = [Kind.team, Kind.menu, Kind.line, Kind.ending].flat_map(
    kind => workspace.plan.positions_of(kind)
  )
  live matches = @steps.filter(at => text_search.contains(workspace.name_of(at), @query))

  fn pick(at: Size) {
    modal.close()
    lens.go_to(at)
  }

  <dialog.Dialog class="palette" aria-label="Find a step" on.close={modal.close()}>
    <combobox.Combobox
      aria-label="Step's name"
      placeholder="Find a team, menu, line or ending"
      mode={:always_open}
      text={@query}
      options={@matches}
      no_options="No step has that in its name."
      on.input={@query = value}
      on.pick={pick(value)}
    >
      view row(at) {
        <span class="row">
          <KindIcon kind={workspace.plan.steps[at].kind()}/><bdi>{workspace.name_of(at)}</bdi>
        </span>
      }
    </combobox.Combobox>
  </dialog.Dialog>
}
