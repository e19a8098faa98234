// The switch for the plan's service target.
import ../modal
import ../rules/target { Target }
import ../wording
import ../workspace

pub view TargetBar() {
  live current = workspace.plan.target

  <section aria-label="Service target">
    <div>
      <label>
        <input
          type="checkbox"
          role="switch"
          checked={@current.is_on}
          on.change={workspace.make_change(:set_target(Target { ..@current, is_on: checked }))}
        />
        "Staff to a service target"
      </label>
      if @current.is_on {
        <p class="muted">
          "{wording.goal(@current.goal)}, in {@current.periods.size.with_noun("period", "periods")}, at {wording.entered(@current.hours_at_phones)} h a week each"
        </p>
      }
    </div>
    if @current.is_on {
      <button class="small" on.click={modal.open(:target)}>"Edit target…"</button>
    }
  </section>
}
