// Every step and stream at once, drawn as the jacks and cords of a switchboard. No cord crosses a
// name, however tangled the plan is.
import graph
import ../marks
import ../rules/plan { Plan }
import ../rules/streams { Stream }
import ../wording
import ../workspace
import ./kind_icon { KindIcon }

const row_height = 40.0
const thickest_cord = 30.0
const thinnest_cord = 1.5
const endless_cord = 6.0

pub view Switchboard() {
  live order = calling_order(workspace.plan)
  live flows = workspace.plan.links()
    .filter(link => link.share > 0)
    .map(link => Stream.along(link, workspace.plan, workspace.forecast))

  <p class="muted">
    "Cords on the right carry calls down the board, and those on the left carry them back up. Pick a step to light up its cords."
  </p>
  <div class="board">
    <Cords class="upward" is_downward={false} order={@order} flows={@flows}/>
    <div style.grid-auto-rows="{row_height}px">
      for at in @order { <Jack at={at}/> }
    </div>
    <Cords class="downward" is_downward={true} order={@order} flows={@flows}/>
  </div>
}

// The steps by kind, and within each kind in the order that a caller could first meet them.
fn calling_order(plan: Plan) -> List<Size> {
  var met =
    graph.reachable(plan.positions_of(:line), at => plan.links_from(at).map(link => link.route.to))
  for at in 0..plan.steps.size { met.add(at) }

  met.keys().sorted_by(at => Int(plan.steps[at].kind()))
}

view Jack(at: Size) {
  live calls = workspace.forecast.calls_at(at)

  <button
    class="plain jack"
    class.trapped={@calls is none}
    aria-current={if at == marks.center { "true" } else { "false" }}
    on.click={marks.center_on(at)}
  >
    <KindIcon kind={workspace.plan.steps[at].kind()}/>
    <strong class="clipped"><bdi>{workspace.name_of(at)}</bdi></strong>
    <span>
      if @calls is some(calls) { {wording.count(calls)} } else { "Trap" }
    </span>
  </button>
}

view Cords(is_downward: Bool, order: [Size], flows: [Stream], ...svg) {
  live height = F64(order.size) * row_height
  live busiest = flows.filter_map(stream => stream.calls).max() else 0.0

  <svg
    viewBox="0 0 100 {@height}"
    preserveAspectRatio="none"
    style.height="{@height}px"
    aria-hidden="true"
    ...
  >
    for stream in flows key (stream.link.from, stream.link.exit) {
      from = order.find(stream.link.from) else panic("every step has a jack")
      to = order.find(stream.link.route.to) else panic("every step has a jack")
      if (to > from) != is_downward { continue }
      <path
        class="cord passage-{stream.passage.name}"
        class.endless={stream.calls is none}
        class.lit={order[from] == marks.center or order[to] == marks.center}
        d={cord_path(from, to, order.size)}
        stroke-width={thickness(stream.calls, @busiest).to_fixed(1)}
      />
    }
  </svg>
}

// A longer cord hangs further out, so that it clears the shorter ones.
fn cord_path(from: Size, to: Size, rows: Size) -> Text {
  (start, end) = ((F64(from) + 0.5) * row_height, (F64(to) + 0.5) * row_height)
  if from == to {
    return "M0 {start + 8.0} C22 {start + 20.0} 22 {start - 20.0} 0 {start - 8.0}"
  }

  reach = 130.0 * (F64((Int(to) - from).abs()) / F64(rows)).sqrt()
  "M0 {start} C{reach} {start} {reach} {end} 0 {end}"
}

fn thickness(calls: F64?, busiest: F64) -> F64 {
  counted = calls else return endless_cord
  if counted == 0.0 { thinnest_cord } else { max(thinnest_cord, counted / busiest * thickest_cord) }
}
