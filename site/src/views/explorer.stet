// The centered step, with the streams that come in on its left and go out on its right.
import ../marks
import ../rules/streams { Passage, Stream }
import ../rules/trail { Direction }
import ../typed_numbers { ShapeButton }
import ../wording
import ../workspace
import ./fan { Ribbon }
import ./kind_icon { KindIcon }

pub view Explorer(at: Size) {
  live step = workspace.plan.steps[at]
  live incoming = streams.incoming(workspace.plan, workspace.forecast, at)
  live outgoing = streams.outgoing(workspace.plan, workspace.forecast, at)
  live dialed = if @step.role is :line(callers) { some(F64(callers)) } else { none }

  <div class="explorer">
    <Side direction={:incoming} flows={@incoming} dialed={@dialed}/>
    <div
      class="hub"
      id="hub"
      tabindex="-1"
      class.trapped={workspace.forecast.calls_at(at) is none}
      style.min-height="{fan.trunk + 24.0}px"
    >
      <KindIcon kind={@step.kind()}/>
      <strong><bdi>{@step.name}</bdi></strong>
      <small>
        if workspace.forecast.calls_at(at) is some(calls) {
          {wording.calls(calls)}
        } else {
          "In a trap"
        }
      </small>
    </div>
    <Side direction={:outgoing} flows={@outgoing}/>
  </div>
}

pub view Legend() {
  <ul class="legend" aria-label="Kinds of stream">
    for passage in Passage.all { <li class="passage-{passage.name}">{passage.label}</li> }
  </ul>
}

// A line's new callers come from no step, so they get a ribbon of their own, after the others.
view Side(direction: Direction, flows: [Stream], dialed: F64? = none) {
  live volumes = flows.map(stream => stream.calls) + if dialed is none { [] } else { [dialed] }

  // An incoming card has a third line of text.
  live ribbons = fan.lay_out(@volumes, if direction == :incoming { 56.0 } else { 48.0 })
  live overhang = fan.overhang(@ribbons)

  <section class="wing side-{direction.name}" aria-label="{direction.name} streams">
    <div class="cards" style.gap="{fan.card_gap}px" style.margin-bottom="{-@overhang}px">
      <h3 class="eyebrow">
        if direction == :incoming { "Coming in from" } else { "Going out to" }
      </h3>
      for i, stream in flows key (stream.link.from, stream.link.exit) {
        <StreamCard stream={stream} direction={direction} height={@ribbons[i].card_height}/>
      }
      if dialed is some(callers) {
        <div class="stream passage-choice" style.height="{@ribbons[flows.size].card_height}px">
          <strong>"New callers"</strong>
          <b>{wording.count(callers)}</b>
        </div>
      }
      if @volumes.is_empty() {
        <p class="muted">
          if direction == :incoming { "No route leads here yet." } else { "Calls end here." }
        </p>
      }
    </div>
    <svg viewBox="0 -50 100 100" preserveAspectRatio="none" aria-hidden="true">
      for i, stream in flows key (stream.link.from, stream.link.exit) {
        <ShapeButton
          class="followable passage-{stream.passage.name}"
          class.endless={stream.calls is none}
          class.on-trail={marks.trail.continues_by(stream.link, direction)}
          on.click={follow(stream, direction)}
        >
          <Band ribbon={@ribbons[i]}/>
        </ShapeButton>
      }
      if dialed is not none {
        <Band ribbon={@ribbons[flows.size]} class="passage-choice"/>
      }
    </svg>
  </section>
  if @overhang > 0.0 { <div class="overhang" style.height="{@overhang}px"></div> }
}

fn follow(stream: Stream, direction: Direction) {
  marks.follow(stream.link, direction)
  Window.focus("hub")
}

view StreamCard(stream: Stream, direction: Direction, height: F64) {
  live name = workspace.name_of(stream.far_end(direction))
  live percent = wording.percent(stream.link.fraction())

  <button
    class="plain stream passage-{stream.passage.name}"
    class.endless={stream.calls is none}
    class.on-trail={marks.trail.continues_by(stream.link, direction)}
    style.height="{height}px"
    data-tip={describe(stream)}
    on.click={follow(stream, direction)}
  >
    <strong class="clipped"><bdi>{@name}</bdi></strong>
    <b>
      if stream.calls is some(calls) { {wording.count(calls)} } else { "Trap" }
    </b>
    if direction == :incoming {
      <small class="clipped">
        "{@percent} of "<bdi>{@name}</bdi>"{wording.possessive_ending(@name)} calls"
      </small>
      <small class="clipped"><bdi>{stream.label()}</bdi></small>
    } else {
      <small class="clipped">"{@percent} · "<bdi>{stream.label()}</bdi></small>
    }
  </button>
}

fn describe(stream: Stream) -> Text {
  (from, to) = (workspace.name_of(stream.link.from), workspace.name_of(stream.link.route.to))
  "{wording.isolated(stream.label())}: {wording.percent(stream.link.fraction())} of the calls at {from} go to {to}"
}

// This has the card on the left. The style sheet mirrors it for the outgoing side.
view Band(ribbon: Ribbon, ...g) {
  (card, hub, half) = (ribbon.card_y, ribbon.hub_y, ribbon.thickness / 2.0)
  <g role="presentation" class.dry={ribbon.thickness == 0.0} ...>
    <path
      class="band"
      d="M0 {card - half} C50 {card - half} 50 {hub - half} 100 {hub - half} v{ribbon.thickness} C50 {hub + half} 50 {card + half} 0 {card + half}"
    />
    <path class="current" d="M0 {card} C50 {card} 50 {hub} 100 {hub}"/>
  </g>
}
