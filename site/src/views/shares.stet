// The sliders and fields that share a step's calls among its routes.
import icons { Icon }
import ../marks
import ../modal
import ../rules/split { Percent, Share, Split, Tenths }
import ../rules/streams { Stream }
import ../rules/study { Change }
import ../rules/tuning
import ../saving
import ../typed_numbers { ToggleButton }
import ../wording
import ../workspace

// How things stood when a slider was first moved. Each move starts again from here, so the other
// shares keep their proportions even if it's dragged to 100% and back.
data Drag { exit: Size, split: Split, pins: List<Size> }

pub view Shares(at: Size, exits: Split) {
  var drag: Drag? = none
  var dragged_revision = 0

  live flows = streams.outgoing(workspace.plan, workspace.forecast, at)
  live pins = marks.pins.at(at)

  fn slide(exit: Size, share: Share) {
    // Any other change since the last move, such as an Undo, has ended the drag.
    if @drag?.exit != exit or @dragged_revision != saving.revision { @drag = none }
    start = copy (@drag else Drag { exit, split: exits, pins: @pins })
    var tuned = start.split, pinned = copy start.pins
    tuning.set_and_pin(edit tuned, edit pinned, exit, share)
    if tuned != exits {
      change: Change = :set_exits(at, tuned)
      is_made = if @drag is none {
        workspace.make_change(change)
      } else {
        workspace.extend_last_change(change)
      }

      if not is_made { return }
      @drag = start
      @dragged_revision = saving.revision
    }

    marks.set_pins(at, pinned)
  }

  fn set_pin(exit: Size, is_on: Bool) {
    @drag = none
    others = @pins.filter(pinned => pinned != exit)
    marks.set_pins(at, if is_on { others + [exit] } else { others })
  }

  <section class="shares">
    <header>
      <h3 class="eyebrow">"Where its calls go"</h3>
      <span class="badge success">
        "Total {wording.percent(@flows.sum(it => it.link.fraction()))}"
      </span>
    </header>
    for exit, stream in @flows key exit {
      <ShareRow
        stream={stream}
        is_pinned={@pins.has(stream.link.exit)}
        is_only={@flows.size == 1}
        on.slide={slide(exit, value)}
        on.release={@drag = none}
        on.pin={set_pin(exit, value)}
      />
    }
    <small class="muted">
      if @flows.size == 1 {
        "A step's only route takes all of its calls. Add another to share them."
      } else {
        "A share that you set is pinned, and the others make up the difference, overflows last. The oldest pin gives way if they can't."
      }
    </small>
  </section>
}

view ShareRow(
  stream: Stream,
  is_pinned: Bool,
  is_only: Bool,
  on.slide: Share,
  on.release,
  on.pin: Bool,
) {
  live name = workspace.name_of(stream.link.route.to)
  live percent: Percent = Tenths.units(stream.link.share)

  <div
    class="share passage-{stream.passage.name}"
    role="group"
    aria-label="{@name}: {stream.label()}"
  >
    <p class="clipped">
      <strong><bdi>{@name}</bdi></strong>" "<small class="muted"><bdi>{stream.label()}</bdi></small>
    </p>
    <button
      class="ghost icon small"
      aria-label="Edit the route to {@name}"
      on.click={modal.open(:route(stream.link.from, stream.link.exit))}
    >
      <Icon name={icons.ellipsis}/>
    </button>
    <input
      type="range"
      min="0"
      max="100"
      step="0.1"
      aria-label="Slide the share to {@name}"
      disabled={is_only}
      value={@percent}
      on.input={on.slide(value.units)}
      on.blur={on.release()}
    />
    <span class="input">
      <input
        id="share-{stream.link.exit}"
        inputmode="decimal"
        aria-label="Share to {@name}"
        disabled={is_only}
        value={@percent}
        on.change={
          on.slide(value.units)
          on.release()
        }
        // The browser reports no change if the text is as it was, but Enter should still pin it.
        on.keydown.enter={Window.report_change("share-{stream.link.exit}")}
      />
      "%"
    </span>
    <ToggleButton
      class="ghost icon small pin"
      aria-label="Pin the share to {@name}"
      disabled={is_only}
      is_on={is_pinned}
      on.turn={on.pin(value)}
    >
      <Icon name={icons.pin}/>
    </ToggleButton>
  </div>
}
