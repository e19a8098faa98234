import widgets/dialog
import widgets/shortcuts
import ../commands
import ../modal

pub view Help() {
  <dialog.Dialog aria-label="How it works" on.close={modal.close()}>
    <div class="stack">
      <h2 tabindex="-1" autofocus>"How it works"</h2>
      <p>
        <strong>"Follow the calls. "</strong>
        "Center a team, and pick a stream on either side of it. The trail counts the calls that take your whole route."
      </p>
      <p>
        <strong>"Try a change. "</strong>
        "Move any share, and see the hours that it adds to each team or takes away. A step's shares always total 100%."
      </p>
      <p>
        <strong>"Callers aren't calls. "</strong>
        "Someone who reaches a team three times is one caller, with two repeat visits, and makes three calls there. Every figure is a weekly average."
      </p>
      <p>
        <strong>"Transfers and overflows. "</strong>
        "A team handles a call before it transfers it, so both teams do work. A call that overflows leaves the queue unanswered."
      </p>
      <p>
        <strong>"Service targets. "</strong>
        "The people needed are an average, until you turn on a target in Staffing. Then each period has enough seats, or people at the phones, to answer its calls in time."
      </p>
      <p>
        <strong>"Traps. "</strong>
        "A loop with no way out would make endless work, so it gets no staffing estimate."
      </p>
      <shortcuts.Sheet commands={commands.all}/>
      <div class="row"><button class="end" on.click={modal.close()}>"Close"</button></div>
    </div>
  </dialog.Dialog>
}
