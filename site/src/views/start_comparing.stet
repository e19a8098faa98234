// What a draft has in place of a what-if.
import ../workspace

pub view StartComparing() {
  <section aria-label="New plan">
    <p class="muted">"Once your numbers are in, make them the baseline for later changes."</p>
    <button class="small primary" on.click={workspace.make_baseline()}>"Start comparing"</button>
  </section>
}
