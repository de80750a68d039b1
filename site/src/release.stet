// The controls under the stage, for pulling her aside and letting her go.
import ./rules/drop { widest_pull }
import ./show
import ./words

pub view Release() {
  live pull: Int = show.rehearsal.pull

  <div class="release">
    <label for="pull">"Pull"</label>
    <input
      id="pull"
      type="range"
      min={-widest_pull}
      max={widest_pull}
      aria-valuetext={words.pull(show.rehearsal.pull)}
      value={@pull}
      on.input={show.pull_to(value)}
    />
    <span class="angle">{words.pull(show.rehearsal.pull)}</span>
    <button class.primary={show.is_waiting} on.click={show.let_go_or_hoist()}>
      if show.is_waiting { "Let go" } else { "Hoist her up" }
    </button>
  </div>
}
