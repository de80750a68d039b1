// The controls under the stage, for pulling her aside and letting her go.
import ./rules/drop { widest_pull }
import ./show
import ./slider { Slider }
import ./words

pub view Release() {
  <div class="release">
    <label for="pull">"Pull"</label>
    <Slider
      id="pull"
      min={-widest_pull}
      max={widest_pull}
      aria-valuetext={words.pull(show.rehearsal.pull)}
      position={show.rehearsal.pull}
      on.slide={show.pull_to(value)}
    />
    <span class="angle">{words.pull(show.rehearsal.pull)}</span>
    <button class.primary={show.is_waiting} on.click={show.let_go_or_hoist()}>
      if show.is_waiting { "Let go" } else { "Hoist her up" }
    </button>
  </div>
}
