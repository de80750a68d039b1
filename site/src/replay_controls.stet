// The controls under the stage, for moving about in a replay.
import ./double_click
import ./rules/replay { Replay }
import ./slider { Slider }
import ./watching { steer }
import ./words

pub view ReplayControls(replay: Replay) {
  // The browser scrolls to "Pause" as it takes the focus. If both don't fit, the stage comes first.
  task show_the_stage { Window.scroll_into_view("stage") }

  <section class="replay" aria-label="Replay controls">
    <div class="timeline">
      <button
        class="primary"
        autofocus
        on.click={steer(it => if it.is_playing { it.pause() } else { it.play() })}
      >
        if replay.is_playing { "Pause" } else { "Play" }
      </button>
      <label for="moment">"Moment"</label>
      <Slider
        id="moment"
        min="0"
        max={replay.recording.end()}
        aria-valuetext={words.time(replay.moment)}
        position={replay.moment}
        on.grab={steer(it => it.pause())}
        on.slide={steer(it => it.pause_at(value))}
      />
      <span class="time">{words.time(replay.moment)}</span>
    </div>
    <div class="steps">
      <button aria-pressed={replay.is_slow} on.click={steer(it => it.is_slow = not it.is_slow)}>
        "Slow"
      </button>
      <button on.click={steer(it => it.previous_wrap())}>"Previous wrap"</button>
      <button on.click={steer(it => it.next_wrap())}>"Next wrap"</button>
      <button
        class="back"
        on.click={
          double_click.absorb_after(event)
          watching.back_to_review()
        }
      >
        "Back to review"
      </button>
    </div>
  </section>
}
