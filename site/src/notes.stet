// What went wrong in the drop that's being replayed. Each note leads to its moment.
import browser
import ./rules/replay { Replay }
import ./show
import ./watching
import ./words

pub view Notes(replay: Replay) {
  live has_crashed = replay.recording.last().phase == :fallen

  // Where ../style.css keeps the stage in view, the page may have been scrolled so that it hides
  // the notes.
  task come_into_view {
    theater = document.query_selector(".theater") else return
    if window.get_computed_style(theater).get_property_value("position") == "sticky" {
      Window.scroll_into_view("notes")
    }
  }

  if show.misses.is_empty() and not @has_crashed {
    <p id="notes" class="notes">"She caught every rose."</p>
  } else {
    <ul id="notes" class="notes" aria-label="Notes">
      for miss in show.misses {
        <Note moment={miss.moment} shown={replay.moment}>
          {words.miss_note(miss, replay.recording.moments[miss.moment].ribbon)}
        </Note>
      }
      if @has_crashed {
        <Note moment={replay.recording.end()} shown={replay.moment}>
          {words.crash_note(replay.recording.last().ribbon)}
        </Note>
      }
    </ul>
  }
}

view Note(moment: Size, shown: Size, children: view()) {
  <li>
    <button aria-current={moment == shown} on.click={watching.steer(it => it.pause_at(moment))}>
      children()
    </button>
  </li>
}
