// What the announcer says, before, during and after a drop.
import ./show
import ./words

// A line with more characters than this may not fit on one row.
const longest_row = 42

pub view Announcer() {
  live line = words.announcement(show.drop, show.act.showpiece, not show.is_waiting)

  <p class="announcer" role="status">
    <span
      key={@line}
      class.call={not show.is_waiting}
      class.long={@line.char_count() > longest_row}
    >
      {@line}
    </span>
  </p>
}
