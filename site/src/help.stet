import icons { Icon }
import widgets/dialog
import widgets/shortcuts
import ./keys

pub view HelpButton() {
  var is_open = false

  <button class="ghost small" on.click={@is_open = true}>
    <Icon name={icons.circle_help}/>
    "How to play"
  </button>
  if @is_open {
    <dialog.Dialog aria-label="How to play" on.close={@is_open = false}>
      <div class="help">
        <header>
          <h2>"How to play"</h2>
          <button class="ghost" on.click={@is_open = false}>"Close"</button>
        </header>
        <Steps/>
        <shortcuts.Sheet commands={keys.commands}/>
      </div>
    </dialog.Dialog>
  }
}

view Steps() {
  <ol>
    <li>
      <b>"Wind her. "</b>
      "Use the buttons, or tap or circle her in the close-up. She falls as far as you wind, and the slippers show where she'll stop."
    </li>
    <li>
      <b>"Choose the order. "</b>
      "Her arms unroll quickly, and her waist slowly with many turns. A hitch sends her the other way, and a slipknot makes her pause. The last wrap on is the first off. Drag the list to wind her again in another order."
    </li>
    <li>
      <b>"Pull her aside, and let go. "</b>
      "The dotted line shows how she'll begin, and rings each rose that it reaches. It grows longer each time you try."
    </li>
    <li>
      <b>"Replay the drop. "</b>
      "Press Replay on the review to watch it again, slowly, a moment at a time or from wrap to wrap. Each missed rose has a note that says how near she came, and on which wrap. Press a note to see that moment."
    </li>
    <li>
      <b>"Learn from the last try. "</b>
      "While she waits, a pale band shows the way that she last fell, and each rose that she missed says by how much."
    </li>
  </ol>
}
