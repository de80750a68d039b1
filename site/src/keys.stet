// The keyboard's shortcuts. Space, Enter and the arrows are left to the controls.
import widgets/shortcuts { Command }
import ./music_box
import ./pulling
import ./rules/wrap { Wrap }
import ./show
import ./watching

pub type Order = wind(Wrap) | unwind | pull(degrees: Int) | go | replay | mute

pub const commands: List<Command<Order>> = [
  Command { id: :wind(:arms), label: "Wind her arms", keys: "a" },
  Command { id: :wind(:waist), label: "Wind her waist", keys: "w" },
  Command { id: :wind(:knees), label: "Wind her knees", keys: "k" },
  Command { id: :wind(:hitch), label: "Tie a hitch", keys: "h" },
  Command { id: :wind(:knot), label: "Tie a slipknot", keys: "s" },
  Command { id: :unwind, label: "Unwind the last wrap", keys: "u" },
  Command { id: :pull(-5), label: "Pull her left", keys: "," },
  Command { id: :pull(5), label: "Pull her right", keys: "." },
  Command { id: :go, label: "Let go, or hoist her up", keys: "g" },
  Command { id: :replay, label: "Replay, or go back to the review", keys: "r" },
  Command { id: :mute, label: "Turn the sound on or off", keys: "m" },
]

var listener = shortcuts.Listener()

pub fn press(event: KeyEvent) {
  if event.key == "Escape" { pulling.cancel() }
  order = @listener.press(event, commands) else return
  if event.repeat and order is not :pull(_) { return }
  match order {
    :wind(wrap) => show.wind(wrap)
    :unwind => if show.rehearsal.cues.last() is some(cue) { show.remove(cue.id) }
    :pull(degrees) => show.pull_to(show.rehearsal.pull + degrees)
    :go => show.let_go_or_hoist()
    :replay => watching.open_or_go_back(show.reviewed_try)
    :mute => music_box.toggle()
  }
}
