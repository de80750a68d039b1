// The list of acts, and what the chosen one asks for.
import icons { Icon }
import widgets/menus
import widgets/tabs
import ./paint/pen { color_of }
import ./rules/acts { program }
import ./rules/theater { widest_gap }
import ./rules/tricks { move_name }
import ./rules/verdict { whisker }
import ./show
import ./words

const numerals: List<Text> = ["I", "II", "III", "IV", "V", "VI", "VII", "VIII"]

pub view Playbill() {
  // The last tab is the encore that's open, or else the first that's still to be won.
  live encore = if show.act_number >= program.size {
    show.act_number
  } else {
    show.progress.first_unwon(from: program.size)
  }

  <div class="playbill">
    <tabs.Tabs
      id="acts"
      aria-label="Acts"
      items={List.filled_by(program.size, i => i) + [@encore]}
      selected={show.act_number}
      on.select={show.open_act(value)}
    >
      view label(number) { <ActLabel number={number}/> }
    </tabs.Tabs>
    <Encores/>
    <tabs.Panel id="acts">
      <div class="act">
        <h2>{show.act.title}</h2>
        <p class="advice">{show.act.advice}</p>
        <Goals/>
        <Prompter key={show.act_number}/>
      </div>
    </tabs.Panel>
  </div>
}

// They take up one line until it's opened, however many have been won. A Select would keep the
// letter keys from the game while it had the focus.
view Encores() {
  live on_offer = show.progress.encores_on_offer()

  if @on_offer.size > 1 {
    <menus.Menu class="encores" aria-label="Choose an encore">
      view label() {
        "Choose an encore"
        <small>"{@on_offer.size - 1} won"</small>
        <Icon name={icons.chevron_down}/>
      }
      for number in @on_offer {
        <menus.RadioItem checked={number == show.act_number} on.click={show.open_act(number)}>
          <ActLabel number={number}/>
        </menus.RadioItem>
      }
    </menus.Menu>
  }
}

view ActLabel(number: Int) {
  live name = if number < program.size {
    "Act {number + 1}"
  } else {
    "Encore {number - program.size + 1}"
  }

  live stars = show.progress.stars_for(number)

  <span class="numeral" aria-hidden="true">{numerals.get(number) else @name}</span>
  <span class="won" aria-hidden="true">"{"★".repeat(@stars)}{"·".repeat(3 - @stars)}"</span>
  <span class="sr-only">"{@name}, {@stars.with_noun("star", "stars")}"</span>
}

view Goals() {
  live success = if show.verdict is some(verdict) and verdict.is_a_success() {
    some(verdict)
  } else {
    none
  }

  <ul class="goals" aria-label="Stars to earn">
    <Goal is_met={@success is not none}>
      "Catch {words.all_roses(show.act.roses.size)}, and stop within {words.distance(widest_gap)} of the stage."
    </Goal>
    <Goal is_met={@success?.has_showpiece else false}>
      "Do it with " <ShowpieceMoves/> "."
    </Goal>
    <Goal is_met={@success?.is_by_a_whisker() else false}>
      "Do it by a whisker: {words.distance(whisker)} or less."
    </Goal>
  </ul>
}

view ShowpieceMoves() {
  <b>{show.act.showpiece.title}</b>
  ": "
  for i, wrap in show.act.showpiece.moves key i {
    if i > 0 { ", " }
    <span style.color={color_of(wrap)}>{move_name(wrap)}</span>
  }
}

// On a phone the playbill is below the first screen, so this much of it is repeated above the
// stage.
pub view Placard() {
  <div class="placard">
    <div class="title">{show.act.title}</div>
    <div><ShowpieceMoves/></div>
  </div>
}

view Goal(is_met: Bool, children: view()) {
  <li class.met={is_met}>
    <span class="star" role="img" aria-label={if is_met { "Earned" } else { "Not earned" }}>
      if is_met { "★" } else { "☆" }
    </span>
    <span class="goal">children()</span>
  </li>
}

view Prompter() {
  <details>
    <summary>"Stuck? Ask the prompter"</summary>
    <p class="prompt">{words.prompt(show.act.answer)}</p>
  </details>
}
