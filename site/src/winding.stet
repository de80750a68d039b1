// The controls for winding her, the list of her wraps, and where the ribbon has got to.
import icons { Icon }
import extra/sortable { Sortable }
import ./close_up { CloseUp }
import ./paint/pen { color_of }
import ./rules/ribbon { ribbon_length }
import ./rules/tricks { move_name }
import ./rules/wrap { Wrap }
import ./show
import ./words

pub view Winding() {
  <section class="winding" aria-label="Winding">
    <div class="spools">
      <h2>"Wind the ribbon"</h2>
      <CloseUp/>
      <div class="choices">
        for wrap in [Wrap.arms, Wrap.waist, Wrap.knees, Wrap.hitch, Wrap.knot] {
          <WindButton wrap={wrap}/>
        }
      </div>
    </div>
    <Wraps/>
    <Gauge/>
  </section>
}

view WindButton(wrap: Wrap) {
  <button
    class="choice"
    style.--tint={color_of(wrap)}
    aria-label={wrap.title}
    disabled={not show.rehearsal.has_room_for(wrap)}
    on.click={show.wind(wrap)}
  >
    <b>{wrap.title}</b>
    <small>"{move_name(wrap)}, " <span class="length">"{wrap.length / 10} cm"</span></small>
  </button>
}

// The outermost wrap is at the top, so the list reads downward as she falls.
view Wraps() {
  live cues = show.rehearsal.cues.reversed()
  live off_count = show.drop.ribbon.came_off.size

  <div class="wraps">
    // Undo has a place of its own, so a second press can't land on it. The header takes the focus
    // when it goes.
    <header tabindex="-1">
      <h2>"Last on, first off"</h2>
      if show.can_undo {
        <button class="small" on.click={show.undo()}>"Undo"</button>
      }
      <button class="ghost small" disabled={@cues.is_empty()} on.click={show.unwind_all()}>
        "Unwind all"
      </button>
    </header>
    <div class="scroller">
      if @cues.is_empty() {
        <p class="muted">"She has no wraps yet. They pile up here, and come off from the top."</p>
      }
      <Sortable
        items={@cues}
        id={cue => cue.id}
        name={cue => cue.wrap.title}
        label="Wraps, in the order that they come off"
        on.move={show.move(value.id, value.to.index)}
      >
        view row(cue) {
          depth = @cues.find(cue) else 0
          <div
            class="cue"
            class.off={depth < @off_count}
            class.running={depth == @off_count and show.is_falling}
            style.--tint={color_of(cue.wrap)}
          >
            <b>{cue.wrap.title}</b>
            <small>{move_name(cue.wrap)}</small>
            <button
              class="ghost icon"
              aria-label="Remove wrap {depth + 1}"
              on.click={show.remove(cue.id)}
            >
              <Icon name={icons.x}/>
            </button>
          </div>
        }
      </Sortable>
    </div>
  </div>
}

view Gauge() {
  live wound = show.drop.ribbon.rounded().0
  live free = show.drop.ribbon.rounded().1

  <div class="gauge">
    <div class="bar" aria-hidden="true">
      <span style.flex-grow={show.drop.ribbon.above}></span>
      <span class="wound" style.flex-grow={@wound}></span>
      <span style.flex-grow={show.drop.ribbon.tail}></span>
    </div>
    <p class="sum">
      "{words.distance(@wound)} wound + {words.distance(@free)} free = {ribbon_length / 1000} m"
    </p>
    <p
      class="forecast"
      class.good={show.landing is :just_above(_)}
      class.bad={show.landing == :on_the_stage}
      aria-live="polite"
    >
      {words.forecast(show.landing, show.drop.is_over())}
    </p>
  </div>
}
