// The card that sums up a finished drop.
import browser
import icons { Icon }
import page
import ./double_click
import ./rules/tricks
import ./rules/verdict { Stars, Verdict }
import ./show
import ./watching
import ./words

// This is about half way from the rigging to the boards. If her waist ends above it, the card goes
// at the foot of the stage, and otherwise at the top, so that it keeps out of her way.
const half_way_down = 520.0

pub view Review(verdict: Verdict) {
  live pieces = tricks.showpieces(show.drop.ribbon)
  live has_stopped_high = show.drop.place().y < half_way_down

  // A card that's below the stage may open off the screen. Someone who has scrolled past the stage
  // is left where they are.
  task come_into_view {
    await next_draw()
    (stage, card) = (page.rect("#stage") else return, page.rect("#review") else return)
    foot = stage.y + stage.height
    if 0.0 < foot <= card.y { Window.scroll_into_view("review") }
  }

  <section id="review" class="review" class.low={@has_stopped_high} aria-label="Review">
    <header>
      <h2>{words.headline(verdict)}</h2>
      if verdict.is_a_success() { <StarRow stars={verdict.stars()}/> }
    </header>
    <p class="summary" role="alert">{words.summary(verdict, show.act.roses.size)}</p>
    <Tricks/>
    if not @pieces.is_empty() {
      <ul class="showpieces" aria-label="Showpieces completed">
        for piece in @pieces key piece { <li class="showpiece">{piece.title}</li> }
      </ul>
    }
    <div class="buttons" on.click={double_click.absorb_after(event)}>
      <button class.primary={not verdict.is_a_success()} on.click={show.hoist()}>
        "Try again"
      </button>
      <button id="replay" on.click={watching.open(show.reviewed_try)}>"Replay"</button>
      if verdict.is_a_success() {
        <button class="primary" on.click={show.open_next_act()}>"Next act"</button>
      }
    </div>
  </section>
}

// This is the only part of the card that scrolls, and a phone draws no scroll bar to show it.
view Tricks() {
  live names = tricks.completed(show.drop.ribbon).map(trick => trick.title())
  var has_more = false

  fn keep_measuring(list: Element) {
    ResizeObserver(_ => @has_more = list.scroll_height > list.client_height).observe(list)
  }

  <ul
    class="tricks"
    aria-label="Tricks completed"
    tabindex={if @has_more { 0 } else { -1 }}
    on.mount={keep_measuring(element)}
  >
    for i, name in @names key i { <li>{name}</li> }
    if @names.is_empty() { <li>"No tricks at all"</li> }
  </ul>
  if @has_more {
    <p class="more"><Icon name={icons.chevrons_down}/>"Scroll to see all {@names.size} tricks"</p>
  }
}

view StarRow(stars: Stars) {
  <p class="stars" role="img" aria-label="{stars} of 3 stars">
    for star in 1..=3 {
      <span class.earned={star <= stars}>
        if star <= stars { "★" } else { "☆" }
      </span>
    }
  </p>
}
