// What the announcer says during a drop, and the card that sums it up.
import ./rules/tricks
import ./rules/verdict { Stars, Verdict }
import ./show
import ./words

pub view Announcer() {
  live line = words.announcement(show.drop)

  <p class="announcer" role="status">
    <span key={@line} class.call={not show.is_waiting}>{@line}</span>
  </p>
}

pub view Review(verdict: Verdict) {
  live names = tricks.completed(show.drop.ribbon).map(trick => trick.title())

  // The card keeps out of her way.
  <section class="review" class.low={show.drop.place().y < 590.0} aria-label="Review">
    <header>
      <h2>{words.headline(verdict)}</h2>
      if verdict.is_a_success() { <StarRow stars={verdict.stars()}/> }
    </header>
    <p class="summary" role="alert">{words.summary(verdict, show.act.roses.size)}</p>
    <ul class="tricks" aria-label="Tricks completed">
      for i, name in @names key i { <li>{name}</li> }
      for piece in tricks.showpieces(show.drop.ribbon) key piece {
        <li class="showpiece">{piece.title}</li>
      }
      if @names.is_empty() { <li>"No tricks at all"</li> }
    </ul>
    <div class="buttons">
      <button class.primary={not verdict.is_a_success()} on.click={show.hoist()}>
        "Try again"
      </button>
      if verdict.is_a_success() {
        <button class="primary" on.click={show.open_next_act()}>"Next act"</button>
      }
    </div>
  </section>
}

view StarRow(stars: Stars) {
  <p class="stars" role="img" aria-label="{stars} of 3 stars">
    for star in 1..=3 { <span class.earned={star <= stars}>"★"</span> }
  </p>
}
