// The tags on the roses' threads. They're text, so that they can be read on the smallest stage.
import ./rules/misses { in_order }
import ./rules/theater { height, width }
import ./rules/vector { Vector }
import ./show
import ./words

pub view RoseNumbers() {
  for i, rose in in_order(show.drop.roses) key i {
    <Tag place={rose.place} class="rose-number" class.caught={rose.is_caught}>
      <span class="sr-only">"Rose "</span>
      "{i + 1}"
      if rose.is_caught { <span class="sr-only">" (caught)"</span> }
    </Tag>
  }
}

// How much nearer she had to come on her last try.
pub view Shortfalls() {
  for miss in show.misses {
    <Tag place={miss.place} class="shortfall">{words.shortfall(miss)}</Tag>
  }
}

view Tag(place: Vector, children: view(), ...p) {
  <p
    class="tag"
    style.left="{100.0 * place.x / width}%"
    style.top="{100.0 * place.y / height}%"
    ...
  >
    children()
  </p>
}
