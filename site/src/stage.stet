// The stage is three canvases, one over another, so that only the middle one has to be painted on
// every frame.
import browser
import ./announcer { Announcer }
import ./frame_clock { FrameClock }
import ./motion/acrobat { Acrobat }
import ./motion/petals { Petals }
import ./paint/chalk { paint_last_try, paint_shortfall }
import ./paint/pen { fresh }
import ./paint/performance { paint_marks, paint_performance }
import ./paint/proscenium { paint_proscenium }
import ./paint/roses { paint_petals }
import ./paint/scenery { paint_scenery }
import ./pulling
import ./rose_tags { RoseNumbers, Shortfalls }
import ./rules/acts { Scene }
import ./rules/drop { Drop }
import ./rules/theater { height, width }
import ./show
import ./watching

// The still canvases are painted again if the window moves to a sharper screen.
var pixel_ratio = 1.0

pub view Stage() {
  <div id="stage" class="stage">
    <canvas
      key={"{show.act.scene.name} {@pixel_ratio}"}
      aria-hidden="true"
      on.mount={keep_scenery(element, show.act.scene)}
    ></canvas>
    <canvas
      role="img"
      aria-label="The stage"
      class.held={pulling.is_pulling}
      on.mount={await animate(element)}
      on.pointerdown={pulling.press(event)}
      on.pointermove={pulling.drag(event)}
      on.pointerup={pulling.release(event)}
      on.pointercancel={pulling.cancel()}
    ></canvas>
    <canvas key={"{@pixel_ratio}"} aria-hidden="true" on.mount={keep_proscenium(element)}></canvas>
    if show.is_waiting { <Shortfalls/> } else if watching.is_open { <RoseNumbers/> }
    <Announcer/>
  </div>
}

fn keep_scenery(canvas: HTMLCanvasElement, scene: Scene) {
  ResizeObserver(_ => if fresh(canvas, width, height) is some(pen) { paint_scenery(pen, scene) })
    .observe(canvas)
}

fn keep_proscenium(canvas: HTMLCanvasElement) {
  ResizeObserver(_ => if fresh(canvas, width, height) is some(pen) { paint_proscenium(pen) })
    .observe(canvas)
}

fn animate(canvas: HTMLCanvasElement) {
  var acrobat = Acrobat(show.drop)
  var petals = Petals()
  var last_seen = show.drop
  var cuts_seen = watching.cuts
  var clock = await FrameClock.start()
  loop {
    seconds = await clock.next_frame()
    if cuts_seen == watching.cuts {
      scatter_petals(edit petals, last_seen)
    } else {
      acrobat.cut_to(show.drop)
      petals.clear()
    }

    (last_seen, cuts_seen) = (show.drop, watching.cuts)
    acrobat.follow(show.drop, seconds)
    petals.drift(seconds)

    @pixel_ratio = window.device_pixel_ratio
    pen = fresh(canvas, width, height) else return
    if show.is_waiting { paint_last_try(pen, show.last_path) }
    paint_marks(pen, show.drop, show.path, show.rehearsal.known_ticks(), show.is_waiting)
    paint_performance(pen, show.drop, acrobat)
    for miss in show.misses {
      if watching.is_open and miss.moment == show.drop.ticks {
        paint_shortfall(pen, acrobat.waist(), miss.place)
      }
    }

    paint_petals(pen, petals.all)
  }
}

fn scatter_petals(edit petals: Petals, last_seen: Drop) {
  if show.is_waiting { petals.clear() }
  for rose in show.drop.roses {
    if rose.is_caught and not last_seen.roses.has(rose) { petals.burst(rose.place) }
  }

  verdict = show.verdict else return
  if last_seen.is_over() or Window.matches_media("(prefers-reduced-motion: reduce)") { return }
  petals.shower(50 * verdict.stars())
}
