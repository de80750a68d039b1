// The stage is three canvases, one over another, so that only the middle one has to be painted on
// every frame.
import browser
import ./announcer { Announcer, Review }
import ./motion/acrobat { Acrobat }
import ./paint/performance { paint_marks, paint_performance }
import ./pulling
import ./show
import ./paint/pen { fresh }
import ./paint/proscenium { paint_proscenium }
import ./paint/scenery { paint_scenery }
import ./rules/acts { Scene }
import ./rules/theater { height, width }

pub view Stage() {
  <div class="stage">
    <canvas
      key={show.act.scene}
      aria-hidden="true"
      on.mount={keep_scenery(element, show.act.scene)}
    ></canvas>
    <canvas
      role="img"
      aria-label="The stage"
      class.held={pulling.is_pulling}
      on.mount={await animate(element)}
      on.pointerdown={pulling.press(event)}
      on.pointermove={pulling.drag(event)}
      on.pointerup={pulling.release(event)}
      on.pointercancel={pulling.cancel()}
    ></canvas>
    <canvas aria-hidden="true" on.mount={keep_proscenium(element)}></canvas>
    <Announcer/>
    if show.verdict is some(verdict) { <Review verdict={verdict}/> }
  </div>
}

fn keep_scenery(canvas: HTMLCanvasElement, scene: Scene) {
  ResizeObserver(_ => if fresh(canvas, width, height) is some(pen) { paint_scenery(pen, scene) })
    .observe(canvas)
}

fn keep_proscenium(canvas: HTMLCanvasElement) {
  ResizeObserver(_ => if fresh(canvas, width, height) is some(pen) { paint_proscenium(pen) })
    .observe(canvas)
}

fn animate(canvas: HTMLCanvasElement) {
  var acrobat = Acrobat(show.drop)
  var last_frame = await Window.next_frame()
  loop {
    now = await Window.next_frame()
    acrobat.follow(show.drop, min(now - last_frame, 250.0) / 1000.0)
    last_frame = now
    pen = fresh(canvas, width, height) else return
    paint_marks(pen, show.drop, show.path, show.rehearsal.known_ticks())
    paint_performance(pen, show.drop, acrobat)
  }
}
