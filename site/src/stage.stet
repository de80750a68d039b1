// The stage is three canvases, one over another, so that only the middle one has to be painted on
// every frame.
import browser
import ./announcer { Announcer }
import ./frame_clock { FrameClock }
import ./marks { paint_marks_behind_her, paint_marks_over_her }
import ./paint/pen { fresh }
import ./paint/performance { paint_performance }
import ./paint/proscenium { paint_proscenium }
import ./paint/roses { paint_petals }
import ./paint/scenery { paint_scenery }
import ./pulling
import ./puppetry { Puppetry }
import ./rose_tags { RoseNumbers, Shortfalls }
import ./rules/acts { Scene }
import ./rules/theater { height, width }
import ./show
import ./watching

// The still canvases are painted again if the window moves to a sharper screen.
var pixel_ratio = 1.0

task watch_the_pixel_ratio {
  loop {
    _ = await Window.next_frame()
    @pixel_ratio = window.device_pixel_ratio
  }
}

pub view Stage() {
  <div id="stage" class="stage">
    <canvas
      key={"{show.act.scene.name} {@pixel_ratio}"}
      aria-hidden="true"
      on.mount={keep_scenery(element, show.act.scene)}
    ></canvas>
    <canvas
      role="img"
      aria-label="The stage"
      class.held={pulling.is_pulling}
      on.mount={await animate(element)}
      on.pointerdown={pulling.press(event)}
      on.pointermove={pulling.drag(event)}
      on.pointerup={pulling.release(event)}
      on.pointercancel={pulling.cancel()}
    ></canvas>
    <canvas key={"{@pixel_ratio}"} aria-hidden="true" on.mount={keep_proscenium(element)}></canvas>
    if show.is_waiting { <Shortfalls/> } else if watching.is_open { <RoseNumbers/> }
    <Announcer/>
  </div>
}

fn keep_scenery(canvas: HTMLCanvasElement, scene: Scene) {
  ResizeObserver(_ => if fresh(canvas, width, height) is some(pen) { paint_scenery(pen, scene) })
    .observe(canvas)
}

fn keep_proscenium(canvas: HTMLCanvasElement) {
  ResizeObserver(_ => if fresh(canvas, width, height) is some(pen) { paint_proscenium(pen) })
    .observe(canvas)
}

fn animate(canvas: HTMLCanvasElement) {
  var puppetry = Puppetry()
  var clock = await FrameClock.start()
  loop {
    seconds = await clock.next_frame()
    puppetry.follow_the_show(seconds)
    pen = fresh(canvas, width, height) else return
    paint_marks_behind_her(pen)
    paint_performance(pen, show.drop, puppetry.acrobat)
    paint_marks_over_her(pen, puppetry.acrobat.waist())
    paint_petals(pen, puppetry.petals.all)
  }
}
