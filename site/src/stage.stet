// The stage is three canvases, one over another, so that only the middle one has to be painted on
// every frame.
import browser
import ./paint/pen { fresh }
import ./paint/proscenium { paint_proscenium }
import ./paint/roses { paint_hung_rose }
import ./paint/scenery { paint_scenery }
import ./rules/acts { Act, Scene }
import ./rules/theater { height, width }

pub view Stage(act: Act) {
  <div class="stage">
    <canvas key={act.scene} aria-hidden="true" on.mount={keep_scenery(element, act.scene)}></canvas>
    <canvas role="img" aria-label="The stage" on.mount={await animate(element, act)}></canvas>
    <canvas aria-hidden="true" on.mount={keep_proscenium(element)}></canvas>
  </div>
}

fn keep_scenery(canvas: HTMLCanvasElement, scene: Scene) {
  ResizeObserver(_ => if fresh(canvas, width, height) is some(pen) { paint_scenery(pen, scene) })
    .observe(canvas)
}

fn keep_proscenium(canvas: HTMLCanvasElement) {
  ResizeObserver(_ => if fresh(canvas, width, height) is some(pen) { paint_proscenium(pen) })
    .observe(canvas)
}

fn animate(canvas: HTMLCanvasElement, act: Act) {
  loop {
    now = await Window.next_frame()
    pen = fresh(canvas, width, height) else return
    for rose in act.roses { paint_hung_rose(pen, rose, now / 1000.0) }
  }
}
