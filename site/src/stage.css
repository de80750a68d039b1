.stage {
  position: relative;
  container-type: inline-size;
  aspect-ratio: 1200 / 1080;
  border-radius: 6px;
  overflow: hidden;
  scroll-margin-block: 2px;
  box-shadow: 0 0 1.5rem rgb(0 0 0 / 0.6);
}

canvas {
  position: absolute;
  inset: 0;
  width: 100%;
  height: 100%;
}

canvas[aria-hidden] { pointer-events: none }

/* A finger that moves sideways pulls her, and one that moves up or down scrolls the page. */
canvas[role="img"] { cursor: grab; touch-action: pan-y }
canvas.held { cursor: grabbing }
