.shield {
  position: fixed;
  z-index: 3;
  width: 20px;
  aspect-ratio: 1;
  translate: -50% -50%;
  touch-action: manipulation;
}

/* A finger seldom lands twice on the same spot. */
.fingertip { width: 64px }
