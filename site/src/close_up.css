canvas {
  width: 100%;
  aspect-ratio: 190 / 250;
  border-radius: 50% 50% 8px 8px / 38% 38% 8px 8px;
  background: #1d2f45;
  box-shadow: 0 0 0 1px rgb(227 182 87 / 0.6);
  cursor: pointer;
  touch-action: none;
}
