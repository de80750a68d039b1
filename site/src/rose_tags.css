/* A tag hangs just above its rose, and a drag goes through it. */
.tag {
  position: absolute;
  min-width: 1.4em;
  padding-inline: 0.3em;
  border-radius: 0.7em;
  background: var(--cream);
  color: #33203f;
  font-size: max(2.2cqw, 0.6875rem);
  font-weight: 700;
  line-height: 1.4;
  text-align: center;
  white-space: nowrap;
  translate: -50% calc(-100% - 2.6cqw);
  pointer-events: none;
  user-select: none;
}

.caught { opacity: 0.4 }
.shortfall { background: rgb(17 11 29 / 0.7); color: var(--cream); font-weight: 600 }
