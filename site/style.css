@import "stet/look";

@palette { color: #e3b657 }

:root {
  --font-heading: "Iowan Old Style", "Palatino Linotype", Palatino, Georgia, "Liberation Serif", serif;
  --darkness: #110b1d;
  --gold: #e3b657;
  --cream: #fbf0d9;
  --ribbon: #e8263a;
}

.dark {
  --background: #171027;
  --card: #251a3c;
  --popover: #251a3c;
  --muted-foreground: #b9aed0;
}

html { background: var(--darkness) }
body { background: radial-gradient(ellipse at 50% 35%, #2c1d45, var(--darkness) 75%) }

h1, h2, p { margin: 0 }
h1, h2 { font-family: var(--font-heading) }
h2 { color: var(--cream); font-size: 1.0625rem }

button.primary {
  border-color: #ff6b78;
  background: #cf1a30;
  color: white;

  &:hover { background: #e0233a }
}

/* The announcer's calls and the review both come in like this. */
@keyframes pop {
  from { opacity: 0; transform: scale(0.85) }
}

/* The stage is as large as the window's height allows, between two columns of the same height. */
main {
  --stage-width: max(20rem, (100dvh - 6rem) * 1200 / 1080);

  display: grid;
  grid-template-columns: 16rem minmax(0, var(--stage-width)) 17rem;
  grid-template-rows: minmax(min(100dvh - 2rem, 46rem), auto);
  place-content: center;
  gap: 1.25rem;
  min-height: 100dvh;
  padding: 1rem 1.25rem;
  background: none;
}

main > .winding { contain: size; min-height: 36rem }

.house { display: grid; grid-template-columns: 100%; align-content: center; gap: 0.5rem }

.theater {
  position: relative;
  container-type: inline-size;
  display: grid;
  grid-template-columns: 100%;
  gap: 0.75rem;
}

/* The stage gives way to a replay's controls and notes, and is never taller than the window. */
.replaying > .stage {
  justify-self: center;
  width: min(100%, max(20rem, (100dvh - 19rem) * 1200 / 1080), (100dvh - 0.5rem) * 1200 / 1080);
}

.bill { display: grid; align-content: start; gap: 1rem }

h1 {
  color: var(--cream);
  font-size: 2rem;
  line-height: 1;

  em { color: #ff4d5f }
}

.bill > header p { margin-top: 0.35rem; color: var(--muted-foreground); font-size: 0.875rem }
.bill > footer { display: flex; flex-wrap: wrap; margin-inline: -0.6rem }

/* Without room for three columns, the playbill goes underneath. */
@media (width < 70rem) {
  main {
    grid-template-columns: minmax(0, var(--stage-width)) 17rem;
    grid-template-rows: none;
    align-content: start;
    gap: 1rem;
  }

  .bill { display: contents }
  .bill > * { grid-column: 1 / -1; order: 1 }
  .bill > header { order: -1 }
  .house { align-self: start }
  h1 { font-size: 1.625rem }
}

/* On a phone everything is in one column. */
@media (width < 42rem) {
  main { grid-template-columns: minmax(0, 30rem); gap: 0.75rem; padding: 0.75rem 0.75rem 1.5rem }
  main > .winding { contain: none; min-height: 0 }
  body { background: var(--darkness) }
  .house { display: contents }

  .theater {
    z-index: 2;
    gap: 0.5rem;
    margin: -0.25rem -0.25rem 0;
    padding: 0.25rem 0.25rem 0.5rem;
    background: var(--darkness);
  }
}

/* A phone's stage stays in view while the rest scrolls under it, unless that would leave the rest no
   room. Only this rule has the sizes: notes.stet looks for `sticky`, and notes.css uses the height,
   which is that of the stage and a replay's controls. */
@media (20rem <= width < 42rem) and (height >= 44rem) {
  .theater { position: sticky; top: 0 }
  main { --sticky-height: calc(min(90vw, 29rem) + 10rem) }
}
