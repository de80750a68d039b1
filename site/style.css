@import "stet/look";

@palette { color: #e3b657 }

:root {
  --font-heading: "Iowan Old Style", "Palatino Linotype", Palatino, Georgia, "Liberation Serif", serif;
  --gold: #e3b657;
  --cream: #fbf0d9;
  --ribbon: #e8263a;
}

.dark {
  --background: #171027;
  --card: #251a3c;
  --popover: #251a3c;
  --muted-foreground: #b9aed0;
}

body { background: radial-gradient(ellipse at 50% 35%, #2c1d45, #110b1d 75%) fixed #110b1d }

h1, h2, p { margin: 0 }
h1, h2 { font-family: var(--font-heading) }
h2 { color: var(--cream); font-size: 1.0625rem }

button.primary {
  border-color: #ff6b78;
  background: #cf1a30;
  color: white;

  &:hover { background: #e0233a }
}

/* The stage is as large as the window's height allows, between two columns of the same height. */
main {
  --stage-width: max(30rem, (100dvh - 6rem) * 1200 / 1080);

  display: grid;
  grid-template-columns: 16rem minmax(0, var(--stage-width)) 17rem;
  grid-template-rows: minmax(min(100dvh - 2rem, 46rem), auto);
  place-content: center;
  gap: 1.25rem;
  min-height: 100dvh;
  padding: 1rem 1.25rem;
  background: none;
}

main > .winding { contain: size; min-height: 36rem }

.theater { display: grid; align-content: center; gap: 0.75rem }

.bill { display: grid; align-content: start; gap: 1rem }

h1 {
  color: var(--cream);
  font-size: 2rem;
  line-height: 1;

  em { color: #ff4d5f }
}

.bill > footer { display: flex; flex-wrap: wrap; margin-inline: -0.6rem }
