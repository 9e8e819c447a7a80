@import "stet/look";

@palette { color: #f2c14e; gray: cool }

/* The page is always dark, in the navy of the sea at night. */
:root {
  --background: light-dark(#fff, #0d1b2a);
  --card: light-dark(#fff, #132538);
  --popover: light-dark(#fff, #132538);
  --muted: light-dark(#f5f7fa, #152a3f);
  --secondary: light-dark(#eef2f6, #172c44);
  --accent: light-dark(#e4eaf0, #19314b);
  --border: light-dark(#d9e1ea, #27405a);
  --input: light-dark(#6b7885, #7f94a9);
  --muted-foreground: light-dark(#4f5d6b, #a9bbcd);
  --font-heading: "Iowan Old Style", "Palatino Linotype", Palatino, Georgia, "Liberation Serif", serif;
}

/* In a wide, low window, the picture stops growing while the controls are still in view. A finger
   can't scroll the page from the picture, so it must never fill the screen. */
main {
  --widest-picture: calc((100svh - 4rem) * 7 / 3);
  position: relative;
  max-width: max(60rem, var(--widest-picture));
  margin-inline: auto;
  padding: 0;
}

h1, h2 { font-family: var(--font-heading); font-weight: 500 }
h1 { margin: 0; font-size: clamp(1.6rem, 2.7vw, 3rem) }

/* The weather colors the sky and the water. */
.sea-calm {
  --zenith: #2f6ea6; --midair: #a9d2e6; --haze: #fff0cf;
  --water: #1d6585; --sheen: #b5ecf2; --cloud: #ffffff50; --sunlight: 1;
}
.sea-swell {
  --zenith: #2d5585; --midair: #a5bfd6; --haze: #ffd8a8;
  --water: #17496a; --sheen: #a8d8f0; --cloud: #ffe9d848; --sunlight: 1;
}
.sea-gale {
  --zenith: #27333f; --midair: #7d8e9a; --haze: #c3c6bd;
  --water: #1b3540; --sheen: #9db8b8; --cloud: #2f3b4780; --sunlight: 0.1; --rain: 0.45;
}

/* In a low window, the title is written across the sky, and lets the pointer through. */
main > header {
  position: absolute;
  z-index: 1;
  inset: 1rem 1rem auto max(11%, 50% - var(--widest-picture) * 0.39);
  display: block;
  color: #fff;
  text-shadow: 0 1px 8px #0b223a99;
  pointer-events: none;
}

main > header p { margin: 0.15rem 0 0; font-size: 1rem }
.swipe-hint { display: none }

.toasts { --toasts-inset: 1rem 1rem auto auto }

.panels {
  display: grid;
  grid-template-columns: 1.25fr 1fr 1fr;
  gap: 1.5rem 2.25rem;
  align-items: start;
  padding: 0.75rem 1.75rem;
}

.panels > section { min-width: 0; margin: 0 }
.panels h2 { margin: 0; font-size: 1.3rem }

.heading { display: flex; align-items: baseline; justify-content: space-between; gap: 1rem; margin-bottom: 0.35rem }
.heading p { margin: 0; color: var(--muted-foreground); font-variant-numeric: tabular-nums }

@media (width < 75rem) {
  .panels { grid-template-columns: 1fr 1fr }
  .panels > :first-child { grid-column: 1 / -1 }
}

@media (width < 52rem) {
  main > header { inset: 0.6rem 1rem auto max(1rem, 50% - var(--widest-picture) * 0.39) }
  main > header p { font-size: 0.85rem; line-height: 1.3 }
  .panels { grid-template-columns: 1fr; padding: 1rem }
}

/* A window that's much wider than it's high shows the whole picture. */
@media (width < 52rem) and (max-aspect-ratio: 9/5) {
  .swipe-hint { display: inline }
}

/* Wherever there's room, the title is above the picture, so no bird can fly through it. */
@media (height >= 30rem) {
  main { --widest-picture: calc((100svh - 6.75rem) * 7 / 3) }

  main > header {
    position: static;
    display: flex;
    flex-wrap: wrap;
    align-items: baseline;
    justify-content: center;
    gap: 0 1.5rem;
    margin: 0;
    padding: 0.35rem 1rem;
    text-align: center;
    pointer-events: auto;
  }

  h1 { font-size: 1.6rem; line-height: 2rem }
  main > header p { margin: 0; color: var(--muted-foreground) }
}
