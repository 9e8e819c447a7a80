@import "stet/look";

@palette { color: #f2c14e; gray: cool }

:root { --font-heading: "Iowan Old Style", "Palatino Linotype", Palatino, Georgia, "Liberation Serif", serif }

/* The page is always dark, in the navy of the sea at night. */
:root, main.dark { --background: #0d1b2a; --card: #132538; --border: #27405a }

main { position: relative; max-width: 110rem; margin-inline: auto; padding: 0 }

/* The weather colors the sky and the water. */
.sea-calm { --zenith: #3f7fb5; --midair: #a9d2e6; --haze: #fff0cf; --water: #1d6585; --sheen: #b5ecf2; --cloud: #ffffff70; --sunlight: 1 }
.sea-swell { --zenith: #35608f; --midair: #a5bfd6; --haze: #ffd8a8; --water: #17496a; --sheen: #a8d8f0; --cloud: #ffe9d850; --sunlight: 1 }
.sea-gale { --zenith: #27333f; --midair: #71828f; --haze: #c3c6bd; --water: #1b3540; --sheen: #9db8b8; --cloud: #2f3b47a0; --sunlight: 0.1 }

/* The title is written across the sky, and lets the pointer through. */
main > header {
  position: absolute;
  inset: 1.1rem auto auto 10%;
  color: #fff;
  text-shadow: 0 1px 10px #0b223a66;
  pointer-events: none;
}

h1 { font-size: clamp(1.5rem, 2.7vw, 2.75rem); font-weight: 500; letter-spacing: -0.01em }
main > header p { margin: 0.1rem 0 0; font-size: 1rem }

.panels {
  display: grid;
  grid-template-columns: 1.25fr 1fr 1fr;
  gap: 1.5rem 2.25rem;
  align-items: start;
  padding: 1rem 1.75rem;
}

.panels > section { min-width: 0; margin: 0 }
.panels h2 { margin: 0; font-size: 1.3rem; font-weight: 500 }

.heading { display: flex; align-items: baseline; justify-content: space-between; gap: 1rem; margin-bottom: 0.5rem }
.heading p { margin: 0; color: var(--muted-foreground); font-variant-numeric: tabular-nums }
