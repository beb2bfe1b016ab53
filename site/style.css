@import "stet/look";

/* This sheet has what several screens share. The rest is beside the file that it styles. */
@palette { color: #5548c8 }

:root {
  --radius: 10px;
  --night: #191740;
  --moon: #f6d98a;
}

.shell > header.night-sky {
  --sidebar: var(--night);
  --accent: #ffffff1f;
  --secondary: #ffffff14;
  --border: #ffffff1f;
  --muted-foreground: #b9b6dd;
  background: linear-gradient(175deg, var(--night) 45%, #2f2a6e);
}

.night-sky .brand svg { color: var(--moon); background: none }
.night-sky nav [aria-current] svg { color: var(--moon) }
@media (max-width: 47.99rem) { .night-sky nav { background: var(--night) } }

.condition-0 { --hue: 85 }
.condition-1 { --hue: 255 }
.condition-2 { --hue: 175 }
.condition-3 { --hue: 355 }
.condition-4 { --hue: 305 }
.condition-5 { --hue: 45 }
.condition-6 { --hue: 130 }
.condition-7 { --hue: 215 }

[class*="condition-"] {
  --tint: light-dark(oklch(0.89 0.085 var(--hue)), oklch(0.42 0.085 var(--hue)));
  --ink: light-dark(oklch(0.33 0.08 var(--hue)), oklch(0.95 0.04 var(--hue)));
}

.letter {
  display: inline-grid;
  place-items: center;
  flex: none;
  width: 1.85em;
  height: 1.85em;
  border-radius: 0.45em;
  background: var(--tint);
  color: var(--ink);
  font-size: 0.85em;
  font-weight: 700;
}

.sequence { display: inline-flex; gap: 3px }

.legend { display: flex; flex-wrap: wrap; gap: 0.4rem 1rem; margin: 0; padding: 0; list-style: none }
.legend li, .lettered { display: flex; align-items: center; gap: 0.4rem }

h1, h2, h3, td, .legend li { overflow-wrap: anywhere }

/* A main column with a narrower one beside it, or below it when there's no room. */
.with-aside { display: grid; grid-template-columns: minmax(0, 1fr); gap: 2rem 2.5rem; align-items: start }
@media (min-width: 1100px) { .with-aside { grid-template-columns: minmax(0, 1.75fr) minmax(0, 1fr) } }

.stats + .with-aside, .with-aside + .panel { margin-top: 2.25rem }

.panel { display: grid; grid-template-columns: minmax(0, 1fr); gap: 0.85rem; margin: 0; padding: 0; border: 0 }
.panel > * { margin-block: 0 }
.panels { display: grid; grid-template-columns: minmax(0, 1fr); gap: 2rem }


/* A night sky. Each layer of stars repeats at its own size, so that no pattern shows. */
.starry {
  --muted-foreground: #c3c0e6;
  --secondary: #ffffff1f;
  --accent: #ffffff33;
  border-radius: 18px;
  color: #f4f3ff;
  background:
    radial-gradient(1px 1px at 37px 23px, #fff9, transparent) 0 0 / 173px 131px,
    radial-gradient(1px 1px at 112px 88px, #fff7, transparent) 0 0 / 229px 167px,
    radial-gradient(1.6px 1.6px at 201px 41px, #f6d98acc, transparent) 0 0 / 347px 251px,
    linear-gradient(160deg, var(--night) 20%, #3b3388);
}

.starry [class*="condition-"] { --tint: oklch(0.86 0.095 var(--hue)); --ink: oklch(0.3 0.08 var(--hue)) }

.example-notice { display: flex; flex-wrap: wrap; align-items: center; gap: 0.25rem 0.5rem; margin-bottom: 1.25rem; color: var(--muted-foreground) }

/* These keep a study's long title from taking over the screen. */
.panel > [role="tablist"] { flex-wrap: wrap }
.panel [role="tab"] { max-width: 100%; white-space: normal; text-align: start }
