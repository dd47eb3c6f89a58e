.masthead { --sea: #14655f }

.sea {
  display: flex;
  flex-wrap: wrap;
  align-items: center;
  justify-content: space-between;
  gap: 0.25rem 1rem;
  padding: 0.8rem max(var(--margin), 50% - var(--page-width) / 2 + var(--margin)) 0.1rem;
  background: linear-gradient(#0b3d45, var(--sea));
  color: #f4fffb;
}

hgroup { display: flex; flex-wrap: wrap; align-items: baseline; gap: 0 1.1rem }
h1 { margin: 0; font: italic 500 clamp(1.6rem, 6vw, 2.2rem) / 1.2 var(--font-heading); letter-spacing: -0.01em }
hgroup p { margin: 0; color: #cdeee4; font-size: 0.92rem }
.row { --gap: 0.15rem }
button { color: inherit }
button:hover { background: #ffffff1f }

.shoreline { display: block; width: 100%; height: 34px; margin-top: -1px }
.deep { fill: var(--sea) }
.shallows { fill: #5fb3a1 }
.foam { fill: #fbfffc }
.wet-sand { fill: var(--wet-sand) }
