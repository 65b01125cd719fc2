@import "stet/look";

@palette { color: #1f8a99 }

:root {
  --font-heading: "Iowan Old Style", "Palatino Linotype", Palatino, Georgia, serif;
  --deep: #07151e;
  --pale: #f6e4df;
  --dim: #9db8bf;
  --amber: #ffd98a;
}

body { background: var(--deep) }

main {
  display: grid;
  grid-template-columns: minmax(0, 1fr);
  grid-template-rows: minmax(10rem, 1fr) auto auto;
  height: 100dvh;
  background: var(--deep);
}

.stage { position: relative }

.stage canvas {
  position: absolute;
  inset: 0;
  width: 100%;
  height: 100%;
}

main.replaying::after {
  content: "";
  position: fixed;
  inset: 0;
  border: 3px solid var(--amber);
  pointer-events: none;
}

#close-up {
  z-index: 1;
  inset: 0 auto auto 0;
  max-width: none;
  height: auto;
  border-radius: 0.75rem;
  background: linear-gradient(#134f60, #0a3043);
  box-shadow: 0 0 0 2px rgb(246 228 223 / 0.7), 0 4px 16px rgb(0 0 0 / 0.45);
  pointer-events: none;
}

#tank { touch-action: none; user-select: none }
#tank.can-grab { cursor: grab }
#tank.dragging { cursor: grabbing }

.stage header {
  position: absolute;
  inset: 1.25rem 1.75rem auto;
  display: grid;
  grid-template: "title corner" auto "badge corner" 1fr / auto auto;
  align-items: start;
  justify-content: space-between;
  gap: 0.4rem 1rem;
  pointer-events: none;
}

.corner {
  grid-area: corner;
  display: flex;
  flex-direction: column;
  align-items: end;
  gap: 0.4rem;
}

.corner > button { white-space: nowrap }

h1 {
  font-size: clamp(1.4rem, 3vw, 2.3rem);
  font-weight: 500;
  color: var(--pale);
}

footer h3 {
  margin: 0.4rem 0 0.6rem;
  font: 600 0.72rem var(--font-sans);
  letter-spacing: 0.08em;
  text-transform: uppercase;
  color: var(--dim);
}

/* The shadow keeps the title readable when a glove passes behind it. */
hgroup { grid-area: title; text-shadow: 0 1px 6px rgb(7 21 30 / 0.8) }
hgroup p { color: #b5d6da }

.stage header :is(button, dialog) { pointer-events: auto }

button:not(.primary, [role="option"]) {
  border: 1px solid rgb(157 184 191 / 0.35);
  border-radius: 2rem;
  background: rgb(7 21 30 / 0.65);
  color: var(--pale);
}

button.primary { border-radius: 2rem }
button:not(.primary):hover { border-color: var(--pale) }
button[aria-pressed="true"] { background: #1d5a66 }

.about { background: #0c222e; line-height: 1.5 }
.about h2 { font: 500 1.6rem var(--font-heading); color: var(--pale) }
.about :is(p, ul) { margin-block: 0.6rem }

@media (max-width: 48rem) {
  .stage header { inset: 0.75rem 0.75rem auto }
}

/* On a phone that's on its side, this leaves room for the close-up below the title. A replay's badge
   takes the title's place. */
@media (max-height: 30rem) {
  .stage header { inset: 0.4rem 0.75rem auto; grid-template: "title corner" / auto auto }
  .corner { flex-direction: row-reverse }
  .replaying h1 { opacity: 0 }
}
