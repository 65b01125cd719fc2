@import "stet/look";

@palette { color: #1f8a99 }

:root {
  --font-heading: "Iowan Old Style", "Palatino Linotype", Palatino, Georgia, serif;
  --deep: #07151e;
  --pale: #f6e4df;
  --dim: #9db8bf;
}

body { background: var(--deep) }

main {
  display: grid;
  grid-template-rows: minmax(16rem, 1fr) 8.75rem;
  height: 100dvh;
  background: var(--deep);
}

.stage { position: relative }

.stage canvas {
  position: absolute;
  inset: 0;
  width: 100%;
  height: 100%;
}

#tank { touch-action: none; user-select: none }
#tank.can-grab { cursor: grab }
#tank.dragging { cursor: grabbing }

.stage header {
  position: absolute;
  inset: 1.25rem 1.75rem auto;
  pointer-events: none;
}

h1 {
  font-size: clamp(1.4rem, 3vw, 2.3rem);
  font-weight: 500;
  color: var(--pale);
}

footer h3 {
  margin: 0.4rem 0 0.6rem;
  font: 600 0.72rem var(--font-sans);
  letter-spacing: 0.08em;
  text-transform: uppercase;
  color: var(--dim);
}
