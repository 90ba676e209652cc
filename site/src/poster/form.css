.poster { width: 42rem; }
form { display: grid; grid-template-columns: 20rem minmax(0, 1fr); gap: 1rem 1.5rem; }
footer { grid-column: 1 / -1; display: flex; flex-flow: row wrap; align-items: center; }
.news { display: flex; flex: 1; align-items: center; gap: 0.5rem; font-variant-numeric: tabular-nums; }
progress { flex: 1; }

.preview { display: grid; place-items: center; height: 20rem; text-align: center; }
.preview > * { grid-area: 1 / 1; }

/* The squares show through clear paper. */
canvas {
  max-width: 100%;
  max-height: 20rem;
  outline: 1px solid var(--border);
  background: repeating-conic-gradient(#39404c 0 25%, #272d38 0 50%) 0 0 / 1rem 1rem;
}
canvas.stale { opacity: 0.3; }

fieldset { min-width: 0; margin: 0; padding: 0; border: 0; }
.choices { display: grid; align-content: start; gap: 0.75rem; }
.choices fieldset { display: flex; flex-flow: row wrap; gap: 0.25rem 1rem; }
.sides { display: grid; grid-template-columns: 1fr 1fr; gap: 0.75rem; }
.sides input { width: 100%; }
small { display: block; margin-top: 0.25rem; }

@media (max-width: 700px) {
  form { grid-template-columns: minmax(0, 1fr); gap: 0.75rem; }
  .preview { height: 13rem; }
  canvas { max-height: 13rem; }
  .news { flex-basis: 100%; min-height: 1.5rem; }
  footer button { flex: 1; }
}
