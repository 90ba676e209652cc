@import "stet/look";
@palette { color: #58d6a8; gray: cool }

html, body { margin: 0; height: 100%; overflow: hidden; background: #080c12; }

.app { display: flex; flex-direction: column; height: 100dvh; background: #0d1119; }
.app > main { flex: 1; min-height: 0; }

/* A canvas, with an <svg> of handles and labels over it. */
.picture { position: relative; height: 100%; min-height: 0; overflow: hidden; }
.picture > canvas, .picture > svg { position: absolute; inset: 0; width: 100%; height: 100%; }
.picture > svg { touch-action: none; user-select: none; -webkit-user-select: none; }
.picture text { text-anchor: middle; dominant-baseline: central; }
.caption {
  position: absolute;
  inset: 0.6rem 1rem auto;
  width: fit-content;
  margin: 0 auto;
  padding: 0.1rem 0.6rem;
  border-radius: var(--radius);
  font-size: 0.875rem;
  text-align: center;
  color: #a9b4c4;
  background: #080c12c0;
  pointer-events: none;
}
.caption:empty { padding: 0; }
.traffic { display: grid; grid-template: minmax(0, 1fr) auto / minmax(0, 1fr); height: 100%; }
@media (max-width: 700px) {
  .caption { inset: 0.25rem 0.5rem auto; font-size: 0.75rem; line-height: 1.2; }
}
