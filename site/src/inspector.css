/* Its height is fixed, so that the chart above doesn't move when something is chosen. */
.inspector {
  height: 8.75rem;
  padding: 0.5rem 0.75rem;
  overflow-y: auto;
  border-top: 1px solid var(--border);
  font-size: 0.875rem;
}
.census, .controls, .weights, label { display: flex; align-items: center; }

.census {
  gap: 0.125rem;
  padding: 2px;
  overflow-x: auto;
  scrollbar-width: thin;
  font-variant-numeric: tabular-nums;
  white-space: nowrap;
}
.census button { flex: none; padding-inline: 0.4rem; }
.station b { font: italic 600 1rem Georgia, serif; color: oklch(0.78 0.16 var(--hue)); }
.station.dimmed { opacity: 0.45; filter: grayscale(1); }
.count { min-width: 5.6ch; text-align: start; }
.total { margin-inline-start: auto; padding-inline-start: 0.5rem; }

.controls { flex-wrap: wrap; gap: 0.4rem 0.75rem; padding: 0.5rem 0.5rem 0; }
.controls p { margin: 0; }
.controls b { color: var(--foreground); font-weight: 600; }
label { gap: 0.35rem; }
input[type="range"] { width: 14rem; }
.weights { flex-basis: 100%; flex-wrap: wrap; gap: 0.25rem 0.6rem; }
.weights input { width: 3rem; min-height: 0; height: 1.75rem; padding: 0 0 0 0.4rem; }
.hue input { width: 9rem; }
.hue::after {
  content: "";
  width: 1rem;
  height: 1rem;
  border-radius: 0.25rem;
  background: oklch(0.76 0.17 var(--hue));
}

@media (max-width: 700px), (max-height: 560px) {
  .inspector { height: 6.25rem; padding: 0.125rem 0.25rem; font-size: 0.75rem; }
  .total { display: none; }
  .controls { padding-top: 0.125rem; }
}
