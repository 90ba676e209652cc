/* Its height is fixed, so that the chart above doesn't move when something is chosen. */
.inspector {
  container-type: inline-size;
  display: flex;
  flex-direction: column;
  height: 9.75rem;
  padding: 0.375rem 0.75rem 0;
  border-top: 1px solid var(--border);
  font-size: 0.875rem;
}
.counts, .summary, .controls, label { display: flex; align-items: center; }

/* What doesn't fit scrolls. A scroll bar may be hidden, so an edge glows while there's more beyond
   it. The first two layers move with the content, and cover the glows at its ends. */
.scrolls {
  --glow: #58d6a8 2px, #58d6a860 2px, transparent;
  overflow-y: auto;
  scrollbar-width: thin;
  background:
    linear-gradient(#0d1119, #0d1119) top / 100% 1rem no-repeat local,
    linear-gradient(#0d1119, #0d1119) bottom / 100% 1rem no-repeat local,
    linear-gradient(to bottom, var(--glow)) top / 98% 0.875rem no-repeat,
    linear-gradient(to top, var(--glow)) bottom / 98% 0.875rem no-repeat;
}

.census {
  display: flex;
  align-items: start;
  font-variant-numeric: tabular-nums;
  white-space: nowrap;
}
.census button { flex: none; min-height: 0; height: 1.625rem; padding: 0 0.3rem; gap: 0.25rem; }
.counts { flex: 1; flex-wrap: wrap; max-height: calc(3.25rem + 4px); padding: 2px; }
.station { justify-content: start; width: 4.75rem; }
.station b { font: italic 600 1rem Georgia, serif; color: oklch(0.78 0.16 var(--hue)); }
.station.dimmed { opacity: 0.45; filter: grayscale(1); }
.summary { gap: 0 0.5rem; padding: 2px 0; }
.total { line-height: 1.625rem; }

.controls { flex-wrap: wrap; gap: 0.25rem 0.75rem; min-height: 0; padding: 0.25rem 0.4rem; }
.controls p { margin: 0; }
.controls b { color: var(--foreground); font-weight: 600; }
label { gap: 0.35rem; }
input[type="range"] { width: 14rem; }
.actions { display: flex; gap: 0.375rem; }

/* The slider gives way, so that the buttons stay in its row. */
.hue { flex: 1 1 8rem; max-width: max-content; min-width: 0; }
.hue input { width: 9rem; min-width: 0; }
.hue::after {
  content: "";
  flex: none;
  width: 1rem;
  height: 1rem;
  border-radius: 0.25rem;
  background: oklch(0.76 0.17 var(--hue));
}

@container (max-width: 37rem) {
  .summary { flex-direction: column; align-items: end; }
}

@media (max-width: 700px), (max-height: 560px) {
  /* In a short window, the chart needs the room more. */
  .inspector { height: clamp(6.25rem, 18.5dvh, 8.75rem); padding: 0 0.25rem; font-size: 0.75rem; }
  .census button { font-size: inherit; }
  .station { width: 4.375rem; }
  .controls { padding: 0.125rem 0.25rem; }
}
