.frame, .letter { --line: 0.35px; color: oklch(0.8 0.13 var(--hue)); }
.frame { cursor: move; }
.frame.dimmed, .letter.dimmed { color: #6b7482; }
.frame.dimmed .edge { stroke-dasharray: 1.5 1.5; }

/* Clear strokes make thin frames and small knobs easy to pick up. */
.margin { fill: transparent; stroke: transparent; stroke-width: 6; stroke-linejoin: round; }
.knob {
  fill: white;
  stroke: transparent;
  stroke-width: 5;
  cursor: grab;
  filter: drop-shadow(0 0 0.6px black);
}
@media (pointer: coarse) { .knob { stroke-width: 14; } }

/* Only the edges are faint, since it's they that cross the painting. */
.edge {
  fill: none;
  stroke: currentColor;
  stroke-width: var(--line);
  opacity: 0.6;
  transition: opacity 0.2s;
}
svg:hover .edge { opacity: 0.75; }
svg .frame:hover .edge, svg .selected .edge { stroke-width: calc(var(--line) * 1.6); opacity: 1; }

/* A press goes through a letter, to its handle or to whichever frame is over that. */
.letter { pointer-events: none; }
.handle { fill: transparent; }
.letter circle { fill: #080c12; stroke: currentColor; stroke-width: var(--line); }
text { font: italic 600 6.5px Georgia, serif; fill: currentColor; }
@media (max-width: 700px) {
  .frame, .letter { --line: 0.6px; }
  .letter > *, .handle { scale: 1.35; }
}

/* The captions go one under the other, so neither hides the other however they wrap. */
.captions { position: absolute; inset: 0.6rem 1rem auto; pointer-events: none; }
.captions .caption { position: static; }
.captions .bare { margin-top: 0.25rem; color: #f2c879; }
@media (max-width: 700px) { .captions { inset: 0.25rem 0.5rem auto; } }

.zooms { position: absolute; right: 0.5rem; bottom: 0.5rem; display: flex; gap: 0.25rem; }
.zooms button { width: 2rem; height: 2rem; min-height: 0; }
